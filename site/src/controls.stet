// The lamp, the pump and the pufferfish.
import ./game
import ./rules/tank { Side, Tank }

// The label has this for the pointer, and the switch has it for the keyboard's focus.
const pufferfish_tip =
  "He’s all bluster, but while he’s about she values a sting four times as much."

pub view Controls() {
  live now = game.world.tank

  <section class="panel controls" aria-labelledby="controls-title">
    <header>
      <h2 id="controls-title">"The tank"</h2>
      <label class="visitor" data-tip={pufferfish_tip}>
        "Pufferfish"
        <input
          type="checkbox"
          role="switch"
          data-tip={pufferfish_tip}
          checked={@now.has_pufferfish}
          on.change={game.arrange(Tank { ..@now, has_pufferfish: checked })}
        />
      </label>
    </header>
    <label for="lamp-position">"Lamp position"</label>
    <input
      id="lamp-position"
      type="range"
      min="60"
      max="1140"
      step="10"
      value={@now.lamp_position}
      on.input={game.arrange(Tank { ..@now, lamp_position: value })}
    />
    <label for="brightness">"Brightness"</label>
    <input
      id="brightness"
      type="range"
      min="0"
      max="100"
      step="5"
      value={@now.brightness}
      on.input={game.arrange(Tank { ..@now, brightness: value })}
    />
    <label for="pump-power">"Pump power"</label>
    <div class="pump">
      <input
        id="pump-power"
        type="range"
        min="0"
        max="100"
        step="5"
        value={@now.pump_power}
        on.input={game.arrange(Tank { ..@now, pump_power: value })}
      />
      <div class="segmented" role="group" aria-label="Pump side">
        for side in Side.all {
          <button
            class="small"
            aria-label="Pump on the {side.name}"
            aria-pressed={@now.pump_side == side}
            on.click={game.arrange(Tank { ..@now, pump_side: side })}
          >
            if side == :left { "Left" } else { "Right" }
          </button>
        }
      </div>
    </div>
  </section>
}
