// The tank's clock, and the buttons that hurry it or stop it.
import icons { Icon }
import ./game { Speed }
import ./rules/clock

live molt_forecast = forecast()

fn forecast() -> Text {
  if game.world.is_molting() { return "Molting now" }

  // It counts from the hour that the clock shows, so that the two add up.
  wait = game.world.next_molt - game.world.now + game.world.now % clock.minutes_per_hour
  if wait <= 0 { "About to molt" } else { "Molts in {clock.span_text(wait)}" }
}

pub view TimeBar() {
  <div class="time-bar">
    <div class="when">
      <strong class="date">
        <Icon name={if clock.is_daytime(game.world.now) { icons.sun } else { icons.moon }}/>
        {clock.date_text(game.world.now)}
      </strong>
      <span class="forecast muted">{@molt_forecast}</span>
    </div>
    <div class="segmented" role="group" aria-label="Speed">
      for speed in Speed.all {
        <button
          aria-label={speed.label}
          data-tip={speed.label}
          aria-pressed={game.speed == speed}
          on.click={game.set_speed(speed)}
        >
          <Icon
            name={match speed {
              :paused => icons.pause
              :normal => icons.play
              :fast => icons.fast_forward
            }}
          />
        </button>
      }
    </div>
    <button disabled={game.world.is_molting()} on.click={game.skip_to_molt()}>
      "Skip to molt"
    </button>
  </div>
}
