// The clippings that the player can offer, by clicking one or by dragging it into the tank.
import page
import extra/sortable/dragging
import ./game
import ./needs { Needs }
import ./rules/species { Species }
import ./rules/tank { Position, Scenery }
import ./season_mark { SeasonMark }
import ./swatch { Swatch }

table description(species: Species) -> Str {
  :lettuce    => "Green, light and leafy. Fine cover, but no defense."
  :kelp       => "Gold, and the best cover of all. It drags badly in a current."
  :dulse      => "Red, light and easy to please."
  :wrack      => "Violet, with a bitter taste. It likes still water."
  :breadcrumb => "Green, and fairly good at everything."
  :lemon      => "Gold and sour. It needs a strong current."
  :fire       => "Red and heavy, with the fiercest sting."
  :tube       => "Violet, and happiest in the dark."
}

// The place along the tank that's under a point in the window, if the tank is.
fn position_under(pointer: dragging.Point) -> Position? {
  box = try page.rect("#tank")
  (across, down) = ((pointer.x - box.x) / box.width, (pointer.y - box.y) / box.height)
  if not (0.0 <= across <= 1.0 and 0.0 <= down <= 1.0) { return none }
  (across * F64(tank.width)).to_int_clamped(0, tank.width)
}

pub view Tray() {
  var held: Species? = none
  var has_dragged = false

  // Where a clipping falls if it isn't dragged. None is beside her.
  var aim: Scenery? = none
  live drag = dragging.drag<Species>(on.lift: lift(value), on.drop: drop(), on.cancel: @held = none)

  fn press(species: Species, event: PointerEvent) {
    @has_dragged = false
    @drag.begin(species, event.handle)
  }

  fn lift(species: Species) {
    @held = species
    @has_dragged = true
  }

  // A drag can end in a click on its button, which mustn't count. A key's click has a count of 0.
  fn click(species: Species, event: PointerEvent) {
    if event.click_count > 0 and @has_dragged { return }
    spot = game.world.tank.scenery.find_where(scenery => scenery == @aim)
    game.offer(species, position: spot.map(it => tank.middle_of(it)))
  }

  fn drop() {
    species = replace(edit @held, none) else return
    if position_under(@drag.pointer) is some(position) { game.offer(species, position: position) }
  }

  task cancel_on_escape {
    run while @held is not none

    await Window.wait_for_key("Escape")
    @drag.stop()
    @held = none
  }

  <section aria-labelledby="tray-title">
    <header>
      <h2 id="tray-title">"Offer a clipping"</h2>
      <select aria-label="Drop it" value={edit @aim}>
        <option value="">"Beside her"</option>
        for scenery in game.world.tank.scenery {
          <option value={scenery.name}>"In the {scenery.label.lower_ascii()}"</option>
        }
      </select>
      <p class="muted">
        "Click one, or drag it in. Each shows the light and current that it likes."
      </p>
    </header>
    <div class="tray" on.touchmove={if @drag.is_lifted { event.prevent_default() }}>
      for species in Species.all {
        <button
          class="plain clipping"
          aria-label="Offer {species.label}"
          aria-describedby="season-of-{species.name}"
          data-tip={description(species)}
          on.pointerdown={press(species, event)}
          on.click={click(species, event)}
        >
          <Swatch species={species}/>
          <span>{species.label}</span>
          <Needs light={species.light} current={species.current}/>
          <SeasonMark id="season-of-{species.name}" species={species}/>
        </button>
      }
    </div>
    if @held is some(species) {
      <div class="held" style.left="{@drag.pointer.x}px" style.top="{@drag.pointer.y}px">
        <Swatch species={species}/>
      </div>
    }
  </section>
}
