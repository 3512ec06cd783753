// All that the player can offer: the clippings, and under them the nursery.
import ./game
import ./hand { hand }
import ./needs { Needs }
import ./nursery { Nursery }
import ./rules/species { Species }
import ./rules/tank { Scenery }
import ./season_mark { SeasonMark }
import ./swatch { Swatch }

table description(species: Species) -> Str {
  :lettuce    => "Green, light and leafy. Fine cover, but no defense."
  :kelp       => "Gold, and the best cover of all. It drags badly in a current."
  :dulse      => "Red, light and easy to please."
  :wrack      => "Violet, with a bitter taste. It likes still water."
  :breadcrumb => "Green, and fairly good at everything."
  :lemon      => "Gold and sour. It needs a strong current."
  :fire       => "Red and heavy, with the fiercest sting."
  :tube       => "Violet, and happiest in the dark."
}

pub view Tray() {
  var aim: Scenery? = none
  live offering = hand(@aim)

  <section aria-labelledby="tray-title">
    <header>
      <h2 id="tray-title">"Offer a clipping"</h2>
      <select aria-label="Drop it" value={edit @aim}>
        <option value="">"Beside her"</option>
        for scenery in game.world.tank.scenery {
          <option value={scenery.name}>"In the {scenery.label.lower_ascii()}"</option>
        }
      </select>
      <p class="muted">
        "Click one, or drag it in. Each shows the light and current that it likes."
      </p>
    </header>
    <div class="tray" on.touchmove={if @offering.is_lifted { event.prevent_default() }}>
      for species in Species.all {
        <button
          class="plain clipping"
          aria-label="Offer {species.label}"
          aria-describedby="season-of-{species.name}"
          data-tip={description(species)}
          on.pointerdown={@offering.press(:clipping(species), event)}
          on.click={@offering.click(:clipping(species), event)}
        >
          <Swatch species={species}/>
          <span>{species.label}</span>
          <Needs light={species.light} current={species.current}/>
          <SeasonMark id="season-of-{species.name}" species={species}/>
        </button>
      }
    </div>
  </section>
  <Nursery offering={@offering}/>
  if @offering.held_species is some(species) {
    <div class="held" style.left="{@offering.pointer.x}px" style.top="{@offering.pointer.y}px">
      <Swatch species={species}/>
    </div>
  }
}
