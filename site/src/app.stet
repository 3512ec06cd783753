import ./aquarium { Aquarium }
import ./game
import ./rules/clock
import ./rules/species { Species }
import ./swatch { Swatch }

view Page() {
  <div class="game dark">
    <header class="masthead">
      <h1>"The Crab’s Living Wardrobe"</h1>
      <p class="date">{clock.date_text(game.world.now)}</p>
    </header>
    <main>
      <div class="stage">
        <Aquarium/>
        <div>
          for species in Species.all { <Swatch species={species}/> }
        </div>
      </div>
    </main>
  </div>
}
