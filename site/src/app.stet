import ./rules/species { Species }
import ./swatch { Swatch }

view Page() {
  <main class="dark">
    <h1>"The Crab’s Living Wardrobe"</h1>
    for species in Species.all { <Swatch species={species}/> }
  </main>
}
