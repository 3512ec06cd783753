import ./hooks { Hook }
import ./piece { Growth, Piece }
import ./routine
import ./species { Species }
import ./wardrobe { Wardrobe }
import ./world { World }

// A wardrobe in which she wears these pieces, whose ids are their positions in the list.
pub fn wearing(outfit: [(Species, Hook, Growth)]) -> Wardrobe {
  var wardrobe = Wardrobe()
  for (species, hook, size) in outfit {
    id = wardrobe.add_clipping(species, 600, 0)
    if not wardrobe.fasten(id, hook) or not wardrobe.resize(id, size) { panic("it doesn't fit") }
  }

  wardrobe
}

pub fn ids(pieces: [Piece]) -> List<Int> { pieces.map(piece => Int(piece.id)) }

pub fn run_hours(edit world: World, hours: Int) {
  for _ in 0..hours * 12 { routine.step(edit world) }
}

pub fn finish_molt(edit world: World) {
  while world.is_molting() { routine.step(edit world) }
}
