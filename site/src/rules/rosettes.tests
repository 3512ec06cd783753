import ./helpers { wearing }
import ./species { Species }

// A look with this many of one piece.
fn look_of(species: Species, count: Size, generation: Int = 1, molts_survived: Int = 0) -> Look {
  var piece = copy wearing([(species, :crown, 100)]).pieces[0]
  piece.origin.generation = generation
  piece.molts_survived = molts_survived
  Look { pieces: List.filled(count, piece), scenery: :sand }
}

fn earned_by(look: Look) -> List<Rosette> { Rosette.all.filter(it => it.is_earned_by(look)) }

test "each rosette takes just what its goal says" {
  expect earned_by(look_of(:kelp, 2, generation: 3, molts_survived: 2)) == []
  expect earned_by(look_of(:kelp, 1, generation: 4)) == [:dynasty]
  expect earned_by(look_of(:kelp, 1, molts_survived: 3)) == [:heirloom]
  expect earned_by(look_of(:lettuce, 3)) == [:evergreen]
  expect earned_by(look_of(:fire, 5)) == [:seeing_red]
  expect earned_by(look_of(:tube, 6)) == [:armor, :ultraviolet]
  expect earned_by(look_of(:kelp, 8)) == [:gold_standard]
  expect earned_by(look_of(:kelp, 9)) == [:fully_booked, :gold_standard]
}
