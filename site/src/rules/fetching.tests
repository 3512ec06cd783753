// Where she stands to judge a piece that has been dropped into the tank.
import ./helpers { run_until, time, wearing }
import ./hooks { Hook }
import ./piece { Piece, Place }
import ./routine
import ./species { Species }
import ./tank { Position, Scenery }
import ./taste
import ./world { World }

// Drops a clipping, and runs until the step in which she decides on it.
fn judge(edit world: World, species: Species, position: Position) -> Piece {
  id = world.offer(species, position) else panic("there's room")
  while world.wardrobe.pieces[id].is_loose() { routine.step(edit world) }
  world.wardrobe.pieces[id]
}

test "a red dulse is judged on the reef from its very edge, and on the sand just short of that" {
  (position, scenery, score, place) = each(
    (770, Scenery.reef, 25, Place.hook(:crown)),
    (710, Scenery.reef, 25, Place.hook(:crown)),
    (709, Scenery.sand, 13, Place.hook(:left_hip)),
  )

  var world = World(1)
  dulse = judge(edit world, :dulse, position)
  expect (world.around().scenery, taste.score(dulse, world.around()), dulse.place)
    == (scenery, score, place)
}

test "from the sand, she trades one of nine kelps for a red dulse that's on the reef" {
  var world = World { seed: 1, wardrobe: wearing(Hook.all.map(hook => (Species.kelp, hook, 40))) }
  expect judge(edit world, :dulse, each(770, 820)).is_worn()
  expect world.wardrobe.pieces.count(piece => piece.place == :gone(:replaced)) == 1
}

test "from the reef, she trades Hugo VIII for a fire sponge that's on the sand" {
  var world = World(152)
  run_until(edit world, time(24, 12, 0))
  expect world.position == 820 and world.wardrobe.worn().size == 9
  sponge = judge(edit world, :fire, 650)
  expect world.around().scenery == :sand
  expect world.diary.last()?.news.sentence(world.wardrobe.pieces)
    == "She took off Hugo VIII to make room for {sponge.title()}."
}
