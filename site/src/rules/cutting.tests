// Cuttings, from when they're taken until she wears them.
import json
import ./biography
import ./family
import ./helpers {
  finish_molt, ids, latest_news, run_until, run_until_judged, time, wearing, with_old_favorite,
}
import ./hooks { Hook }
import ./piece { Origin, Piece, PieceId }
import ./routine
import ./species { Species }
import ./wardrobe { Refusal }
import ./world { World, read_save }

// Why a cutting is refused, which has to leave the world as it was.
fn refusal(world: World, parent_id: PieceId) -> Refusal? {
  var tried = copy world
  _ = tried.take_cutting(parent_id) catch reason {
    expect tried == world
    return reason
  }

  none
}

fn story(world: World, id: PieceId) -> Text {
  biography.history(world.wardrobe.pieces[id], world.wardrobe.pieces, world.now)
}

test "a cutting goes to a jar with a ribbon, and takes 15 from its parent" {
  var world = World(1)
  before = copy world.wardrobe.pieces
  expect world.take_cutting(0) == 2
  origin = Origin {
    name: "Mabel II",
    species: :lettuce,
    born: time(1, 8, 0),
    parent: 0,
    founder: 0,
    generation: 2,
    is_cutting: true,
  }

  expect world.wardrobe.pieces == [
    Piece { ..before[0], size: 40 },
    before[1],
    Piece { id: 2, origin, place: :jar, size: 15, has_ribbon: true },
  ]

  expect story(world, 2) == "Mabel II was cut from Mabel under an hour ago."
  expect latest_news(world, 1)
    == ["Mabel II the sea lettuce was cut from Mabel, and went to the nursery."]
  expect refusal(world, 0) == :too_small
}

test "a cutting grows in its jar by day, up to 60" {
  var world = World(1)
  id = world.take_cutting(0)
  for (now, size) in [
    (time(1, 22, 0), 29), (time(2, 4, 0), 29), (time(3, 16, 55), 59), (time(3, 17, 0), 60),
    (time(5, 12, 0), 60),
  ] {
    run_until(edit world, now)
    expect (now, Int(world.wardrobe.pieces[id].size)) == (now, size)
  }
}

test "a cutting that's offered at once is fastened to her crown, and is still a cutting" {
  var world = World(1)
  id = world.take_cutting(0)
  expect world.offer_again(id, world.place_beside_her())
  run_until_judged(edit world, id)
  expect world.wardrobe.pieces[id].place == :hook(:crown)
  expect story(world, id).starts_with("Mabel II was cut from Mabel")
}

test "a piece of size 45 can spare a cutting, and one of 44 can't" {
  var world = World(1), later = World(1)
  _ = world.take_cutting(1)
  expect world.wardrobe.pieces[1].size == 30

  run_until(edit later, time(1, 9, 0))
  expect later.wardrobe.pieces[1].size == 44 and refusal(later, 1) == :too_small
}

test "a cutting from a bud takes the family's next name, and none of its parent's molts" {
  var world = with_old_favorite()
  before = copy world.wardrobe.pieces[1]
  expect (Int(before.size), before.molts_survived, before.has_ribbon) == (100, 2, true)
  id = world.take_cutting(1)
  expect world.wardrobe.pieces[1] == Piece { ..before, size: 85 }
  expect story(world, id) == "Mabel IV was cut from Mabel II under an hour ago."
  expect family.summary(world.wardrobe.family(0))
    == "3 descendants, in a family of 3 generations. Still living: 2 of 4, with 1 in the nursery."

  run_until(edit world, time(8, 4, 55))
  expect world.wardrobe.pieces[id].size == 15
  routine.step(edit world)
  expect world.wardrobe.pieces[id].size == 16
}

test "a cutting's own bud is numbered after it, and isn't a cutting" {
  var world = World(1)
  id = world.take_cutting(0)
  expect world.offer_again(id, 600) and world.wardrobe.fasten(id, :crown)
  expect world.wardrobe.bud(id, :left_brow, world.now) == 3
  expect story(world, 3) == "Mabel III budded from Mabel II under an hour ago."
}

test "four cuttings fill the jars, and a fifth is refused until one is released" {
  wardrobe = wearing([(:lettuce, :crown, 100), (:lettuce, :left_hip, 100)])
  var world = World { seed: 1, wardrobe }
  for size in [85, 70, 55, 40] {
    _ = world.take_cutting(0)
    expect world.wardrobe.pieces[0].size == size
  }

  expect ids(world.wardrobe.in_jars()) == [2, 3, 4, 5] and refusal(world, 1) == :no_jar
  world.wardrobe.release(3)
  expect refusal(world, 1) is none
}

test "a cutting is refused while all four ribbons are in use, though the jars are empty" {
  var world = World {
    seed: 1,
    wardrobe: wearing(Hook.all[..5].map(hook => (Species.dulse, hook, 50))),
  }

  for id in 0..4 { _ = world.wardrobe.tie_ribbon(id) }
  expect refusal(world, 0) == :no_ribbon and refusal(world, 4) == :no_ribbon
  world.wardrobe.untie_ribbon(3)
  expect refusal(world, 0) is none
}

test "a cutting is refused from when she begins to molt until her new shell has set" {
  var world = World { ..with_old_favorite(), now: time(10, 8, 0) }
  routine.skip_to_molt(edit world)
  expect world.wardrobe.pieces[1].size == 100 and world.wardrobe.pieces[1].is_worn()
  expect refusal(world, 1) == :molting

  while world.wardrobe.pieces[1].molts_survived == 2 { routine.step(edit world) }
  expect world.activity == :picking_over and refusal(world, 1) == :molting
  finish_molt(edit world)
  expect refusal(world, 1) is none
}

test "a piece that's in a jar, on the sand or gone can't be cut" {
  var world = with_old_favorite()
  world.wardrobe.retire(1, :withered)
  expect refusal(world, 1) == :not_worn and refusal(world, 0) == :not_worn
  expect world.offer_again(1, 600) and refusal(world, 1) == :not_worn
}

test "a save tells a cutting from a bud, even once the diary has forgotten it" {
  var world = with_old_favorite()
  id = world.take_cutting(1)
  expect read_save(json.encode(world)) == world

  world.diary.clear()
  loaded = read_save(json.encode(world)) else panic("it's a good save")
  expect story(loaded, id).contains("was cut from") and story(loaded, 1).contains("budded from")
}
