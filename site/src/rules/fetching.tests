// Where she stands to judge a piece that has been dropped into the tank.
import json
import ./helpers { dark_rapids, latest_news, run_until, run_until_judged, time, wearing }
import ./hooks { Hook }
import ./piece { Piece, Place }
import ./routine
import ./species { Species }
import ./tank { Position, Scenery, spot_at }
import ./taste
import ./world { World, read_save }

// Drops a clipping, and runs until the step in which she decides on it.
fn judge(edit world: World, species: Species, position: Position) -> Piece {
  id = world.offer(species, position) else panic("there's room")
  run_until_judged(edit world, id)
  world.wardrobe.pieces[id]
}

test "a red dulse is judged on the reef from its very edge, and on the sand just short of that" {
  (position, scenery, score, place) = each(
    (770, Scenery.reef, 25, Place.hook(:crown)),
    (710, Scenery.reef, 25, Place.hook(:crown)),
    (709, Scenery.sand, 13, Place.hook(:left_hip)),
  )

  var world = World(1)
  dulse = judge(edit world, :dulse, position)
  expect (world.around().scenery, taste.score(dulse, world.around()), dulse.place)
    == (scenery, score, place)
}

test "from the sand, she trades one of nine kelps for a red dulse that's on the reef" {
  var world = World { seed: 1, wardrobe: wearing(Hook.all.map(hook => (Species.kelp, hook, 40))) }
  expect judge(edit world, :dulse, each(770, 820)).is_worn()
  expect world.wardrobe.pieces.count(piece => piece.place == :gone(:replaced)) == 1
}

test "from the reef, she trades Hugo VIII for a fire sponge that's on the sand" {
  var world = World(152)
  run_until(edit world, time(24, 12, 0))
  expect world.position == 820 and world.wardrobe.worn().size == 9
  sponge = judge(edit world, :fire, 650)
  expect world.around().scenery == :sand
  expect world.diary.last()?.news.sentence(world.wardrobe.pieces)
    == "She took off Hugo VIII to make room for {sponge.title()}."
}

test "the diary says why she let a clipping go" {
  var full = World { seed: 1, wardrobe: wearing(Hook.all.map(hook => (Species.kelp, hook, 40))) }
  _ = judge(edit full, :kelp, 600)
  expect latest_news(full, 1)
    == ["She let Felix the sugar kelp go: there’s no room, and nothing she’d trade."]

  var dark = World { ..World(1), tank: dark_rapids }
  _ = judge(edit dark, :kelp, 160)
  expect latest_news(dark, 1)
    == ["She let Pearl the sugar kelp go: it’s more burden than help here."]
}

test "a saved crab who's inspecting a piece from next door finishes there, and walks on for the next" {
  var saved = World { ..World(1), position: 690, busy_until: time(1, 8, 20) }
  saved.activity = :inspecting(saved.wardrobe.add_clipping(:dulse, 770, saved.now))
  var world = read_save(json.encode(saved)) else panic("it's a good save")
  expect world.offer(:dulse, 770) == 3
  for (id, position, hook) in [(2, 690, Hook.left_hip), (3, 714, Hook.crown)] {
    run_until_judged(edit world, id)
    expect world.position == position and world.wardrobe.pieces[id].place == :hook(hook)
  }
}

type Gift = clipping | from_jar | wild

test "she stops at the first stride that has a piece within 90 and in her spot, by day or night" (
  start: Position,
  aim: Position,
  gift: Gift,
  is_night: Bool,
) {
  now = if gift == :wild {
    time(7, 5, 55)
  } else if is_night {
    time(7, 0, 0)
  } else {
    time(7, 9, 0)
  }

  var world = World { ..World(1), now, next_molt: time(10, 9, 0), position: start }
  _ = world.wardrobe.tie_ribbon(0)
  world.wardrobe.retire(0, :withered)
  match gift {
    :clipping => _ = world.offer(:dulse, aim)
    :from_jar => _ = world.offer_again(0, aim)
    :wild => {}
  }

  lies_at = if gift == :wild { 600 } else { aim.clamp(70, 1130) }
  var stop = start
  while (lies_at - stop).abs() > 90 or spot_at(stop) != spot_at(lies_at) {
    stop += (lies_at - stop).clamp(-24, 24)
  }

  routine.step(edit world)
  id = world.next_to_fetch()?.id else panic("it's on the sand")
  run_until_judged(edit world, id)
  expect world.position == stop
}

test "wherever she stands, six pieces that are dropped beside her land apart, in reach and in her spot" {
  for position in 160..=1040 {
    var world = World { ..World(1), position }, places = List<Int>()
    for _ in 0..6 {
      places.push(world.within_reach())
      _ = world.offer(:dulse, world.within_reach())
    }

    expect places.all(place => spot_at(place) == world.spot() and (place - position).abs() <= 90)
    places.sort()
    for i in 1..6 { expect places[i] - places[i - 1] >= 15 }
  }
}
