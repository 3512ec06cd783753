// Pieces that are dropped into the tank, from when they land until she has judged them.
import json
import ./helpers {
  dark_rapids, finish_molt, latest_news, new_in_summer, run_hours, run_until, run_until_judged,
  time, wearing, with_old_favorite_in_jar,
}
import ./hooks { Hook }
import ./piece { Piece, Place }
import ./routine
import ./species { Species }
import ./tank { Position, Scenery, Spot, Tank, middle_of, spot_at }
import ./taste
import ./world { World, read_save }

// Drops a clipping, and runs until the step in which she decides on it.
fn judge(edit world: World, species: Species, position: Position) -> Piece {
  id = world.offer(species, position) else panic("there's room")
  run_until_judged(edit world, id)
  world.wardrobe.pieces[id]
}

// Takes the step in which she decides on a clipping at her feet, and returns where that puts it.
fn place_for(species: Species, take world: World) -> Place {
  id = world.offer(species, world.position) else panic("there's room")
  world.activity = :inspecting(id)
  routine.step(edit world)
  world.wardrobe.pieces[id].place
}

// Runs until the sand is clear, and gives the pieces that she looked at, in order.
fn fetch_all(edit world: World) -> List<Int> {
  var seen = List<Int>()
  while not world.wardrobe.on_sand().is_empty() {
    routine.step(edit world)
    if world.activity is :inspecting(id) and seen.last() != id { seen.push(id) }
  }

  seen
}

// Where pieces land.

test "only six clippings can wait on the sand" {
  var world = World(1)
  for _ in 0..6 {
    expect world.offer(:dulse, world.place_beside_her()) is not none
  }

  expect world.offer(:dulse, 600) is none
  run_hours(edit world, 8)
  expect world.wardrobe.on_sand().is_empty()
}

test "wherever she stands, six pieces that are dropped beside her land apart, in reach and in her spot" {
  for position in 160..=1040 {
    var world = World { ..World(1), position }, places = List<Int>()
    for _ in 0..6 {
      places.push(world.place_beside_her())
      _ = world.offer(:dulse, world.place_beside_her())
    }

    expect places.all(place => spot_at(place) == world.spot() and (place - position).abs() <= 90)
    places.sort()
    for i in 1..6 { expect places[i] - places[i - 1] >= 15 }
  }
}

test "pieces that are dropped beside her at once land apart" {
  var world = World {
    seed: 1,
    wardrobe: wearing(Hook.all[..4].map(hook => (Species.dulse, hook, 30))),
  }

  for id in 0..4 {
    _ = world.wardrobe.tie_ribbon(id)
    world.wardrobe.retire(id, :withered)
    expect world.offer_again(id, world.place_beside_her())
  }

  for _ in 0..2 { _ = world.offer(:kelp, world.place_beside_her()) }
  expect Set.of(world.wardrobe.on_sand().map(piece => piece.place)).size == 6
}

// When she comes for them.

test "she fetches a clipping from across the tank, and comes back wearing it" {
  var world = new_in_summer()
  expect world.offer(:tube, 1200) == 2
  run_hours(edit world, 2)
  expect world.activity == :inspecting(2) and world.around().scenery == :grotto
  run_hours(edit world, 4)
  expect world.wardrobe.pieces[2].is_worn() and world.spot() == 1
}

test "she looks at clippings in the order that they were offered" {
  var world = World(1)
  _ = world.offer(:dulse, 1200)
  _ = world.offer(:dulse, world.position)
  while world.activity is not :inspecting(_) { routine.step(edit world) }
  expect world.activity == :inspecting(2) and world.wardrobe.pieces[2].place == :sand(1130)
}

test "a piece that's offered again waits its turn, and is the same piece once she has it on" {
  var world = with_old_favorite_in_jar()
  before = copy world.wardrobe.pieces[1]
  expect (before.origin.parent, Int(before.size), before.molts_survived) == (some(0), 60, 2)
  expect world.offer(:kelp, world.place_beside_her()) == 3
    and world.offer_again(1, world.place_beside_her())
  expect fetch_all(edit world) == [3, 1]
  piece = world.wardrobe.pieces[1]
  expect piece.is_worn() and piece == Piece { ..before, place: piece.place }
}

test "a piece from a jar takes as long to sink as a clipping does" {
  var from_jar = with_old_favorite_in_jar(), fresh = with_old_favorite_in_jar()
  expect from_jar.offer_again(1, 400) and fresh.offer(:lettuce, 400) == 3
  while from_jar.activity == :resting { routine.step(edit from_jar) }
  while fresh.activity == :resting { routine.step(edit fresh) }
  expect from_jar.now == time(8, 12, 30) and fresh.now == from_jar.now
}

test "a clipping that's offered during a molt waits until it's over" {
  var world = World(1)
  routine.skip_to_molt(edit world)
  id = world.offer(:lettuce, world.place_beside_her()) else panic("there's room")
  finish_molt(edit world)
  expect world.wardrobe.pieces[id].is_loose()
  run_hours(edit world, 3)
  expect world.wardrobe.pieces[id].is_worn() and world.wardrobe.pieces[id].molts_survived == 0
}

type Move = clipping | from_jar(Spot) | wait(steps: u8) | reload
type Moves = List<Move> where it.size <= 24

test "she fetches in the order of a plain queue, through reloads and repeated offers" (
  moves: Moves,
) {
  // She turns down every kelp here, so each goes back to its jar.
  var world = World { seed: 1, tank: dark_rapids, position: 160 }, queue = List<Int>()
  for id in 0..4 {
    _ = world.wardrobe.tie_ribbon(world.wardrobe.add_clipping(:kelp, 160, 0))
    world.wardrobe.retire(id, :declined)
  }

  for move in moves {
    match move {
      :clipping => if world.offer(:dulse, 160) is some(id) { queue.push(id) }
      :from_jar(id) => if world.offer_again(id, 160) { queue.push(id) }
      :reload => world = read_save(json.encode(world)) else panic("it's a good save")
      :wait(steps) => for _ in 0..steps % 40 {
        routine.step(edit world)
        if world.activity is :inspecting(id) { expect queue.first() == id }
        queue.retain(id => world.wardrobe.pieces[id].is_loose())
      }
    }

    expect world.next_to_fetch()?.id == queue.first() and world.drops.size <= 6
  }
}

// Where she stands to judge them.

test "a red dulse is judged on the reef from its very edge, and on the sand just short of that" {
  (position, scenery, score, place) = each(
    (770, Scenery.reef, 25, Place.hook(:crown)),
    (710, Scenery.reef, 25, Place.hook(:crown)),
    (709, Scenery.sand, 13, Place.hook(:left_hip)),
  )

  var world = World(1)
  dulse = judge(edit world, :dulse, position)
  expect (world.around().scenery, taste.score(dulse, world.around()), dulse.place)
    == (scenery, score, place)
}

test "from the sand, she trades one of nine kelps for a red dulse that's on the reef" {
  var world = World { seed: 1, wardrobe: wearing(Hook.all.map(hook => (Species.kelp, hook, 40))) }
  expect judge(edit world, :dulse, each(770, 820)).is_worn()
  expect world.wardrobe.pieces.count(piece => piece.place == :gone(:replaced)) == 1
}

test "from the reef, she trades Hugo VIII for a fire sponge that's on the sand" {
  var world = World(152)
  run_until(edit world, time(24, 12, 0))
  expect world.position == 820 and world.wardrobe.worn().size == 9
  sponge = judge(edit world, :fire, 650)
  expect world.around().scenery == :sand
  expect world.diary.last()?.news.sentence(world.wardrobe.pieces)
    == "She took off Hugo VIII to make room for {sponge.title()}."
}

type Gift = clipping | from_jar | wild

test "she stops at the first stride that has a piece within 90 and in her spot, by day or night" (
  start: Position,
  aim: Position,
  gift: Gift,
  is_night: Bool,
) {
  now = if gift == :wild {
    time(7, 5, 55)
  } else if is_night {
    time(7, 0, 0)
  } else {
    time(7, 9, 0)
  }

  var world = World { ..World(1), now, next_molt: time(10, 9, 0), position: start }
  _ = world.wardrobe.tie_ribbon(0)
  world.wardrobe.retire(0, :withered)
  match gift {
    :clipping => _ = world.offer(:dulse, aim)
    :from_jar => _ = world.offer_again(0, aim)
    :wild => {}
  }

  lies_at = if gift == :wild { 600 } else { aim.clamp(70, 1130) }
  var stop = start
  while (lies_at - stop).abs() > 90 or spot_at(stop) != spot_at(lies_at) {
    stop += (lies_at - stop).clamp(-24, 24)
  }

  routine.step(edit world)
  id = world.next_to_fetch()?.id else panic("it's on the sand")
  run_until_judged(edit world, id)
  expect world.position == stop
}

test "a saved crab who's inspecting a piece from next door finishes there, and walks on for the next" {
  var saved = World { ..World(1), position: 690, busy_until: time(1, 8, 20) }
  saved.activity = :inspecting(saved.wardrobe.add_clipping(:dulse, 770, saved.now))
  var world = read_save(json.encode(saved)) else panic("it's a good save")
  expect world.offer(:dulse, 770) == 3
  for (id, position, hook) in [(2, 690, Hook.left_hip), (3, 714, Hook.crown)] {
    run_until_judged(edit world, id)
    expect world.position == position and world.wardrobe.pieces[id].place == :hook(hook)
  }
}

test "a save that has her inspecting a piece which isn't there to pick up does no harm" {
  for id in [0, 99] {
    var world = World { ..World(1), activity: :inspecting(id) }
    routine.step(edit world)
    expect world.wardrobe == World(1).wardrobe and world.activity == :resting
  }
}

// What she makes of them.

test "she judges a clipping by the light that there is now" {
  // On the sand beside the pump, kelp's burden is 12. Its cover is 19 by day, but 12 at night.
  rapids = Tank { scenery: [:sand, :meadow, :kelp, :reef, :grotto], pump_power: 100 }
  for (now, is_worn) in [(12 * 60, true), (0, false)] {
    var world = World { seed: 1, now, tank: rapids, position: 160 }
    _ = world.offer(:kelp, 160)
    run_until(edit world, now + 70)
    expect not world.wardrobe.pieces[0].is_loose() and world.wardrobe.pieces[0].is_worn() == is_worn
  }
}

test "she judges a clipping where she stands, and not in her favorite spot" {
  // With the lamp turned down, kelp's cover is 11. Its burden is 12 beside the pump, and 5 in the
  // grotto.
  by_the_pump = World { seed: 1, tank: dark_rapids, position: middle_of(0) }
  expect routine.favorite_spot(by_the_pump) == 4
  expect place_for(:kelp, by_the_pump) == :gone(:declined)
  expect place_for(:kelp, World { ..by_the_pump, position: middle_of(4) }) is :hook(_)
}

test "she chooses a hook by the daylight where she stands, even at night" {
  // Dulse likes a light of 40. The sand has 70 by day, so a shaded hip is best, and the grotto has
  // 11, so her crown is. In the dark it would be her crown in both.
  for now in [12 * 60, 0] {
    expect place_for(:dulse, World { seed: 1, now, position: middle_of(2) }) == :hook(:left_hip)
    expect place_for(:dulse, World { seed: 1, now, position: middle_of(4) }) == :hook(:crown)
  }
}

test "the diary says why she let a clipping go" {
  var full = World { seed: 1, wardrobe: wearing(Hook.all.map(hook => (Species.kelp, hook, 40))) }
  _ = judge(edit full, :kelp, 600)
  expect latest_news(full, 1)
    == ["She let Felix the sugar kelp go: there’s no room, and nothing she’d trade."]

  var dark = World { ..World(1), tank: dark_rapids }
  _ = judge(edit dark, :kelp, 160)
  expect latest_news(dark, 1)
    == ["She let Pearl the sugar kelp go: it’s more burden than help here."]
}

test "a piece that's offered again goes back to a jar if she has nine that score higher" {
  var world = with_old_favorite_in_jar()
  before = copy world.wardrobe.pieces[1]
  world.tank.has_pufferfish = true
  for hook in Hook.all {
    id = world.wardrobe.add_clipping(:breadcrumb, 600, 0)
    expect world.wardrobe.fasten(id, hook) and world.wardrobe.resize(id, 50)
  }

  expect world.offer_again(1, world.place_beside_her())
  expect fetch_all(edit world) == [1] and world.wardrobe.pieces[1] == before
}
