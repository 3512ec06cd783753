// Ribbons and jars, from the piece's side.
import json
import random
import ./helpers {
  finish_molt, ids, latest_news, run_until, time, wearing, with_old_favorite_in_jar,
}
import ./hooks { Hook }
import ./piece { Piece, Place }
import ./routine
import ./species { Species }
import ./tank { middle_of }
import ./wardrobe { Wardrobe }
import ./world { World }

fn with_fire_sponge() -> World { World { seed: 1, wardrobe: wearing([(:fire, :crown, 45)]) } }

test "a ribboned piece that would wither goes to a jar, and grows there by day up to 60" {
  var world = with_fire_sponge()
  expect world.wardrobe.tie_ribbon(0)
  for (now, size, place) in [
    (time(1, 22, 0), 31, Place.hook(:crown)),
    (time(3, 9, 0), 8, Place.hook(:crown)),
    (time(3, 10, 0), 8, Place.jar),
    (time(3, 22, 0), 20, Place.jar),
    (time(4, 4, 0), 20, Place.jar),
    (time(12, 0, 0), 60, Place.jar),
  ] {
    run_until(edit world, now)
    piece = world.wardrobe.pieces[0]
    expect (now, Int(piece.size), piece.place) == (now, size, place)
    expect piece.has_ribbon and piece.molts_survived == 0 and world.wardrobe.family(0).size == 1
    if now == time(3, 10, 0) {
      expect world.wardrobe.is_free(:crown)
      expect latest_news(world, 1)
        == ["Mabel the fire sponge was about to wither, and went to the nursery."]
    }
  }
}

test "with no ribbon, the same piece withers" {
  var world = with_fire_sponge()
  run_until(edit world, time(3, 9, 55))
  expect world.wardrobe.pieces[0].is_worn()
  routine.step(edit world)
  expect world.wardrobe.pieces[0].place == :gone(:withered)
}

test "nothing grows in a jar while she molts" {
  var world = with_fire_sponge()
  _ = world.wardrobe.tie_ribbon(0)
  routine.skip_to_molt(edit world)
  (began, before) = (world.now, copy world.wardrobe.pieces[0])
  finish_molt(edit world)
  expect world.now > began + 60 and before.size < 60 and world.wardrobe.pieces[0] == before
}

test "a ribbon that's tied during a molt doesn't sway her, but saves the piece that she leaves" {
  var world = World {
    seed: 1,
    now: time(7, 9, 0),
    position: middle_of(3),
    activity: :molting,
    wardrobe: wearing([(:fire, :crown, 100), (:fire, :left_hip, 90), (:dulse, :right_hip, 100)]),
  }

  routine.step(edit world)
  expect world.activity == :picking_over and world.wardrobe.tie_ribbon(1)
  finish_molt(edit world)
  expect latest_news(world, 4) == [
    "She carried Pearl the red dulse over to her new shell.",
    "She carried Mabel the fire sponge over to her new shell.",
    "Otis the fire sponge was still on her old shell, and went to the nursery.",
    "Her new shell has set. She kept 2 pieces, 1 went to the nursery, and she left 0 behind.",
  ]

  run_until(edit world, time(9, 0, 0))
  saved = copy world.wardrobe.pieces[1]
  expect saved.place == :jar and saved.size == 90 and saved.molts_survived == 0

  world.wardrobe.release(1)
  page = world.album.molts[0]
  expect ids(page.saved_in_nursery()) == [1] and page.left_behind().is_empty()
}

test "a ribboned piece that's traded or turned down goes to a jar" {
  var world = World { seed: 1, wardrobe: wearing(Hook.all.map(hook => (Species.dulse, hook, 30))) }
  for species in [Species.lettuce, :dulse] { _ = world.offer(species, world.position) }
  for id in [8, 10] { expect world.wardrobe.tie_ribbon(id) }

  world.activity = :inspecting(9)
  routine.step(edit world)
  expect latest_news(world, 2) == [
    "She took off Dot to make room for Felix the sea lettuce.",
    "Dot the red dulse was traded, and went to the nursery.",
  ]

  (world.activity, world.busy_until) = (:inspecting(10), 0)
  routine.step(edit world)
  expect latest_news(world, 1) == ["Goldie the red dulse was turned down, and went to the nursery."]
  expect ids(world.wardrobe.in_jars()) == [8, 10]
}

test "a ribboned piece that's smothered goes to a jar, and a bud doesn't inherit a ribbon" {
  var saved = 0
  for seed in 0..100 {
    wardrobe = wearing([(:lettuce, :left_knee, 80), (:fire, :left_hip, 30)])
    var world = World { seed: u32(seed), now: time(1, 8, 55), wardrobe, busy_until: 2000 }
    expect world.wardrobe.tie_ribbon(0) and world.wardrobe.tie_ribbon(1)
    routine.step(edit world)
    [_, loser, bud] = world.wardrobe.pieces else continue
    expect loser.place == :jar and loser.size == 29
    expect bud.place == :hook(:left_hip) and not bud.has_ribbon
    expect latest_news(world, 2) == [
      "Mabel spread to a new hook. Welcome, Mabel II!",
      "Otis the fire sponge was about to be smothered, and went to the nursery.",
    ]

    saved += 1
  }

  expect saved > 0
}

test "a ribbon never sways her: a game goes just the same, but that the lost are in jars" {
  seed = each(1..=4)
  var plain = World(u32(seed)), ribboned = World(u32(seed)), rng = random.new(seed)
  while plain.now < time(26, 0, 0) {
    if rng.below(60) == 0 {
      (species, position) = (Species.all[rng.below(8)], rng.below(1201))
      expect plain.offer(species, position) == ribboned.offer(species, position)
      if rng.choice(ribboned.wardrobe.in_jars()) is some(piece) {
        ribboned.wardrobe.release(piece.id)
      }

      for _ in 0..9 {
        _ = ribboned.wardrobe.tie_ribbon(rng.below(ribboned.wardrobe.pieces.size))
      }
    }

    routine.step(edit plain)
    routine.step(edit ribboned)
    expect (ribboned.position, ribboned.activity) == (plain.position, plain.activity)
    expect ribboned.wardrobe.worn().map(piece => Piece { ..piece, has_ribbon: false })
      == plain.wardrobe.worn()
  }

  expect ribboned.wardrobe.pieces.any(piece => piece.place == :gone(:released))
}

test "a fifth ribbon is refused until one is free, and a released piece can't have one" {
  var wardrobe = wearing(Hook.all[..5].map(hook => (Species.dulse, hook, 30)))
  for id in 0..4 { expect wardrobe.tie_ribbon(id) }
  for id in 0..2 { wardrobe.retire(id, :withered) }
  expect not wardrobe.tie_ribbon(4)

  wardrobe.untie_ribbon(0)
  wardrobe.release(2)
  expect ids(wardrobe.ribboned()) == [0, 1, 2, 3] and ids(wardrobe.in_jars()) == [0, 1]

  wardrobe.release(0)
  expect wardrobe.pieces[0].place == :gone(:released) and not wardrobe.tie_ribbon(0)
  expect wardrobe.tie_ribbon(4)
}

test "a save is refused if it has a fifth ribbon, a lost one, or a jar without one" {
  var wardrobe = wearing(Hook.all[..5].map(hook => (Species.dulse, hook, 30)))
  for id in 0..4 { _ = wardrobe.tie_ribbon(id) }
  wardrobe.retire(0, :withered)
  text = json.encode(wardrobe)
  expect json.try_decode<Wardrobe>(text) == wardrobe
  for (was, edited) in [
    (`"has_ribbon":false`, `"has_ribbon":true`),
    (`"has_ribbon":true`, `"has_ribbon":false`),
    (`"jar"`, `{"gone":"withered"}`),
  ] {
    expect json.try_decode<Wardrobe>(text.replace(was, edited)) is none
  }
}

test "a piece stays in its jar if the sand is full, and only one in a jar can be offered again" {
  var world = with_old_favorite_in_jar()
  expect not world.offer_again(0, 600) and not world.offer_again(99, 600)
  for _ in 0..6 { _ = world.offer(:kelp, 600) }
  before = copy world
  expect not world.offer_again(1, 600) and world == before
}
