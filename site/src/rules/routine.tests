import json
import ./headline
import ./helpers {
  dark_rapids, finish_molt, ids, new_in_summer, run_hours, run_until, time, wearing,
}
import ./hooks { Hook }
import ./news { News }
import ./piece { Place }
import ./species { Percent, Species }
import ./tank { Side, Tank }
import ./world { read_save }

fn all_news(world: World) -> List<News> { world.diary.map(entry => entry.news) }

test "she walks to the spot that suits her outfit, and the diary says so once" {
  var world = new_in_summer()
  run_hours(edit world, 3)
  expect world.position == middle_of(1) and world.activity == :resting
  expect all_news(world) == [:moved_in, :settled(:meadow)]
}

test "she fetches a clipping from across the tank, and comes back wearing it" {
  var world = new_in_summer()
  expect world.offer(:tube, 1200) == 2
  run_hours(edit world, 2)
  expect world.activity == :inspecting(2) and world.around().scenery == :grotto
  run_hours(edit world, 4)
  expect world.wardrobe.pieces[2].is_worn() and world.spot() == 1
}

test "only six clippings can wait on the sand" {
  var world = World(1)
  for _ in 0..6 { expect world.offer(:dulse, world.within_reach()) is not none }
  expect world.offer(:dulse, 600) is none
  run_hours(edit world, 8)
  expect world.wardrobe.on_sand().is_empty()
}

test "nothing grows at night" {
  var world = World(1)
  world.now = 22 * 60 + 5
  before = copy world.wardrobe
  run_hours(edit world, 6)
  expect world.wardrobe == before
  run_hours(edit world, 1)
  expect world.wardrobe != before
}

test "she molts every third morning, and picks over her old shell without leaving her spot" {
  var world = World(1)
  skip_to_molt(edit world)
  expect clock.date_text(world.now) == "Day 4, 09:00"
  spot = world.spot()
  finish_molt(edit world)
  expect world.wardrobe.molts == 1 and not world.wardrobe.is_soft and world.spot() == spot
  expect world.wardrobe.pieces[0].molts_survived == 1
  expect clock.date_text(world.next_molt) == "Day 7, 09:00"
}

// She's bare, so in the tank as it came the grotto is her favorite.
fn resting_in(spot: Spot, now: Int) -> World { World { seed: 1, now, position: middle_of(spot) } }

test "she molts in her favorite spot if she's there before eleven" {
  var world = resting_in(2, time(4, 8, 55))
  skip_to_molt(edit world)
  expect world.now == time(4, 10, 35) and world.position == middle_of(4)
}

test "at eleven she gives up on her favorite, and molts in the middle of the spot that she's in" {
  var world = resting_in(0, time(4, 8, 55))
  run_until(edit world, time(4, 11, 0))
  expect world.around().scenery == :reef and world.activity == :walking
  while not world.is_molting() {
    expect not headline.of(world).contains("grotto")
    step(edit world)
  }

  expect world.now == time(4, 11, 20) and world.position == middle_of(3)
}

test "a saved crab who's already late molts where she is, even if it's a later day" {
  for (now, next_molt) in [(time(4, 14, 55), "Day 7, 09:00"), (time(5, 2, 0), "Day 8, 09:00")] {
    var world = read_save(json.encode(resting_in(0, now))) else panic("it's a good save")
    expect not headline.of(world).contains("grotto")
    skip_to_molt(edit world)
    expect world.now == now + 5 and world.position == middle_of(0)
    finish_molt(edit world)
    expect clock.date_text(world.next_molt) == next_molt
  }
}

test "she molts before noon, though her favorite scenery is moved whenever she comes near" {
  var world = resting_in(2, time(4, 8, 55))
  while not world.is_molting() and world.now < time(4, 11, 55) {
    if world.around().scenery == :grotto { world.tank.scenery.reverse() }
    step(edit world)
  }

  expect world.is_molting()
}

test "she steps out of her shell toward the middle of the tank" {
  for (spot, position) in [(0, 260), (4, 940)] {
    var world = World { seed: 1, position: middle_of(spot), activity: :molting }
    step(edit world)
    expect world.position == position and world.spot() == spot
  }
}

test "a clipping that's offered during a molt waits until it's over" {
  var world = World(1)
  skip_to_molt(edit world)
  id = world.offer(:lettuce, world.within_reach()) else panic("there's room")
  finish_molt(edit world)
  expect world.wardrobe.pieces[id].is_loose()
  run_hours(edit world, 3)
  expect world.wardrobe.pieces[id].is_worn() and world.wardrobe.pieces[id].molts_survived == 0
}

test "she judges a clipping by the light that there is now" {
  // On the sand beside the pump, kelp's burden is 12. Its cover is 19 by day, but 12 at night.
  rapids = Tank { scenery: [:sand, :meadow, :kelp, :reef, :grotto], pump_power: 100 }
  for (now, is_worn) in [(12 * 60, true), (0, false)] {
    var world = World { seed: 1, now, tank: rapids, position: 160 }
    _ = world.offer(:kelp, 160)
    run_until(edit world, now + 70)
    expect not world.wardrobe.pieces[0].is_loose() and world.wardrobe.pieces[0].is_worn() == is_worn
  }
}

// Takes the step in which she decides on a clipping at her feet, and returns where that puts it.
fn place_for(species: Species, take world: World) -> Place {
  id = world.offer(species, world.position) else panic("there's room")
  world.activity = :inspecting(id)
  step(edit world)
  world.wardrobe.pieces[id].place
}

test "she judges a clipping where she stands, and not in her favorite spot" {
  // With the lamp turned down, kelp's cover is 11. Its burden is 12 beside the pump, and 5 in the
  // grotto.
  by_the_pump = World { seed: 1, tank: dark_rapids, position: middle_of(0) }
  expect favorite_spot(by_the_pump) == 4
  expect place_for(:kelp, by_the_pump) == :gone(:declined)
  expect place_for(:kelp, World { ..by_the_pump, position: middle_of(4) }) is :hook(_)
}

test "she chooses a hook by the daylight where she stands, even at night" {
  // Dulse likes a light of 40. The sand has 70 by day, so a shaded hip is best, and the grotto has
  // 11, so her crown is. In the dark it would be her crown in both.
  for now in [12 * 60, 0] {
    expect place_for(:dulse, World { seed: 1, now, position: middle_of(2) }) == :hook(:left_hip)
    expect place_for(:dulse, World { seed: 1, now, position: middle_of(4) }) == :hook(:crown)
  }
}

test "her passengers grow by the spot where she stands, and not by her favorite" {
  // Its comfort is 73 in the meadow, 89 on the sand and 29 in the grotto.
  wardrobe = wearing([(:lettuce, :crown, 50)])
  for (spot, size) in [(1, 51), (2, 53), (4, 49)] {
    var world = World { seed: 1, now: 8 * 60 + 55, wardrobe, position: middle_of(spot) }
    expect favorite_spot(world) == 1
    step(edit world)
    expect world.wardrobe.pieces[0].size == size
  }
}

test "she trims the piece that she likes least where she stands" {
  // The fire sponge scores lowest in the meadow, and the tube sponge on the reef. In the meadow the
  // tube sponge fades by a point, and it's spring, so the fire sponge does in both.
  wardrobe =
    wearing([(:fire, :left_hip, 100), (:tube, :right_hip, 100), (:breadcrumb, :crown, 100)])
  for (spot, sizes) in [(1, [87, 99, 100]), (3, [99, 88, 100])] {
    var world = World { seed: 1, now: 8 * 60 + 55, wardrobe, position: middle_of(spot) }
    expect favorite_spot(world) == 3
    step(edit world)
    expect world.wardrobe.pieces.map(piece => Int(piece.size)) == sizes
  }
}

test "she picks over her old shell by the scenery that's there now, even if it has just been moved" {
  // Her soft shell bears only one of the two, and each is best against its own color.
  wardrobe = wearing([(:fire, :left_hip, 100), (:tube, :right_hip, 100)])
  for (scenery, kept) in [(3, 0), (4, 1)] {
    var world = World { seed: 1, wardrobe, activity: :molting }
    step(edit world)
    world.tank.scenery.swap(world.spot(), scenery)
    finish_molt(edit world)
    expect ids(world.wardrobe.worn()) == [kept]
  }
}

test "she prowls by night, and is back in her spot by day" {
  var world = World(1), visited = Set<Int>()
  run_hours(edit world, 4)
  for _ in 0..2 {
    for _ in 0..24 {
      run_hours(edit world, 1)
      visited.add(world.spot())
    }

    expect world.position == middle_of(1)
  }

  expect visited.size > 1
}

test "nothing grows or buds while she's molting" {
  var world = World(1)
  world.next_molt = world.now
  skip_to_molt(edit world)
  before = world.wardrobe.pieces.map(piece => piece.size)
  finish_molt(edit world)
  expect world.wardrobe.pieces.map(piece => piece.size) == before
}

test "a molt that's days late is followed by three full days, and not by another at once" {
  var world = World { seed: 1, now: 9 * 24 * 60 + 12 * 60 }
  skip_to_molt(edit world)
  finish_molt(edit world)
  expect clock.date_text(world.next_molt) == "Day 13, 09:00"
}

test "she looks at clippings in the order that they were offered" {
  var world = World(1)
  _ = world.offer(:dulse, 1200)
  _ = world.offer(:dulse, world.position)
  while world.activity is not :inspecting(_) { step(edit world) }
  expect world.activity == :inspecting(2) and world.wardrobe.pieces[2].place == :sand(1130)
}

test "a save that has her inspecting a piece which isn't there to pick up does no harm" {
  for id in [0, 99] {
    var world = World { ..World(1), activity: :inspecting(id) }
    step(edit world)
    expect world.wardrobe == World(1).wardrobe and world.activity == :resting
  }
}

test "the diary keeps its latest sixty entries" {
  var world = World { seed: 1 }
  for id in 0..61 { world.note(:budded(id)) }
  expect all_news(world) == List.filled_by(60, i => News.budded(i + 1))
}

type Play =
  | offer(Species, Position)
  | move_lamp(Position, Percent)
  | set_pump(Side, Percent)
  | swap_scenery(Spot, Spot)
  | toggle_pufferfish
  | wait(steps: u8)
  | skip

fn play(edit world: World, move: Play) {
  match move {
    :offer(species, position) => _ = world.offer(species, position)
    :move_lamp(position, level) =>
      (world.tank.lamp_position, world.tank.brightness) = (position, level)
    :set_pump(side, power) => (world.tank.pump_side, world.tank.pump_power) = (side, power)
    :swap_scenery(a, b) => world.tank.scenery.swap(a, b)
    :toggle_pufferfish => world.tank.has_pufferfish = not world.tank.has_pufferfish
    :wait(steps) => for _ in 0..steps { step(edit world) }
    :skip => skip_to_molt(edit world)
  }
}

test "however the game is played, it keeps its rules and can be saved" (
  seed: u32,
  moves: List<Play>,
) {
  set_time_limit(120s)
  var world = World(seed)
  for move in moves {
    before = copy world.wardrobe.pieces
    play(edit world, move)
    worn = world.wardrobe.worn()
    expect Hook.all.all(hook => worn.count(piece => piece.place == :hook(hook)) <= 1)
    expect worn.sum(piece => piece.size * piece.origin.species.density) <= world.wardrobe.limit()
    expect before.all(piece => world.wardrobe.pieces[piece.id].origin == piece.origin)
    expect world.wardrobe.is_soft == (world.activity == :picking_over)
  }

  expect read_save(json.encode(world)) == world
}
