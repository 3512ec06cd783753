import json
import ./headline
import ./helpers { finish_molt, ids, new_in_summer, run_hours, run_until, time, wearing }
import ./news { News }
import ./tank
import ./world { read_save }

fn all_news(world: World) -> List<News> { world.diary.map(entry => entry.news) }

test "she walks to the spot that suits her outfit, and the diary says so once" {
  var world = new_in_summer()
  run_hours(edit world, 3)
  expect world.position == middle_of(1) and world.activity == :resting
  expect all_news(world) == [:moved_in, :settled(:meadow)]
}

test "nothing grows at night" {
  var world = World(1)
  world.now = 22 * 60 + 5
  before = copy world.wardrobe
  run_hours(edit world, 6)
  expect world.wardrobe == before
  run_hours(edit world, 1)
  expect world.wardrobe != before
}

test "she molts every third morning, and picks over her old shell without leaving her spot" {
  var world = World(1)
  skip_to_molt(edit world)
  expect clock.date_text(world.now) == "Day 4, 09:00"
  spot = world.spot()
  finish_molt(edit world)
  expect world.wardrobe.molts == 1 and not world.wardrobe.is_soft and world.spot() == spot
  expect world.wardrobe.pieces[0].molts_survived == 1
  expect clock.date_text(world.next_molt) == "Day 7, 09:00"
}

// She's bare, so in the tank as it came the grotto is her favorite.
fn resting_in(spot: Spot, now: Int) -> World { World { seed: 1, now, position: middle_of(spot) } }

test "she molts in her favorite spot if she's there before eleven" {
  var world = resting_in(2, time(4, 8, 55))
  skip_to_molt(edit world)
  expect world.now == time(4, 10, 35) and world.position == middle_of(4)
}

test "at eleven she gives up on her favorite, and molts in the middle of the spot that she's in" {
  var world = resting_in(0, time(4, 8, 55))
  run_until(edit world, time(4, 11, 0))
  expect world.around().scenery == :reef and world.activity == :walking
  while not world.is_molting() {
    expect not headline.of(world).contains("grotto")
    step(edit world)
  }

  expect world.now == time(4, 11, 20) and world.position == middle_of(3)
}

test "a saved crab who's already late molts where she is, even if it's a later day" {
  for (now, next_molt) in [(time(4, 14, 55), "Day 7, 09:00"), (time(5, 2, 0), "Day 8, 09:00")] {
    var world = read_save(json.encode(resting_in(0, now))) else panic("it's a good save")
    expect not headline.of(world).contains("grotto")
    skip_to_molt(edit world)
    expect world.now == now + 5 and world.position == middle_of(0)
    finish_molt(edit world)
    expect clock.date_text(world.next_molt) == next_molt
  }
}

test "she molts before noon, though her favorite scenery is moved whenever she comes near" {
  var world = resting_in(2, time(4, 8, 55))
  while not world.is_molting() and world.now < time(4, 11, 55) {
    if world.around().scenery == :grotto { world.tank.scenery.reverse() }
    step(edit world)
  }

  expect world.is_molting()
}

test "she steps out of her shell toward the middle of the tank" {
  for (spot, position) in [(0, 260), (4, 940)] {
    var world = World { seed: 1, position: middle_of(spot), activity: :molting }
    step(edit world)
    expect world.position == position and world.spot() == spot
  }
}

test "her passengers grow by the spot where she stands, and not by her favorite" {
  // Its comfort is 73 in the meadow, 89 on the sand and 29 in the grotto.
  wardrobe = wearing([(:lettuce, :crown, 50)])
  for (spot, size) in [(1, 51), (2, 53), (4, 49)] {
    var world = World { seed: 1, now: 8 * 60 + 55, wardrobe, position: middle_of(spot) }
    expect favorite_spot(world) == 1
    step(edit world)
    expect world.wardrobe.pieces[0].size == size
  }
}

test "she trims the piece that she likes least where she stands" {
  // The fire sponge scores lowest in the meadow, and the tube sponge on the reef. In the meadow the
  // tube sponge fades by a point, and it's spring, so the fire sponge does in both.
  wardrobe =
    wearing([(:fire, :left_hip, 100), (:tube, :right_hip, 100), (:breadcrumb, :crown, 100)])
  for (spot, sizes) in [(1, [87, 99, 100]), (3, [99, 88, 100])] {
    var world = World { seed: 1, now: 8 * 60 + 55, wardrobe, position: middle_of(spot) }
    expect favorite_spot(world) == 3
    step(edit world)
    expect world.wardrobe.pieces.map(piece => Int(piece.size)) == sizes
  }
}

test "she picks over her old shell by the scenery that's there now, even if it has just been moved" {
  // Her soft shell bears only one of the two, and each is best against its own color.
  wardrobe = wearing([(:fire, :left_hip, 100), (:tube, :right_hip, 100)])
  for (scenery, kept) in [(3, 0), (4, 1)] {
    var world = World { seed: 1, wardrobe, activity: :molting }
    step(edit world)
    world.tank.scenery.swap(world.spot(), scenery)
    finish_molt(edit world)
    expect ids(world.wardrobe.worn()) == [kept]
  }
}

test "she prowls by night, and is back in her spot by day" {
  var world = World(1), visited = Set<Int>()
  run_hours(edit world, 4)
  for _ in 0..2 {
    for _ in 0..24 {
      run_hours(edit world, 1)
      visited.add(world.spot())
    }

    expect world.position == middle_of(1)
  }

  expect visited.size > 1
}

test "nothing grows or buds while she's molting" {
  var world = World(1)
  world.next_molt = world.now
  skip_to_molt(edit world)
  before = world.wardrobe.pieces.map(piece => piece.size)
  finish_molt(edit world)
  expect world.wardrobe.pieces.map(piece => piece.size) == before
}

test "a molt that's days late is followed by three full days, and not by another at once" {
  var world = World { seed: 1, now: 9 * 24 * 60 + 12 * 60 }
  skip_to_molt(edit world)
  finish_molt(edit world)
  expect clock.date_text(world.next_molt) == "Day 13, 09:00"
}
