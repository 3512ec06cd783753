import ./helpers { finish_molt, run_until, time }
import ./routine
import ./world { World }

test "each season lasts six days and changes at midnight, and the year repeats" {
  expect at(time(6, 23, 55)) == :spring and at(time(7, 0, 0)) == :summer
  expect [1, 12, 13, 18, 19, 24, 25].map(day => at(time(day, 12, 0)))
    == [Season.spring, :summer, :autumn, :autumn, :winter, :winter, :spring]
}

test "the next season begins just when the time that's left runs out" (now: u32) {
  change = now + minutes_left(now)
  expect at(change - 1) == at(now) and at(change) == at(now).next() and minutes_into(change) == 0
}

// The clippings that have come since she moved in with her two.
fn newcomers(world: World) -> List<(Species, Int)> {
  clippings = world.wardrobe.pieces[2..].filter(piece => piece.origin.parent is none)
  clippings.map(piece => (piece.origin.species, Int(piece.origin.born)))
}

test "from day 7, each season brings its wild clipping at six, whether the player waits or skips" {
  is_skipping = each(false, true)
  var world = World(1)
  while world.now < time(26, 0, 0) {
    if is_skipping and not world.is_molting() { routine.skip_to_molt(edit world) }
    routine.step(edit world)
  }

  expect newcomers(world) == [
    (Species.kelp, time(7, 6, 0)),
    (:dulse, time(13, 6, 0)),
    (:wrack, time(19, 6, 0)),
    (:lettuce, time(25, 6, 0)),
  ]
}

// She's busy, so she fetches nothing before six.
fn just_before_six(on_sand: Int) -> World {
  var world = World { ..World(1), now: time(7, 5, 55), busy_until: time(7, 6, 30) }
  world.next_molt = time(7, 9, 0)
  for _ in 0..on_sand { _ = world.offer(:tube, 100) }
  world
}

test "a wild clipping drops in the middle of the tank, and founds a family" {
  var world = just_before_six(5)
  routine.step(edit world)
  wild = world.wardrobe.pieces.last() else panic("she has pieces")
  expect wild.place == :sand(600) and wild.size == 30 and wild.origin.founder == wild.id
  expect world.diary.last()?.news.sentence(world.wardrobe.pieces)
    == "A wild clipping has drifted in: Rufus the sugar kelp."
}

test "if the sand is full at six, that season has no wild clipping" {
  var world = just_before_six(6)
  run_until(edit world, time(12, 23, 55))
  expect newcomers(world).map(it => it.0) == List.filled(6, Species.tube)
}

test "her outfit keeps changing, and she carries nothing over for a whole year" {
  var world = World(1)
  for molt in 0..24 {
    for i in 0..3 {
      _ = world.offer(Species.all[(3 * molt + i) % 8], world.place_beside_her())
    }

    routine.skip_to_molt(edit world)
    finish_molt(edit world)
    expect not world.wardrobe.worn().is_empty()
    expect world.wardrobe.worn().all(piece => piece.age(world.now) < 24 * minutes_per_day)
  }
}
