import ./helpers { new_in_summer, run_hours, time }

test "old news gives way to what she's doing" {
  var world = new_in_summer()
  run_hours(edit world, 2)
  expect of(world) == "She has settled in the green meadow for the day."
  run_hours(edit world, 2)
  expect of(world) == "She’s spending the day in the green meadow."

  world.tank.scenery.swap(1, 2)
  routine.step(edit world)
  expect of(world) == "She’s heading for the green meadow."

  world.now = time(7, 23, 0)
  expect of(world) == "The lamp is out, and she’s on the prowl."
  _ = world.offer(:kelp, 100)
  expect of(world) == "She has her eye on Pearl the sugar kelp."
  routine.skip_to_molt(edit world)
  expect of(world) == "She’s wriggling loose from her shell…"
}

test "she isn't said to have settled somewhere that she has left" {
  var world = new_in_summer()
  run_hours(edit world, 1)
  world.tank.scenery.swap(1, 2)
  routine.step(edit world)
  expect of(world) == "She’s heading for the green meadow."
}

test "she isn't said to be in scenery that was moved away while the tank was paused" {
  for hours in [1, 5] {
    var world = new_in_summer()
    run_hours(edit world, hours)
    world.tank.scenery.swap(1, 2)
    expect of(world) == "She’s heading for the green meadow."
  }
}

test "she isn't said to have her eye on a clipping while she walks off to molt" {
  var world = World { ..World(1), now: time(7, 12, 0), next_molt: time(7, 12, 0) }
  _ = world.offer(:kelp, 1100)
  routine.step(edit world)
  expect of(world) == "She’s heading for the green meadow."
}

test "from eleven she's said to be getting ready to molt where she is" {
  var world = World { ..new_in_summer(), now: time(10, 10, 55), position: 660 }
  expect of(world) == "She’s heading for the green meadow."
  routine.step(edit world)
  expect of(world) == "She’s getting ready to molt in the open sand."
}
