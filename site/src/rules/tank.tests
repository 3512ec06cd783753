fn lights(tank: Tank) -> List<Int> {
  List.filled_by(spot_count, spot => tank.by_day(spot, :spring).light)
}

fn currents(tank: Tank) -> List<Int> {
  List.filled_by(spot_count, spot => tank.by_day(spot, :spring).current)
}

test "light fades away from the lamp, and scenery shades the floor" {
  expect lights(Tank {}) == [52, 85, 70, 40, 11]
  expect lights(Tank { lamp_position: 1040, brightness: 100 }) == [17, 20, 45, 65, 55]
  expect lights(Tank { brightness: 0 }) == [0, 0, 0, 0, 0]
}

test "scenery slows the current for the spots behind it" {
  expect currents(Tank {}) == [80, 52, 41, 38, 28]
  expect currents(Tank { pump_side: :right, pump_power: 100 }) == [28, 35, 37, 50, 100]
}

test "the pufferfish makes open ground the most dangerous" {
  expect Tank {}.by_day(2, :spring).danger == 25
  expect Tank { has_pufferfish: true }.by_day(2, :spring).danger == 100
  expect Tank { has_pufferfish: true }.by_day(4, :spring).danger == 40
}

test "the strips at the ends belong to the nearest spots" {
  expect [0, 269, 270, 929, 930, 1200].map(position => Int(spot_at(position))) == [0, 0, 1, 3, 4, 4]
}

test "a spot's middle is in that spot" (spot: Spot) { expect spot_at(middle_of(spot)) == spot }

test "a spot that the lamp hardly reaches gets no brighter when the lamp goes out" {
  dim = Tank { brightness: 20 }
  expect lights(dim) == [11, 19, 15, 9, 2]
  expect List.filled_by(spot_count, spot => Int(dim.by_night(spot, :spring).light))
    == [5, 5, 5, 5, 2]
}
