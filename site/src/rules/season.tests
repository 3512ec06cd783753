import ./helpers { time }

test "each season lasts six days and changes at midnight, and the year repeats" {
  expect at(time(6, 23, 55)) == :spring and at(time(7, 0, 0)) == :summer
  expect [1, 12, 13, 18, 19, 24, 25].map(day => at(time(day, 12, 0)))
    == [Season.spring, :summer, :autumn, :autumn, :winter, :winter, :spring]
}

test "the next season begins just when the time that's left runs out" (now: u32) {
  change = now + minutes_left(now)
  expect at(change - 1) == at(now) and at(change) == at(now).next() and minutes_into(change) == 0
}
