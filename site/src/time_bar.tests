import test_tabs { BrowserTab, becomes_true, css, wait }
import ./helpers { caption, open_game, open_saved }
import ./rules/helpers as rules
import ./rules/world { World }

with test_tabs

fn clock_shows(tab: BrowserTab) -> List<Text> { tab.texts(css(".date, .forecast")) }

test "the clock can be stopped and hurried" {
  tab = open_game()
  expect clock_shows(tab) == ["Day 1, 08:00", "Molts in 3 days 1 hour"]
  tab.click("Pause")
  wait(5s)
  expect tab.is_visible("Paused") and clock_shows(tab)[0] == "Day 1, 08:00"
  tab.click("Fast")
  wait(5s)
  expect not tab.is_visible("Paused")
  expect clock_shows(tab) == ["Day 1, 18:00", "Molts in 2 days 15 hours"]
}

test "skipping starts a molt even from a pause, and can't be done twice at once" {
  tab = open_game()
  tab.click("Pause")
  tab.click("Skip to molt")
  expect clock_shows(tab) == ["Day 4, 09:00", "Molting now"] and tab.is_disabled("Skip to molt")
  expect becomes_true(3s, () => caption(tab).starts_with("She has molted!"))
  expect becomes_true(3s, () => caption(tab).starts_with("She carried Mabel"))
  expect becomes_true(20s, () => caption(tab).starts_with("Her new shell has set."))
  expect tab.is_enabled("Skip to molt")
}

test "once a molt is due she's about to molt, and it can still be skipped to" {
  tab = open_saved(World { seed: 1, now: rules.time(4, 9, 0), position: 160 })
  tab.click("Pause")
  expect clock_shows(tab) == ["Day 4, 09:00", "About to molt"] and tab.is_enabled("Skip to molt")
  expect caption(tab) == "She’s heading for the violet grotto."
}

test "a molt plays at normal speed, even when the clock is fast" {
  tab = open_game()
  tab.click("Fast")
  tab.click("Skip to molt")
  wait(3s)
  expect clock_shows(tab) == ["Day 4, 10:00", "Molting now"]
}

fn season_shows(tab: BrowserTab) -> List<Text> { tab.texts(css(".season, .next-season, .date")) }

test "the season and the time until the next show by the date, and change at midnight" {
  tab = open_saved(World { ..World(1), now: rules.time(6, 23, 55), next_molt: rules.time(7, 9, 0) })
  expect season_shows(tab) == ["Spring", "Summer in 1 hour", "Day 6, 23:00"]
  wait(1s)
  expect season_shows(tab) == ["Summer", "Autumn in 6 days", "Day 7, 00:00"]
  expect caption(tab) == "Summer has come. It’s the season for gold, and violet is out."
}

test "the time bar fits the narrowest phone, with its longest words" {
  now = rules.time(1009, 1, 0)
  tab = open_saved(World { ..World(1), now, next_molt: rules.time(1012, 0, 0) })
  tab.click("Pause")
  expect season_shows(tab) == ["Spring", "Summer in 5 days 23 hours", "Day 1009, 01:00"]
  for width in [320, 360, 721] {
    tab.resize(width, 640)
    skip = tab.bounding_box("Skip to molt")
    expect not tab.overflows_horizontally(css("html")) and skip.x + skip.width <= F64(width)
  }
}
