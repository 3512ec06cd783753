import test_tabs { BrowserTab, becomes_true, css, wait }
import ./helpers { caption, open_game }

with test_tabs

fn clock_shows(tab: BrowserTab) -> List<Text> { tab.texts(css(".date, .forecast")) }

test "the clock can be stopped and hurried" {
  tab = open_game()
  expect clock_shows(tab) == ["Day 1, 08:00", "Molts in 3 days 1 hour"]
  tab.click("Pause")
  wait(5s)
  expect tab.is_visible("Paused") and clock_shows(tab)[0] == "Day 1, 08:00"
  tab.click("Fast")
  wait(5s)
  expect not tab.is_visible("Paused")
  expect clock_shows(tab) == ["Day 1, 18:00", "Molts in 2 days 15 hours"]
}

test "skipping starts a molt even from a pause, and can't be done twice at once" {
  tab = open_game()
  tab.click("Pause")
  tab.click("Skip to molt")
  expect clock_shows(tab) == ["Day 4, 09:00", "Molting now"] and tab.is_disabled("Skip to molt")
  expect becomes_true(3s, () => caption(tab).starts_with("She has molted!"))
  expect becomes_true(3s, () => caption(tab).starts_with("She carried Mabel"))
  expect becomes_true(20s, () => caption(tab).starts_with("Her new shell has set."))
  expect tab.is_enabled("Skip to molt")
}

test "a molt plays at normal speed, even when the clock is fast" {
  tab = open_game()
  tab.click("Fast")
  tab.click("Skip to molt")
  wait(3s)
  expect clock_shows(tab) == ["Day 4, 10:00", "Molting now"]
}
