import test_tabs { css, wait }
import ./helpers { caption, is_shell, open_game, tank_color }

with test_tabs

test "the clock runs, and the tank goes dark at night" {
  tab = open_game()
  expect tab.texts(css(".date")) == ["Day 1, 08:00"]
  wait(1s)
  by_day = tank_color(tab, 420.0, 140.0)
  wait(39s)
  expect tab.texts(css(".date")) == ["Day 2, 00:00"]
  expect tank_color(tab, 420.0, 140.0).g < by_day.g * 2 / 3
}

test "she walks from the open sand to the meadow" {
  tab = open_game()
  wait(200ms)
  expect is_shell(tank_color(tab, 550.0, 505.0)) and not is_shell(tank_color(tab, 335.0, 500.0))
  wait(4s)
  expect is_shell(tank_color(tab, 335.0, 500.0)) and not is_shell(tank_color(tab, 555.0, 500.0))
  expect caption(tab) == "She has settled in the green meadow for the day."
}

test "the page and the album fit a phone" {
  tab = open_game()
  tab.resize(360, 740)
  expect not tab.overflows_horizontally(css("html"))
  tab.click("Album")
  for chapter in ["Molts", "Families", "Rosettes", "Diary"] {
    tab.click(chapter)
    expect not tab.overflows_horizontally(css("dialog"))
  }
}

test "nothing that a person clicks or types breaks the page" {
  set_time_limit(3m)
  open_game().run_random_steps(60)
}
