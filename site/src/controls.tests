import test_tabs { BrowserTab, becomes_true, css, role, wait }
import ./helpers { caption, open_game, open_saved, point_in_tank, tank_color }
import ./rules/helpers as rules

with test_tabs

fn levels(tab: BrowserTab, selector: Str) -> Text {
  tab.texts(css(selector)).map(text => (text.cut(' ').1 else "").replace(" ,", ",")).join(" ")
}

fn lights(tab: BrowserTab) -> Text { levels(tab, ".spot .light-level") }

fn currents(tab: BrowserTab) -> Text { levels(tab, ".spot .current-level") }

test "the sliders and the pump's side change each spot's light and current" {
  tab = open_game()
  expect lights(tab) == "52 85 70 40 11" and currents(tab) == "80 52 41 38 28"
  tab.type("Lamp position", "1040")
  tab.type("Brightness", "100")
  tab.type("Pump power", "100")
  tab.click("Pump on the right")
  expect lights(tab) == "17 20 45 65 55" and currents(tab) == "28 35 37 50 100"
}

test "each spot shows its appeal, and the best is marked" {
  tab = open_saved(rules.new_in_summer())

  // In the meadow, her sting takes the danger from 20 to 14. Cover less burden is 53 - 10 for the
  // lettuce, whose comfort is 83, and 11 - 9 for the fire sponge, whose comfort is 37.
  expect tab.texts(css(".favorite strong")) == ["Green meadow"]
  expect tab.has_text(css(".favorite .appeal"), "Appeal {86 + 43 + 27 + 2 + 12}")
}

test "the lamp follows a drag along its rail, and stays put afterward" {
  tab = open_game()
  point_in_tank(tab, 420.0, 30.0)
  tab.pointer_down()
  point_in_tank(tab, 900.0, 200.0)
  tab.pointer_up()
  point_in_tank(tab, 200.0, 30.0)
  expect tab.value("Lamp position") == "900"
  wait(1s)
  expect tank_color(tab, 930.0, 25.0).r > 180 and tank_color(tab, 450.0, 25.0).r < 80
}

test "moving the scenery changes the tank, and she follows her meadow" {
  tab = open_saved(rules.new_in_summer())
  tab.focus(css(".spots li:nth-child(2) button"))
  for key in ["space", "right", "space"] { tab.press(key) }
  expect tab.texts(css(".spot strong"))[..3] == ["Kelp forest", "Open sand", "Green meadow"]
  expect currents(tab) == "80 52 49 39 29"
  expect becomes_true(3s, () => caption(tab).contains("settled in the green meadow"))
  wait(1s)
  leaves = tank_color(tab, 605.0, 330.0)
  expect leaves.g > leaves.b
}

test "the pufferfish swims in when he's let in" {
  tab = open_game()
  expect not becomes_true(3s, () => tank_color(tab, 900.0, 190.0).r > 150)
  tab.click("Pufferfish")
  expect becomes_true(5s, () => tank_color(tab, 900.0, 190.0).r > 150)
}

test "the keyboard's focus shows what the pufferfish is for" {
  tab = open_game()
  tab.focus("Offer Tube sponge")
  tab.press("tab")
  wait(1s)
  expect tab.is_focused("Pufferfish")
  expect tab.texts(role(:tooltip)).any(tip => tip.contains("values a sting"))
}
