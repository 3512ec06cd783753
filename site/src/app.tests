import test_tabs { BrowserTab, TestColor, css, open_tab, wait }

with test_tabs

test "each species is drawn in its own color" {
  tab = open_tab("/")
  expect tab.count(css(".swatch")) == 8
  lettuce = tab.color_at(css(".swatch:nth-of-type(1)"), 64.0, 64.0)
  expect lettuce.g > lettuce.r and lettuce.g > lettuce.b
  fire = tab.color_at(css(".swatch:nth-of-type(7)"), 64.0, 100.0)
  expect fire.r > 2 * fire.g and fire.r > 2 * fire.b
}

test "the clock runs, and the tank goes dark at night" {
  tab = open_tab("/")
  tab.set_frame_rate(4)
  expect tab.texts(css(".date")) == ["Day 1, 08:00"]
  wait(1s)
  by_day = tab.color_at(css("#tank"), 300.0, 100.0)
  wait(39s)
  expect tab.texts(css(".date")) == ["Day 2, 00:00"]
  expect tab.color_at(css("#tank"), 300.0, 100.0).g < by_day.g * 2 / 3
}

// The color of the tank at a point in its own units, which are 1200 across.
fn tank_color(tab: BrowserTab, x: F64, y: F64) -> TestColor {
  scale = tab.bounding_box(css("#tank")).width / 1200.0
  tab.color_at(css("#tank"), x * scale, y * scale)
}

fn is_shell(color: TestColor) -> Bool {
  color.r > 170 and color.r > color.g + 40 and color.g > color.b
}

test "she walks from the open sand to the meadow" {
  tab = open_tab("/")
  tab.set_frame_rate(10)
  wait(100ms)
  expect is_shell(tank_color(tab, 555.0, 500.0)) and not is_shell(tank_color(tab, 335.0, 500.0))
  wait(4s)
  expect is_shell(tank_color(tab, 335.0, 500.0)) and not is_shell(tank_color(tab, 555.0, 500.0))
}
