import test_tabs { css, open_tab }

with test_tabs

test "each species is drawn in its own color" {
  tab = open_tab("/")
  expect tab.count(css(".swatch")) == 8
  lettuce = tab.color_at(css(".swatch:nth-of-type(1)"), 64.0, 64.0)
  expect lettuce.g > lettuce.r and lettuce.g > lettuce.b
  fire = tab.color_at(css(".swatch:nth-of-type(7)"), 64.0, 100.0)
  expect fire.r > 2 * fire.g and fire.r > 2 * fire.b
}
