import json
import test_tabs { BrowserTab, TestColor, css, open_tab }
import ./rules/helpers as rules
import ./rules/world { World, read_save }

// Opens the page with few frames a second, so that long waits are quick.
pub fn open_game() -> BrowserTab {
  tab = open_tab("/")
  tab.set_frame_rate(5)
  tab
}

pub fn caption(tab: BrowserTab) -> Text { tab.texts(css("figcaption")).join("") }

// Moves the pointer to a point in the tank's own units, which are 1200 across.
pub fn point_in_tank(tab: BrowserTab, x: F64, y: F64) {
  scale = tab.bounding_box(css("#tank")).width / 1200.0
  tab.point_at(css("figure"), 1.0 + x * scale, 1.0 + y * scale)
}

pub fn tank_color(tab: BrowserTab, x: F64, y: F64) -> TestColor {
  scale = tab.bounding_box(css("#tank")).width / 1200.0
  tab.color_at(css("#tank"), x * scale, y * scale)
}

pub fn is_shell(color: TestColor) -> Bool {
  color.r > 170 and color.r > color.g + 40 and color.g > color.b
}

// Opens the page on a world that was saved earlier.
pub fn open_saved(world: World) -> BrowserTab {
  tab = open_game()
  tab.store(:local, "crab", json.encode(world), is_heard: false)
  tab.reload()
  tab
}

pub fn open_page_of(tab: BrowserTab, name: Str) {
  for label in ["Album", "Families"] { tab.click(label) }
  tab.click(css(".member .name", text: name))
}

pub fn saved_world(tab: BrowserTab) -> World {
  read_save(tab.stored(:local, "crab") else "") else panic("the page has saved")
}

// All four ribbons are in use. Mabel and Otis are in jars, and she wears Pearl and Hugo, and also
// Winnie, who has none. She's busy, so nothing happens to them.
pub fn with_two_jars() -> World {
  var wardrobe = rules.wearing([
    (:lettuce, :left_knee, 10), (:lettuce, :right_knee, 90), (:kelp, :left_hip, 40),
    (:lemon, :right_hip, 40), (:tube, :crown, 40),
  ])

  for id in 0..4 { _ = wardrobe.tie_ribbon(id) }
  for id in 0..2 { wardrobe.retire(id, :replaced) }
  World { seed: 1, wardrobe, busy_until: 1000 }
}
