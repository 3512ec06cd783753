import json
import test_tabs { BrowserTab, TestColor, css, open_blank_tab, open_tab }
import ./rules/helpers as rules
import ./rules/world { World, read_save }

// There are few frames a second, so that long waits are quick.
const frame_rate = 5

pub fn open_game() -> BrowserTab {
  tab = open_tab("/")
  tab.set_frame_rate(frame_rate)
  tab
}

// Opens the page on a world that was saved earlier.
pub fn open_saved(world: World) -> BrowserTab { open_on(json.encode(world)) }

// Opens the page on the text of a save, which needn't be one that it can read.
pub fn open_on(text: Str) -> BrowserTab {
  tab = open_game()
  reload_on(tab, text)
  tab
}

// Opens the page on a saved world, on a touch screen of this size.
pub fn open_on_phone(world: World, width: Int, height: Int) -> BrowserTab {
  tab = open_blank_tab()
  tab.add_touch_screen()
  tab.visit("/")
  tab.set_frame_rate(frame_rate)
  reload_on(tab, json.encode(world))
  tab.resize(width, height)
  tab
}

pub fn reload_on(tab: BrowserTab, text: Str) {
  tab.store(:local, "crab", text, is_heard: false)
  tab.reload()
}

pub fn agree_to_start_over(tab: BrowserTab) {
  for label in ["How it works", "Start over", "Yes, start over"] { tab.click(label) }
}

pub fn caption(tab: BrowserTab) -> Text { tab.texts(css("figcaption")).join("") }

// Moves the pointer to a point in the tank's own units, which are 1200 across.
pub fn point_in_tank(tab: BrowserTab, x: F64, y: F64) {
  scale = tab.bounding_box(css("#tank")).width / 1200.0
  tab.point_at(css("figure"), 1.0 + x * scale, 1.0 + y * scale)
}

pub fn tank_color(tab: BrowserTab, x: F64, y: F64) -> TestColor {
  scale = tab.bounding_box(css("#tank")).width / 1200.0
  tab.color_at(css("#tank"), x * scale, y * scale)
}

pub fn is_shell(color: TestColor) -> Bool {
  color.r > 170 and color.r > color.g + 40 and color.g > color.b
}

pub fn open_page_of(tab: BrowserTab, name: Str) {
  for label in ["Album", "Families"] { tab.click(label) }
  tab.click(css(".member .name", text: name))
}

pub fn saved_world(tab: BrowserTab) -> World {
  read_save(tab.stored(:local, "crab") else "") else panic("the page has saved")
}

// All four ribbons are in use. Mabel and Otis are in jars, and she wears Pearl and Hugo, and also
// Winnie, who has none. She's busy, so nothing happens to them.
pub fn with_two_jars() -> World {
  var wardrobe = rules.wearing([
    (:lettuce, :left_knee, 10), (:lettuce, :right_knee, 90), (:kelp, :left_hip, 40),
    (:lemon, :right_hip, 40), (:tube, :crown, 40),
  ])

  for id in 0..4 { _ = wardrobe.tie_ribbon(id) }
  for id in 0..2 { wardrobe.retire(id, :replaced) }
  World { seed: 1, wardrobe, busy_until: 1000 }
}
