import test_tabs { BrowserTab, becomes_true, css, wait }
import ./helpers { caption, open_game, open_saved }
import ./rules/helpers as rules
import ./rules/tank { Tank, middle_of }
import ./rules/world { World }

with test_tabs

fn figures(tab: BrowserTab, row: Int) -> List<Text> {
  tab.texts(css(".rankings tbody tr:nth-child({row}) td:not(:first-child)"))
}

fn names(tab: BrowserTab) -> List<Text> { tab.texts(css(".piece .name")) }

// Whether the photo is bright green just above her left shoulder.
fn shows_lettuce(tab: BrowserTab) -> Bool {
  scale = tab.bounding_box(css(".photo")).width / 440.0
  color = tab.color_at(css(".photo"), 168.0 * scale, 108.0 * scale)
  color.g > color.b + 50
}

test "the ranking shows each piece's figures, and changes with her surroundings" {
  tab = open_saved(rules.new_in_summer())
  tab.click("Pause")

  // She starts on the open sand, with light 70, current 41 and danger 25.
  expect names(tab) == ["Otis", "Mabel"]
  expect figures(tab, 1) == ["10", "15", "8", "17"]
  expect figures(tab, 2) == ["22", "0", "8", "14"]
  expect tab.texts(css(".piece small")) == ["holding on", "thriving"]

  tab.click("Pufferfish")
  expect figures(tab, 1) == ["10", "60", "8", "62"]
  tab.click("Pufferfish")
  tab.click("Play")
  wait(2s)
  expect names(tab) == ["Mabel", "Otis"]
}

test "in spring her lettuce has full cover on the sand, and her fire sponge is fading" {
  tab = open_game()
  expect names(tab) == ["Mabel", "Otis"]
  expect figures(tab, 1) == ["49", "0", "8", "41"] and figures(tab, 2) == ["10", "15", "8", "17"]
  expect tab.texts(css(".piece small")) == ["thriving", "fading"]
}

test "at night she ranks by the dark, in which cover counts for less" {
  tab = open_saved(World { ..rules.new_in_summer(), now: rules.time(8, 0, 0) })
  expect figures(tab, 2) == ["13", "0", "8", "5"]
}

test "the dark can change the order of her ranking, but not how each piece is said to be doing" {
  // In the meadow with the pufferfish about, the lettuce scores 38 by day and 20 at night, and the
  // lemon sponge 37 and 33.
  wardrobe = rules.wearing([(:lettuce, :crown, 30), (:lemon, :left_hip, 30)])
  tank = Tank { has_pufferfish: true }
  tab = open_saved(World {
    seed: 1,
    now: 22 * 60 + 30,
    tank,
    wardrobe,
    position: middle_of(1),
    busy_until: 2000,
  })

  expect tab.texts(css(".piece .name, .piece small")) == ["Mabel", "growing", "Otis", "fading"]
  wait(2s)
  expect tab.texts(css(".piece .name, .piece small")) == ["Otis", "fading", "Mabel", "growing"]
  expect figures(tab, 1)[3] == "33" and figures(tab, 2)[3] == "20"
}

test "her load counts what she wears, and not what's on the sand" {
  tab = open_game()
  tab.click("Offer Tube sponge")
  expect tab.texts(css(".load span")) == ["5.3 g of 22.0 g"]
  expect tab.value(css("meter")) == "525" and tab.attribute(css("meter"), "max") == "2200"
  expect becomes_true(4s, () => caption(tab).contains("Pearl"))

  // The clipping weighs 2.1 g, and the other two have had an hour in which to grow.
  expect tab.texts(css(".load span")) == ["7.4 g of 22.0 g"]
}

test "a name opens that piece's story and picks it out in the photo, until it's clicked again" {
  tab = open_game()
  tab.click("Pause")
  tab.click("Otis")
  expect tab.texts(css(".story strong, .story p")) == [
    "Otis the fire sponge, size 45, 3.6 g, on her right brow",
    "Otis came as a clipping under an hour ago. By day it gets 65 light and 26 current here. It would like less light and more current. It’s fading whatever it gets, since red is out of season in spring.",
  ]

  expect not shows_lettuce(tab)
  tab.click("Otis")
  expect tab.count(css(".story")) == 0 and shows_lettuce(tab)
}

test "through a molt, a piece keeps its age, and she can carry only half as much" {
  tab = open_game()
  tab.click("Mabel")
  tab.click("Skip to molt")
  expect becomes_true(4s, () => caption(tab).starts_with("She has molted!"))
  expect tab.texts(css(".load span")) == ["0.0 g of 13.0 g, while she’s soft"]
  expect tab.texts(css(".piece small")).all(state => state == "old shell")
  expect tab.is_visible("“Au Naturel”")

  expect becomes_true(4s, () => caption(tab).starts_with("She carried Mabel the"))
  expect tab.has_text(
    css(".story"),
    "Mabel came as a clipping 3 days 2 hours ago, and has come through 1 molt.",
  )
}
