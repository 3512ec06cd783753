import test_tabs { BrowserTab, becomes_true, css, wait }
import ./helpers {
  caption, open_game, open_on_phone, open_saved, point_in_tank, saved_world, with_two_jars,
}
import ./rules/piece { Place }
import ./rules/world { World }

with test_tabs

fn names(tab: BrowserTab) -> List<Text> { tab.texts(css(".jar-name")) }

fn place_of(tab: BrowserTab, id: Int) -> Place { saved_world(tab).wardrobe.pieces[id].place }

// Whether a jar is leaf green at a share of the way up.
fn is_green_at(tab: BrowserTab, jar: Int, height: F64) -> Bool {
  glass = css(".jar:nth-child({jar}) canvas")
  box = tab.bounding_box(glass)
  color = tab.color_at(glass, box.width / 2.0, box.height * (1.0 - height))
  color.g > color.b + 50
}

test "a new tank has four empty jars" {
  tab = open_game()
  expect tab.texts(css(".jar")) == List<Text>.filled(4, "Empty jar")
  expect tab.is_visible("0 of 4 ribbons tied.")
}

test "a jar shows its piece at its size, with its name and story, and follows its growth" {
  set_time_limit(2m)
  tab = open_saved(with_two_jars())
  expect tab.texts(css(".jar:first-child :is(.season-mark, .jar-name, .jar-size, .jar-story)"))
    == ["In season", "Mabel", "Sea lettuce, size 10", "Mabel came as a clipping 8 hours ago."]
  expect names(tab) == ["Mabel", "Otis"] and tab.count(css(".jar .ribbon")) == 2
  expect tab.count(css(".vacant")) == 2 and tab.is_visible("4 of 4 ribbons tied.")
  expect not is_green_at(tab, 1, 0.4) and is_green_at(tab, 2, 0.4)

  tab.click("Skip to molt")
  expect tab.texts(css(".jar-size"))[..2] == ["Sea lettuce, size 60", "Sea lettuce, size 90"]
  expect is_green_at(tab, 1, 0.4)
}

test "a jar's piece is offered by a click or a key, where the menu says" {
  tab = open_saved(with_two_jars())
  tab.click("Offer Otis again")
  expect place_of(tab, 1) == :sand(580) and names(tab) == ["Mabel"]
  tab.type("Drop it", "In the violet grotto")
  tab.press_in("Offer Mabel again", "enter")
  expect place_of(tab, 0) == :sand(1040) and tab.is_focused(css(".nursery"))
}

fn pick_up_otis(tab: BrowserTab) {
  tab.point_at("Offer Otis again", 100.0, 50.0)
  tab.pointer_down()
  point_in_tank(tab, 900.0, 300.0)
}

test "a jar's piece can be dragged into the tank, and Escape leaves it in its jar" {
  tab = open_saved(with_two_jars())
  tab.resize(1280, 1100)
  pick_up_otis(tab)
  expect tab.count(css(".held")) == 1
  tab.press("escape")
  tab.pointer_up()
  expect tab.count(css(".held")) == 0 and names(tab) == ["Mabel", "Otis"]

  pick_up_otis(tab)
  tab.pointer_up()
  expect place_of(tab, 1) is :sand(898..=902) and names(tab) == ["Mabel"]
}

test "on a phone, a finger drags a jar's piece up the page and into the tank" {
  set_time_limit(2m)
  tab = open_on_phone(with_two_jars(), 320, 568)
  tab.set_frame_rate(20)
  score = tab.bounding_box(css(".rankings th:last-child"))
  expect not tab.overflows_horizontally(css("html")) and score.x + score.width < 300.0
  tab.finger_down("Offer Otis again", 70.0, 50.0)
  wait(1s)
  expect tab.count(css(".held")) == 1 and tab.bounding_box(css("#tank")).y < -150.0

  tab.finger_move("Offer Otis again", 70.0, 5.0 - tab.bounding_box("Offer Otis again").y)
  expect becomes_true(5s, () => tab.bounding_box(css("#tank")).y >= 0.0)
  tab.finger_move(css("#tank"), 150.0, 100.0)
  tab.finger_up()
  expect place_of(tab, 1) is :sand(590..=610)
}

test "a piece stays in its jar if the sand is full, and the player is told" {
  tab = open_saved(with_two_jars())
  for _ in 0..6 { tab.click("Offer Red dulse") }
  tab.click("Offer Otis again")
  expect tab.has_text(css(".toast"), "The sand is full.") and names(tab) == ["Mabel", "Otis"]
}

test "time waits while the player is asked about releasing a piece from its jar" {
  tab = open_saved(with_two_jars())
  tab.press_in("Untie the ribbon on Mabel", "enter")
  wait(5s)
  tab.press("escape")
  expect tab.texts(css(".date")) == ["Day 1, 08:00"] and names(tab) == ["Mabel", "Otis"]
  expect tab.is_focused("Untie the ribbon on Mabel")

  tab.press("enter")
  tab.press_in("Yes, release it", "enter")
  expect names(tab) == ["Otis"] and tab.is_visible("3 of 4 ribbons tied.")
  expect tab.is_focused(css(".nursery"))
  wait(3s)
  expect tab.texts(css(".date")) == ["Day 1, 09:00"]
}

test "ribbons, jars and the order of the pieces on the sand survive a reload" {
  set_time_limit(2m)
  tab = open_saved(World { ..with_two_jars(), busy_until: 0 })
  for label in ["Offer Sugar kelp", "Offer Otis again", "Offer Crumb sponge"] { tab.click(label) }
  tab.reload()
  expect names(tab) == ["Mabel"] and tab.is_visible("4 of 4 ribbons tied.")
  for name in ["Basil", "Otis", "Coco"] {
    expect becomes_true(6s, () => caption(tab).starts_with("She fastened {name} "))
  }
}
