import test_tabs { BrowserTab, becomes_true, css, wait }
import ./helpers {
  caption, is_shell, open_game, open_saved, point_in_tank, saved_world, tank_color,
}
import ./rules/helpers as rules
import ./rules/tank { Tank, spot_at }
import ./rules/world { World, read_save }

with test_tabs

fn pick_up_kelp(tab: BrowserTab) {
  tab.point_at("Offer Sugar kelp", 30.0, 30.0)
  tab.pointer_down()
  point_in_tank(tab, 1000.0, 300.0)
}

fn expect_no_offer(tab: BrowserTab) {
  expect tab.count(css(".held")) == 0
  expect not becomes_true(8s, () => caption(tab).contains("Pearl"))
}

test "each clipping shows its own color and needs" {
  tab = open_game()
  expect tab.texts(css(".clipping .light-level"))[..2] == ["light 85", "light 60"]
  expect tab.texts(css(".clipping .current-level"))[..2] == ["current 40", "current 80"]
  lettuce = tab.color_at(css(".clipping:nth-child(1) .swatch"), 29.0, 29.0)
  expect lettuce.g > lettuce.r and lettuce.g > lettuce.b
  fire = tab.color_at(css(".clipping:nth-child(7) .swatch"), 29.0, 45.0)
  expect fire.r > 2 * fire.g and fire.r > 2 * fire.b
}

test "the clippings are marked in or out of season, and the marks change with it" {
  (yes, no) = ("In season", "Out of season")
  tab = open_saved(World { ..World(1), now: rules.time(6, 23, 55), next_molt: rules.time(7, 9, 0) })
  expect season_marks(tab) == [yes, "", no, "", yes, "", no, ""]
  wait(1s)
  expect season_marks(tab) == ["", yes, "", no, "", yes, "", no]
}

fn season_marks(tab: BrowserTab) -> List<Text> {
  List.filled_by(8, i => tab.texts(css(".clipping:nth-child({i + 1}) .season-mark")).join(""))
}

test "she puts on a clipping that's clicked" {
  tab = open_game()
  tab.click("Offer Sugar kelp")
  wait(3500ms)
  expect caption(tab) == "She fastened Pearl the sugar kelp to her left knee."
}

test "she walks to a clipping that's dragged into the tank, and just one is dropped" {
  tab = open_game()
  pick_up_kelp(tab)
  expect tab.count(css(".held")) == 1
  tab.pointer_up()
  expect becomes_true(6s, () => caption(tab).contains("Pearl the sugar kelp"))
  expect is_shell(tank_color(tab, 867.0, 500.0))
  expect not becomes_true(8s, () => caption(tab).contains("Hugo"))
}

test "a drag that's taken back to the tray offers nothing" {
  tab = open_game()
  pick_up_kelp(tab)
  tab.point_at("Offer Sugar kelp", 30.0, 30.0)
  tab.pointer_up()
  expect_no_offer(tab)
}

test "Escape cancels a drag" {
  tab = open_game()
  pick_up_kelp(tab)
  tab.press("escape")
  tab.pointer_up()
  expect_no_offer(tab)
}

test "the keyboard and the mouse both still work after a canceled drag" {
  tab = open_game()
  pick_up_kelp(tab)
  tab.press("escape")
  tab.pointer_up()
  tab.press_in("Offer Red dulse", "enter")
  tab.click("Offer Crumb sponge")
  expect becomes_true(6s, () => caption(tab).contains("Pearl the red dulse"))
  expect becomes_true(6s, () => caption(tab).contains("Hugo the crumb sponge"))
}

test "a seventh clipping is refused while six are waiting" {
  tab = open_game()
  for _ in 0..6 { tab.click("Offer Red dulse") }
  expect tab.count(css(".toast")) == 0
  tab.click("Offer Red dulse")
  expect tab.has_text(css(".toast"), "The sand is full.")
}

test "the keyboard can drop a clipping across the tank, and she walks to it" {
  tab = open_game()
  tab.type("Drop it", "In the violet grotto")
  tab.press_in("Offer Sugar kelp", "enter")
  expect becomes_true(6s, () => caption(tab).contains("fastened Pearl the sugar kelp"))
  expect tab.attribute(css(".photo"), "aria-label")?.starts_with("The crab in the violet grotto")
    == true
}

fn spot_of_last_clipping(tab: BrowserTab) -> Int? {
  world = try read_save(try tab.stored(:local, "crab"))
  :sand(position) = (try world.wardrobe.pieces.last()).place else return none
  spot_at(position)
}

test "the keyboard reaches every spot that a drag does, however the scenery is arranged" {
  arranged = Tank { scenery: [:reef, :grotto, :meadow, :kelp, :sand] }
  tab = open_saved(World { ..World(1), tank: arranged })
  tab.click("Pause")
  for spot, scenery in arranged.scenery {
    tab.type("Drop it", "In the {scenery.label.lower_ascii()}")
    tab.press_in("Offer Red dulse", "enter")
    expect spot_of_last_clipping(tab) == spot
  }

  tab.type("Drop it", "Beside her")
  tab.press_in("Offer Red dulse", "enter")
  expect spot_of_last_clipping(tab) == 2
}

test "six clippings that are offered beside her all lie in her spot, though she's at its edge" {
  (position, spot) = each((700, 2), (715, 3))
  tab = open_saved(World { ..World(1), position, busy_until: 1000 })
  tab.click("Pause")
  for _ in 0..6 {
    tab.click("Offer Red dulse")
    expect spot_of_last_clipping(tab) == spot
  }

  expect saved_world(tab).wardrobe.on_sand().size == 6
}
