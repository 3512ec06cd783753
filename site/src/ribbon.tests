import json
import test_tabs { BrowserTab, becomes_true, css, wait }
import ./helpers {
  caption, open_game, open_page_of, open_saved, saved_world, tank_color, with_two_jars,
}
import ./rules/helpers as rules
import ./rules/tank { middle_of }
import ./rules/world { World }

with test_tabs

fn ribboned_in_ranking(tab: BrowserTab) -> List<Text> {
  tab.texts(css(".piece:has(.ribbon) .name")).sorted()
}

// Whether there's a blue bow on her left shoulder, while she stands where she moved in.
fn shows_bow(tab: BrowserTab) -> Bool {
  color = tank_color(tab, 570.0, 453.0)
  color.b > 200 and color.b > color.r + 100
}

test "the keyboard ties a ribbon from a story, and it shows in the tank and beside the name" {
  tab = open_saved(World { ..World(1), busy_until: 1000 })
  tab.press_in("Mabel", "enter")
  wait(400ms)
  expect not shows_bow(tab) and tab.count(css(".ribbon")) == 0

  tab.press_in("Tie a ribbon on Mabel", "enter")
  wait(400ms)
  expect shows_bow(tab) and ribboned_in_ranking(tab) == ["Mabel"]
  expect tab.count(css(".story .ribbon")) == 1 and saved_world(tab).wardrobe.pieces[0].has_ribbon

  // She's wearing it, so untying asks nothing, and leaves it on its hook.
  expect tab.is_focused("Untie the ribbon on Mabel")
  tab.press("enter")
  wait(400ms)
  expect tab.count(css("dialog")) == 0 and tab.count(css(".ribbon")) == 0 and not shows_bow(tab)
  expect saved_world(tab).wardrobe.pieces[0] == World(1).wardrobe.pieces[0]
}

test "a clipping on the sand can be given a ribbon from its page in the album" {
  tab = open_game()
  tab.click("Offer Red dulse")
  open_page_of(tab, "Pearl")
  tab.click("Tie a ribbon on Pearl")
  expect tab.texts(css(".member:has(.ribbon) .name")) == ["Pearl"]
  expect tab.count(css(".profile h3 .ribbon")) == 1
}

test "a fifth ribbon is refused until a piece is released, which needs a yes" {
  tab = open_saved(with_two_jars())
  open_page_of(tab, "Winnie")
  tab.click("Tie a ribbon on Winnie")
  expect tab.has_text(css(".toast"), "All four ribbons are in use (Mabel, Otis, Pearl, Hugo).")

  tab.click(css(".member .name", text: "Mabel"))
  expect tab.texts(css(".history"))
    == ["Mabel came as a clipping 8 hours ago. It’s in the nursery."]
  expect tab.count(css(".member.gone")) == 0
  tab.click("Untie the ribbon on Mabel")
  tab.click("Keep it")
  expect saved_world(tab) == with_two_jars()

  tab.click("Untie the ribbon on Mabel")
  tab.click("Yes, release it")
  expect tab.texts(css(".member.gone :is(.name, small)")) == ["Mabel", "released"]
  expect tab.count(css(".profile button")) == 0
  tab.click(css(".member .name", text: "Winnie"))
  tab.click("Tie a ribbon on Winnie")
  tab.reload()
  expect ribboned_in_ranking(tab) == ["Hugo", "Pearl", "Winnie"]
}

test "a yes doesn't release a piece of the crab that another tab has put in her place" {
  tab = open_saved(with_two_jars())
  open_page_of(tab, "Mabel")
  tab.click("Untie the ribbon on Mabel")
  other = World { ..with_two_jars(), seed: 2 }
  tab.store(:local, "crab", json.encode(other))
  tab.click("Yes, release it")
  expect saved_world(tab) == other
}

test "a piece that's ribboned on her old shell is listed as saved, even once it's released" {
  set_time_limit(2m)
  tab = open_saved(World {
    seed: 1,
    now: rules.time(7, 9, 0),
    position: middle_of(3),
    activity: :molting,
    wardrobe: rules.wearing([
      (:fire, :crown, 100), (:fire, :left_hip, 90), (:dulse, :right_hip, 100),
    ]),
  })

  expect becomes_true(2s, () => caption(tab).starts_with("She has molted!"))
  for label in ["Otis", "Tie a ribbon on Otis"] { tab.click(label) }
  expect becomes_true(8s, () => caption(tab).starts_with("Her new shell has set."))
  tab.click("Album")
  listed: List<Text> = [
    "Carried over",
    "Mabel",
    "Pearl",
    "Saved in the nursery",
    "Otis",
    "Left behind",
  ]
  expect tab.texts(css(".notes :is(h4, li)")) == listed and tab.count(css(".saved .ribbon")) == 1

  tab.click("Families")
  tab.click(css(".member .name", text: "Otis"))
  for label in ["Untie the ribbon on Otis", "Yes, release it", "Molts"] { tab.click(label) }
  expect tab.texts(css(".notes :is(h4, li)")) == listed and tab.count(css(".saved .ribbon")) == 0
}
