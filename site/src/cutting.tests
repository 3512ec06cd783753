import test_tabs { BrowserTab, becomes_true, css, wait }
import ./helpers {
  caption, open_game, open_on_phone, open_page_of, open_saved, saved_world, with_two_jars,
}
import ./rules/helpers as rules
import ./rules/world { Activity, World }

with test_tabs

fn jars(tab: BrowserTab) -> List<Text> {
  tab.texts(css(".jar :is(.jar-name, .jar-size, .jar-story)"))
}

fn top_score(tab: BrowserTab) -> List<Text> {
  tab.texts(css(".rankings tbody tr:first-child :is(.name, td:last-child)"))
}

fn with_two_lettuces() -> World {
  World { seed: 1, wardrobe: rules.wearing([(:lettuce, :crown, 100), (:lettuce, :left_hip, 100)]) }
}

fn expect_refusal(tab: BrowserTab, name: Str, reason: Str) {
  (saved, shown) = (saved_world(tab), tab.texts(css("main")))
  tab.click("Take a cutting from {name}")
  expect tab.has_text(css(".toast[data-kind=warning]"), reason)
  expect saved_world(tab) == saved and tab.texts(css("main")) == shown
}

test "the keyboard takes a cutting from a story, and it shows everywhere, even after a reload" {
  set_time_limit(2m)
  tab = open_game()
  tab.click("Pause")
  expect top_score(tab) == ["Mabel", "41"]
  tab.press_in("Mabel", "enter")
  tab.press_in("Take a cutting from Mabel", "enter")
  expect tab.texts(css(".cuttings")) == ["In the nursery: Mabel II"]
  expect tab.is_focused("Take a cutting from Mabel")
  expect tab.texts(css(".story strong"))
    == ["Mabel the sea lettuce, size 40, 1.2 g, on her left shoulder"]
  expect_refusal(tab, "Mabel", "Mabel is too small, at size 40. A cutting needs size 45 or more.")

  for _ in 0..2 {
    expect top_score(tab) == ["Mabel", "37"] and tab.texts(css(".load span")) == ["4.8 g of 22.0 g"]
    expect jars(tab)
      == ["Mabel II", "Sea lettuce, size 15", "Mabel II was cut from Mabel under an hour ago."]
    expect tab.count(css(".jar .ribbon")) == 1 and tab.is_visible("1 of 4 ribbons tied.")
    for label in ["Album", "Families"] { tab.click(label) }
    expect tab.texts(css(".member .name")) == ["Mabel", "Mabel II", "Otis"]
    expect tab.texts(css("[aria-level='2'] :is(.name, small)")) == ["Mabel II", "in the nursery"]
    tab.click("Diary")
    expect tab.texts(css(".diary li > div"))[0]
      == "Mabel II the sea lettuce was cut from Mabel, and went to the nursery."
    tab.reload()
  }
}

test "a worn piece's story and its page in the album give its size, before and after a cutting" {
  tab = open_game()
  for label in ["Pause", "Mabel"] { tab.click(label) }
  for size in [55, 40] {
    if size == 40 { tab.click("Take a cutting from Mabel") }
    expect tab.has_text(css(".story"), "Mabel the sea lettuce, size {size},")
    open_page_of(tab, "Mabel")
    expect tab.has_text(css(".history"), "It’s on her left shoulder, at size {size}.")
    tab.click("Close")
  }
}

test "at night, a cutting is taken from a page in the album, and joins the tree at once" {
  tab = open_saved(rules.with_old_favorite())
  open_page_of(tab, "Mabel II")
  story = tab.texts(css(".history"))
  tab.press_in("Take a cutting from Mabel II", "enter")
  expect tab.texts(css(".cuttings")) == ["In the nursery: Mabel IV"]
  expect tab.texts(css(".history")) == story.map(text => text.replace("size 100", "size 85"))
    and tab.is_focused("Take a cutting from Mabel II")
  expect tab.texts(css(".member .name")) == ["Mabel", "Mabel II", "Mabel IV", "Mabel III"]
  expect tab.texts(css(".member:has(.ribbon) .name")) == ["Mabel II", "Mabel IV"]

  tab.click(css("[aria-level='3'] .name"))
  expect tab.texts(css(".history"))
    == ["Mabel IV was cut from Mabel II under an hour ago. It’s in the nursery."]
}

test "the player is told when no jar is empty" {
  set_time_limit(2m)
  tab = open_saved(with_two_lettuces())
  for label in ["Pause", "Mabel"] { tab.click(label) }
  for _ in 0..4 { tab.click("Take a cutting from Mabel") }
  expect tab.texts(css(".jar-name")) == ["Mabel II", "Mabel III", "Mabel IV", "Mabel V"]
  tab.click("Otis")
  expect not tab.has_text(css(".story"), "In the nursery")
  expect_refusal(tab, "Otis", "No jar is empty")
}

test "with the jars full, the player is told first of a molt, and then of a piece that's too small" {
  (activity, reason) = each(
    (Activity.resting, "Otis is too small, at size 44. A cutting needs size 45 or more."),
    (Activity.molting, "She’s molting. Wait until her new shell has set to take a cutting."),
  )

  wardrobe = rules.wearing([(:lettuce, :crown, 100), (:lettuce, :left_hip, 44)])
  var world = World { seed: 1, wardrobe, busy_until: 1000 }
  for _ in 0..4 { _ = world.take_cutting(0) }
  tab = open_saved(World { ..world, activity })
  for label in ["Pause", "Otis"] { tab.click(label) }
  expect_refusal(tab, "Otis", reason)
}

test "the player is told when a jar is empty but no ribbon is free" {
  var world = with_two_jars()
  _ = world.wardrobe.resize(4, 45)
  tab = open_saved(world)
  tab.click("Winnie")
  expect_refusal(
    tab,
    "Winnie",
    "A cutting needs a ribbon. All four ribbons are in use (Mabel, Otis, Pearl, Hugo).",
  )
}

test "through a molt a cutting is refused, and a piece on her old shell has no button" {
  set_time_limit(2m)
  tab = open_saved(World {
    ..rules.with_old_favorite(),
    activity: :molting,
    busy_until: rules.time(8, 2, 10),
  })

  tab.click("Mabel II")
  expect_refusal(tab, "Mabel II", "She’s molting.")

  expect becomes_true(4s, () => caption(tab).starts_with("She has molted!"))
  expect tab.texts(css(".story button")) == ["Untie the ribbon"]
  expect becomes_true(4s, () => caption(tab).starts_with("She carried Mabel II"))
  tab.click("Take a cutting from Mabel II")
  expect jars(tab) == []

  expect becomes_true(4s, () => caption(tab).starts_with("Her new shell has set."))
  tab.click("Take a cutting from Mabel II")
  expect tab.texts(css(".jar-name")) == ["Mabel IV"]
}

test "in the album, only a piece that she wears has the button" {
  var world = with_two_jars()
  world.wardrobe.retire(4, :withered)
  expect world.offer_again(0, 100)
  tab = open_saved(world)
  open_page_of(tab, "Pearl")
  expect tab.texts(css(".profile button")) == ["Untie the ribbon", "Take a cutting"]

  // These are on the sand, in a jar and gone.
  for name in ["Mabel", "Otis", "Winnie"] {
    tab.click(css(".member .name", text: name))
    expect tab.count(css(".cutting-button")) == 0
  }
}

test "on a phone, a finger takes cuttings from a button that stays put, and from the album" {
  set_time_limit(2m)
  (width, height) = each((320, 568), (390, 844))
  tab = open_on_phone(with_two_lettuces(), width, height)
  for label in ["Pause", "Mabel"] { tab.tap(label) }
  tab.scroll_by(css("html"), 0.0, 2000.0)
  wait(400ms)
  top = tab.bounding_box("Take a cutting from Mabel").y
  for _ in 0..3 {
    tab.tap("Take a cutting from Mabel")
    wait(400ms)
    expect (tab.bounding_box("Take a cutting from Mabel").y - top).abs() < 1.0
  }

  note = tab.bounding_box(css(".cuttings"))
  expect note.y + note.height <= F64(height) and not tab.overflows_horizontally(css("html"))

  for label in ["Album", "Families"] { tab.tap(label) }
  tab.tap(css(".member .name", text: "Otis"))
  tab.tap("Take a cutting from Otis")
  expect not tab.overflows_horizontally(css("dialog"))
  expect tab.texts(css(".jar-name")) == ["Mabel II", "Mabel III", "Mabel IV", "Otis II"]
}
