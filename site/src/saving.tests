import json
import test_tabs { BrowserTab, becomes_true, css, wait }
import ./helpers { agree_to_start_over, caption, open_game, open_on, open_saved, reload_on }

with test_tabs

test "a reload keeps the tank, the time, and a clipping that she hasn't reached yet" {
  tab = open_game()
  wait(5s)
  tab.type("Brightness", "35")
  tab.click("Offer Red dulse")
  tab.reload()
  expect tab.value("Brightness") == "35" and tab.texts(css(".date")) == ["Day 1, 10:00"]
  expect becomes_true(5s, () => caption(tab).starts_with("She fastened Pearl the red dulse"))
}

const older_save: Str = embed "rules/samples/day_15.json"

test "an older save opens in its season, with its outfit and album, and four empty jars" {
  tab = open_on(older_save)
  expect tab.texts(css(".season, .date")) == ["Autumn", "Day 15, 12:00"]
  expect tab.count(css(".piece")) == 9 and tab.count(css(".toast, .ribbon")) == 0
  expect tab.count(css(".jar.vacant")) == 4
  tab.click("Album")
  expect tab.count(css(".molt")) == 4
  tab.click("Families")
  expect tab.texts(css(".member small")).count(place => place == "waiting on the sand") == 2
}

test "each move is saved at once" {
  tab = open_game()
  tab.type("Brightness", "35")
  tab.reload()
  expect tab.value("Brightness") == "35"
  tab.click("Skip to molt")
  tab.reload()
  expect tab.is_visible("Molting now")
}

test "a reload loses neither the hour nor the latest news" {
  tab = open_game()
  tab.click("Offer Red dulse")
  expect becomes_true(5s, () => caption(tab).starts_with("She fastened Pearl"))
  tab.reload()
  expect caption(tab).starts_with("She fastened Pearl")

  // By noon she has settled, and nothing more happens for hours.
  expect becomes_true(20s, () => tab.texts(css(".date")) == ["Day 1, 13:00"])
  tab.reload()
  expect tab.texts(css(".date")) == ["Day 1, 13:00"]
}

test "a reload in the middle of a molt picks up where she was" {
  tab = open_game()
  tab.click("Skip to molt")
  expect becomes_true(4s, () => caption(tab).starts_with("She has molted!"))
  outfit = tab.texts(css(".piece .name"))
  tab.reload()
  expect tab.texts(css(".piece .name")) == outfit and tab.is_visible("Molting now")
  expect becomes_true(20s, () => caption(tab).starts_with("Her new shell has set."))
}

test "of two tabs, the one that isn't being played pauses and follows the other" {
  set_time_limit(2m)
  first = open_game()
  second = open_game()
  second.click("Offer Red dulse")
  wait(5s)
  expect first.is_visible("Paused") and not second.is_visible("Paused")
  expect first.texts(css(".piece .name")).has("Pearl")

  first.click("Play")
  first.click("Offer Sugar kelp")
  wait(5s)
  expect second.is_visible("Paused") and not first.is_visible("Paused")
  expect second.texts(css(".piece .name")).sorted() == ["Hugo", "Mabel", "Otis", "Pearl"]
}

// What another tab has saved, after playing until the seventh morning.
fn later_save() -> Text { json.encode(World { ..World(4), now: 6 * 1440 + 6 * 60 }) }

test "a tab that hears two saves shows the second, and says just once that it has paused" {
  tab = open_game()
  wait(3s)
  tab.store(:local, "crab", json.encode(World { ..World(4), now: 1440 }))
  tab.store(:local, "crab", later_save())
  wait(1s)
  expect tab.texts(css(".date")) == ["Day 7, 06:00"] and tab.is_visible("Paused")
  expect tab.count(css(".toast")) == 1
  expect tab.has_text(css(".toast"), "The tank is open in another tab, so it’s paused here.")
}

test "a tab that slept through another's saves wakes to the newest one" {
  tab = open_game()
  wait(3s)
  tab.hide()
  tab.store(:local, "crab", later_save(), is_heard: false)
  tab.show()
  wait(200ms)
  expect tab.texts(css(".date")) == ["Day 7, 06:00"] and tab.is_visible("Paused")
  wait(5s)
  expect tab.stored(:local, "crab") == later_save()
}

test "a tab that can't read another's save stops, says so once, and leaves that save alone" {
  newer_save = later_save().replace("lettuce", "a species from a newer version")
  tab = open_game()
  wait(3s)
  tab.store(:local, "crab", newer_save)
  tab.store(:local, "crab", newer_save + " ")
  wait(5s)
  expect tab.stored(:local, "crab") == newer_save + " "
  expect tab.is_visible("Paused") and tab.count(css(".toast")) == 1
  expect tab.has_text(css(".toast"), "Reload this page")
}

type Move = let_time_pass | offer | take_cutting | slide | pause | hurry | skip | start_over

fn make(move: Move, tab: BrowserTab) {
  match move {
    :let_time_pass => wait(3s)
    :offer => tab.click("Offer Red dulse")
    :take_cutting => for label in ["Mabel", "Take a cutting from Mabel"] { tab.click(label) }
    :slide => tab.type("Brightness", "35")
    :pause => tab.click("Pause")
    :hurry => tab.click("Fast")
    :skip => tab.click("Skip to molt")
    :start_over => agree_to_start_over(tab)
  }
}

test "no move replaces a save that this tab hasn't shown" {
  set_time_limit(2m)
  tab = open_game()
  for text in [later_save(), "something that a newer version wrote"] {
    for move in Move.all {
      reload_on(tab, json.encode(World(1)))
      tab.store(:local, "crab", text, is_heard: false)
      make(move, tab)
      expect (move, tab.stored(:local, "crab")) == (move, some(text))
    }
  }
}

test "a tab goes on, and saves again, if the browser's storage is cleared" {
  tab = open_game()
  wait(3s)
  tab.store(:local, "crab", none)
  wait(3s)
  tab.reload()
  expect tab.texts(css(".date")) == ["Day 1, 10:00"]
}

test "a save that puts two pieces on one hook is refused, and the player is told" {
  tab = open_game()
  tab.click("Pause")
  text = tab.stored(:local, "crab") else panic("pausing saves")
  reload_on(tab, text.replace("right_brow", "left_shoulder"))
  expect tab.has_text(css(".toast"), "Your saved tank couldn’t be read")
  expect tab.texts(css(".piece .name")) == ["Mabel", "Otis"]

  // The new tank is saved in its place, and the old text is kept beside it.
  wait(3s)
  expect tab.stored(:local, "crab.unread") == text.replace("right_brow", "left_shoulder")
  tab.reload()
  expect tab.count(css(".toast")) == 0 and tab.texts(css(".date")) == ["Day 1, 09:00"]
}

test "a save with a birthday after its clock, or a shell that doesn't fit her day, is refused" {
  var stuck_soft = World(1)
  stuck_soft.wardrobe.molt()
  for edited in [World { ..World(1), now: 0 }, stuck_soft] {
    tab = open_saved(edited)
    expect tab.has_text(css("body"), "Your saved tank couldn’t be read")
    tab.close()
  }
}

test "the game goes on when the browser has no room to save" {
  tab = open_game()
  tab.set_storage_full(true)
  tab.click("Offer Red dulse")
  expect becomes_true(5s, () => caption(tab).starts_with("She fastened Pearl"))
}

test "the player is told when there's no room to save, until a save succeeds" {
  tab = open_game()
  tab.set_storage_full(true)
  wait(3s)
  expect tab.has_text(css("body"), "couldn't be saved") and not tab.is_visible("Paused")
  tab.set_storage_full(false)
  wait(3s)
  expect not tab.has_text(css("body"), "couldn't be saved")
  tab.reload()
  expect tab.texts(css(".date")) == ["Day 1, 10:00"]
}

test "waking doesn't take the game back to the last save that there was room for" {
  tab = open_game()
  wait(3s)
  tab.set_storage_full(true)
  wait(5s)
  tab.hide()
  tab.show()
  wait(200ms)
  expect tab.texts(css(".date")) == ["Day 1, 11:00"] and not tab.is_visible("Paused")
}
