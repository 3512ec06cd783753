import test_tabs { BrowserTab, becomes_true, css, wait }
import ../helpers { caption, open_game, open_saved }
import ../rules/helpers as rules
import ../rules/world { World }

with test_tabs

test "time waits while the album is open, however it's closed" {
  tab = open_game()
  tab.click("Album")
  expect tab.has_text(css("dialog"), "She hasn’t molted yet.")
  wait(5s)
  expect tab.texts(css(".date")) == ["Day 1, 08:00"]
  tab.press("escape")
  wait(3s)
  tab.click("Album")
  tab.click("Close")
  wait(3s)
  expect tab.texts(css(".date")) == ["Day 1, 10:00"]
}

test "a molt's page lists what she carried over and what she left" {
  wardrobe =
    rules.wearing([(:fire, :crown, 100), (:dulse, :left_hip, 100), (:fire, :right_hip, 90)])
  tab = open_saved(World { seed: 1, next_molt: 0, wardrobe })
  expect becomes_true(8s, () => caption(tab).starts_with("She has molted!"))
  tab.click("Album")
  expect tab.is_visible("She’s still picking over her old shell.") and tab.count(css(".left")) == 0
  tab.click("Close")

  expect becomes_true(8s, () => caption(tab).ends_with("She kept 2 pieces, and left 1 behind."))
  tab.click("Album")
  expect tab.texts(css(".carried li")) == ["Mabel", "Otis"]
    and tab.texts(css(".left li")) == ["Pearl"]
  expect tab.texts(css(".polaroid p")) == ["Before: “Too Hot to Handle”", "After: “Mix and Match”"]
  expect tab.attribute(css(".polaroid:nth-child(2) canvas"), "aria-label")
    == "The crab in the red reef, wearing Mabel the fire sponge, Otis the red dulse"
}

test "a rosette is announced once, and its look goes in the album" {
  tab = open_game()
  tab.click("Offer Sugar kelp")
  tab.click("Offer Rainbow wrack")
  expect becomes_true(8s, () => tab.count(css(".toast")) > 0)
  wait(1s)
  expect tab.count(css(".toast")) == 1 and tab.has_text(css(".toast"), "“Harlequin” rosette")
  tab.click("Album")
  tab.click("Rosettes")
  expect tab.is_visible("She has won 1 of 9.") and tab.texts(css(".won h3")) == ["Harlequin"]
}

test "the family tree follows a clipping's descendants, even once the clipping has gone" {
  var wardrobe = rules.wearing([(:tube, :left_knee, 30), (:kelp, :crown, 80)])
  _ = wardrobe.bud(1, :left_brow, 60)
  _ = wardrobe.bud(1, :right_brow, 120)
  _ = wardrobe.bud(2, :left_shoulder, 180)
  wardrobe.retire(0, :declined)
  wardrobe.retire(1, :withered)
  tab = open_saved(World { seed: 1, wardrobe })
  tab.click("Album")
  tab.click("Families")

  expect tab.texts(css(".member .name")) == ["Otis", "Otis II", "Otis IV", "Otis III", "Mabel"]
  expect tab.texts(css("[aria-level='3'] .name")) == ["Otis IV"]
  tab.click(css(".member .name", text: "Otis IV"))
  expect tab.texts(css(".profile :is(.history, h4, .summary)")) == [
    "Otis IV budded from Otis II 5 hours ago. It’s on her left shoulder.",
    "The house of Otis, founded on day 1",
    "3 descendants, in a family of 3 generations. Still in the tank: 3 of 4.",
  ]

  expect tab.texts(css(".polaroid p")) == ["Today: “The Golden Plume”"]
  tab.click(css(".member .name", text: "Mabel"))
  expect tab.texts(css(".history"))
    == ["Mabel came as a clipping 8 hours ago. Its fate: turned down."]
  expect tab.count(css(".polaroid")) == 0
}

test "the diary lists what has happened, with the newest first" {
  tab = open_game()
  wait(3s)
  tab.click("Album")
  tab.click("Diary")
  expect tab.texts(css(".diary li > div")) == [
    "She has settled in the green meadow for the day.",
    "She has moved in with two passengers, and plenty of bare hooks.",
  ]
}

test "the newest molt comes first, and a family's photos pick out its members" {
  var world = World {
    seed: 1,
    wardrobe: rules.wearing([(:lemon, :crown, 100), (:tube, :left_knee, 100)]),
  }

  for number in 1..=2 { world.album.begin_molt(number, number * 1440, world.look()) }
  tab = open_saved(world)
  tab.click("Album")
  expect tab.texts(css(".molt h3")) == ["Molt 2 Day 3, 00:00", "Molt 1 Day 2, 00:00"]

  tab.click("Families")
  expect tab.count(css(".polaroid")) == 3 and shows_lemon_sponge(tab)
  tab.click(css(".member .name", text: "Otis"))
  expect not shows_lemon_sponge(tab)
}

// Whether the first photo is bright yellow just above her crown.
fn shows_lemon_sponge(tab: BrowserTab) -> Bool {
  photo = css(".polaroid:first-child canvas")
  scale = tab.bounding_box(photo).width / 440.0
  color = tab.color_at(photo, 222.0 * scale, 102.0 * scale)
  color.r > color.b + 100
}
