import test_tabs { BrowserTab, becomes_true, css, wait }
import ../helpers { caption, open_game, open_saved }
import ../rules/helpers as rules
import ../rules/routine
import ../rules/world { World }

with test_tabs

test "time waits while the album is open, however it's closed" {
  tab = open_game()
  tab.click("Album")
  expect tab.has_text(css("dialog"), "She hasn’t molted yet.")
  wait(5s)
  expect tab.texts(css(".date")) == ["Day 1, 08:00"]
  tab.press("escape")
  wait(3s)
  tab.click("Album")
  tab.click("Close")
  wait(3s)
  expect tab.texts(css(".date")) == ["Day 1, 10:00"]
}

test "a molt's page lists what she carried over and what she left" {
  wardrobe =
    rules.wearing([(:fire, :crown, 100), (:dulse, :left_hip, 100), (:fire, :right_hip, 90)])
  tab = open_saved(World { seed: 1, next_molt: 8 * 60, wardrobe })
  expect becomes_true(8s, () => caption(tab).starts_with("She has molted!"))
  tab.click("Album")
  expect tab.is_visible("She’s still picking over her old shell.") and tab.count(css(".left")) == 0
  tab.click("Close")

  expect becomes_true(8s, () => caption(tab).ends_with("She kept 2 pieces, and left 1 behind."))
  tab.click("Album")
  expect tab.texts(css(".carried li")) == ["Mabel", "Otis"]
    and tab.texts(css(".left li")) == ["Pearl"]
  expect tab.texts(css(".polaroid p")) == ["Before: “Too Hot to Handle”", "After: “Mix and Match”"]
  expect tab.attribute(css(".polaroid:nth-child(2) canvas"), "aria-label")
    == "The crab in the red reef, wearing Mabel the fire sponge, Otis the red dulse"
}

test "a bare crab is said to be bare, and her molt has nothing to carry over or leave" {
  tab = open_saved(World { seed: 1 })
  expect tab.is_visible("She’s bare. Offer her a clipping!")
  tab.click("Skip to molt")
  expect becomes_true(8s, () => not tab.is_visible("Molting now"))
  tab.click("Album")
  expect tab.texts(css(".notes :is(h4, li, p)"))
    == ["Carried over", "Nothing.", "Left behind", "Nothing."]
  tab.click("Diary")
  expect tab.texts(css(".diary li > div"))[0]
    == "Her new shell has set. There was nothing to carry over."
}

test "a rosette is announced once, and its look goes in the album" {
  tab = open_game()
  tab.click("Offer Sugar kelp")
  tab.click("Offer Rainbow wrack")
  expect becomes_true(8s, () => tab.count(css(".toast")) > 0)
  wait(1s)
  expect tab.count(css(".toast")) == 1 and tab.has_text(css(".toast"), "“Harlequin” rosette")
  tab.click("Album")
  tab.click("Rosettes")
  expect tab.is_visible("She has won 1 of 9.") and tab.texts(css(".won h3")) == ["Harlequin"]
}

test "a rosette that's earned as a molt begins is announced and kept, by waiting or by skipping" {
  set_time_limit(2m)
  var world = World(152)
  rules.run_until(edit world, rules.time(7, 8, 30))
  tab = open_saved(world)
  if each(true, false) { tab.click("Skip to molt") }
  expect becomes_true(3s, () => tab.is_visible("Molting now"))
  wait(1s)
  expect tab.texts(css(".date")) == ["Day 7, 09:00"]
  expect tab.count(css(".toast")) == 1 and tab.has_text(css(".toast"), "“Fully Booked” rosette")

  tab.reload()
  for label in ["Album", "Rosettes"] { tab.click(label) }
  expect tab.texts(css(".won h3")).has("Fully Booked") and tab.count(css(".toast")) == 0
  photo = tab.attribute(css(".won:nth-child(2) canvas"), "aria-label") else ""
  expect photo.cut_text("wearing ").1?.split(',').list().size == 9
}

test "the family tree follows a clipping's descendants, even once the clipping has gone" {
  var wardrobe = rules.wearing([(:tube, :left_knee, 30), (:kelp, :crown, 80)])
  _ = wardrobe.bud(1, :left_brow, 60)
  _ = wardrobe.bud(1, :right_brow, 120)
  _ = wardrobe.bud(2, :left_shoulder, 180)
  wardrobe.retire(0, :declined)
  wardrobe.retire(1, :withered)
  tab = open_saved(World { seed: 1, wardrobe })
  tab.click("Album")
  tab.click("Families")

  expect tab.texts(css(".member .name")) == ["Otis", "Otis II", "Otis IV", "Otis III", "Mabel"]
  expect tab.texts(css("[aria-level='3'] .name")) == ["Otis IV"]
  tab.click(css(".member .name", text: "Otis IV"))
  expect tab.texts(css(".profile :is(.history, h4, .summary)")) == [
    "Otis IV budded from Otis II 5 hours ago. It’s on her left shoulder, at size 15.",
    "The house of Otis, founded on day 1",
    "3 descendants, in a family of 3 generations. Still in the tank: 3 of 4.",
  ]

  expect tab.texts(css(".polaroid p")) == ["Today: “The Golden Plume”"]
  tab.click(css(".member .name", text: "Mabel"))
  expect tab.texts(css(".history"))
    == ["Mabel came as a clipping 8 hours ago. Its fate: turned down."]
  expect tab.count(css(".polaroid")) == 0
}

test "the diary lists what has happened, with the newest first" {
  tab = open_game()
  wait(3s)
  tab.click("Album")
  tab.click("Diary")
  expect tab.texts(css(".diary li > div")) == [
    "She has settled in the red reef for the day.",
    "She has moved in with two passengers, and plenty of bare hooks.",
  ]
}

test "the newest molt comes first, and a family's photos pick out its members" {
  var world = World {
    seed: 1,
    wardrobe: rules.wearing([(:lemon, :crown, 100), (:tube, :left_knee, 100)]),
  }

  for number in 1..=2 { world.album.begin_molt(number, number * 1440, world.look()) }
  tab = open_saved(world)
  tab.click("Album")
  expect tab.texts(css(".molt h3")) == ["Molt 2 Day 3, 00:00", "Molt 1 Day 2, 00:00"]

  tab.click("Families")
  expect tab.count(css(".polaroid")) == 3 and shows_lemon_sponge(tab)
  tab.click(css(".member .name", text: "Otis"))
  expect not shows_lemon_sponge(tab)
}

// Whether the first photo is bright yellow just above her crown.
fn shows_lemon_sponge(tab: BrowserTab) -> Bool {
  photo = css(".polaroid:first-child canvas")
  scale = tab.bounding_box(photo).width / 440.0
  color = tab.color_at(photo, 222.0 * scale, 102.0 * scale)
  color.r > color.b + 100
}

fn play_until(edit world: World, molts: Int) {
  while world.wardrobe.molts < molts {
    routine.skip_to_molt(edit world)
    rules.finish_molt(edit world)
  }
}

fn after_molts(molts: Int) -> World {
  var world = World(1)
  play_until(edit world, molts)
  world
}

// Before the first thirty molts were kept for good, a save had only the latest thirty.
fn older_save(molts: Int) -> World {
  var world = after_molts(molts)
  world.album.molts.retain(page => page.number > molts - 30)
  world
}

// Opens the album, and reads each molt's heading without its date, and each line in between.
fn listed_molts(tab: BrowserTab) -> List<Text> {
  tab.click("Album")
  tab.texts(css(".molt h3, .missing")).map(text => text.cut_text(" Day").0)
}

fn counting_down(label: Str, from: Int, to: Int) -> List<Text> {
  List.filled_by(from - to + 1, i => "{label} {from - i}")
}

// Reads the caption of each of a family's photos without its look's name, and each line in between.
fn listed_photos(tab: BrowserTab, name: Str) -> List<Text> {
  tab.click("Families")
  tab.click(css(".member .name", text: name))
  tab.texts(css(".polaroid p, .missing")).map(text => text.cut(':').0)
}

test "after 35 molts the album has them all, and Mabel's family has its first photo" {
  set_time_limit(2m)
  tab = open_saved(after_molts(35))
  expect listed_molts(tab) == counting_down("Molt", 35, 1)
  expect listed_photos(tab, "Mabel").last() == "Before molt 1"
}

test "past sixty molts, a line stands in for those in the middle, and a reload changes nothing" {
  set_time_limit(3m)
  var world = World(1)
  for (molts, line) in [
    (60, List<Text>()),
    (61, ["Molt 31 is no longer kept."]),
    (65, ["Molts 31 to 35 are no longer kept."]),
  ] {
    // Each molt follows the last at once, so that Mabel sees them all before she's out of season.
    while world.wardrobe.molts < molts {
      world.next_molt = world.now
      play_until(edit world, world.wardrobe.molts + 1)
    }

    expected = counting_down("Molt", molts, molts - 29) + line + counting_down("Molt", 30, 1)
    tab = open_saved(world)
    tab.click("Pause")
    expect listed_molts(tab) == expected
    tab.reload()
    expect listed_molts(tab) == expected
    expect listed_photos(tab, "Mabel")
      == ["Today"]
        + expected.map(text => if line.has(text) { text } else { "Before {text.lower_ascii()}" })
    tab.close()
  }
}

test "an older save says which molts it has lost, and keeps the rest of her first thirty" {
  set_time_limit(2m)
  tab = open_saved(older_save(35))
  line = "Molts 1 to 5 are no longer kept."
  expect listed_molts(tab) == counting_down("Molt", 35, 6) + [line]
  tab.click("Close")
  tab.click("Skip to molt")
  expect becomes_true(4s, () => caption(tab).starts_with("She has molted!"))
  expect listed_molts(tab) == counting_down("Molt", 36, 6) + [line]
}
