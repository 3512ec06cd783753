import test_tabs { BrowserTab, becomes_true, css, wait }
import ./helpers { caption, open_game, open_saved }
import ./rules/helpers as rules
import ./rules/tank { middle_of }
import ./rules/world { World }

with test_tabs

// The scenery on each card that has these words, for the eye or for a screen reader.
fn cards_saying(tab: BrowserTab, words: Str) -> List<Text> {
  names = tab.texts(css(".spot strong"))
  var found = List<Text>()
  for i, card in tab.texts(css(".spot")) {
    if card.contains(words) { found.push(names[i]) }
  }

  found
}

// Both marks of her favorite, and then both marks of a molt.
fn marks(tab: BrowserTab) -> List<List<Text>> {
  [
    tab.texts(css(".spot.favorite strong")), cards_saying(tab, "her favorite"),
    tab.texts(css(".spot.molting strong")), cards_saying(tab, "Molting here"),
  ]
}

test "as she molts her own card says so, and her favorite is marked again afterward" {
  set_time_limit(2m)
  tab = open_game()
  tab.click("Skip to molt")
  expect becomes_true(3s, () => caption(tab).starts_with("She has molted!"))
  expect marks(tab) == [[], [], ["Green meadow"], ["Green meadow"]]

  // She's bare, so each appeal is just 100 less the spot's danger.
  expect tab.texts(css(".appeal")) == [85, 80, 75, 83, 90].map(appeal => "Appeal {appeal}")

  expect becomes_true(20s, () => caption(tab).starts_with("Her new shell has set."))
  expect marks(tab) == [["Green meadow"], ["Green meadow"], [], []]
}

fn swap_first_two_cards(tab: BrowserTab) {
  tab.focus(css(".spots li:first-child button"))
  for key in ["space", "right", "space"] { tab.press(key) }
}

test "at every step of a molt in any spot, her card alone is marked, even as the scenery moves" {
  set_time_limit(3m)
  spot = each(0..5)

  // She's late, so she begins at the next step.
  tab = open_saved(World { ..World(1), now: rules.time(4, 11, 0), position: middle_of(spot) })
  tab.resize(360, 740)
  expect becomes_true(1s, () => tab.is_visible("Molting now"))
  while tab.is_visible("Molting now") {
    here = tab.texts(css(".spot strong"))[spot]
    expect marks(tab) == [[], [], [here], [here]]
    tag = tab.bounding_box(css(".molting-tag"))
    expect tab.is_visible("Molting here") and tag.x >= 0.0 and tag.x + tag.width <= 360.0
    if caption(tab).starts_with("She carried Mabel") { swap_first_two_cards(tab) }
    wait(200ms)
  }

  expect marks(tab).map(cards => cards.size) == [1, 1, 0, 0]
}

test "in a new tank it's spring, so her lettuce hides her anywhere and the reef is her favorite" {
  tab = open_game()
  expect tab.texts(css(".appeal")).map(text => copy text.cut(',').0.trim())
    == [151, 170, 167, 171, 136].map(appeal => "Appeal {appeal}")
  expect marks(tab) == [["Red reef"], ["Red reef"], [], []]
}
