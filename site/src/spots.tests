import test_tabs { BrowserTab, becomes_true, css }
import ./helpers { caption, open_game }

with test_tabs

// The scenery on each card that has these words, for the eye or for a screen reader.
fn cards_saying(tab: BrowserTab, words: Str) -> List<Text> {
  names = tab.texts(css(".spot strong"))
  var found = List<Text>()
  for i, card in tab.texts(css(".spot")) {
    if card.contains(words) { found.push(names[i]) }
  }

  found
}

// Both marks of her favorite, and then both marks of a molt.
fn marks(tab: BrowserTab) -> List<List<Text>> {
  [
    tab.texts(css(".spot.favorite strong")), cards_saying(tab, "her favorite"),
    tab.texts(css(".spot.molting strong")), cards_saying(tab, "Molting here"),
  ]
}

test "as she molts her own card says so, and her favorite is marked again afterward" {
  set_time_limit(2m)
  tab = open_game()
  tab.click("Skip to molt")
  expect becomes_true(3s, () => caption(tab).starts_with("She has molted!"))
  expect marks(tab) == [[], [], ["Green meadow"], ["Green meadow"]]

  // She's bare, so each appeal is just 100 less the spot's danger.
  expect tab.texts(css(".appeal")) == [85, 80, 75, 83, 90].map(appeal => "Appeal {appeal}")

  expect becomes_true(20s, () => caption(tab).starts_with("Her new shell has set."))
  expect marks(tab) == [["Green meadow"], ["Green meadow"], [], []]
}
