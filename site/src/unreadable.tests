// What becomes of a save that can't be read when the page opens.
import test_tabs { BrowserTab, css, wait }
import ./helpers { open_game }

with test_tabs

// The browser has room for one of these, but not for two.
const too_large_to_copy = 3_000_000

fn open_on(text: Str) -> BrowserTab {
  tab = open_game()
  tab.store(:local, "crab", text, is_heard: false)
  tab.reload()
  tab
}

fn notices(tab: BrowserTab) -> Text { tab.texts(css(".toast, [role=alert]")).join(" ") }

fn offers_a_way_out(tab: BrowserTab) -> Bool {
  notices(tab).contains("Starting over will discard it, and let the tank be saved.")
}

// This only compares, so that a failure doesn't print millions of characters.
fn holds(tab: BrowserTab, key: Str, text: Str) -> Bool { tab.stored(:local, key) == text }

test "a save that's too large to copy stays until the player starts over, and then the tank saves" {
  set_time_limit(2m)
  text = "x".repeat(too_large_to_copy)
  tab = open_on(text)
  expect tab.texts(css(".piece .name")) == ["Mabel", "Otis"] and offers_a_way_out(tab)
  wait(3s)
  for label in ["How it works", "Start over", "Keep her"] { tab.click(label) }
  expect holds(tab, "crab", text) and offers_a_way_out(tab)

  for label in ["Start over", "Yes, start over", "Mabel", "Take a cutting from Mabel"] {
    tab.click(label)
  }

  wait(1s)
  expect notices(tab) == ""
  tab.reload()
  expect tab.texts(css(".jar-name")) == ["Mabel II"] and notices(tab) == ""
}

test "a small one is copied, and the new tank is saved without a question" {
  text = "x".repeat(100)
  tab = open_on(text)
  expect notices(tab).contains("couldn’t be read") and not offers_a_way_out(tab)
  for label in ["Mabel", "Take a cutting from Mabel"] { tab.click(label) }
  tab.reload()
  expect tab.texts(css(".jar-name")) == ["Mabel II"] and holds(tab, "crab.unread", text)
}
