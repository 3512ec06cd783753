// What becomes of a save that can't be read when the page opens.
import random
import test_tabs { BrowserTab, css, wait }
import ./helpers { agree_to_start_over, open_game, open_on, saved_world }
import ./rules/world { read_save }

with test_tabs

// The browser has room for one of these, but not for two.
const too_large_to_copy = 3_000_000

fn notices(tab: BrowserTab) -> Text { tab.texts(css(".toast, [role=alert]")).join(" ") }

fn offers_a_way_out(tab: BrowserTab) -> Bool {
  notices(tab).contains("Starting over will discard it, and let the tank be saved.")
}

// This only compares, so that a failure doesn't print millions of characters.
fn holds(tab: BrowserTab, key: Str, text: Str) -> Bool { tab.stored(:local, key) == text }

test "a save that's too large to copy stays until the player starts over, and then the tank saves" {
  set_time_limit(2m)
  text = "x".repeat(too_large_to_copy)
  tab = open_on(text)
  expect tab.texts(css(".piece .name")) == ["Mabel", "Otis"] and offers_a_way_out(tab)
  wait(3s)
  for label in ["How it works", "Start over", "Keep her"] { tab.click(label) }
  expect holds(tab, "crab", text) and offers_a_way_out(tab)

  for label in ["Start over", "Yes, start over", "Mabel", "Take a cutting from Mabel"] {
    tab.click(label)
  }

  wait(1s)
  expect notices(tab) == ""
  tab.reload()
  expect tab.texts(css(".jar-name")) == ["Mabel II"] and notices(tab) == ""
}

test "a small one is copied, and the new tank is saved without a question" {
  text = "x".repeat(100)
  tab = open_on(text)
  expect notices(tab).contains("couldn’t be read") and not offers_a_way_out(tab)
  for label in ["Mabel", "Take a cutting from Mabel"] { tab.click(label) }
  tab.reload()
  expect tab.texts(css(".jar-name")) == ["Mabel II"] and holds(tab, "crab.unread", text)
}

test "the notice's own button asks first too, and a second tab then follows the new tank" {
  set_time_limit(2m)
  text = "x".repeat(too_large_to_copy)
  (tab, other) = (open_on(text), open_game())
  tab.click("Discard it")
  expect tab.has_text(css("dialog"), "So will the save that couldn’t be read.")
  tab.click("Keep her")
  expect holds(tab, "crab", text) and offers_a_way_out(tab) and offers_a_way_out(other)

  for label in ["Discard it", "Yes, start over", "Mabel", "Take a cutting from Mabel"] {
    tab.click(label)
  }

  wait(1s)
  expect notices(tab) == "" and not offers_a_way_out(other)
  expect other.is_visible("Paused") and other.texts(css(".jar-name")) == ["Mabel II"]
}

test "if room turns up for a copy, the tank is saved without starting over" {
  tab = open_game()
  tab.store(:local, "crab", "x", is_heard: false)
  tab.set_storage_full(true)
  tab.reload()
  expect offers_a_way_out(tab)
  tab.set_storage_full(false)
  wait(3s)
  expect holds(tab, "crab.unread", "x") and saved_world(tab).now == 9 * 60 and notices(tab) == ""
}

test "only the latest copy is kept" {
  for text in ["x", "y"] {
    tab = open_on(text)
    wait(3s)
    expect holds(tab, "crab.unread", text) and saved_world(tab).now == 9 * 60
    tab.close()
  }
}

test "if another tab removes a save that's in the way, the tank is saved without starting over" {
  set_time_limit(2m)
  tab = open_on("x".repeat(too_large_to_copy))
  for label in ["Mabel", "Take a cutting from Mabel"] { tab.click(label) }
  expect offers_a_way_out(tab)
  tab.store(:local, "crab", none)
  wait(3s)
  expect notices(tab) == ""
  tab.reload()
  expect tab.texts(css(".jar-name")) == ["Mabel II"] and tab.texts(css(".date")) == ["Day 1, 09:00"]
}

type Move = play | keep_her | start_over | reload | other_tab_saves(is_heard: Bool)

const every_move: List<Move> = [
  :play, :keep_her, :start_over, :reload, :other_tab_saves(true), :other_tab_saves(false),
]

// A run in Chromium is slow, so there's just one for each first move. Every move then follows, in a
// drawn order.
fn moves_from(first: Int, seed: Int) -> List<Move> {
  var rest = copy every_move, rng = random.new(seed)
  rng.shuffle(edit rest)
  [every_move[first]] + rest + [:play, :start_over]
}

// Whose save the browser should have.
type Owner = this_tab | found_on_opening | other_tab

test "an unreadable save goes just when it's copied or given up, and never if it's another tab's" {
  set_time_limit(3m)
  (is_large, first) = (each(true, false), each(0..every_move.size))
  filling = "x".repeat(if is_large { too_large_to_copy } else { 100 })
  var text = copy filling, owner = Owner.found_on_opening
  tab = open_on(text)
  for i, move in moves_from(first, 2 * first + Int(is_large)) {
    match move {
      :play => tab.click("Fast")
      :keep_her => for label in ["How it works", "Start over", "Keep her", "Close"] {
        tab.click(label)
      }
      :start_over => agree_to_start_over(tab)
      :reload => {
        tab.reload()
        if owner == :other_tab { owner = :found_on_opening }
      }
      :other_tab_saves(is_heard) => {
        (text, owner) = ("{filling}{i}", :other_tab)
        tab.store(:local, "crab", text, is_heard: is_heard)
      }
    }

    if owner == :found_on_opening and (move == :start_over or (move == :play and not is_large)) {
      owner = :this_tab
      expect is_large or holds(tab, "crab.unread", text)
    }

    if owner == :this_tab {
      expect read_save(tab.stored(:local, "crab") else "") is not none
    } else {
      expect holds(tab, "crab", text)
    }

    // A tab that didn't hear another's save finds it when it next tries to save.
    if owner == :other_tab and move is :other_tab_saves(false) | :keep_her { continue }
    expect offers_a_way_out(tab) == (owner == :found_on_opening and is_large)
    if owner == :other_tab { expect notices(tab).contains("has stopped saving") }
  }
}
