import json
import test_tabs { BrowserTab, css, wait }
import ./helpers { agree_to_start_over, open_game, open_saved }
import ./rules/world { World }

with test_tabs

test "starting over needs a yes, and then gives a new tank that runs and is saved" {
  tab = open_game()
  tab.type("Brightness", "35")
  tab.click("Skip to molt")
  tab.click("Pause")
  tab.click("How it works")
  tab.click("Start over")
  tab.click("Keep her")
  expect tab.texts(css(".date")) == ["Day 4, 09:00"]

  tab.click("Start over")
  tab.click("Yes, start over")
  expect tab.count(css("dialog")) == 0
  wait(3s)
  expect tab.texts(css(".date")) == ["Day 1, 09:00"]
  tab.reload()
  expect tab.value("Brightness") == "90"
}

test "the guide gives each season's colors and wild clipping" {
  tab = open_game()
  tab.click("How it works")
  expect tab.texts(css(".seasons li")) == [
    "Spring: green is in, red is out, and sea lettuce drifts in.",
    "Summer: gold is in, violet is out, and sugar kelp drifts in.",
    "Autumn: red is in, green is out, and red dulse drifts in.",
    "Winter: violet is in, gold is out, and rainbow wrack drifts in.",
  ]
}

test "the guide says what a cutting needs and costs" {
  tab = open_game()
  tab.click("How it works")
  for words in ["size 45 or more, and loses 15", "an empty jar and a spare ribbon"] {
    expect tab.has_text(css(".guide"), words)
  }
}

test "a new crab doesn't inherit the piece that was picked out on the last one" {
  tab = open_game()
  tab.click("Mabel")
  expect tab.count(css(".story")) == 1
  agree_to_start_over(tab)
  expect tab.count(css(".story")) == 0
}

fn open_families(tab: BrowserTab) {
  for label in ["Pause", "Album", "Families"] { tab.click(label) }
}

test "when another crab takes her place, the page is as it would be after a reload" {
  tab = open_saved(World(1))
  tab.click("Otis")
  tab.type("Drop it", "In the red reef")
  open_families(tab)
  tab.click(css(".member .name", text: "Otis"))
  tab.store(:local, "crab", json.encode(World(2)))
  shown = (tab.texts(css("main, dialog")), tab.value(css("select")))

  tab.reload()
  open_families(tab)
  expect shown == (tab.texts(css("main, dialog")), tab.value(css("select")))
}
