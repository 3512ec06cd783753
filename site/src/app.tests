import test_tabs { BrowserTab, TestColor, becomes_true, css, role, wait }
import ./helpers { caption, is_shell, open_game, open_saved, tank_color, with_two_jars }
import ./rules/helpers as rules
import ./rules/world { World }

with test_tabs

test "the first game in README.md goes as it's told" {
  set_time_limit(2m)
  tab = open_game()
  wait(each(0s, 10s))
  tab.click("Pause")
  expect tab.texts(css(".piece .name")).has("Mabel") and tab.texts(css(".piece .name")).has("Otis")
  for label in ["Offer Sugar kelp", "Play"] { tab.click(label) }
  expect becomes_true(
    5s,
    () => caption(tab).starts_with("She fastened Pearl the sugar kelp to her"),
  )
  tab.click("Pearl")
  expect tab.has_text(css(".story"), "Pearl came as a clipping")

  tab.click("Skip to molt")
  expect tab.is_visible("Molting now") and tab.texts(css(".date"))[0].starts_with("Day 4,")
  expect becomes_true(
    4s,
    () => caption(tab) == "She has molted! Her whole outfit is still on the old shell.",
  )

  expect becomes_true(20s, () => caption(tab).starts_with("Her new shell has set."))
  tab.click("Album")
  expect tab.texts(css(".molt h3"))[0].starts_with("Molt 1 Day 4,")
  expect tab.texts(css(".polaroid p")).map(text => copy text.cut(':').0) == ["Before", "After"]
  expect tab.texts(css(".notes h4")) == ["Carried over", "Left behind"]
  expect not tab.texts(css(".notes li")).has("Otis")
}

test "the clock runs, and the tank goes dark at night" {
  set_time_limit(2m)
  tab = open_game()
  expect tab.texts(css(".date")) == ["Day 1, 08:00"]
  wait(1s)
  by_day = tank_color(tab, 420.0, 140.0)
  wait(39s)
  expect tab.texts(css(".date")) == ["Day 2, 00:00"]
  expect tank_color(tab, 420.0, 140.0).g < by_day.g * 2 / 3
}

test "she walks from the open sand to the reef" {
  tab = open_game()
  wait(200ms)
  expect is_shell(tank_color(tab, 550.0, 505.0)) and not is_shell(tank_color(tab, 865.0, 500.0))
  wait(4s)
  expect is_shell(tank_color(tab, 865.0, 500.0)) and not is_shell(tank_color(tab, 555.0, 500.0))
  expect caption(tab) == "She has settled in the red reef for the day."
}

fn distance(a: TestColor, b: TestColor) -> Int {
  (Int(a.r) - b.r).abs() + (Int(a.g) - b.g).abs() + (Int(a.b) - b.b).abs()
}

test "the water is a plainly different color in each season, by day and by night" {
  set_time_limit(2m)
  (hour, least) = each((12, 60), (0, 30))
  var seen = List<TestColor>()
  for day in [2, 8, 14, 20] {
    tab = open_saved(World {
      seed: 1,
      now: rules.time(day, hour, 0),
      next_molt: rules.time(22, 9, 0),
    })

    tab.set_reduced_motion(true)
    wait(200ms)
    color = tank_color(tab, 620.0, 200.0)
    expect seen.all(other => distance(color, other) > least)
    seen.push(color)
    tab.close()
  }
}

fn kelp_colors(tab: BrowserTab) -> List<TestColor> {
  List.filled_by(8, i => tank_color(tab, 60.0 + 25.0 * F64(i), 260.0))
}

test "the kelp sways, unless the device asks for less motion" {
  tab = open_game()
  wait(1s)
  swaying = kelp_colors(tab)
  wait(1s)
  expect kelp_colors(tab) != swaying

  tab.set_reduced_motion(true)
  wait(1s)
  still = kelp_colors(tab)
  wait(1s)
  expect kelp_colors(tab) == still
}

test "the page and the album fit a phone" {
  tab = open_game()
  tab.resize(360, 740)
  expect not tab.overflows_horizontally(css("html"))
  tab.click("Album")
  for chapter in ["Molts", "Families", "Rosettes", "Diary"] {
    tab.click(chapter)
    expect not tab.overflows_horizontally(css("dialog"))
  }
}

test "tabbing through the page shows every tooltip" {
  set_time_limit(2m)
  tab = open_game()
  tab.click("Pause")
  var shown = Set<Text>()
  for _ in 0..=tab.count(css("button, input, select, [tabindex]")) + 1 {
    tab.press("tab")
    wait(400ms)
    for tip in tab.texts(role(:tooltip)) { shown.add(tip) }
  }

  // The rail's tip only says how to drag it, and the keyboard has the lamp's slider.
  var unread = "[data-tip]:not(.lamp-rail)"
  for tip in shown { unread.add(":not([data-tip='{tip}'])") }
  expect tab.count(css(unread)) == 0
}

test "nothing that a person clicks or types breaks the page" {
  set_time_limit(3m)
  open_game().run_random_steps(60)
}

test "what she wears is drawn on her in the tank, on the right hooks" {
  wardrobe = rules.wearing([(:lemon, :crown, 100), (:tube, :right_knee, 100)])
  tab = open_saved(World { seed: 1, wardrobe, busy_until: 1000 })
  wait(2s)
  lemon = tank_color(tab, 602.0, 420.0)
  expect lemon.r > 180 and lemon.g > 150 and lemon.b < 100
  tube = tank_color(tab, 724.0, 458.0)
  expect tube.b > tube.g + 40 and tube.r > tube.g + 20
}

test "a question has clear space between it and the line below, on a phone and on a desktop" {
  set_time_limit(2m)
  tab = open_saved(with_two_jars())
  for width in [390, 1280] {
    tab.resize(width, 800)
    tab.click("Untie the ribbon on Otis")
    expect space_under_question(tab) >= 8.0
    for label in ["Keep it", "How it works", "Start over"] { tab.click(label) }
    expect space_under_question(tab) >= 8.0
    for label in ["Keep her", "Close"] { tab.click(label) }
  }
}

fn space_under_question(tab: BrowserTab) -> F64 {
  wait(400ms)
  question = tab.bounding_box(css(".confirm h2"))
  tab.bounding_box(css(".confirm p")).y - (question.y + question.height)
}
