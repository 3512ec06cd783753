import json
import ./helpers { ids, wearing }

test "a hook that's taken refuses a second piece" {
  var wardrobe = wearing([(:kelp, :crown, 30)])
  id = wardrobe.add_clipping(:fire, 600, 0)
  expect not wardrobe.fasten(id, :crown)
  expect wardrobe.bud(0, :crown, 0) is none
  expect wardrobe.fasten(id, :left_hip)
  expect not wardrobe.fasten(id, :right_hip)
  expect wardrobe.load() == 120 + 240
}

test "she can be loaded exactly to her limit, and no further" {
  var wardrobe = wearing([(:fire, :crown, 100), (:fire, :left_hip, 100), (:fire, :right_hip, 70)])
  expect not wardrobe.resize(2, 76)
  expect wardrobe.resize(2, 75) and wardrobe.spare() == 0
  expect not wardrobe.fasten(wardrobe.add_clipping(:lettuce, 600, 0), :left_knee)
  expect wardrobe.bud(0, :left_brow, 0) is none
}

test "a bud is named for its family, and descends from its parent" {
  var wardrobe = wearing([(:kelp, :left_knee, 30), (:dulse, :crown, 80)])
  expect wardrobe.bud(1, :left_brow, 60) == 2
  expect wardrobe.bud(2, :right_brow, 120) == 3
  expect wardrobe.pieces[3].origin
    == Origin { name: "Otis III", species: :dulse, born: 120, parent: 2, founder: 1, generation: 3 }
  expect ids(wardrobe.family(1)) == [1, 2, 3]
  expect wardrobe.pieces[wardrobe.add_clipping(:tube, 0, 0)].origin.name == "Pearl"
}

test "a piece that's carried over keeps its age and ancestry, and the rest are left behind" {
  var wardrobe = wearing([(:dulse, :crown, 80)])
  _ = wardrobe.bud(0, :left_brow, 600)
  before = wardrobe.pieces[1]
  wardrobe.molt()
  expect wardrobe.load() == 0 and wardrobe.limit() == 1300
  expect ids(wardrobe.on_old_shell()) == [0, 1]

  expect wardrobe.fasten(1, :right_knee)
  wardrobe.harden()
  expect wardrobe.pieces[1] == Piece { ..before, place: :hook(:right_knee), molts_survived: 1 }
  expect wardrobe.pieces[1].age(2000) == 1400
  expect wardrobe.pieces[0].place == :gone(:left_on_shell)
  expect wardrobe.limit() == 2600
}

test "she stops getting stronger after five molts" {
  expect [0, 1, 5, 6].map(molts => strength(molts, false)) == [2200, 2600, 4200, 4200]
}

test "saved text that breaks a rule isn't read" {
  text = json.encode(wearing([(:fire, :crown, 100), (:fire, :left_hip, 100)]))
  expect json.try_decode<Wardrobe>(text) is not none
  expect json.try_decode<Wardrobe>(text.replace("left_hip", "crown")) is none
  expect json.try_decode<Wardrobe>(text.replace(`"is_soft":false`, `"is_soft":true`)) is none
  expect json.try_decode<Wardrobe>(text.replace(`"founder":1`, `"founder":0`)) is none
}

// A wardrobe's saved text, with nothing to check that these pieces keep its rules.
fn saved_with(pieces: List<Piece>) -> Text {
  "\{\"pieces\":{json.encode(pieces)},\"molts\":0,\"is_soft\":false}"
}

test "a save is refused if any part of a bud's ancestry is false" {
  var wardrobe = wearing([(:kelp, :left_knee, 30), (:kelp, :crown, 80)])
  _ = wardrobe.bud(1, :left_brow, 60)
  expect json.try_decode<Wardrobe>(saved_with(wardrobe.pieces)) == wardrobe

  origin = wardrobe.pieces[2].origin
  for forged in [
    Origin { ..origin, species: :dulse },
    Origin { ..origin, founder: 0 },
    Origin { ..origin, generation: 3 },
    Origin { ..origin, parent: 0 },
    Origin { ..origin, parent: 2 },
    Origin { ..origin, parent: 3 },
    Origin { ..origin, parent: none },
  ] {
    var pieces = copy wardrobe.pieces
    pieces[2].origin = forged
    expect json.try_decode<Wardrobe>(saved_with(pieces)) is none
  }
}
