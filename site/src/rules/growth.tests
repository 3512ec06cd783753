import random
import ./helpers { wearing }

const meadow = Surroundings { scenery: :meadow, light: 80, current: 50, danger: 20 }

fn sizes(wardrobe: Wardrobe) -> List<Int> { wardrobe.worn().map(piece => Int(piece.size)) }

test "pieces grow, hold on or fade, by how well their needs are met" {
  var wardrobe = wearing([
    (:lettuce, :crown, 30),
    (:kelp, :left_knee, 30),
    (:dulse, :right_knee, 30),
    (:fire, :right_shoulder, 30),
    (:lettuce, :left_shoulder, 99),
  ])

  expect grow(edit wardrobe, meadow).is_empty()
  expect sizes(wardrobe) == [33, 31, 29, 30, 100]
}

test "a piece that fades away lets go of its hook" {
  var wardrobe = wearing([(:tube, :crown, 9)])
  expect grow(edit wardrobe, meadow).is_empty()
  expect grow(edit wardrobe, meadow) == [:withered(0)]
  expect wardrobe.is_free(:crown) and wardrobe.pieces[0].place == :gone(:withered)
}

test "when there's little to spare, her favorite gets it" {
  var wardrobe = wearing([
    (:kelp, :left_knee, 30),
    (:fire, :left_hip, 100),
    (:fire, :right_hip, 100),
    (:kelp, :right_knee, 95),
    (:lettuce, :crown, 30),
  ])

  expect wardrobe.spare() == 10
  _ = grow(edit wardrobe, meadow)
  expect sizes(wardrobe) == [30, 100, 100, 95, 33]
}

test "only a large piece that's growing can bud" {
  var wardrobe =
    wearing([(:lettuce, :crown, 64), (:tube, :left_knee, 90), (:lettuce, :right_knee, 65)])
  expect spread(edit wardrobe, 0, :left_brow, meadow, 0) is none
  expect spread(edit wardrobe, 1, :left_hip, meadow, 0) is none
  expect spread(edit wardrobe, 2, :right_hip, meadow, 0) == :budded(3)
}

test "a bud smothers a small neighbor that's struggling, but not a large or a healthy one" {
  var wardrobe = wearing([
    (:lettuce, :crown, 80),
    (:tube, :left_brow, 40),
    (:tube, :right_brow, 41),
    (:lettuce, :left_shoulder, 20),
  ])

  expect spread(edit wardrobe, 0, :right_brow, meadow, 0) is none
  expect spread(edit wardrobe, 0, :left_shoulder, meadow, 0) is none
  expect spread(edit wardrobe, 0, :left_brow, meadow, 0) == :overgrew(4, 1)
  expect wardrobe.pieces[1].place == :gone(:overgrown)
}

test "near her limit, she trims her least favorite large piece" {
  var wardrobe =
    wearing([(:lettuce, :crown, 100), (:fire, :left_hip, 100), (:tube, :right_hip, 100)])
  trim(edit wardrobe, meadow)
  expect sizes(wardrobe) == [100, 100, 100]

  _ = wardrobe.fasten(wardrobe.add_clipping(:lemon, 0, 0), :left_knee)
  trim(edit wardrobe, meadow)
  expect sizes(wardrobe) == [100, 88, 100, 30]
}

test "given time, one happy clipping spreads over her whole shell" {
  var wardrobe = wearing([(:lettuce, :crown, 30)]), rng = random.new(1)

  // It takes two molts before she's strong enough for nine full-grown lettuces.
  wardrobe.molt()
  _ = wardrobe.fasten(0, :crown)
  wardrobe.harden()
  wardrobe.molt()
  _ = wardrobe.fasten(0, :crown)
  wardrobe.harden()

  for hour in 0..500 { _ = pass_hour(edit wardrobe, meadow, hour * 60, edit rng) }
  expect wardrobe.worn().size == 9
  expect wardrobe.pieces.any(piece => piece.origin.generation == 4)
}

test "she keeps her growing outfit trimmed, so that there's room for a clipping" {
  var wardrobe = wearing([
    (:breadcrumb, :left_hip, 90), (:breadcrumb, :right_hip, 90), (:breadcrumb, :crown, 90),
  ])
  var rng = random.new(1)
  for hour in 0..200 {
    _ = pass_hour(edit wardrobe, meadow, hour * 60, edit rng)
    expect wardrobe.spare() >= 100
  }

  expect wardrobe.load() > 1800
}
