import random
import ./helpers { meadow, random_outfit, random_surroundings, wearing }

fn sizes(wardrobe: Wardrobe) -> List<Int> { wardrobe.worn().map(piece => Int(piece.size)) }

test "pieces grow, hold on or fade, by how well their needs are met" {
  var wardrobe = wearing([
    (:lettuce, :crown, 30),
    (:kelp, :left_knee, 30),
    (:dulse, :right_knee, 30),
    (:fire, :right_shoulder, 30),
    (:lettuce, :left_shoulder, 99),
  ])

  expect grow(edit wardrobe, Surroundings { ..meadow, season: :summer }).is_empty()
  expect sizes(wardrobe) == [33, 31, 29, 30, 100]
}

test "out of season, a piece fades where it would thrive, can't bud, and can be smothered" {
  autumn = Surroundings { ..meadow, light: 80, season: :autumn }
  var wardrobe =
    wearing([(:lettuce, :left_knee, 80), (:lettuce, :crown, 31), (:kelp, :left_brow, 80)])
  _ = grow(edit wardrobe, autumn)
  expect sizes(wardrobe)[..2] == [79, 30]
  expect spread(edit wardrobe, 0, :left_hip, autumn, 0).is_empty()

  in_a_current = Surroundings { ..autumn, current: 65 }
  expect spread(edit wardrobe, 2, :crown, Surroundings { ..in_a_current, season: :spring }, 0)
    .is_empty()
  expect spread(edit wardrobe, 2, :crown, in_a_current, 0) == [:overgrew(3, 1)]
}

test "a piece that fades away lets go of its hook" {
  var wardrobe = wearing([(:tube, :crown, 9)])
  expect grow(edit wardrobe, meadow).is_empty()
  expect grow(edit wardrobe, meadow) == [:withered(0)]
  expect wardrobe.is_free(:crown) and wardrobe.pieces[0].place == :gone(:withered)
}

test "when there's little to spare, her favorite gets it" {
  var wardrobe = wearing([
    (:kelp, :left_knee, 30),
    (:breadcrumb, :left_hip, 100),
    (:breadcrumb, :right_hip, 100),
    (:kelp, :right_knee, 95),
    (:lettuce, :crown, 30),
    (:kelp, :left_shoulder, 100),
  ])

  expect wardrobe.spare() == 10
  _ = grow(edit wardrobe, meadow)
  expect sizes(wardrobe) == [30, 100, 100, 95, 33, 100]
}

test "only a large piece that's growing can bud" {
  var wardrobe =
    wearing([(:lettuce, :crown, 64), (:tube, :left_knee, 90), (:lettuce, :right_knee, 65)])
  expect spread(edit wardrobe, 0, :left_brow, meadow, 0).is_empty()
  expect spread(edit wardrobe, 1, :left_hip, meadow, 0).is_empty()
  expect spread(edit wardrobe, 2, :right_hip, meadow, 0) == [:budded(3)]
}

test "a bud smothers a small neighbor that's struggling, but not a large or a healthy one" {
  var wardrobe = wearing([
    (:lettuce, :crown, 80),
    (:tube, :left_brow, 40),
    (:tube, :right_brow, 41),
    (:lettuce, :left_shoulder, 20),
  ])

  expect spread(edit wardrobe, 0, :right_brow, meadow, 0).is_empty()
  expect spread(edit wardrobe, 0, :left_shoulder, meadow, 0).is_empty()
  expect spread(edit wardrobe, 0, :left_brow, meadow, 0) == [:overgrew(4, 1)]
  expect wardrobe.pieces[1].place == :gone(:overgrown)
}

test "a piece that its ribbon saves isn't said to have withered or been smothered" {
  var wardrobe = wearing([(:lettuce, :crown, 80), (:tube, :left_brow, 40), (:tube, :left_knee, 8)])
  for id in [1, 2] { expect wardrobe.tie_ribbon(id) }
  expect grow(edit wardrobe, meadow) == [:saved_from(2, :withered)]
  expect spread(edit wardrobe, 0, :left_brow, meadow, 0) == [:budded(3), :saved_from(1, :overgrown)]
}

test "near her limit, she trims her least favorite large piece" {
  var wardrobe =
    wearing([(:lettuce, :crown, 100), (:fire, :left_hip, 100), (:tube, :right_hip, 100)])
  trim(edit wardrobe, meadow)
  expect sizes(wardrobe) == [100, 100, 100]

  _ = wardrobe.fasten(wardrobe.add_clipping(:lemon, 0, 0), :left_knee)
  trim(edit wardrobe, meadow)
  expect sizes(wardrobe) == [100, 88, 100, 30]
}

test "she doesn't trim until she has less than 2.5 g to spare" {
  var wardrobe = wearing([(:fire, :left_hip, 100), (:fire, :right_hip, 100), (:tube, :crown, 50)])
  trim(edit wardrobe, meadow)
  expect wardrobe.spare() == 250
}

test "at her limit, a bud can still take the place of a heavier piece" {
  var wardrobe = wearing([
    (:lettuce, :crown, 80), (:fire, :left_brow, 40), (:fire, :left_hip, 100),
    (:fire, :right_hip, 100),
  ])
  expect wardrobe.spare() == 40
  expect spread(edit wardrobe, 0, :right_brow, meadow, 0).is_empty()
  expect spread(edit wardrobe, 0, :left_brow, Surroundings { ..meadow, light: 90 }, 0)
    == [:overgrew(4, 1)]
}

test "given time, one happy clipping spreads over her whole shell" {
  var wardrobe = wearing([(:lettuce, :crown, 30)]), rng = random.new(1)

  // It takes two molts before she's strong enough for nine full-grown lettuces.
  wardrobe.molt()
  _ = wardrobe.fasten(0, :crown)
  wardrobe.harden()
  wardrobe.molt()
  _ = wardrobe.fasten(0, :crown)
  wardrobe.harden()

  for hour in 0..500 { _ = pass_hour(edit wardrobe, meadow, hour * 60, edit rng) }
  expect wardrobe.worn().size == 9
  expect wardrobe.pieces.any(piece => piece.origin.generation == 4)
}

test "she keeps her growing outfit trimmed, so that there's room for a clipping" {
  var wardrobe = wearing([
    (:breadcrumb, :left_hip, 90), (:breadcrumb, :right_hip, 90), (:breadcrumb, :crown, 90),
  ])
  var rng = random.new(1)
  for hour in 0..200 {
    _ = pass_hour(edit wardrobe, meadow, hour * 60, edit rng)
    expect wardrobe.spare() >= 100
  }

  expect wardrobe.load() > 1800
}

test "a large piece that's growing buds in about 7 hours out of 100, and the diary hears of each" {
  var rng = random.new(1), buds = 0
  for _ in 0..2000 {
    var wardrobe = wearing([(:lettuce, :left_knee, 80)])
    news = pass_hour(edit wardrobe, meadow, 60, edit rng)
    if wardrobe.pieces.size == 1 { continue }
    expect news == [:budded(1)] and wardrobe.pieces[1].place == :hook(:left_hip)
    buds += 1
  }

  // This allows three standard deviations either side of 140.
  expect 106 <= buds <= 174
}

// The rest of this file is a plain model of an hour's growth. It has its own figures and works out
// comfort and weight by itself, so don't make it share them with the code.

fn model_growth(piece: Piece, pieces: [Piece], around: Surroundings) -> Int {
  :hook(hook) = piece.place else return 0
  var light = around.light + hook.extra_light, current = around.current + hook.extra_current
  for other in pieces {
    if other.place is :hook(beside) and hook.neighbors().has(beside) and other.size > piece.size {
      if other.origin.species.kind == :seaweed { light -= 8 } else { current -= 8 }
    }
  }

  species = piece.origin.species
  if (around.season, species.tint) is (:spring, :red)
      | (:summer, :violet)
      | (:autumn, :green)
      | (:winter, :gold) {
    return -1
  }

  miss =
    (light.clamp(0, 100) - species.light).abs() + (current.clamp(0, 100) - species.current).abs()
  if miss <= 25 { 3 } else if miss <= 45 { 1 } else if miss <= 60 { 0 } else { -1 }
}

// What a crab who has never molted has left to carry with.
fn model_spare(pieces: [Piece]) -> Int {
  2200 - pieces
    .filter(piece => piece.place is :hook(_))
    .sum(piece => piece.size * piece.origin.species.density)
}

fn model_ranking(pieces: [Piece], around: Surroundings) -> List<Piece> {
  pieces
    .filter(piece => piece.place is :hook(_))
    .sorted_by(piece => (-taste.score(piece, around), piece.id))
}

test "growing and trimming agree with a plain model" (seed: u32) {
  var rng = random.new(seed)
  for _ in 0..10 {
    var wardrobe = random_outfit(edit rng)
    around = random_surroundings(edit rng)
    for _ in 0..6 {
      before = copy wardrobe.pieces
      var model = copy before
      for piece in model_ranking(before, around) {
        size = min(piece.size + model_growth(piece, before, around), 100)
        if size < 8 {
          model[piece.id].place = :gone(:withered)
        } else if (size - piece.size) * piece.origin.species.density <= model_spare(model) {
          model[piece.id].size = size
        }
      }

      _ = grow(edit wardrobe, around)
      expect wardrobe.pieces == model

      large = model_ranking(model, around).filter(piece => piece.size >= 42)
      if model_spare(model) < 250 and large.last() is some(piece) { model[piece.id].size -= 12 }
      trim(edit wardrobe, around)
      expect wardrobe.pieces == model
    }
  }
}

fn model_spread(parent: Piece, hook: Hook, pieces: [Piece], around: Surroundings) -> List<News> {
  if parent.size < 65 or model_growth(parent, pieces, around) <= 0 { return [] }
  spare = model_spare(pieces) - 15 * parent.origin.species.density
  rival = pieces.first_where(piece => piece.place == :hook(hook)) else {
    return if spare >= 0 { [:budded(pieces.size)] } else { [] }
  }

  if rival.origin.founder == parent.origin.founder or rival.size > parent.size / 2 { return [] }
  if model_growth(rival, pieces, around) > 0 { return [] }
  if spare + rival.size * rival.origin.species.density < 0 { return [] }
  [:overgrew(pieces.size, rival.id)]
}

test "budding and smothering agree with a plain model" (seed: u32) {
  var rng = random.new(seed)
  for _ in 0..10 {
    outfit = random_outfit(edit rng)
    around = random_surroundings(edit rng)
    for parent in outfit.worn() {
      for hook in parent.hook()?.neighbors() else [] {
        var wardrobe = copy outfit
        expect spread(edit wardrobe, parent.id, hook, around, 0)
          == model_spread(parent, hook, outfit.pieces, around)
      }
    }
  }
}
