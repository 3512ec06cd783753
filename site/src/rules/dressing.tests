import ./helpers { ids, meadow, wearing }
import ./species { Species }

fn offer(edit wardrobe: Wardrobe, species: Species, around: Surroundings) -> Verdict {
  try_on(edit wardrobe, wardrobe.add_clipping(species, 600, 0), around, around)
}

test "she puts each clipping on the free hook that suits it best" {
  var wardrobe = Wardrobe()
  expect offer(edit wardrobe, :kelp, meadow) == :fastened
  expect offer(edit wardrobe, :kelp, meadow) == :fastened
  expect offer(edit wardrobe, :fire, meadow) == :fastened
  expect wardrobe.pieces.filter_map(piece => piece.hook())
    == [:left_hip, :right_hip, :left_shoulder]
}

test "she declines a clipping that's more burden than help, even when she's bare" {
  var wardrobe = Wardrobe()
  rapids = Surroundings { scenery: :sand, light: 0, current: 100, danger: 10, season: :spring }
  expect offer(edit wardrobe, :kelp, rapids) == :not_worth_it
  expect wardrobe.pieces[0].place == :gone(:declined)
}

test "with every hook taken, a better clipping replaces her least favorite, and an equal one doesn't" {
  var wardrobe = Wardrobe()
  for i in 0..9 {
    _ = offer(edit wardrobe, if i == 4 { :dulse } else { :lettuce }, meadow)
  }

  hook = wardrobe.pieces[4].place

  expect offer(edit wardrobe, :lettuce, meadow) == :swapped_for(4)
  expect wardrobe.pieces[4].place == :gone(:replaced) and wardrobe.pieces[9].place == hook
  expect offer(edit wardrobe, :lettuce, meadow) == :no_room
  expect wardrobe.worn().size == 9
}

test "at her limit, she passes over a piece that's too light to make room" {
  var wardrobe = wearing([
    (:dulse, :left_knee, 10),
    (:fire, :crown, 100),
    (:fire, :left_hip, 100),
    (:fire, :right_hip, 70),
  ])

  expect offer(edit wardrobe, :lettuce, meadow) == :swapped_for(3)
}

test "after a molt she takes her favorites first, skipping those that a soft shell can't bear" {
  var wardrobe = wearing([
    (:fire, :crown, 100),
    (:breadcrumb, :left_hip, 100),
    (:lettuce, :right_hip, 100),
    (:dulse, :left_knee, 50),
  ])

  wardrobe.molt()
  expect carry_over(edit wardrobe, meadow, meadow) == 2
  expect carry_over(edit wardrobe, meadow, meadow) == 1
  expect carry_over(edit wardrobe, meadow, meadow) == 3
  expect carry_over(edit wardrobe, meadow, meadow) is none
  expect ids(wardrobe.on_old_shell()) == [0]
}

test "of two keepsakes that tie, she takes the older" {
  var wardrobe = wearing([(:breadcrumb, :crown, 100), (:breadcrumb, :left_hip, 100)])
  wardrobe.molt()
  expect carry_over(edit wardrobe, meadow, meadow) == 0
}
