import ./helpers { ids, meadow, time, wearing }
import ./tank { middle_of }
import ./world { World }

// Green is neither in season nor out of it.
const meadow_in_winter = Surroundings { ..meadow, season: :winter }

test "an appraisal, worked out by hand" {
  // Cover is 5 × 70 × 0.9 / 10, protection is 5 × 70 × 0.2 / 10, and burden is 6 for the weight
  // and 1.25 for the drag.
  expect appraise(:breadcrumb, 50, meadow_in_winter)
    == Appraisal { cover: 31, protection: 7, burden: 7 }
  expect appraise(:breadcrumb, 50, meadow_in_winter).score() == 31

  // Against the wrong color, it gives 45% of the cover.
  expect appraise(:breadcrumb, 50, Surroundings { ..meadow_in_winter, scenery: :reef }).cover == 14
}

test "her ranking changes with her surroundings" {
  pieces = wearing([(:kelp, :crown, 60), (:lettuce, :left_hip, 60), (:fire, :right_hip, 60)]).worn()
  expect pieces.map(piece => score(piece, meadow_in_winter)) == [13, 44, 13]
  expect ids(ranked(pieces, meadow_in_winter)) == [1, 0, 2]
  expect ids(ranked(pieces, Surroundings { ..meadow_in_winter, scenery: :kelp })) == [0, 1, 2]
  expect ids(ranked(pieces, Surroundings { ..meadow_in_winter, danger: 100 })) == [2, 1, 0]
}

test "in a tie she prefers the older piece" {
  pieces = wearing([(:kelp, :crown, 60), (:kelp, :left_hip, 60)]).worn()
  expect ids(ranked(pieces, meadow_in_winter)) == [0, 1]
  expect ranked([], meadow_in_winter).is_empty()
}

test "kelp in a dark, strong current is more trouble than it's worth" {
  rapids = Surroundings { scenery: :sand, light: 10, current: 100, danger: 25, season: :winter }
  expect appraise(:kelp, 100, rapids).score() == 22 - 43
}

fn cover_at_noon(species: Species, spot: Spot, day: Int) -> Int {
  world = World { seed: 1, now: time(day, 12, 0), position: middle_of(spot) }
  appraise(species, 100, world.around()).cover
}

test "a piece that's in season has full cover on the open sand, and no more against its own color" {
  expect [1, 7].map(day => cover_at_noon(:lettuce, 2, day)) == [68, 30]
  expect [1, 7].map(day => cover_at_noon(:kelp, 2, day)) == [34, 76]
  expect [1, 7].map(day => cover_at_noon(:lettuce, 1, day)) == [73, 73]
}
