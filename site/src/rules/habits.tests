import ./helpers { wearing }
import ./species { Species }
import ./tank { Scenery }

// It isn't this species' season, so only matching scenery gives it full cover.
fn favorite_in(species: Species, tank: Tank) -> Scenery {
  season: Season = if species.tint == :violet { :spring } else { :winter }
  tank.scenery[favorite_spot(wearing([(species, :crown, 70)]).worn(), tank, 2, season)]
}

test "a bare crab hides in the grotto" { expect favorite_spot([], Tank {}, 0, :spring) == 4 }

test "her outfit draws her to where it blends in and grows" {
  expect favorite_in(:lettuce, Tank {}) == :meadow
  expect favorite_in(:kelp, Tank {}) == :kelp
  expect favorite_in(:dulse, Tank {}) == :reef
  expect favorite_in(:tube, Tank {}) == :grotto
}

test "moving the lamp or the pump can change her mind" {
  expect favorite_in(:tube, Tank { lamp_position: 1040, brightness: 100, pump_side: :right })
    == :kelp
  expect favorite_in(:fire, Tank {}) == :reef
}

test "the pufferfish drives her under cover, and never out onto the sand" {
  expect favorite_in(:fire, Tank {}) == :reef
  expect favorite_in(:fire, Tank { has_pufferfish: true }) == :grotto
  expect favorite_in(:fire, Tank { lamp_position: 820, has_pufferfish: true }) == :grotto
}

test "an appeal, worked out by hand" {
  // The meadow has light 85, current 52 and danger 20. The lettuce has cover 60 and burden 13, and
  // its comfort on her crown is 73.
  expect appeal(wearing([(:lettuce, :crown, 70)]).worn(), Tank {}, 1, :spring) == 80 + 47 + 24
}

test "with enough stings she doesn't mind the pufferfish at all" {
  worn = wearing([(:fire, :crown, 100), (:fire, :left_hip, 100)]).worn()
  expect appeal(worn, Tank { has_pufferfish: true }, 2, :spring)
    == appeal(worn, Tank {}, 2, :spring)
}
