import ./helpers { meadow, wearing }

test "each hook gets its own share of light and current" {
  expect exposure(:crown, 30, [], meadow) == Exposure { light: 90, current: 55 }
  expect exposure(:left_brow, 30, [], meadow) == Exposure { light: 75, current: 35 }
}

test "only bigger neighbors compete: seaweeds for light, and sponges for current" {
  worn = wearing([
    (:kelp, :left_shoulder, 60),
    (:dulse, :right_shoulder, 50),
    (:fire, :left_brow, 60),
    (:kelp, :left_knee, 90),
  ]).worn()

  expect exposure(:crown, 30, worn, meadow) == Exposure { light: 74, current: 47 }
  expect exposure(:crown, 50, worn, meadow) == Exposure { light: 82, current: 47 }
  expect exposure(:crown, 60, worn, meadow) == Exposure { light: 90, current: 55 }
}

test "lettuce thrives in the bright meadow, where a tube sponge fades" {
  worn = wearing([(:lettuce, :crown, 30), (:tube, :left_knee, 30)]).worn()
  expect worn.map(piece => Int(of(piece, worn, meadow))) == [80, 0]
  expect worn.map(piece => mood_of(piece, worn, meadow)) == [Mood.thriving, :fading]
}
