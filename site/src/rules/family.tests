import ./helpers { ids, wearing }

test "a family is followed through its descendants, after the clipping itself has gone" {
  var wardrobe = wearing([(:tube, :left_knee, 30), (:kelp, :crown, 80)]), album = Album {}
  album.begin_molt(1, 0, Look { pieces: wardrobe.worn(), scenery: :sand })
  _ = wardrobe.bud(1, :left_brow, 0)
  _ = wardrobe.bud(1, :right_brow, 0)
  _ = wardrobe.bud(2, :left_shoulder, 0)
  wardrobe.retire(0, :withered)
  wardrobe.retire(1, :withered)
  today = Look { pieces: wardrobe.worn(), scenery: :sand }

  expect summary(wardrobe.family(0)) == "No descendants."
  expect summary(wardrobe.family(1))
    == "3 descendants, in a family of 3 generations. Still in the tank: 3 of 4."
  expect appearances(0, album, today).map(it => it.caption) == ["Before molt 1"]
  expect appearances(1, album, today).map(it => it.caption) == ["Today", "Before molt 1"]
  expect ids(living_first(wardrobe.pieces)) == [1, 2, 3, 4, 0]
}
