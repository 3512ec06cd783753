import ./helpers { ids, wearing }
import ./wardrobe { Wardrobe }

test "a family is followed through its descendants, after the clipping itself has gone" {
  var wardrobe = wearing([(:tube, :left_knee, 30), (:kelp, :crown, 80)]), album = Album {}
  album.begin_molt(1, 0, Look { pieces: wardrobe.worn(), scenery: :sand })
  _ = wardrobe.bud(1, :left_brow, 0)
  _ = wardrobe.bud(1, :right_brow, 0)
  _ = wardrobe.bud(2, :left_shoulder, 0)
  wardrobe.retire(0, :withered)
  wardrobe.retire(1, :withered)
  today = Look { pieces: wardrobe.worn(), scenery: :sand }

  expect summary(wardrobe.family(0)) == "No descendants."
  expect summary(wardrobe.family(1))
    == "3 descendants, in a family of 3 generations. Still in the tank: 3 of 4."
  expect appearances(wardrobe.family(0), album, today).map(it => it.caption) == ["Before molt 1"]
  expect appearances(wardrobe.family(1), album, today).map(it => it.caption)
    == ["Today", "Before molt 1"]
  expect ids(living_first(wardrobe.pieces)) == [1, 2, 3, 4, 0]
}

// What a family's page lists, if its clipping came at `born` and is in these molts' photos. The
// album has molts 2, 3, 6 and 7, each at ten times its number.
fn captions(born: Int, worn_at: [Int], is_in_jar: Bool = false) -> List<Text> {
  var wardrobe = Wardrobe(), album = Album {}
  founder = copy wardrobe.pieces[wardrobe.add_clipping(:kelp, 600, born)]
  for number in [2, 3, 6, 7] {
    pieces: List<Piece> = if worn_at.has(number) { [founder] } else { [] }
    album.begin_molt(number, 10 * number, Look { pieces, scenery: :sand })
  }

  if is_in_jar { _ = wardrobe.tie_ribbon(0) }
  wardrobe.retire(0, :withered)
  appearances(wardrobe.pieces, album, Look { pieces: [], scenery: :sand }).map(it => it.caption)
}

test "a family's photos name the missing molts, unless it came later or had gone before them" {
  (first, middle) = ("Molt 1 is no longer kept.", "Molts 4 to 5 are no longer kept.")
  expect captions(0, [2, 3, 6])
    == ["Before molt 6", middle, "Before molt 3", "Before molt 2", first]
  expect captions(0, [2]) == ["Before molt 2", first]
  expect captions(25, [3]) == [middle, "Before molt 3"]
  expect captions(35, []) == [middle]
  expect captions(65, [7]) == ["Before molt 7"]
}

test "a family that was away in the nursery may have been back for the missing molts" {
  (first, middle) = ("Molt 1 is no longer kept.", "Molts 4 to 5 are no longer kept.")
  expect captions(0, [2, 7]) == ["Before molt 7", middle, "Before molt 2", first]
  expect captions(0, [2], is_in_jar: true) == [middle, "Before molt 2", first]
}

test "a piece in a jar counts as living, and keeps its family among the first" {
  var wardrobe = wearing([(:tube, :left_knee, 30), (:kelp, :crown, 80)])
  _ = wardrobe.bud(1, :left_brow, 0)
  _ = wardrobe.tie_ribbon(2)
  for id in 0..3 { wardrobe.retire(id, :withered) }
  expect summary(wardrobe.family(1))
    == "1 descendant, in a family of 2 generations. Still living: 1 of 2, with 1 in the nursery."
  expect ids(living_first(wardrobe.pieces)) == [1, 2, 0]
}
