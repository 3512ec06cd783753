import ./helpers { wearing }

test "the diary names the right piece in each part" {
  var wardrobe = wearing([(:kelp, :crown, 80), (:fire, :left_hip, 30)])
  _ = wardrobe.bud(0, :left_brow, 0)
  pieces = wardrobe.pieces
  expect News.swapped(1, 0).sentence(pieces)
    == "She took off Mabel to make room for Otis the fire sponge."
  expect News.budded(2).sentence(pieces) == "Mabel spread to a new hook. Welcome, Mabel II!"
  expect News.overgrew(2, 1).sentence(pieces)
    == "Mabel II sprouted, and smothered Otis the fire sponge."
  expect News.hardened(1, 2).sentence(pieces)
    == "Her new shell has set. She kept 1 piece, and left 2 behind."
}
