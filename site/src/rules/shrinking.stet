// Why taking a cutting never earns a rosette, so that the judges needn't look at her after one.
// It's all proof, and none of it runs.
import ./look { Look }
import ./piece { Piece, full_size }
import ./rosettes { Rosette }
import ./species { Tint }

// No outfit earns a rosette by having a piece cut smaller.
pub proof fn earns_no_rosette(look: Look, earlier: Look, pieces: [Piece], before: [Piece]) {
  require look.pieces == pieces.filter(piece => piece.is_worn())
  require earlier.pieces == before.filter(piece => piece.is_worn())
  require has_only_shrunk(pieces, before)
  claim every rosette: Rosette {
    if rosette.is_earned_by(look) { rosette.is_earned_by(earlier) }
  }

  outfit_shrinks_too(pieces, before)
  counts_never_rise(look.pieces, earlier.pieces)
}

spec fn has_only_shrunk(pieces: [Piece], before: [Piece]) -> Bool {
  pieces.size == before.size and every i, was in before {
    pieces[i] == Piece { ..was, size: pieces[i].size } and pieces[i].size <= was.size
  }
}

proof fn outfit_shrinks_too(pieces: [Piece], before: [Piece]) {
  require has_only_shrunk(pieces, before)
  claim has_only_shrunk(
    pieces.filter(piece => piece.is_worn()),
    before.filter(piece => piece.is_worn()),
  )

  if pieces.size > 0 {
    outfit_shrinks_too(pieces[..pieces.size - 1], before[..before.size - 1])
  }
}

proof fn counts_never_rise(pieces: [Piece], before: [Piece]) {
  require has_only_shrunk(pieces, before)
  claim pieces.count(piece => piece.origin.species.kind == :sponge)
    == before.count(piece => piece.origin.species.kind == :sponge)
  claim every tint: Tint {
    pieces.count(piece => piece.origin.species.tint == tint and piece.size == full_size)
      <= before.count(piece => piece.origin.species.tint == tint and piece.size == full_size)
  }

  if pieces.size > 0 {
    counts_never_rise(pieces[..pieces.size - 1], before[..before.size - 1])
  }
}
