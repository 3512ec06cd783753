// Prizes for outfits, which give the player something to aim for.
import json { Json }
import ./hooks { Hook }
import ./look { Look }
import ./piece { Piece, full_size }
import ./species { Tint }

pub table Rosette | label: Str      | goal: Str {
  harlequin       | "Harlequin"     | "Wear green, gold, red and violet all at once."
  fully_booked    | "Fully Booked"  | "Fill all nine hooks."
  armor           | "Suit of Armor" | "Wear six sponges."
  evergreen       | "Evergreen"     | "Wear three full-grown green pieces."
  gold_standard   | "Gold Standard" | "Wear three full-grown gold pieces."
  seeing_red      | "Seeing Red"    | "Wear three full-grown red pieces."
  ultraviolet     | "Ultraviolet"   | "Wear three full-grown violet pieces."
  dynasty         | "Dynasty"       | "Wear the great-grandchild of a clipping."
  heirloom        | "Heirloom"      | "Carry one piece through three molts."
}

pub Rosette is Json

pub fn Rosette.is_earned_by(self, look: Look) -> Bool {
  match self {
    :harlequin => look.has_every_tint()
    :fully_booked => look.pieces.size == Hook.all.size
    :armor => look.pieces.count(piece => piece.origin.species.kind == :sponge) >= 6
    :evergreen => has_three_full_grown(look, :green)
    :gold_standard => has_three_full_grown(look, :gold)
    :seeing_red => has_three_full_grown(look, :red)
    :ultraviolet => has_three_full_grown(look, :violet)
    :dynasty => look.pieces.any(piece => piece.origin.generation >= 4)
    :heirloom => look.pieces.any(piece => piece.molts_survived >= 3)
  }
}

fn has_three_full_grown(look: Look, tint: Tint) -> Bool {
  look.pieces.count(piece => piece.origin.species.tint == tint and piece.size == full_size) >= 3
}

// No outfit earns a rosette by having a piece cut smaller.
pub proof fn shrinking_earns_nothing(look: Look, earlier: Look, pieces: [Piece], before: [Piece]) {
  require look.pieces == pieces.filter(piece => piece.is_worn())
  require earlier.pieces == before.filter(piece => piece.is_worn())
  require has_only_shrunk(pieces, before)
  claim every rosette: Rosette {
    if rosette.is_earned_by(look) { rosette.is_earned_by(earlier) }
  }

  outfit_shrinks_too(pieces, before)
  counts_never_rise(look.pieces, earlier.pieces)
}

spec fn has_only_shrunk(pieces: [Piece], before: [Piece]) -> Bool {
  pieces.size == before.size and every i, was in before {
    pieces[i] == Piece { ..was, size: pieces[i].size } and pieces[i].size <= was.size
  }
}

proof fn outfit_shrinks_too(pieces: [Piece], before: [Piece]) {
  require has_only_shrunk(pieces, before)
  claim has_only_shrunk(
    pieces.filter(piece => piece.is_worn()),
    before.filter(piece => piece.is_worn()),
  )

  if pieces.size > 0 {
    outfit_shrinks_too(pieces[..pieces.size - 1], before[..before.size - 1])
  }
}

proof fn counts_never_rise(pieces: [Piece], before: [Piece]) {
  require has_only_shrunk(pieces, before)
  claim pieces.count(piece => piece.origin.species.kind == :sponge)
    == before.count(piece => piece.origin.species.kind == :sponge)
  claim every tint: Tint {
    pieces.count(piece => piece.origin.species.tint == tint and piece.size == full_size)
      <= before.count(piece => piece.origin.species.tint == tint and piece.size == full_size)
  }

  if pieces.size > 0 {
    counts_never_rise(pieces[..pieces.size - 1], before[..before.size - 1])
  }
}
