// Prizes for outfits, which give the player something to aim for.
import json { Json }
import ./hooks { Hook }
import ./look { Look }
import ./piece { full_size }
import ./species { Tint }

pub table Rosette | label: Str      | goal: Str {
  harlequin       | "Harlequin"     | "Wear green, gold, red and violet all at once."
  fully_booked    | "Fully Booked"  | "Fill all nine hooks."
  armor           | "Suit of Armor" | "Wear six sponges."
  evergreen       | "Evergreen"     | "Wear three full-grown green pieces."
  gold_standard   | "Gold Standard" | "Wear three full-grown gold pieces."
  seeing_red      | "Seeing Red"    | "Wear three full-grown red pieces."
  ultraviolet     | "Ultraviolet"   | "Wear three full-grown violet pieces."
  dynasty         | "Dynasty"       | "Wear the great-grandchild of a clipping."
  heirloom        | "Heirloom"      | "Carry one piece through three molts."
}

pub Rosette is Json

pub fn Rosette.is_earned_by(self, look: Look) -> Bool {
  match self {
    :harlequin => look.has_every_tint()
    :fully_booked => look.pieces.size == Hook.all.size
    :armor => look.pieces.count(piece => piece.origin.species.kind == :sponge) >= 6
    :evergreen => has_three_full_grown(look, :green)
    :gold_standard => has_three_full_grown(look, :gold)
    :seeing_red => has_three_full_grown(look, :red)
    :ultraviolet => has_three_full_grown(look, :violet)
    :dynasty => look.pieces.any(piece => piece.origin.generation >= 4)
    :heirloom => look.pieces.any(piece => piece.molts_survived >= 3)
  }
}

fn has_three_full_grown(look: Look, tint: Tint) -> Bool {
  look.pieces.count(piece => piece.origin.species.tint == tint and piece.size == full_size) >= 3
}
