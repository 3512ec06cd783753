// An outfit at one moment, and the name that the fashion press would give it.
import json { Json }
import ./piece { Piece }
import ./species { Species, Tint }
import ./tank { Scenery }

pub data Look { pieces: List<Piece>, scenery: Scenery, is_soft: Bool = false }
pub Look is Json

table signature(species: Species) -> Str {
  :lettuce    => "Salad Days"
  :kelp       => "The Golden Plume"
  :dulse      => "Lady in Red"
  :wrack      => "Midnight Feathers"
  :breadcrumb => "Rolling Hills"
  :lemon      => "Lemon Drop"
  :fire       => "Too Hot to Handle"
  :tube       => "The Pipe Organ"
}

pub fn Look.has_every_tint(self) -> Bool {
  Tint.all.all(tint => @pieces.any(piece => piece.origin.species.tint == tint))
}

// A species that makes up more than half of an outfit gives it its name.
pub fn Look.title(self) -> Text {
  if @pieces.is_empty() { return "Au Naturel" }
  total = @pieces.sum(piece => Int(piece.size))
  for species in Species.all {
    share = @pieces.sum(piece => if piece.origin.species == species { Int(piece.size) } else { 0 })
    if share * 2 > total { return signature(species) }
  }

  if @has_every_tint() { "The Harlequin" } else { "Mix and Match" }
}
