// A clipping and all its descendants.
import ./album { Album }
import ./look { Look }
import ./piece { Piece, PieceId }

// A photo in which a family appears.
pub data Appearance { key caption: Text, look: Look }

pub fn summary(family: [Piece]) -> Text {
  descendants = family.size - 1
  if descendants <= 0 { return "No descendants." }
  generations = family.map(piece => piece.origin.generation).max() else 1
  living = family.count(piece => piece.is_alive())
  "{descendants.with_noun("descendant", "descendants")}, in a family of {generations} generations. "
    + "Still in the tank: {living} of {family.size}."
}

// The family today, and then at each molt back to its first.
pub fn appearances(founder: PieceId, album: Album, today: Look) -> List<Appearance> {
  var found: List<Appearance> = [Appearance { caption: "Today", look: today }]
  for page in reverse album.molts {
    found.push(Appearance { caption: "Before molt {page.number}", look: page.before })
  }

  found.filter(appearance => appearance.look.pieces.any(piece => piece.origin.founder == founder))
}

// Families that are still in the tank come first, and otherwise the oldest do.
pub fn living_first(pieces: [Piece]) -> List<Piece> {
  claim is_permutation(result, pieces)

  living = Set.of(pieces.filter(piece => piece.is_alive()).map(piece => piece.origin.founder))
  pieces.sorted_by(piece => not living.has(piece.origin.founder))
}
