// A clipping and all its descendants.
import ./album { Album, MoltPage }
import ./look { Look }
import ./piece { Piece }

// A photo in which a family appears. With no look, it's a line in place of molts that are missing.
pub data Appearance { key caption: Text, look: Look? }

pub fn summary(family: [Piece]) -> Text {
  descendants = family.size - 1
  if descendants <= 0 { return "No descendants." }
  generations = family.map(piece => piece.origin.generation).max() else 1
  living = family.count(piece => piece.is_alive())
  "{descendants.with_noun("descendant", "descendants")}, in a family of {generations} generations. "
    + "Still in the tank: {living} of {family.size}."
}

// The family today, and then at each molt back to its first.
pub fn appearances(founder: Piece, album: Album, today: Look) -> List<Appearance> {
  var found = List<Appearance>()
  if is_in(today, founder) { found.push(Appearance { caption: "Today", look: today }) }
  for page in reverse album.molts {
    if is_in(page.before, founder) {
      found.push(Appearance { caption: "Before molt {page.number}", look: page.before })
    }

    if album.missing_before(page) is some(line) and may_be_just_before(page, founder, album) {
      found.push(Appearance { caption: line, look: none })
    }
  }

  found
}

fn is_in(look: Look, founder: Piece) -> Bool {
  look.pieces.any(piece => piece.origin.founder == founder.id)
}

// A family wasn't in the molts just before a page if it came later, or if the earlier photos show
// it come and go.
fn may_be_just_before(page: MoltPage, founder: Piece, album: Album) -> Bool {
  earlier = album.molts.filter(other => other.number < page.number)
  last_seen = earlier.find_last_where(other => is_in(other.before, founder))
  founder.origin.born <= page.at and (last_seen is none or last_seen == earlier.size - 1)
}

// Families that are still in the tank come first, and otherwise the oldest do.
pub fn living_first(pieces: [Piece]) -> List<Piece> {
  claim is_permutation(result, pieces)

  living = Set.of(pieces.filter(piece => piece.is_alive()).map(piece => piece.origin.founder))
  pieces.sorted_by(piece => not living.has(piece.origin.founder))
}
