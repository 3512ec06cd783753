// A clipping and all its descendants.
import ./album { Album, MoltPage }
import ./look { Look }
import ./piece { Piece }

// A photo in which a family appears. With no look, it's a line in place of molts that are missing.
pub data Appearance { key caption: Text, look: Look? }

pub fn summary(family: [Piece]) -> Text {
  descendants = family.size - 1
  if descendants <= 0 { return "No descendants." }
  generations = family.map(piece => piece.origin.generation).max() else 1
  living = "{family.count(piece => piece.is_alive())} of {family.size}"
  in_jars = family.count(piece => piece.place == :jar)
  "{descendants.with_noun("descendant", "descendants")}, in a family of {generations} generations. "
    + if in_jars == 0 {
      "Still in the tank: {living}."
    } else {
      "Still living: {living}, with {in_jars} in the nursery."
    }
}

// The family today, and then at each molt back to its first. A family begins with its founder.
pub fn appearances(family: [Piece], album: Album, today: Look) -> List<Appearance> {
  founder = family[0]
  var found = List<Appearance>()
  if is_in(today, founder) { found.push(Appearance { caption: "Today", look: today }) }
  for page in reverse album.molts {
    if is_in(page.before, founder) {
      found.push(Appearance { caption: "Before molt {page.number}", look: page.before })
    }

    if album.missing_before(page) is some(line) and may_be_just_before(page, family, album) {
      found.push(Appearance { caption: line, look: none })
    }
  }

  found
}

fn is_in(look: Look, founder: Piece) -> Bool {
  look.pieces.any(piece => piece.origin.founder == founder.id)
}

// A family wasn't in the molts just before a page if it came later, or if the earlier photos show
// it come and go. But it may have been in the nursery, so any later sign of it counts.
fn may_be_just_before(page: MoltPage, family: [Piece], album: Album) -> Bool {
  founder = family[0]
  if founder.origin.born > page.at { return false }
  previous = album.molts.last_where(other => other.number < page.number) else return true
  last_seen = album.molts.last_where(other => is_in(other.before, founder)) else return true
  last_seen.number >= previous.number
    or family.any(piece => piece.is_alive() or piece.origin.born > previous.at)
}

// Families that are still living come first, and otherwise the oldest do.
pub fn living_first(pieces: [Piece]) -> List<Piece> {
  claim is_permutation(result, pieces)

  living = Set.of(pieces.filter(piece => piece.is_alive()).map(piece => piece.origin.founder))
  pieces.sorted_by(piece => not living.has(piece.origin.founder))
}
