// The fashion album's photos. The families that it follows are in the wardrobe.
import json { Json }
import ./clock { Minute }
import ./look { Look }
import ./piece { Piece, PieceId }
import ./rosettes { Rosette }

// The album keeps this many of her first molts, and as many of her latest. Those in between are
// dropped, so that the save stays small.
const molts_kept = 30

// `after` is none until she has finished picking over her old shell. `saved` has the pieces that
// went from that shell to the nursery.
pub data MoltPage {
  key number: Int,
  at: Minute,
  before: Look,
  after: Look? = none,
  saved: List<PieceId> = [],
}

pub data Award { rosette: Rosette, at: Minute, look: Look }

// Both lists have the oldest first.
pub data Album { molts: List<MoltPage> = [], awards: List<Award> = [] }

pub MoltPage is Json
pub Award is Json
pub Album is Json

// The page may have been given its second photo since.
pub spec fn Album.has_page(self, page: MoltPage) -> Bool {
  any kept in @molts {
    kept.number == page.number and kept.at == page.at and kept.before == page.before
  }
}

pub fn Album.begin_molt(edit self, number: Int, now: Minute, look: Look) {
  @molts.retain(page => page.number <= molts_kept or page.number > number - molts_kept)
  @molts.push(MoltPage { number, at: now, before: look })
}

pub fn Album.finish_molt(edit self, look: Look, saved: [PieceId]) {
  if @molts.is_empty() { return }
  @molts[@molts.size - 1].after = look
  @molts[@molts.size - 1].saved = saved
}

// The line that stands in for any molts that are missing just before a page.
pub fn Album.missing_before(self, page: MoltPage) -> Text? {
  first = (@molts.last_where(other => other.number < page.number)?.number else 0) + 1
  last = page.number - 1
  if first > last { return none }
  if first == last { return "Molt {first} is no longer kept." }
  "Molts {first} to {last} are no longer kept."
}

pub fn Album.award_for(self, rosette: Rosette) -> Award? {
  @awards.first_where(award => award.rosette == rosette)
}

pub spec fn Album.has_won(self, rosette: Rosette) -> Bool {
  any award in @awards { award.rosette == rosette }
}

// It has the awards that it had, and this look has just earned each new one for the first time.
pub spec fn Album.has_judged(self, look: Look, now: Minute, earlier: Album) -> Bool {
  @awards.size >= earlier.awards.size
    and @awards[..earlier.awards.size] == earlier.awards
    and every i in earlier.awards.size..@awards.size {
      award = @awards[i]
      award.at == now
        and award.look == look
        and award.rosette.is_earned_by(look)
        and every before in 0..i { @awards[before].rosette != award.rosette }
    }
}

// Each rosette goes to the first look that earns it.
pub fn Album.judge(edit self, look: Look, now: Minute) {
  claim @has_judged(look, now, old self) and @molts == old @molts
  claim every rosette: Rosette {
    if rosette.is_earned_by(look) { @has_won(rosette) }
  }

  for at, rosette in Rosette.all {
    invariant every judged in Rosette.all[..at] {
      if judged.is_earned_by(look) { @has_won(judged) }
    }

    if rosette.is_earned_by(look) and @award_for(rosette) is none {
      @awards.push(Award { rosette, at: now, look })
    }
  }
}

pub fn MoltPage.carried_over(self) -> List<Piece> {
  @before.pieces.filter(piece => @has_kept(piece))
}

pub fn MoltPage.saved_in_nursery(self) -> List<Piece> {
  @before.pieces.filter(piece => @saved.has(piece.id))
}

pub fn MoltPage.left_behind(self) -> List<Piece> {
  @before.pieces.filter(piece => not @has_kept(piece) and not @saved.has(piece.id))
}

fn MoltPage.has_kept(self, piece: Piece) -> Bool {
  after = @after else return false
  after.pieces.any(kept => kept.id == piece.id)
}
