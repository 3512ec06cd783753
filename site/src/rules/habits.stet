// Where she chooses to spend the day.
import ./comfort
import ./piece { Piece }
import ./season { Season }
import ./species { Percent }
import ./tank { Spot, Surroundings, Tank, spot_count }
import ./taste

// How much a spot appeals to her in this outfit. Safety decides while she's bare. Then each piece
// has a say, by how well it would hide her there and how it would grow.
pub fn appeal(worn: [Piece], tank: Tank, spot: Spot, season: Season) -> Int {
  around = tank.by_day(spot, season)
  safety(worn, around.danger) + worn.sum(piece => vote(piece, worn, around))
}

// Protection is left out, since it's worth most in the most dangerous spot and would lure her
// there.
fn vote(piece: Piece, worn: [Piece], around: Surroundings) -> Int {
  appraisal = taste.appraise(piece.origin.species, piece.size, around)
  appraisal.cover - appraisal.burden + comfort.of(piece, worn, around) / 3
}

// Stings make her bolder, until with enough of them she doesn't mind danger at all.
fn safety(worn: [Piece], danger: Percent) -> Int {
  armor = (worn.sum(piece => piece.origin.species.sting * piece.size) / 15).clamp(0, 100)
  100 - danger * (100 - armor) / 100
}

// Whatever she wears, danger never makes a spot more appealing.
pub proof fn danger_never_tempts_her(worn: [Piece], tank: Tank, spot: Spot, season: Season) {
  claim appeal(worn, Tank { ..tank, has_pufferfish: true }, spot, season)
    <= appeal(worn, Tank { ..tank, has_pufferfish: false }, spot, season)
}

// She stays where she is unless somewhere else is better.
pub fn favorite_spot(worn: [Piece], tank: Tank, present: Spot, season: Season) -> Spot {
  claim every spot: Spot {
    appeal(worn, tank, spot, season) <= appeal(worn, tank, result, season)
  }

  claim result == present
    or appeal(worn, tank, result, season) > appeal(worn, tank, present, season)

  var best = present
  for spot in 0..spot_count {
    if appeal(worn, tank, spot, season) > appeal(worn, tank, best, season) { best = spot }
  }

  best
}
