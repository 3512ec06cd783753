// Where she chooses to spend the day.
import ./comfort
import ./piece { Piece }
import ./tank { Spot, Tank, spot_count }
import ./taste

// How much a spot appeals to her in this outfit. Shelter counts for a little, so it decides while
// she's bare. Then each piece has a say, by how well it would serve her there and how it would
// grow.
pub fn appeal(worn: [Piece], tank: Tank, spot: Spot) -> Int {
  around = tank.by_day(spot)
  shelter = (100 - around.scenery.exposure) / 4
  shelter + worn.sum(piece => taste.score(piece, around) + comfort.of(piece, worn, around) / 3)
}

// She stays where she is unless somewhere else is better.
pub fn favorite_spot(worn: [Piece], tank: Tank, present: Spot) -> Spot {
  claim every spot: Spot { appeal(worn, tank, spot) <= appeal(worn, tank, result) }
  claim result == present or appeal(worn, tank, result) > appeal(worn, tank, present)

  var best = present
  for spot in 0..spot_count {
    if appeal(worn, tank, spot) > appeal(worn, tank, best) { best = spot }
  }

  best
}
