// The things that happen to her and her passengers, which the diary records.
import json { Json }
import ./hooks { Hook }
import ./piece { PieceId }
import ./tank { Scenery }

pub type News =
  | moved_in
  | fastened(PieceId, Hook)
  | swapped(newcomer: PieceId, outranked: PieceId)
  | not_worth_it(PieceId)
  | no_room(PieceId)
  | budded(PieceId)
  | overgrew(bud: PieceId, loser: PieceId)
  | withered(PieceId)
  | settled(Scenery)
  | molted
  | carried_over(PieceId)
  | hardened(kept: Int, left: Int)

pub News is Json
