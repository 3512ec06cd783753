// The things that happen to her and her passengers, which the diary records.
import json { Json }
import ./piece { PieceId }

pub type News = budded(PieceId) | overgrew(bud: PieceId, loser: PieceId) | withered(PieceId)

pub News is Json
