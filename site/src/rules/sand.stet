// The pieces that wait on the sand: where they land, and the order in which she fetches them.
import json { Json }
import ./clock { Minute }
import ./piece { Piece, PieceId }
import ./tank { Position, spot_at }

// She can pick up a piece that's no further from her than this.
pub const reach = 90

// The time at which a piece was dropped into the tank.
pub data Drop { id: PieceId, at: Minute }
pub Drop is Json

// The queue is a list of drops, with the newest last. A piece that she fetches stays listed until
// the next one joins, so only the drops of pieces that are still `on_sand` count.
pub fn join_queue(edit queue: List<Drop>, newest: Drop, on_sand: [Piece]) {
  queue.retain(drop => drop.id != newest.id and is_waiting(drop, on_sand))
  queue.push(newest)
}

// She fetches pieces in the order that they were dropped.
pub fn first_in_queue(queue: [Drop], on_sand: [Piece]) -> Drop? {
  // A save from before the nursery has no queue. Its clippings were dropped as they were born, and
  // so before any piece that's listed.
  if on_sand.first_where(piece => queue.all(drop => drop.id != piece.id)) is some(unlisted) {
    return Drop { id: unlisted.id, at: unlisted.origin.born }
  }

  queue.first_where(drop => is_waiting(drop, on_sand))
}

fn is_waiting(drop: Drop, on_sand: [Piece]) -> Bool { on_sand.any(piece => piece.id == drop.id) }

pub fn clear_of_walls(position: Position) -> Position { position.clamp(70, tank.width - 70) }

// How far to her right a piece lands when it's dropped beside her.
type Offset = Int where -reach <= it <= reach

// There's one of these for each piece that can wait, so that they all land apart.
const usual_offsets: List<Offset> = [85, -85, 50, -50, 15, -20]

// Near the edge of her spot some of those are next door, so these fill the gaps between them.
const spare_offsets: List<Offset> = [68, -68, 33, -35]

// A free place that's within her reach and in her spot. `turn` says which of the usual offsets to
// try first, so that clippings don't all land in one place when she fetches each before the next.
pub fn place_beside(her: Position, on_sand: [Piece], turn: Size) -> Position {
  claim spot_at(clear_of_walls(result)) == spot_at(her)
  claim (result - her).abs() <= 90

  first = turn % usual_offsets.size
  for offset in usual_offsets[first..] + usual_offsets[..first] + spare_offsets {
    place = (her + offset).clamp(0, tank.width)
    is_taken = on_sand.any(piece => piece.place == :sand(place))
    if spot_at(place) == spot_at(her) and not is_taken { return place }
  }

  her
}
