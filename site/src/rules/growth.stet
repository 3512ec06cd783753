// What an hour of daylight does to her passengers: they grow or fade, spread, and get trimmed.
import random { Rng }
import ./clock { Minute }
import ./comfort
import ./hooks { Hook }
import ./news { News }
import ./piece { Piece, PieceId, bud_size, clipping_size, full_size, weight_of }
import ./tank { Surroundings }
import ./taste
import ./wardrobe { Wardrobe }

// A piece that fades below this size lets go of its hook.
const smallest_size = 8

const budding_size = 65
const hourly_chance_of_budding = 0.07

// She trims her outfit once she has less than this to spare, so that there's room for a clipping.
const headroom = 250
const snip = 12

pub fn pass_hour(
  edit wardrobe: Wardrobe,
  around: Surroundings,
  now: Minute,
  edit rng: Rng,
) -> List<News> {
  claim has_only_grown(wardrobe, old wardrobe) and has_only_budded(wardrobe, old wardrobe, now)
  claim before taste.score(_, judged_by) { judged_by == around }
  claim before comfort.exposure(_, _, _, grown_in) { grown_in == around }

  var happenings = grow(edit wardrobe, around)
  for parent in wardrobe.worn() {
    if not rng.chance(hourly_chance_of_budding) { continue }
    hook = rng.choice(parent.hook()?.neighbors() else []) else continue
    happenings += spread(edit wardrobe, parent.id, hook, around, now)
  }

  trim(edit wardrobe, around)
  happenings
}

// Nothing has happened to any piece that she wasn't wearing.
pub spec fn has_only_grown(wardrobe: Wardrobe, earlier: Wardrobe) -> Bool {
  wardrobe.keeps_record_of(earlier)
    and wardrobe.has_shell_of(earlier)
    and wardrobe.has_ribbons_of(earlier)
    and every i, was in earlier.pieces {
      piece = wardrobe.pieces[i]
      if was.is_worn() { has_had_an_hour_on_a_hook(piece, was) } else { piece == was }
    }
}

// A worn piece may have changed size, withered or been smothered, or been saved from that by its
// ribbon, but hasn't otherwise moved.
pub spec fn has_had_an_hour_on_a_hook(piece: Piece, was: Piece) -> Bool {
  piece.molts_survived == was.molts_survived
    and (piece.place == was.place or piece.place is :jar | :gone(:withered | :overgrown))
}

// Each new piece is a bud that was born just now.
pub spec fn has_only_budded(wardrobe: Wardrobe, earlier: Wardrobe, now: Minute) -> Bool {
  every i in earlier.pieces.size..wardrobe.pieces.size {
    piece = wardrobe.pieces[i]
    piece.origin.born == now
      and piece.origin.parent is not none
      and not piece.is_loose()
      and piece.molts_survived == 0
  }
}

// Her favorites grow first, so they get whatever weight she has to spare.
fn grow(edit wardrobe: Wardrobe, around: Surroundings) -> List<News> {
  claim has_only_grown(wardrobe, old wardrobe) and wardrobe.pieces.size == old wardrobe.pieces.size
  claim before Wardrobe.retire(_, _, fate) { fate == :withered }

  var happenings = List<News>()
  worn = taste.ranked(wardrobe.worn(), around)
  for piece in worn {
    invariant has_only_grown(wardrobe, old wardrobe)
      and wardrobe.pieces.size == old wardrobe.pieces.size

    size = min(piece.size + comfort.mood_of(piece, worn, around).hourly_growth, full_size)
    if size >= smallest_size {
      _ = wardrobe.resize(piece.id, size)
    } else {
      wardrobe.retire(piece.id, :withered)
      happenings += news.of_withering(piece)
    }
  }

  happenings
}

// A large piece that's doing well buds onto a hook that's free, or whose piece it can smother.
fn spread(
  edit wardrobe: Wardrobe,
  id: PieceId,
  hook: Hook,
  around: Surroundings,
  now: Minute,
) -> List<News> {
  claim has_only_grown(wardrobe, old wardrobe) and has_only_budded(wardrobe, old wardrobe, now)

  // No piece is smothered unless a bud takes its hook and the diary says so.
  claim every i, was in old wardrobe.pieces {
    if wardrobe.pieces[i] != was {
      bud = old wardrobe.pieces.size
      wardrobe.pieces.get(bud)?.place == was.place
        and if was.has_ribbon {
          result == [:budded(bud), :saved_from(i, :overgrown)]
        } else {
          result == [:overgrew(bud, i)]
        }
    }
  }

  parent = copy wardrobe.pieces[id]
  worn = wardrobe.worn()
  if parent.size < budding_size or not is_growing(parent, worn, around) { return [] }

  rival = worn.first_where(piece => piece.hook() == hook) else {
    bud = wardrobe.bud(id, hook, now) else return []
    return [:budded(bud)]
  }

  has_room = weight_of(parent.origin.species, bud_size) <= wardrobe.spare() + rival.weight()
  if not has_room or not can_smother(parent, rival, worn, around) { return [] }
  wardrobe.retire(rival.id, :overgrown)
  bud = wardrobe.bud(id, hook, now) else return []
  news.of_smothering(bud, rival)
}

fn can_smother(parent: Piece, rival: Piece, worn: [Piece], around: Surroundings) -> Bool {
  rival.origin.founder != parent.origin.founder
    and rival.size * 2 <= parent.size
    and not is_growing(rival, worn, around)
}

fn is_growing(piece: Piece, worn: [Piece], around: Surroundings) -> Bool {
  comfort.mood_of(piece, worn, around).hourly_growth > 0
}

// She snips back her least favorite piece that's big enough to lose some.
fn trim(edit wardrobe: Wardrobe, around: Surroundings) {
  claim has_only_grown(wardrobe, old wardrobe) and wardrobe.pieces.size == old wardrobe.pieces.size

  // A piece is trimmed only if she likes every other big one at least as much, and it's never lost.
  claim every i, was in old wardrobe.pieces {
    if wardrobe.pieces[i] != was {
      wardrobe.pieces[i].place == was.place
        and wardrobe.pieces[i].size == was.size - snip
        and every other in old wardrobe.pieces {
          if other.is_worn() and other.size >= clipping_size + snip {
            taste.score(was, around) <= taste.score(other, around)
          }
        }
    }
  }

  if wardrobe.spare() >= headroom { return }
  worn = taste.ranked(wardrobe.worn(), around)
  piece = worn.last_where(piece => piece.size >= clipping_size + snip) else return
  prove every other in wardrobe.pieces {
    if other.is_worn() { worn.has(other) }
  }

  prove wardrobe.pieces[piece.id] == piece
  _ = wardrobe.resize(piece.id, piece.size - snip)
}
