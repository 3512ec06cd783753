// What she chooses to wear, and where she puts it. She ranks pieces by what's `around` her now,
// and picks their hooks by what the same spot is like by `daylight`, when they grow.
import ./comfort
import ./hooks { Hook }
import ./piece { Piece, PieceId }
import ./tank { Surroundings }
import ./taste { score }
import ./wardrobe { Wardrobe, is_now_on }

pub type Verdict = fastened | swapped_for(PieceId) | not_worth_it | no_room

// She looks over a loose piece, and either puts it on or gives it up. If there's no room for it,
// she'll take off one piece that she ranks lower.
pub fn try_on(
  edit wardrobe: Wardrobe,
  id: PieceId,
  around: Surroundings,
  daylight: Surroundings,
) -> Verdict {
  require id < wardrobe.pieces.size and wardrobe.pieces[id].is_loose()
  spec offered = old wardrobe.pieces[id]
  spec has_room = old wardrobe.has_room_for(offered)
  claim (result == :not_worth_it) == (score(offered, around) <= 0)
  claim (result == :fastened) == (score(offered, around) > 0 and has_room)
  claim wardrobe.pieces[id].is_worn() == (result is :fastened | :swapped_for(_))

  // She never gives up a piece for one that she doesn't like better.
  claim every i, piece in old wardrobe.pieces {
    if piece.is_worn() and not wardrobe.pieces[i].is_worn() {
      result == :swapped_for(i) and score(piece, around) < score(offered, around)
    }
  }

  // She trades whenever that would get her a better piece, and gives up the worst one that will do.
  claim (result == :no_room)
    == (score(offered, around) > 0 and not has_room and not any piece in old wardrobe.pieces {
      is_worth_trading(old wardrobe, piece, offered, around)
    })

  claim if result is :swapped_for(loser) {
    given_up = old wardrobe.pieces[loser]
    is_worth_trading(old wardrobe, given_up, offered, around)
      and wardrobe.pieces[loser] == Piece { ..given_up, place: given_up.place_after(:replaced) }
      and every other in old wardrobe.pieces {
        if is_worth_trading(old wardrobe, other, offered, around) {
          score(given_up, around) <= score(other, around)
        }
      }
  }

  claim if result is :fastened | :swapped_for(_) {
    is_put_on(wardrobe, offered, daylight)
  } else {
    wardrobe.pieces[id] == Piece { ..offered, place: offered.place_after(:declined) }
  }

  claim wardrobe.pieces.size == old wardrobe.pieces.size and wardrobe.has_shell_of(old wardrobe)
  claim every i, piece in old wardrobe.pieces {
    i == id or result == :swapped_for(i) or wardrobe.pieces[i] == piece
  }

  claim before score(_, judged_by) { judged_by == around }
  claim before put_on(_, _, light) { light == daylight }

  piece = copy wardrobe.pieces[id]
  if score(piece, around) <= 0 {
    wardrobe.retire(id, :declined)
    return :not_worth_it
  }

  if wardrobe.has_room_for(piece) {
    put_on(edit wardrobe, id, daylight)
    return :fastened
  }

  outranked = piece_to_give_up(wardrobe, piece, around) else {
    wardrobe.retire(id, :declined)
    return :no_room
  }

  wardrobe.retire(outranked, :replaced)
  put_on(edit wardrobe, id, daylight)
  :swapped_for(outranked)
}

spec fn is_worth_trading(
  wardrobe: Wardrobe,
  piece: Piece,
  offered: Piece,
  around: Surroundings,
) -> Bool {
  piece.is_worn()
    and score(piece, around) < score(offered, around)
    and wardrobe.load() - piece.weight() + offered.weight() <= wardrobe.limit()
}

// A piece that was loose is now worn, unchanged, and no free hook would suit it better.
pub spec fn is_put_on(wardrobe: Wardrobe, loose: Piece, daylight: Surroundings) -> Bool {
  piece = wardrobe.pieces.get(loose.id) else return false
  hook = piece.hook() else return false
  is_now_on(hook, piece, loose) and every other: Hook {
    if wardrobe.is_free(other) {
      comfort.on_hook(loose, other, wardrobe.worn(), daylight)
        <= comfort.on_hook(loose, hook, wardrobe.worn(), daylight)
    }
  }
}

// The lowest ranked piece that the newcomer beats, among those whose going would make room for it.
fn piece_to_give_up(wardrobe: Wardrobe, newcomer: Piece, around: Surroundings) -> PieceId? {
  claim if result is some(id) {
    id < wardrobe.pieces.size and is_worth_trading(wardrobe, wardrobe.pieces[id], newcomer, around)
  }

  claim every other in wardrobe.pieces {
    if is_worth_trading(wardrobe, other, newcomer, around) {
      result is some(id) and score(wardrobe.pieces[id], around) <= score(other, around)
    }
  }

  shortfall = newcomer.weight() - wardrobe.spare()
  candidates = wardrobe.pieces.filter(
    piece => piece.is_worn()
      and piece.weight() >= shortfall
      and score(piece, around) < score(newcomer, around)
  )

  // The newer piece loses a tie, as it does in her ranking.
  candidates.reversed().min_by(piece => score(piece, around))?.id
}

// Fastens a piece to the free hook where it would be most comfortable.
fn put_on(edit wardrobe: Wardrobe, id: PieceId, daylight: Surroundings) {
  proved require id < wardrobe.pieces.size and wardrobe.pieces[id].is_loose()
  proved require wardrobe.has_room_for(wardrobe.pieces[id])
  claim is_put_on(wardrobe, old wardrobe.pieces[id], daylight)
  claim wardrobe.differs_only_in(id, old wardrobe) and wardrobe.has_shell_of(old wardrobe)

  spec before = wardrobe.pieces
  worn = wardrobe.worn()
  free = Hook.all.filter(hook => wardrobe.is_free(hook))
  best = free.max_by(hook => comfort.on_hook(wardrobe.pieces[id], hook, worn, daylight))
  _ = wardrobe.fasten(id, best else panic("there's room, so a hook is free"))
  prove every hook: Hook {
    if wardrobe.is_free(hook) { free.has(hook) }
  }

  prove every hook: Hook {
    comfort.on_hook(before[id], hook, wardrobe.worn(), daylight)
      == comfort.on_hook(before[id], hook, worn, daylight)
  } by {
    comfort.is_not_its_own_rival(before, wardrobe.pieces, id, hook, daylight)
  }
}

// The piece that she'll take next from her old shell, or none if she has all that she wants.
pub fn next_keepsake(wardrobe: Wardrobe, around: Surroundings) -> Piece? {
  claim (result is none)
    == wardrobe.pieces.all(piece => not is_worth_keeping(wardrobe, piece, around))
  claim if result is some(best) {
    wardrobe.pieces.has(best)
      and is_worth_keeping(wardrobe, best, around)
      and every other in wardrobe.pieces {
        if is_worth_keeping(wardrobe, other, around) { score(other, around) <= score(best, around) }
      }
  }

  wanted = wardrobe.pieces.filter(piece => is_worth_keeping(wardrobe, piece, around))
  wanted.max_by(piece => score(piece, around))
}

fn is_worth_keeping(wardrobe: Wardrobe, piece: Piece, around: Surroundings) -> Bool {
  piece.place is :old_shell(_) and score(piece, around) > 0 and wardrobe.has_room_for(piece)
}

// Moves the best piece that she can still carry from her old shell to her new one.
pub fn carry_over(
  edit wardrobe: Wardrobe,
  around: Surroundings,
  daylight: Surroundings,
) -> PieceId? {
  claim result == next_keepsake(old wardrobe, around)?.id
  claim if result is some(id) {
    is_put_on(wardrobe, old wardrobe.pieces[id], daylight)
      and wardrobe.differs_only_in(id, old wardrobe)
  } else {
    identical(wardrobe, old wardrobe)
  }

  claim wardrobe.has_shell_of(old wardrobe)
  claim before score(_, judged_by) { judged_by == around }
  claim before put_on(_, _, light) { light == daylight }

  id = try next_keepsake(wardrobe, around)?.id
  put_on(edit wardrobe, id, daylight)
  id
}
