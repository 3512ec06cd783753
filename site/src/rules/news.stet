// The things that happen to her and her passengers, which the diary records.
import json { Json }
import ./hooks { Hook }
import ./piece { Fate, Piece, PieceId }
import ./season { Season }
import ./tank { Scenery }

pub type News =
  | moved_in
  | fastened(PieceId, Hook)
  | swapped(newcomer: PieceId, outranked: PieceId)
  | not_worth_it(PieceId)
  | no_room(PieceId)
  | budded(PieceId)
  | overgrew(bud: PieceId, loser: PieceId)
  | withered(PieceId)
  | settled(Scenery)
  | molted
  | carried_over(PieceId)
  | hardened(kept: Int, left: Int)
  | new_season(Season)
  | drifted_in(PieceId)
  | saved_from(PieceId, Fate)
  | hardened_and_saved(kept: Int, left: Int, saved: Int)
  | cutting_taken(PieceId)

pub News is Json

pub fn News.sentence(self, pieces: [Piece]) -> Text {
  match self {
    :moved_in => "She has moved in with two passengers, and plenty of bare hooks."
    :fastened(id, hook) => "She fastened {introduce(id, pieces)} to her {hook.label}."
    :swapped(id, outranked) =>
      "She took off {name(outranked, pieces)} to make room for {introduce(id, pieces)}."
    :not_worth_it(id) => "She let {introduce(id, pieces)} go: it’s more burden than help here."
    :no_room(id) => "She let {introduce(id, pieces)} go: there’s no room, and nothing she’d trade."
    :budded(id) => "{parent_name(id, pieces)} spread to a new hook. Welcome, {name(id, pieces)}!"
    :overgrew(id, loser) => "{name(id, pieces)} sprouted, and smothered {introduce(loser, pieces)}."
    :withered(id) => "{introduce(id, pieces)} withered away."
    :settled(scenery) => "She has settled in the {scenery.label.lower_ascii()} for the day."
    :molted => "She has molted! Her whole outfit is still on the old shell."
    :carried_over(id) => "She carried {introduce(id, pieces)} over to her new shell."
    :hardened(0, 0) => "Her new shell has set. There was nothing to carry over."
    :hardened(kept, left) =>
      "Her new shell has set. She kept {kept.with_noun("piece", "pieces")}, and left {left} behind."
    :new_season(it) => "{it.label} has come. It’s the season for {it.in_season.name}, and {it.out_of_season.name} is out."
    :drifted_in(id) => "A wild clipping has drifted in: {introduce(id, pieces)}."
    :saved_from(id, fate) => "{introduce(id, pieces)} {close_call(fate)}, and went to the nursery."
    :hardened_and_saved(kept, left, saved) =>
      "Her new shell has set. She kept {kept.with_noun("piece", "pieces")}, "
        + "{saved} went to the nursery, and she left {left} behind."
    :cutting_taken(id) =>
      "{introduce(id, pieces)} was cut from {parent_name(id, pieces)}, and went to the nursery."
  }
}

table close_call(fate: Fate) -> Str {
  :declined      => "was turned down"
  :replaced      => "was traded"
  :withered      => "was about to wither"
  :overgrown     => "was about to be smothered"
  :left_on_shell => "was still on her old shell"
  :released      => "was about to be released"
}

// What the diary says of something that has just happened, given that a ribbon may have saved the
// piece that it would have lost.
pub fn News.allowing_for_ribbons(self, pieces: [Piece]) -> List<News> {
  match self {
    :not_worth_it(id) | :no_room(id) if pieces[id].has_ribbon => [self, :saved_from(id, :declined)]
    :swapped(_, id) if pieces[id].has_ribbon => [self, :saved_from(id, :replaced)]
    :overgrew(bud, id) if pieces[id].has_ribbon => [:budded(bud), :saved_from(id, :overgrown)]
    :withered(id) if pieces[id].has_ribbon => [:saved_from(id, :withered)]
    else => [self]
  }
}

// Only a save that was edited by hand could name a piece that isn't there.
fn name(id: PieceId, pieces: [Piece]) -> Text { pieces.get(id)?.origin.name else "a piece" }

fn parent_name(id: PieceId, pieces: [Piece]) -> Text {
  name(pieces.get(id)?.origin.parent else id, pieces)
}

fn introduce(id: PieceId, pieces: [Piece]) -> Text { pieces.get(id)?.title() else "a piece" }
