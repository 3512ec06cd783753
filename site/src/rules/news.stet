// The things that happen to her and her passengers, which the diary records.
import json { Json }
import ./hooks { Hook }
import ./piece { Fate, Piece, PieceId }
import ./season { Season }
import ./tank { Scenery }

// Each case is saved in the diary under its name and with its fields, so its shape has to stay.
pub type News =
  | moved_in
  | fastened(PieceId, Hook)
  | swapped(newcomer: PieceId, outranked: PieceId)
  | not_worth_it(PieceId)
  | no_room(PieceId)
  | budded(PieceId)
  | overgrew(bud: PieceId, loser: PieceId)
  | withered(PieceId)
  | settled(Scenery)
  | molted
  | carried_over(PieceId)
  // These two are one event, which `of_hardening` reports. The first is from before the nursery,
  // and a third field would change what's saved, so the second is used if any piece went to a jar.
  | hardened(kept: Int, left: Int)
  | hardened_and_saved(kept: Int, left: Int, saved: Int)
  | new_season(Season)
  | drifted_in(PieceId)
  | saved_from(PieceId, Fate)
  | cutting_taken(PieceId)

pub News is Json

// These give the news of each way that a piece can be lost, and of a ribbon that saves it from
// that.

pub fn of_withering(piece: Piece) -> List<News> {
  if piece.has_ribbon { [:saved_from(piece.id, :withered)] } else { [:withered(piece.id)] }
}

pub fn of_smothering(bud: PieceId, loser: Piece) -> List<News> {
  if loser.has_ribbon {
    [:budded(bud), :saved_from(loser.id, :overgrown)]
  } else {
    [:overgrew(bud, loser.id)]
  }
}

// Her `choice` to turn a piece down or trade it is news whether or not the piece is saved.
pub fn of_giving_up(piece: Piece, fate: Fate, choice: News) -> List<News> {
  if piece.has_ribbon { [choice, :saved_from(piece.id, fate)] } else { [choice] }
}

// `unwanted` is what's still on her old shell as the new one sets.
pub fn of_hardening(kept: Int, unwanted: [Piece]) -> List<News> {
  saved = unwanted.filter(piece => piece.has_ribbon)
  left = unwanted.size - saved.size
  if saved.is_empty() { return [:hardened(kept, left)] }
  saved.map(piece => News.saved_from(piece.id, :left_on_shell))
    + [:hardened_and_saved(kept, left, saved.size)]
}

pub fn News.sentence(self, pieces: [Piece]) -> Text {
  match self {
    :moved_in => "She has moved in with two passengers, and plenty of bare hooks."
    :fastened(id, hook) => "She fastened {introduce(id, pieces)} to her {hook.label}."
    :swapped(id, outranked) =>
      "She took off {name(outranked, pieces)} to make room for {introduce(id, pieces)}."
    :not_worth_it(id) => "She let {introduce(id, pieces)} go: it’s more burden than help here."
    :no_room(id) => "She let {introduce(id, pieces)} go: there’s no room, and nothing she’d trade."
    :budded(id) => "{parent_name(id, pieces)} spread to a new hook. Welcome, {name(id, pieces)}!"
    :overgrew(id, loser) => "{name(id, pieces)} sprouted, and smothered {introduce(loser, pieces)}."
    :withered(id) => "{introduce(id, pieces)} withered away."
    :settled(scenery) => "She has settled in the {scenery.label.lower_ascii()} for the day."
    :molted => "She has molted! Her whole outfit is still on the old shell."
    :carried_over(id) => "She carried {introduce(id, pieces)} over to her new shell."
    :hardened(0, 0) => "Her new shell has set. There was nothing to carry over."
    :hardened(kept, left) =>
      "Her new shell has set. She kept {kept.with_noun("piece", "pieces")}, and left {left} behind."
    :hardened_and_saved(kept, left, saved) =>
      "Her new shell has set. She kept {kept.with_noun("piece", "pieces")}, "
        + "{saved} went to the nursery, and she left {left} behind."
    :new_season(it) => "{it.label} has come. It’s the season for {it.in_season.name}, and {it.out_of_season.name} is out."
    :drifted_in(id) => "A wild clipping has drifted in: {introduce(id, pieces)}."
    :saved_from(id, fate) => "{introduce(id, pieces)} {close_call(fate)}, and went to the nursery."
    :cutting_taken(id) =>
      "{introduce(id, pieces)} was cut from {parent_name(id, pieces)}, and went to the nursery."
  }
}

table close_call(fate: Fate) -> Str {
  :declined      => "was turned down"
  :replaced      => "was traded"
  :withered      => "was about to wither"
  :overgrown     => "was about to be smothered"
  :left_on_shell => "was still on her old shell"
  :released      => "was about to be released"
}

// Only a save that was edited by hand could name a piece that isn't there.
fn name(id: PieceId, pieces: [Piece]) -> Text { pieces.get(id)?.origin.name else "a piece" }

fn parent_name(id: PieceId, pieces: [Piece]) -> Text {
  name(pieces.get(id)?.origin.parent else id, pieces)
}

fn introduce(id: PieceId, pieces: [Piece]) -> Text { pieces.get(id)?.title() else "a piece" }
