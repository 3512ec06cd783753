// What there is to say about one piece.
import ./clock { Minute }
import ./comfort { Exposure }
import ./piece { Fate, Piece }
import ./season { Season }
import ./species { Species }

// A gap of this much or less between what a piece gets and what it likes isn't worth a complaint.
const tolerance = 12

table fate_text(fate: Fate) -> Str {
  :declined      => "turned down"
  :replaced      => "traded for a better piece"
  :withered      => "withered"
  :overgrown     => "smothered by a neighbor"
  :left_on_shell => "left on an old shell"
  :released      => "released"
}

pub fn whereabouts(piece: Piece) -> Text {
  match piece.place {
    :hook(hook) => "on her {hook.label}"
    :sand(_) => "waiting on the sand"
    :old_shell(_) => "on her old shell"
    :jar => "in the nursery"
    :gone(fate) => fate_text(fate)
  }
}

// Where a piece came from and how long ago, and the molts that it has come through. It reads just
// as well for one that's gone, whose fate is left to `whereabouts`.
pub fn history(piece: Piece, pieces: [Piece], now: Minute) -> Text {
  ancestry = match piece.origin.parent {
    some(parent) if piece.origin.is_cutting => "was cut from {pieces[parent].origin.name}"
    some(parent) => "budded from {pieces[parent].origin.name}"
    none => "came as a clipping"
  }

  story = "{piece.origin.name} {ancestry} {clock.span_text(piece.age(now))} ago"
  if piece.molts_survived == 0 { return "{story}." }
  "{story}, and has come through {piece.molts_survived.with_noun("molt", "molts")}."
}

// What a worn piece would like, and whether the season is against it.
pub fn wishes(species: Species, gets: Exposure, season: Season) -> Text {
  wanted =
    wish(species.light - gets.light, "light") + wish(species.current - gets.current, "current")
  var said = List<Text>()
  if not wanted.is_empty() { said.push("It would like {wanted.join(" and ")}.") }
  if season.shuns(species) {
    said.push(
      "It’s fading whatever it gets, since {species.tint.name} is out of season in {season.name}."
    )
  }

  if said.is_empty() { "It has all that it needs." } else { said.join(" ") }
}

fn wish(shortfall: Int, need: Str) -> List<Text> {
  if shortfall.abs() <= tolerance { return [] }
  if shortfall > 0 { ["more {need}"] } else { ["less {need}"] }
}

expect wishes(:kelp, Exposure { light: 48, current: 92 }, :spring) == "It has all that it needs."

expect wishes(:kelp, Exposure { light: 47, current: 93 }, :spring)
  == "It would like more light and less current."

expect wishes(:kelp, Exposure { light: 60, current: 80 }, :winter)
  == "It’s fading whatever it gets, since gold is out of season in winter."
