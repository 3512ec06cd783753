// How well a spot on her shell suits a piece, given its needs and its neighbors.
import ./hooks { Hook }
import ./piece { Growth, Piece }
import ./species { Kind, Percent, Species }
import ./tank { Surroundings }

// What a bigger neighbor takes: light if it's a seaweed, and current if it's a sponge.
const crowding = 8

// The light and the current that reach one hook.
pub data Exposure { light: Percent, current: Percent }

pub table Mood | label: Str   | hourly_growth: Int {
  thriving     | "thriving"   | 3
  growing      | "growing"    | 1
  holding      | "holding on" | 0
  fading       | "fading"     | -1
}

pub table mood_at(comfort: Percent) -> Mood {
  75..=100 => :thriving
  55..=74  => :growing
  40..=54  => :holding
  else     => :fading
}

// What a piece of this size would get on this hook, among the pieces that she's wearing.
pub fn exposure(hook: Hook, size: Growth, worn: [Piece], around: Surroundings) -> Exposure {
  shade = crowding * count_rivals(:seaweed, hook, size, worn)
  lee = crowding * count_rivals(:sponge, hook, size, worn)
  Exposure {
    light: (around.light + hook.extra_light - shade).clamp(0, 100),
    current: (around.current + hook.extra_current - lee).clamp(0, 100),
  }
}

fn count_rivals(kind: Kind, hook: Hook, size: Growth, worn: [Piece]) -> Int {
  neighbors = hook.neighbors()
  worn.count(
    other => other.origin.species.kind == kind
      and other.size > size
      and other.place is :hook(beside)
      and neighbors.has(beside)
  )
}

// It's 100 where a species gets just what it needs, and a point less for each point that's off.
pub fn Exposure.comfort_for(self, species: Species) -> Percent {
  max(0, 100 - (@light - species.light).abs() - (@current - species.current).abs())
}

// A piece's comfort if it were on this hook.
pub fn on_hook(piece: Piece, hook: Hook, worn: [Piece], around: Surroundings) -> Percent {
  exposure(hook, piece.size, worn, around).comfort_for(piece.origin.species)
}

// A hook suits a piece just as well once she has put that piece on.
pub proof fn is_not_its_own_rival(
  before: [Piece],
  after: [Piece],
  id: Int,
  hook: Hook,
  around: Surroundings,
) {
  require 0 <= id < before.size and after.size == before.size and after[id].size == before[id].size
  require every i, piece in before { i == id or after[i] == piece }
  claim on_hook(before[id], hook, after.filter(piece => piece.is_worn()), around)
    == on_hook(before[id], hook, before.filter(piece => piece.is_worn()), around)

  only_bigger_pieces_count(:seaweed, hook, before[id].size, before, after)
  only_bigger_pieces_count(:sponge, hook, before[id].size, before, after)
}

proof fn only_bigger_pieces_count(kind: Kind, hook: Hook, size: Growth, a: [Piece], b: [Piece]) {
  require a.size == b.size
  require every i, piece in a { b[i] == piece or max(piece.size, b[i].size) <= size }
  claim count_rivals(kind, hook, size, a.filter(piece => piece.is_worn()))
    == count_rivals(kind, hook, size, b.filter(piece => piece.is_worn()))

  if a.size > 0 {
    only_bigger_pieces_count(kind, hook, size, a[..a.size - 1], b[..b.size - 1])
  }
}

// A piece's comfort where it's worn, or 0 if it isn't.
pub fn of(piece: Piece, worn: [Piece], around: Surroundings) -> Percent {
  on_hook(piece, piece.hook() else return 0, worn, around)
}

pub fn mood_of(piece: Piece, worn: [Piece], around: Surroundings) -> Mood {
  claim if piece.origin.species.tint == around.season.out_of_season {
    result == :fading and result.hourly_growth < 0
  } else {
    result == mood_at(of(piece, worn, around))
  }

  if around.season.shuns(piece.origin.species) { return :fading }
  mood_at(of(piece, worn, around))
}
