// How well a spot on her shell suits a piece, given its needs and its neighbors.
import ./hooks { Hook }
import ./piece { Growth, Piece }
import ./species { Kind, Percent, Species }
import ./tank { Surroundings }

// What a bigger neighbor takes: light if it's a seaweed, and current if it's a sponge.
const crowding = 8

// The light and the current that reach one hook.
pub data Exposure { light: Percent, current: Percent }

pub table Mood | label: Str   | hourly_growth: Int {
  thriving     | "thriving"   | 3
  growing      | "growing"    | 1
  holding      | "holding on" | 0
  fading       | "fading"     | -1
}

pub table mood_at(comfort: Percent) -> Mood {
  75..=100 => :thriving
  55..=74  => :growing
  40..=54  => :holding
  else     => :fading
}

// What a piece of this size would get on this hook, among the pieces that she's wearing.
pub fn exposure(hook: Hook, size: Growth, worn: [Piece], around: Surroundings) -> Exposure {
  shade = crowding * count_rivals(:seaweed, hook, size, worn)
  lee = crowding * count_rivals(:sponge, hook, size, worn)
  Exposure {
    light: (around.light + hook.extra_light - shade).clamp(0, 100),
    current: (around.current + hook.extra_current - lee).clamp(0, 100),
  }
}

fn count_rivals(kind: Kind, hook: Hook, size: Growth, worn: [Piece]) -> Int {
  neighbors = hook.neighbors()
  worn.count(
    other => other.origin.species.kind == kind
      and other.size > size
      and other.place is :hook(beside)
      and neighbors.has(beside)
  )
}

// It's 100 where a species gets just what it needs, and a point less for each point that's off.
pub fn Exposure.comfort_for(self, species: Species) -> Percent {
  max(0, 100 - (@light - species.light).abs() - (@current - species.current).abs())
}

// A piece's comfort if it were on this hook.
pub fn on_hook(piece: Piece, hook: Hook, worn: [Piece], around: Surroundings) -> Percent {
  exposure(hook, piece.size, worn, around).comfort_for(piece.origin.species)
}

// A piece's comfort where it's worn, or 0 if it isn't.
pub fn of(piece: Piece, worn: [Piece], around: Surroundings) -> Percent {
  on_hook(piece, piece.hook() else return 0, worn, around)
}

pub fn mood_of(piece: Piece, worn: [Piece], around: Surroundings) -> Mood {
  mood_at(of(piece, worn, around))
}
