// The tank as the player has arranged it, and the surroundings that this makes in each spot.
import json { Json }
import ./season { Season }
import ./species { Percent, Tint }

pub const width = 1200
pub const spot_count = 5
pub const spot_width = 220

// The strip at each end of the tank, where the pump can stand.
const margin = (width - spot_count * spot_width) / 2

// A distance from the tank's left wall.
pub type Position = Int where 0 <= it <= width

// One of the stretches of floor, counted from the left.
pub type Spot = Int where 0 <= it < spot_count

pub type Side = left | right
pub Side is Json

// The percentages are of the lamp's light that reaches the floor, of the current that gets through
// to the next spot, and of the danger that's left for a crab who sits there.
pub table Scenery | label: Str      | tint: Tint?   | light: Percent | flow: Percent | exposure: Percent {
  kelp            | "Kelp forest"   | some(:gold)   | 85             | 65            | 60
  meadow          | "Green meadow"  | some(:green)  | 100            | 80            | 80
  sand            | "Open sand"     | none          | 100            | 95            | 100
  reef            | "Red reef"      | some(:red)    | 90             | 75            | 70
  grotto          | "Violet grotto" | some(:violet) | 55             | 50            | 40
}

pub Scenery is Json

pub data Surroundings {
  scenery: Scenery,
  light: Percent,
  current: Percent,
  danger: Percent,
  season: Season,
}

pub data Tank {
  scenery: List<Scenery> = [:kelp, :meadow, :sand, :reef, :grotto],
  lamp_position: Position = 420,
  brightness: Percent = 90,
  pump_side: Side = :left,
  pump_power: Percent = 80,
  has_pufferfish: Bool = false,
} where scenery.size == spot_count

pub Tank is Json

pub fn middle_of(spot: Spot) -> Position { margin + spot * spot_width + spot_width / 2 }

pub fn spot_at(position: Position) -> Spot {
  claim every other: Spot {
    (middle_of(result) - position).abs() <= (middle_of(other) - position).abs()
  }

  ((position - margin) / spot_width).clamp(0, spot_count - 1)
}

// The surroundings while the lamp is on.
pub fn Tank.by_day(self, spot: Spot, season: Season) -> Surroundings {
  claim result.scenery == @scenery[spot] and result.season == season

  scenery = @scenery[spot]
  danger = if @has_pufferfish { scenery.exposure } else { scenery.exposure / 4 }
  Surroundings { scenery, light: @light_at(spot), current: @current_at(spot), danger, season }
}

// There's only a glimmer at night, and never more than the spot gets by day.
pub fn Tank.by_night(self, spot: Spot, season: Season) -> Surroundings {
  day = @by_day(spot, season)
  Surroundings { ..day, light: min(day.light, 5) }
}

// Light fades with distance from the lamp, but some is scattered everywhere.
fn Tank.light_at(self, spot: Spot) -> Percent {
  reach = max(20, 100 - (middle_of(spot) - @lamp_position).abs() / 8)
  @brightness * reach * @scenery[spot].light / 10_000
}

// The current is slowed by all the scenery between the pump and the spot.
pub fn Tank.current_at(self, spot: Spot) -> Percent {
  upstream = match @pump_side {
    :left => @scenery[..spot].map(scenery => scenery.flow)
    :right => @scenery[spot + 1..].map(scenery => scenery.flow).reversed()
  }

  var current: Percent = @pump_power
  for flow in upstream { current = current * flow / 100 }
  current
}
