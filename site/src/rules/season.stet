// The tank's year, in which each color has its turn in fashion and its turn out of it.
import json { Json }
import ./clock { Minute, minutes_per_day, minutes_per_hour }
import ./species { Species, Tint }

const length = 6 * minutes_per_day
const wild_clipping_hour = 6

pub table Season | label: Str | in_season: Tint | out_of_season: Tint | wild_clipping: Species {
  spring         | "Spring"   | :green          | :red                | :lettuce
  summer         | "Summer"   | :gold           | :violet             | :kelp
  autumn         | "Autumn"   | :red            | :green              | :dulse
  winter         | "Winter"   | :violet         | :gold               | :wrack
}

pub Season is Json

pub fn at(now: Minute) -> Season {
  claim result == match (clock.day(now) - 1) % 24 + 1 {
    1..=6 => Season.spring
    7..=12 => :summer
    13..=18 => :autumn
    else => :winter
  }

  Season.all[now / length % Season.all.size]
}

pub fn Season.next(self) -> Season { Season.all[(Int(self) + 1) % Season.all.size] }

pub fn Season.favors(self, species: Species) -> Bool { species.tint == @in_season }

pub fn Season.shuns(self, species: Species) -> Bool { species.tint == @out_of_season }

pub fn minutes_into(now: Minute) -> Int { now % length }

pub fn minutes_left(now: Minute) -> Int { length - minutes_into(now) }

// The first spring has no wild clipping.
pub fn is_time_for_wild_clipping(now: Minute) -> Bool {
  claim result == (now % (24 * 60) == 6 * 60 and clock.day(now) >= 7 and clock.day(now) % 6 == 1)

  now >= length and minutes_into(now) == wild_clipping_hour * minutes_per_hour
}
