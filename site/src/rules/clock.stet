// Time in the tank, which is counted in minutes from the midnight before she moved in.

pub const minutes_per_hour = 60
pub const minutes_per_day = 24 * minutes_per_hour
pub const lamp_on_hour = 5
pub const lamp_off_hour = 23

// The limit only keeps arithmetic in range. Reaching it would take a thousand years of play.
pub type Minute = Int where 0 <= it <= 1_000_000_000_000

pub fn day(now: Minute) -> Int { now / minutes_per_day + 1 }

pub fn hour(now: Minute) -> Int { now % minutes_per_day / minutes_per_hour }

pub fn is_daytime(now: Minute) -> Bool { lamp_on_hour <= hour(now) < lamp_off_hour }

// Gives a time such as "Day 2, 08:00". Minutes pass too quickly to be worth showing.
pub fn date_text(now: Minute) -> Text { "Day {day(now)}, {hour(now).zero_pad(2)}:00" }

// Gives a length of time such as "2 days 3 hours", rounded down to the hour.
pub fn span_text(minutes: Int) -> Text {
  days = minutes / minutes_per_day
  hours = minutes % minutes_per_day / minutes_per_hour
  if days == 0 and hours == 0 { return "under an hour" }
  if days == 0 { return hours.with_noun("hour", "hours") }
  if hours == 0 { return days.with_noun("day", "days") }
  "{days.with_noun("day", "days")} {hours.with_noun("hour", "hours")}"
}

expect date_text(0) == "Day 1, 00:00"
expect date_text(1440 + 8 * 60 + 59) == "Day 2, 08:00"
expect not is_daytime(299) and is_daytime(300) and is_daytime(1379) and not is_daytime(1380)
expect span_text(59) == "under an hour"
expect span_text(60) == "1 hour"
expect span_text(2880) == "2 days"
expect span_text(1440 + 185) == "1 day 3 hours"
