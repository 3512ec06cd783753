// The line under the tank: the latest news while it's fresh, and otherwise what she's doing.
import ./clock { minutes_per_hour }
import ./routine
import ./world { Entry, World }

const fresh_for = 3 * minutes_per_hour

pub fn of(world: World) -> Text {
  if world.activity == :molting { return "She’s wriggling loose from her shell…" }
  if world.diary.last() is some(entry) and is_fresh(entry, world) {
    return entry.news.sentence(world.wardrobe.pieces)
  }

  if world.wardrobe.on_sand().first() is some(clipping) {
    return "She has her eye on {clipping.title()}."
  }

  if not clock.is_daytime(world.now) { return "The lamp is out, and she’s on the prowl." }
  place = world.tank.scenery[routine.favorite_spot(world)].label.lower_ascii()
  if world.activity == :walking { return "She’s heading for the {place}." }
  "She’s spending the day in the {place}."
}

// News that she has settled is stale as soon as she moves on.
fn is_fresh(entry: Entry, world: World) -> Bool {
  has_moved_on = world.activity != :resting or not clock.is_daytime(world.now)
  world.now - entry.at < fresh_for and not (entry.news is :settled(_) and has_moved_on)
}
