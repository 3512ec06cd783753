// The line under the tank: the latest news while it's fresh, and otherwise what she's doing.
import ./clock { minutes_per_hour }
import ./routine
import ./world { Entry, World }

const fresh_for = 3 * minutes_per_hour

pub fn of(world: World) -> Text {
  if world.activity == :molting { return "She’s wriggling loose from her shell…" }
  if world.diary.last() is some(entry) and is_fresh(entry, world) {
    return entry.news.sentence(world.wardrobe.pieces)
  }

  if world.must_molt_here() {
    return "She’s getting ready to molt in the {world.around().scenery.label.lower_ascii()}."
  }

  // Once a molt is due, she fetches nothing and makes for her favorite spot, even at night.
  if world.now < world.next_molt or world.activity is :inspecting(_) {
    if world.next_to_fetch() is some(drop) {
      return "She has her eye on {world.wardrobe.pieces[drop.id].title()}."
    }

    if not clock.is_daytime(world.now) { return "The lamp is out, and she’s on the prowl." }
  }

  favorite = routine.favorite_spot(world)
  place = world.tank.scenery[favorite].label.lower_ascii()
  if world.activity == :walking or world.spot() != favorite {
    return "She’s heading for the {place}."
  }

  "She’s spending the day in the {place}."
}

// News that she has settled is stale as soon as she moves on, or the scenery does.
fn is_fresh(entry: Entry, world: World) -> Bool {
  if world.now - entry.at >= fresh_for { return false }
  :settled(scenery) = entry.news else return true
  world.activity == :resting and clock.is_daytime(world.now) and world.around().scenery == scenery
}
