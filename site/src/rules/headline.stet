// The line under the tank: the latest news while it's fresh, and otherwise what she's doing.
import ./clock { minutes_per_hour }
import ./routine
import ./world { World }

const fresh_for = 3 * minutes_per_hour

pub fn of(world: World) -> Text {
  if world.activity == :molting { return "She’s wriggling loose from her shell…" }
  if world.diary.last() is some(entry) and world.now - entry.at < fresh_for {
    return entry.news.sentence(world.wardrobe.pieces)
  }

  if world.wardrobe.on_sand().first() is some(clipping) {
    return "She has her eye on {clipping.title()}."
  }

  if not clock.is_daytime(world.now) { return "The lamp is out, and she’s on the prowl." }
  place = world.tank.scenery[routine.favorite_spot(world)].label.lower_ascii()
  if world.activity == :walking { return "She’s heading for the {place}." }
  "She’s spending the day in the {place}."
}
