// The world that's being played, and the passing of its time.
import ./rules/routine
import ./rules/world { World }

// At normal speed, a day in the tank takes just under a minute.
const steps_per_second = 5.0

pub var world = World(u32(Random.below(1_000_000_000)))

// The part of a step that has passed since the last whole one.
var step_progress = 0.0

pub fn pass_time(seconds: F64) {
  @step_progress += seconds * steps_per_second
  while @step_progress >= 1.0 {
    @step_progress -= 1.0
    routine.step(edit @world)
  }
}
