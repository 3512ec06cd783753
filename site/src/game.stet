// The world that's being played, and the passing of its time.
import widgets/toasts
import ./rules/routine
import ./rules/species { Species }
import ./rules/tank { Position, Tank }
import ./rules/world { World }

// At normal speed, a day in the tank takes just under a minute.
const steps_per_second = 5.0

pub var world = World(u32(Random.below(1_000_000_000)))

// The part of a step that has passed since the last whole one.
var step_progress = 0.0

pub fn pass_time(seconds: F64) {
  @step_progress += seconds * steps_per_second
  while @step_progress >= 1.0 {
    @step_progress -= 1.0
    routine.step(edit @world)
  }
}

// Drops a clipping at a place along the tank, or else beside her.
pub fn offer(species: Species, position: Position? = none) {
  if @world.offer(species, position else @world.within_reach()) is none {
    toasts.show("The sand is full. Let her look at those first.", kind: :warning)
  }
}

pub fn arrange(tank: Tank) { @world.tank = tank }
