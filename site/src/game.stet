// The world that's being played, and the passing of its time.
import widgets/toasts
import ./rules/routine
import ./rules/species { Species }
import ./rules/tank { Position, Tank }
import ./rules/world { World }

// At normal speed, a day in the tank takes just under a minute.
const steps_per_second = 5.0

pub table Speed | label: Str | factor: F64 {
  paused | "Pause" | 0.0
  normal | "Play" | 1.0
  fast | "Fast" | 5.0
}

pub var world = World(u32(Random.below(1_000_000_000)))

pub var speed = Speed.normal

// A molt is the big event, so it's never hurried.
pub live pace = if @world.is_molting() { min(@speed.factor, 1.0) } else { @speed.factor }

// The part of a step that has passed since the last whole one.
var step_progress = 0.0

pub fn pass_time(seconds: F64) {
  @step_progress += seconds * steps_per_second * @pace
  while @step_progress >= 1.0 {
    @step_progress -= 1.0
    routine.step(edit @world)
  }
}

pub fn set_speed(chosen: Speed) { @speed = chosen }

pub fn skip_to_molt() {
  routine.skip_to_molt(edit @world)
  if @speed == :paused { @speed = :normal }
}

// Drops a clipping at a place along the tank, or else beside her.
pub fn offer(species: Species, position: Position? = none) {
  if @world.offer(species, position else @world.within_reach()) is none {
    toasts.show("The sand is full. Let her look at those first.", kind: :warning)
  }
}

pub fn arrange(tank: Tank) { @world.tank = tank }
