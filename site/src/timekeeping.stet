// How fast the tank's time passes, and when its next step is due.
import ./game
import ./overlay

// At normal speed, a day in the tank takes just under a minute.
const steps_per_second = 5.0

pub table Speed | label: Str | factor: F64 {
  paused        | "Pause"    | 0.0
  normal        | "Play"     | 1.0
  fast          | "Fast"     | 5.0
}

pub var speed = Speed.normal

// Time waits while something covers the tank. A molt is the big event, so it's never hurried.
pub live pace = if overlay.shown is not none or game.untie_ribbon.running {
  0.0
} else if game.world.is_molting() {
  min(@speed.factor, 1.0)
} else {
  @speed.factor
}

// The part of a step that has passed since the last whole one.
var step_progress = 0.0

pub fn set_speed(speed: Speed) { @speed = speed }

pub fn pass_time(seconds: F64) {
  @step_progress += seconds * steps_per_second * @pace
  while @step_progress >= 1.0 {
    @step_progress -= 1.0
    game.step()
  }
}
