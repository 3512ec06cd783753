// The tank as it's shown, which glides after the tank as it's arranged.
import ../rules/clock
import ../rules/tank { Scenery, Tank, middle_of }
import ../rules/world { World }
import ./point { mix }

pub data Ambience {
  lamp_x: F64,
  // How brightly the lamp shines, from 0 to 1.
  glow: F64,
  scenery_x: Map<Scenery, F64>,
}

// The share of a gap that's closed in this time, by something that closes `rate` of it a second.
pub fn easing(rate: F64, seconds: F64) -> F64 { 1.0 - (-rate * seconds).exp() }

// The current at a spot, from -1 to 1, where more than 0 is to the right.
pub fn flow_at(arranged: Tank, spot: tank.Spot) -> F64 {
  F64(arranged.current_at(spot)) / (if arranged.pump_side == :left { 100.0 } else { -100.0 })
}

pub fn Ambience.new(world: World) -> Ambience {
  var scenery_x = Map<Scenery, F64>()
  for spot, scenery in world.tank.scenery { scenery_x[scenery] = F64(middle_of(spot)) }
  glow = if clock.is_daytime(world.now) { F64(world.tank.brightness) / 100.0 } else { 0.0 }
  Ambience { lamp_x: F64(world.tank.lamp_position), glow, scenery_x }
}

pub fn Ambience.follow(edit self, world: World, seconds: F64) {
  goal = Ambience(world)
  @lamp_x = mix(@lamp_x, goal.lamp_x, easing(18.0, seconds))
  @glow = mix(@glow, goal.glow, easing(2.5, seconds))
  for scenery, x in goal.scenery_x {
    @scenery_x[scenery] = mix(@scenery_x.get(scenery) else x, x, easing(7.0, seconds))
  }
}
