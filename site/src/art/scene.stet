// The whole tank, from back to front.
import browser
import ../rules/tank
import ../rules/world { World }
import ./ambience { Ambience, flow_at }
import ./crab
import ./husk { Husk }
import ./passengers { Anchor, Passengers }
import ./pen { Pen, placed }
import ./point { at }
import ./pufferfish { Pufferfish }
import ./puppet { Puppet }
import ./scenery
import ./water
import ./weather

// What the picture has to remember from one frame to the next.
pub type Scene {
  seconds: F64 = 0.0,
  // How far the water has drifted to the right.
  drift: F64 = 0.0,
  ambience: Ambience,
  puppet: Puppet,
  husk: Husk = Husk {},
  passengers: Passengers = Passengers(),
  pufferfish: Pufferfish = Pufferfish {},
}

pub fn Scene.new(world: World) -> Scene {
  Scene { ambience: Ambience(world), puppet: Puppet(world) }
}

// Moves what's only for show: the swaying, the rays, the bubbles, the specks and the weather.
pub fn Scene.ripple(edit self, world: World, seconds: F64) {
  @seconds += seconds
  @drift += 160.0 * flow_at(world.tank, 2) * seconds
}

// Catches up with the world. She moves as fast as the game's `pace`.
pub fn Scene.follow(edit self, world: World, seconds: F64, pace: F64) {
  her_seconds = seconds * max(pace, 1.0)
  @ambience.follow(world, seconds)
  @puppet.follow(world, @passengers.handled(), her_seconds)
  @husk.follow(world, @puppet, her_seconds)
  @passengers.follow(world, @puppet, @husk, her_seconds)
  @pufferfish.follow(world.tank.has_pufferfish, @puppet.x, seconds)
}

pub fn Scene.draw(self, pen: Pen, world: World) {
  (lamp_x, glow) = (@ambience.lamp_x, @ambience.glow)
  water.draw_backdrop(pen, weather.water_colors(world.season()))
  weather.draw(pen, world.season(), @drift, @seconds)
  @draw_scenery(pen, world)
  water.draw_foreground(pen)
  water.draw_pump(pen, world.tank.pump_side, F64(world.tank.pump_power) / 100.0, @seconds)
  water.draw_gloom(pen, lamp_x, glow, 0.36)
  water.draw_rays(pen, lamp_x, glow, @seconds)
  @pufferfish.draw(pen)
  @draw_husk(pen)
  @draw_crab(pen, world)

  // What's on her old shell goes in front of her, so that she can't hide it.
  for hook in crab.back_to_front { @draw_pieces(pen, world, anchor => anchor == :husk(hook)) }
  @draw_pieces(pen, world, anchor => anchor is :claw(_) | :sand(_) | :adrift)

  // Ribbons go in front of everything, so that no piece hides its neighbor's.
  @passengers.draw_ribbons(pen, @puppet.scale)

  // She gets only this lighter wash of the gloom, so that she can be seen even at night.
  water.draw_gloom(pen, lamp_x, glow, 0.28)
  water.draw_specks(pen, @drift, (1.0 - glow).powi(3), @seconds)
  water.draw_lamp(pen, lamp_x, glow)
}

fn Scene.draw_scenery(self, pen: Pen, world: World) {
  for spot, kind in world.tank.scenery {
    x = @ambience.scenery_x.get(kind) else continue
    placed(pen, at(x, water.horizon + 2.0), 0.0, 1.0, () => {
      scenery.draw(pen, kind, flow_at(world.tank, spot), @seconds)
    })
  }
}

fn Scene.draw_husk(self, pen: Pen) {
  if @husk.opacity <= 0.0 { return }
  placed(pen, @husk.center(), 0.0, @husk.scale, () => {
    pen.global_alpha = @husk.opacity
    crab.draw_husk(pen)
  })
}

fn Scene.draw_crab(self, pen: Pen, world: World) {
  placed(pen, @puppet.center(), 0.0, @puppet.scale, () => crab.draw_body(pen, @puppet.pose))
  for hook in crab.back_to_front { @draw_pieces(pen, world, anchor => anchor == :hook(hook)) }
  placed(pen, @puppet.center(), 0.0, @puppet.scale, () => crab.draw_face(pen, @puppet.pose))
}

fn Scene.draw_pieces(self, pen: Pen, world: World, is_chosen: fn(Anchor) -> Bool) {
  flow = 0.7 * flow_at(world.tank, tank.spot_at(@puppet.x.to_int_clamped(0, tank.width)))
  @passengers.draw(pen, @puppet.scale, flow, @seconds, is_chosen)
}
