// The whole tank, from back to front.
import ../rules/world { World }
import ./ambience { Ambience, flow_at }
import ./crab
import ./pen { Pen, placed }
import ./point { at }
import ./puppet { Puppet }
import ./scenery
import ./water

// What the picture has to remember from one frame to the next.
pub type Scene { seconds: F64 = 0.0, ambience: Ambience, puppet: Puppet }

pub fn Scene.new(world: World) -> Scene {
  Scene { ambience: Ambience(world), puppet: Puppet(world) }
}

pub fn Scene.follow(edit self, world: World, seconds: F64) {
  @seconds += seconds
  @ambience.follow(world, seconds)
  @puppet.follow(world, none, seconds)
}

pub fn Scene.draw(self, pen: Pen, world: World) {
  (lamp_x, glow) = (@ambience.lamp_x, @ambience.glow)
  water.draw_backdrop(pen)
  @draw_scenery(pen, world)
  water.draw_foreground(pen)
  water.draw_pump(pen, world.tank.pump_side, F64(world.tank.pump_power) / 100.0, @seconds)
  water.draw_gloom(pen, lamp_x, glow, 0.36)
  water.draw_rays(pen, lamp_x, glow, @seconds)
  placed(pen, @puppet.center(), 0.0, @puppet.scale, () => crab.draw_body(pen, @puppet.pose))
  placed(pen, @puppet.center(), 0.0, @puppet.scale, () => crab.draw_face(pen, @puppet.pose))

  // She gets only this lighter wash of the gloom, so that she can be seen even at night.
  water.draw_gloom(pen, lamp_x, glow, 0.28)
  water.draw_specks(pen, @ambience.drift, (1.0 - glow).powi(3), @seconds)
  water.draw_lamp(pen, lamp_x, glow)
}

fn Scene.draw_scenery(self, pen: Pen, world: World) {
  for spot, kind in world.tank.scenery {
    x = @ambience.scenery_x.get(kind) else continue
    placed(pen, at(x, water.horizon + 2.0), 0.0, 1.0, () => {
      scenery.draw(pen, kind, flow_at(world.tank, spot), @seconds)
    })
  }
}
