// Her old shell as it's shown. It slides off her, and fades once she has picked it over.
import ../rules/tank
import ../rules/world { World }
import ./ambience { easing }
import ./point { Point, mix }
import ./puppet { Puppet, scale_after, standing_at }

pub const seconds_to_fade = 4.0

// With a full-grown kelp on its knee, the biggest shell reaches this far from its middle.
const leftmost = 300.0
const rightmost = F64(tank.width) - leftmost

// This far from her, its legs are clear of hers.
const gap = 330.0

pub data Husk { x: F64 = 0.0, scale: F64 = 1.0, opacity: F64 = 0.0, molt: Int = 0 }

pub fn Husk.center(self) -> Point { standing_at(@x, @scale) }

pub fn Husk.follow(edit self, world: World, owner: Puppet, seconds: F64) {
  if not world.wardrobe.is_soft {
    @opacity = max(0.0, @opacity - seconds / seconds_to_fade)
    return
  }

  molt = world.wardrobe.molts
  if molt != @molt {
    self = Husk { x: owner.x, scale: scale_after(molt - 1), opacity: 1.0, molt }
  }

  @x = mix(@x, resting_x(world), easing(2.5, seconds)).clamp(leftmost, rightmost)
}

// It comes to rest on the side where she left it, unless the wall is too near there.
fn resting_x(world: World) -> F64 {
  x = F64(world.position)
  slide = if world.shell_position < world.position { -gap } else { gap }
  if leftmost <= x + slide <= rightmost { x + slide } else { x - slide }
}
