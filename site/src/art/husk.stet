// Her old shell as it's shown. It slides off her, and fades once she has picked it over.
import ../rules/world { World }
import ./ambience { easing }
import ./point { Point, mix }
import ./puppet { Puppet, scale_after, standing_at }

pub const seconds_to_fade = 4.0

pub data Husk { x: F64 = 0.0, scale: F64 = 1.0, opacity: F64 = 0.0, molt: Int = 0 }

pub fn Husk.center(self) -> Point { standing_at(@x, @scale) }

pub fn Husk.follow(edit self, world: World, owner: Puppet, seconds: F64) {
  if not world.wardrobe.is_soft {
    @opacity = max(0.0, @opacity - seconds / seconds_to_fade)
    return
  }

  molt = world.wardrobe.molts
  if molt != @molt {
    self = Husk { x: owner.x, scale: scale_after(molt - 1), opacity: 1.0, molt }
  }

  @x = mix(@x, F64(world.shell_position), easing(2.5, seconds))
}
