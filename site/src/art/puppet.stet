// The crab as she's shown, who glides after the crab in the rules.
import ../rules/world { World }
import ./ambience { easing }
import ./crab { Pose, resting_hand }
import ./point { Point, at, mix }

const floor_y = 562.0
const longest_reach = 125.0

pub data Puppet {
  // `lead_x` follows her strides and `x` follows that, which smooths out the jolt of each one.
  lead_x: F64,
  x: F64,
  scale: F64,
  pose: Pose = Pose {},
  // She shivers as she works herself loose from her shell.
  shiver: F64 = 0.0,
}

// She's a little bigger after each molt, as she's a little stronger.
pub fn scale_after(molts: Int) -> F64 { 1.08 + 0.04 * F64(molts.clamp(0, 5)) }

// The middle of a shell that's standing on the sand.
pub fn standing_at(x: F64, scale: F64) -> Point { at(x, floor_y - crab.stance * scale) }

pub fn Puppet.new(world: World) -> Puppet {
  x = F64(world.position)
  Puppet { lead_x: x, x, scale: scale_after(world.wardrobe.molts) }
}

pub fn Puppet.center(self) -> Point {
  bob = 1.2 * (@pose.seconds * 1.7).sin() + 2.0 * @pose.hurry * (@pose.distance / 5.5).sin()
  standing_at(@x, @scale) + at(@shiver * 4.0 * (@pose.seconds * 34.0).sin(), bob)
}

// `handled` is where in the tank there's something for her to hold.
pub fn Puppet.follow(edit self, world: World, handled: Point?, seconds: F64) {
  @lead_x = mix(@lead_x, F64(world.position), easing(7.0, seconds))
  moved = (@lead_x - @x) * easing(7.0, seconds)
  @x += moved
  @scale = mix(@scale, scale_after(world.wardrobe.molts), easing(1.0, seconds))
  @shiver = mix(@shiver, if world.activity == :molting { 1.0 } else { 0.0 }, easing(4.0, seconds))

  @pose.seconds += seconds
  @pose.distance += moved
  @pose.hurry = min(1.0, (@lead_x - @x).abs() / 12.0)
  softness = if world.wardrobe.is_soft { 1.0 } else { 0.0 }
  @pose.softness = max(softness, mix(@pose.softness, softness, easing(0.3, seconds)))
  @reach_for(handled.map(point => (point - @center()) / @scale), seconds)
}

// She looks at a thing and puts out her nearer claw. Otherwise she looks where she's going.
fn Puppet.reach_for(edit self, thing: Point?, seconds: F64) {
  var left = resting_hand(-1.0), right = resting_hand(1.0)
  var gaze = at(((@lead_x - @x) / 12.0).clamp(-1.0, 1.0), 0.0)
  if thing is some(point) {
    distance = max(point.length(), 1.0)
    hand = point * min(1.0, longest_reach / distance) + at(0.0, 14.0)
    if point.x < 0.0 { left = hand } else { right = hand }
    gaze = point / distance
  }

  share = easing(11.0, seconds)
  @pose.left_hand = @pose.left_hand.toward(left, share)
  @pose.right_hand = @pose.right_hand.toward(right, share)
  @pose.gaze = @pose.gaze.toward(gaze, share)
}
