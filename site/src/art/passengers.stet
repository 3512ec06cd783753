// The pieces as they're shown. Each is tied to an anchor, and glides to the next when that changes.
import browser
import ../rules/comfort
import ../rules/hooks { Hook }
import ../rules/piece { Piece, PieceId }
import ../rules/world { World }
import ./ambience { easing }
import ./crab { Mount, Pose }
import ./husk { Husk }
import ./pen { Pen, placed }
import ./point { Point, at, mix, scatter }
import ./puppet { Puppet }
import ./sprigs { Sprig }

const sinking_speed = 420.0
const surface_y = 90.0
const sand_y = 584.0

pub type Anchor = hook(Hook) | husk(Hook) | claw(side: F64) | sand(x: F64) | adrift

data Figure {
  sprig: Sprig,
  anchor: Anchor,
  root: Point,
  // How far it still has to go to reach its anchor.
  offset: Point = Point {},
  angle: F64 = 0.0,
  opacity: F64 = 1.0,
  has_ribbon: Bool = false,
}

pub type Passengers { figures: Map<PieceId, Figure> = Map() }

pub fn Passengers.new() -> Passengers { Passengers {} }

fn anchor_of(piece: Piece, world: World) -> Anchor {
  match piece.place {
    :hook(hook) => :hook(hook)
    :old_shell(hook) => :husk(hook)
    :sand(x) if world.activity == :inspecting(piece.id) =>
      :claw(if x < world.position { -1.0 } else { 1.0 })
    :sand(x) => :sand(F64(x))
    :jar | :gone(_) => :adrift
  }
}

// Where an anchor is in the tank.
fn locate(anchor: Anchor, wearer: Puppet, shell: Husk) -> Mount? {
  match anchor {
    :hook(hook) => carried(crab.mount(hook, wearer.pose), wearer.center(), wearer.scale)
    :husk(hook) => carried(crab.mount(hook, Pose {}), shell.center(), shell.scale)
    :claw(side) => {
      turning = Mount {
        root: at(side * 62.0, 14.0),
        angle: 0.4 * (wearer.pose.seconds * 6.0).sin(),
      }

      carried(turning, wearer.center(), wearer.scale)
    }
    :sand(x) => Mount { root: at(x, sand_y), angle: scatter(x.to_int_clamped(), 0) - 0.5 }
    :adrift => none
  }
}

fn carried(mount: Mount, center: Point, scale: F64) -> Mount {
  Mount { root: center + mount.root * scale, angle: mount.angle }
}

pub fn Passengers.follow(edit self, world: World, wearer: Puppet, shell: Husk, seconds: F64) {
  worn = world.wardrobe.worn()
  for piece in world.wardrobe.pieces {
    // A piece that's back from its jar may have a figure that's still drifting away.
    if piece.is_in_tank() and @figures.get(piece.id)?.opacity != 1.0 {
      @figures[piece.id] = first_figure(piece)
    }
  }

  // Another tab's save may have fewer pieces than these figures were made for.
  @figures.retain((id, figure) => figure.opacity > 0.0 and id < world.wardrobe.pieces.size)

  for id, edit figure in @figures {
    piece = world.wardrobe.pieces[id]
    is_fading = piece.is_worn() and comfort.mood_of(piece, worn, world.daylight()) == :fading
    figure.has_ribbon = piece.has_ribbon
    figure.sprig.growth = mix(figure.sprig.growth, F64(piece.size) / 100.0, easing(3.0, seconds))
    figure.sprig.pallor =
      mix(figure.sprig.pallor, if is_fading { 1.0 } else { 0.0 }, easing(0.4, seconds))

    if piece.place == :gone(:left_on_shell) and figure.anchor is :husk(_) {
      // It fades as its shell does, but by itself, since `shell` may already be her next one.
      figure.opacity -= seconds / husk.seconds_to_fade
    } else {
      anchor = anchor_of(piece, world)
      figure.move(anchor, locate(anchor, wearer, shell), seconds)
    }
  }
}

// A clipping falls from the surface, and a bud swells from nothing.
fn first_figure(piece: Piece) -> Figure {
  sprig = Sprig { species: piece.origin.species, seed: piece.id, growth: 0.0 }
  match piece.place {
    :sand(x) => Figure { sprig, anchor: :adrift, root: at(F64(x), surface_y) }
    :hook(hook) => Figure { sprig, anchor: :hook(hook), root: Point {} }
    :old_shell(hook) => Figure { sprig, anchor: :husk(hook), root: Point {} }
    :jar | :gone(_) => panic("only pieces in the tank are given figures")
  }
}

fn Figure.move(edit self, anchor: Anchor, goal: Mount?, seconds: F64) {
  mount = goal else return @drift_away(seconds)
  if anchor != @anchor { (@anchor, @offset) = (anchor, @root - mount.root) }
  if anchor is :sand(_) {
    height = max(0.0, -@offset.y - sinking_speed * seconds)
    @offset = at(14.0 * (height / 45.0).sin(), -height)
  } else if anchor is :husk(_) {
    // It's fast to the old shell, which keeps it clear of the walls.
    @offset = Point {}
  } else {
    @offset = @offset * (1.0 - easing(4.5, seconds))
  }

  @root = mount.root + @offset
  @angle = mix(@angle, mount.angle, easing(8.0, seconds))
}

fn Figure.drift_away(edit self, seconds: F64) {
  @anchor = :adrift
  @root += at(30.0, -80.0) * seconds
  @angle += 1.6 * seconds
  @opacity -= 0.45 * seconds
}

// Where the piece is that she's holding or fastening, if there is one.
pub fn Passengers.handled(self) -> Point? {
  for _, figure in @figures {
    is_being_fastened = figure.anchor is :hook(_) and figure.offset.length() > 6.0
    if figure.anchor is :claw(_) or is_being_fastened { return figure.root }
  }

  none
}

// Draws the pieces whose anchors are chosen.
pub fn Passengers.draw(
  self,
  pen: Pen,
  scale: F64,
  flow: F64,
  seconds: F64,
  is_chosen: fn(Anchor) -> Bool,
) {
  for _, figure in @figures {
    if not is_chosen(figure.anchor) { continue }
    placed(pen, figure.root, figure.angle, scale, () => {
      pen.global_alpha = max(0.0, figure.opacity)
      sprigs.draw(pen, Sprig { ..figure.sprig, flow, seconds })
    })
  }
}

pub fn Passengers.draw_ribbons(self, pen: Pen, scale: F64) {
  for _, figure in @figures {
    if not figure.has_ribbon { continue }
    placed(pen, figure.root, figure.angle, scale, () => {
      pen.global_alpha = max(0.0, figure.opacity)
      sprigs.draw_ribbon(pen)
    })
  }
}
