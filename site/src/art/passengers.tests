import ../rules/helpers { wearing }
import ../rules/hooks { Hook }
import ../rules/routine
import ../rules/species { Species }
import ../rules/tank { Position, Spot, middle_of }

data Stage {
  world: World,
  wearer: Puppet,
  shell: Husk = Husk {},
  passengers: Passengers = Passengers(),
}

fn new_stage() -> Stage { Stage { world: World(1), wearer: Puppet(World(1)) } }

// There are twenty frames to a second.
fn Stage.show_frame(edit self) {
  @wearer.follow(@world, @passengers.handled(), 0.05)
  @shell.follow(@world, @wearer, 0.05)
  @passengers.follow(@world, @wearer, @shell, 0.05)
}

// Lets the picture catch up, while the world stands still.
fn Stage.settle(edit self) {
  for _ in 0..120 { @show_frame() }
}

fn Stage.root_of(self, id: PieceId) -> Point? { @passengers.figures.get(id)?.root }

test "a clipping sinks to where it was dropped, and is then carried to a hook" {
  var stage = new_stage()
  _ = stage.world.offer(:kelp, 300)
  stage.settle()
  expect stage.root_of(2) == at(300.0, 584.0)

  for _ in 0..40 { routine.step(edit stage.world) }
  stage.settle()
  expect stage.passengers.figures[2].anchor
    == :hook(stage.world.wardrobe.pieces[2].hook() else :crown)
  expect ((stage.root_of(2) else Point {}) - stage.wearer.center()).length() < 120.0
  expect stage.passengers.handled() is none
}

test "a piece drifts off to its jar, and sinks from the surface however soon it's offered again" {
  frames = each(1, 20, 120)
  var stage = new_stage()
  stage.settle()
  _ = stage.world.wardrobe.tie_ribbon(0)
  stage.world.wardrobe.retire(0, :withered)
  for _ in 0..frames { stage.show_frame() }
  expect stage.passengers.figures.has(0) == (frames < 120)

  expect stage.world.offer_again(0, 300)
  stage.show_frame()
  expect stage.passengers.figures[0].root.y < 150.0
  stage.settle()
  expect stage.root_of(0) == at(300.0, 584.0) and stage.passengers.figures[0].opacity == 1.0
}

test "after a molt her pieces go with the old shell, and what she leaves fades with it" {
  var stage = new_stage()
  stage.settle()
  stage.world.wardrobe.molt()
  (stage.world.position, stage.world.shell_position) = (700, 515)
  stage.settle()
  expect stage.passengers.figures.all((_, figure) => (figure.root.x - 370.0).abs() < 60.0)

  _ = stage.world.wardrobe.fasten(1, :crown)
  stage.world.wardrobe.harden()
  stage.settle()
  expect stage.passengers.figures.keys() == [1] and stage.shell.opacity == 0.0
}

test "what she left on one shell doesn't come back when the next molt follows at once" {
  var stage = new_stage()
  stage.world.wardrobe.molt()
  stage.settle()
  _ = stage.world.wardrobe.fasten(1, :crown)
  stage.world.wardrobe.harden()
  stage.show_frame()

  stage.world.wardrobe.molt()
  stage.settle()
  expect stage.passengers.figures.keys() == [1]
}

// What happens next on the stage. `unseen` is time that passes with no frames, as in a hidden tab
// that follows another.
type Cue = offer(Species) | watch(steps: u8) | unseen(steps: u8) | skip | watch_molt
type Cues = List<Cue> where it.size <= 8

// Shows one step at normal speed. `gone_for` counts the frames since each piece went.
fn Stage.watch_step(edit self, edit gone_for: Map<PieceId, Int>) {
  routine.step(edit @world)
  for _ in 0..4 {
    @show_frame()
    for piece in @world.wardrobe.pieces {
      opacity = @passengers.figures.get(piece.id)?.opacity else 0.0
      if piece.is_alive() {
        expect opacity == 1.0
      } else {
        gone_for.get_or_insert(piece.id, 0) += 1
        expect opacity <= max(0.0, 1.001 - F64(gone_for[piece.id]) / 80.0)
      }
    }
  }
}

test "every living piece is shown, and any other fades out within four seconds" (cues: Cues) {
  set_time_limit(2m)
  var stage = new_stage(), gone_for = Map<PieceId, Int>()

  // This is more than her soft shell can bear.
  stage.world.wardrobe =
    wearing([(:fire, :left_hip, 100), (:tube, :right_hip, 100), (:dulse, :crown, 100)])
  for cue in [Cue.skip, :watch_molt] + cues + [Cue.watch_molt] {
    match cue {
      :offer(species) => _ = stage.world.offer(species, stage.world.place_beside_her())
      :watch(steps) => for _ in 0..steps { stage.watch_step(edit gone_for) }
      :unseen(steps) => for _ in 0..steps { routine.step(edit stage.world) }
      :skip => routine.skip_to_molt(edit stage.world)
      :watch_molt => while stage.world.is_molting() { stage.watch_step(edit gone_for) }
    }
  }
}

// No piece is longer than a full-grown kelp, and a shell is widest at its hind feet.
const longest_piece = 126.0
const half_a_shell = 132.0

fn is_in_tank(center: Point, radius: F64) -> Bool {
  radius <= center.x <= F64(tank.width) - radius and radius <= center.y
}

// `shown_at` is where the picture last had her, which after a skip may be anywhere.
test "at every frame of a molt, the old shell and all that's on it are inside the tank" (
  spot: Spot,
  shown_at: Position,
  earlier_molts: u8,
) {
  var stage = Stage {
    world: World { seed: 1, position: middle_of(spot), activity: :molting },
    wearer: Puppet(World { seed: 1, position: shown_at }),
  }

  stage.world.wardrobe = wearing(Hook.all.map(hook => (Species.kelp, hook, 30)))
  for _ in 0..earlier_molts % 7 {
    stage.world.wardrobe.molt()
    for id, hook in Hook.all { expect stage.world.wardrobe.fasten(id, hook) }
    stage.world.wardrobe.harden()
  }

  stage.show_frame()
  while stage.world.is_molting() {
    routine.step(edit stage.world)
    for _ in 0..4 {
      stage.show_frame()
      expect is_in_tank(stage.shell.center(), half_a_shell * stage.shell.scale)
      for _, figure in stage.passengers.figures {
        if figure.anchor is :husk(_) {
          expect is_in_tank(figure.root, longest_piece * stage.wearer.scale)
        }
      }
    }
  }

  // It has come to rest beside her, and not under her.
  expect (stage.shell.x - stage.wearer.x).abs() > 1.9 * half_a_shell * stage.wearer.scale
}
