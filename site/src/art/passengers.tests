import ../rules/routine

data Stage {
  world: World,
  wearer: Puppet,
  shell: Husk = Husk {},
  passengers: Passengers = Passengers(),
}

fn new_stage() -> Stage { Stage { world: World(1), wearer: Puppet(World(1)) } }

// There are twenty frames to a second.
fn Stage.show_frame(edit self) {
  @wearer.follow(@world, @passengers.handled(), 0.05)
  @shell.follow(@world, @wearer, 0.05)
  @passengers.follow(@world, @wearer, @shell, 0.05)
}

// Lets the picture catch up, while the world stands still.
fn Stage.settle(edit self) {
  for _ in 0..120 { @show_frame() }
}

fn Stage.root_of(self, id: PieceId) -> Point? { @passengers.figures.get(id)?.root }

test "a clipping sinks to where it was dropped, and is then carried to a hook" {
  var stage = new_stage()
  _ = stage.world.offer(:kelp, 300)
  stage.settle()
  expect stage.root_of(2) == at(300.0, 584.0)

  for _ in 0..40 { routine.step(edit stage.world) }
  stage.settle()
  expect stage.passengers.figures[2].anchor
    == :hook(stage.world.wardrobe.pieces[2].hook() else :crown)
  expect ((stage.root_of(2) else Point {}) - stage.wearer.center()).length() < 120.0
  expect stage.passengers.handled() is none
}

test "after a molt her pieces go with the old shell, and what she leaves fades with it" {
  var stage = new_stage()
  stage.settle()
  stage.world.wardrobe.molt()
  stage.world.shell_position = 200
  stage.settle()
  expect stage.passengers.figures.all((_, figure) => (figure.root.x - 200.0).abs() < 60.0)

  _ = stage.world.wardrobe.fasten(1, :crown)
  stage.world.wardrobe.harden()
  stage.settle()
  expect stage.passengers.figures.keys() == [1] and stage.shell.opacity == 0.0
}

test "what she left on one shell doesn't come back when the next molt follows at once" {
  var stage = new_stage()
  stage.world.wardrobe.molt()
  stage.settle()
  _ = stage.world.wardrobe.fasten(1, :crown)
  stage.world.wardrobe.harden()
  stage.show_frame()

  stage.world.wardrobe.molt()
  stage.settle()
  expect stage.passengers.figures.keys() == [1]
}
