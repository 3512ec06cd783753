import test_tabs { BrowserTab, TestColor, wait }
import ../helpers { caption, open_saved, tank_color }
import ../rules/hooks { Hook }
import ../rules/routine
import ../rules/tank { Spot, Tank, middle_of }
import ./crab { Pose }
import ./point { heading }

with test_tabs

// She's at her biggest, has a full-grown kelp on every hook, and is wriggling loose. The
// current runs toward the nearer wall, and the kelp forest is out of the way in the middle.
fn molting_in(spot: Spot) -> World {
  arranged = Tank {
    scenery: [:sand, :meadow, :kelp, :reef, :grotto],
    lamp_position: middle_of(spot),
    pump_side: if spot < 2 { :right } else { :left },
    pump_power: 100,
  }

  var world = World { seed: 1, tank: arranged, position: middle_of(spot), activity: :molting }
  for _ in 0..6 {
    world.wardrobe.molt()
    world.wardrobe.harden()
  }

  for hook in Hook.all {
    id = world.wardrobe.add_clipping(:kelp, 600, 0)
    expect world.wardrobe.fasten(id, hook) and world.wardrobe.resize(id, 100)
  }

  World { ..world, busy_until: world.now + 25 }
}

fn is_kelp(color: TestColor) -> Bool { color.r > color.g > color.b and color.g > color.b * 7 / 5 }

// The hooks of the old shell whose kelp can't be seen, a little way up its stem.
fn out_of_sight(tab: BrowserTab, shell: Husk) -> List<Hook> {
  Hook.all.filter(hook => {
    mount = crab.mount(hook, Pose {})
    stem = shell.center() + (mount.root + heading(mount.angle, 15.0)) * shell.scale
    not (0.0 < stem.x < water.width and is_kelp(tank_color(tab, stem.x, stem.y)))
  })
}

// Whether any kelp crosses the wall that's nearer to a spot.
fn is_cut_off(tab: BrowserTab, spot: Spot) -> Bool {
  x = if spot < 2 { 3.0 } else { water.width - 3.0 }
  List.filled_by(25, i => 340.0 + 6.0 * F64(i)).any(y => is_kelp(tank_color(tab, x, y)))
}

test "nine full-grown kelps are all in sight on her old shell, as she leaves it and once it rests" {
  set_time_limit(3m)
  (spot, width) = each((0, 1280), (1, 1280), (2, 1280), (3, 1280), (4, 1280), (0, 360), (4, 360))
  var world = molting_in(spot)
  tab = open_saved(world)
  tab.resize(width, 740)

  // Stop the clock at the very first frame that has the old shell.
  wait(800ms)
  tab.set_frame_rate(100)
  while not caption(tab).starts_with("She has molted!") { wait(10ms) }
  tab.click("Pause")

  // This follows the page's own picture, to know where to look.
  var scene = Scene(world)
  while not world.wardrobe.is_soft { routine.step(edit world) }
  scene.follow(world, 0.01, 1.0)
  expect out_of_sight(tab, scene.husk) == [] and not is_cut_off(tab, spot)

  tab.set_frame_rate(5)
  wait(3s)
  scene.follow(world, 3.0, 1.0)
  expect out_of_sight(tab, scene.husk) == [] and not is_cut_off(tab, spot)
}
