// When and where she molts, and why she's never late. A new crab is on schedule, and every step and
// move keeps her so.
import ./clock
import ./hooks { Hook }
import ./piece { PieceId }
import ./routine { favorite_spot, step_minutes, stride }
import ./tank { middle_of }
import ./wardrobe { Wardrobe }
import ./world { World }

// Whatever she's doing, it leaves her time to begin her next molt before noon. A crab from an older
// save may not be like this until she has next left her shell.
pub spec fn is_on_schedule(world: World) -> Bool {
  due = world.next_molt
  strides_to_middle = ((middle_of(world.spot()) - world.position).abs() + stride - 1) / stride
  due % (24 * 60) == 9 * 60 and match world.activity {
    :resting | :walking =>
      world.busy_until <= due + 90 and world.now + strides_to_middle * step_minutes < due + 170
    :inspecting(_) => world.now < world.busy_until <= due + 60
    :molting => due <= world.now < world.busy_until <= due + 240 and strides_to_middle == 0
    // Each piece that she carries over fills a hook, and takes under an hour.
    :picking_over =>
      world.now < world.busy_until and world.busy_until + 60 * bare_hooks(world.wardrobe) <= due
  }
}

// A step keeps her on schedule, and puts her on it as she leaves her shell. She begins each molt on
// the morning that it's due, and that moves only as she leaves her shell, and then by three days.
pub spec fn molts_on_time(world: World, earlier: World) -> Bool {
  has_left_shell = earlier.activity == :molting and world.activity != :molting
  (if begins_molt(world, earlier) { world.now >= earlier.next_molt })
    and (if has_left_shell { is_on_schedule(world) })
    and if is_on_schedule(earlier) {
      is_on_schedule(world)
        and (if begins_molt(world, earlier) { is_the_morning_of(earlier.next_molt, world.now) })
        and world.next_molt - earlier.next_molt
          == (world.wardrobe.molts - earlier.wardrobe.molts) * 3 * 24 * 60
    }
}

// She begins a molt in the middle of a spot, and stays in that spot until her shell sets.
pub spec fn molts_in_one_spot(world: World, earlier: World) -> Bool {
  if begins_molt(world, earlier) {
    world.position == middle_of(world.spot())
  } else if is_on_schedule(earlier) and earlier.is_molting() {
    world.spot() == earlier.spot()
  }
}

pub spec fn molts_in_her_favorite_spot_unless_late(world: World, earlier: World) -> Bool {
  if begins_molt(world, earlier) {
    world.spot() == favorite_spot(world) or world.now >= earlier.next_molt + 2 * 60
  }
}

spec fn begins_molt(world: World, earlier: World) -> Bool {
  world.is_molting() and not earlier.is_molting()
}

pub spec fn bare_hooks(wardrobe: Wardrobe) -> Int { Hook.all.count(hook => wardrobe.is_free(hook)) }

pub proof fn fills_a_hook(id: PieceId, wardrobe: Wardrobe, earlier: Wardrobe) {
  require id < earlier.pieces.size and wardrobe.differs_only_in(id, earlier)
  require earlier.pieces[id].is_loose() and wardrobe.pieces[id].is_worn()
  claim bare_hooks(wardrobe) < bare_hooks(earlier)

  prove every hook: Hook {
    if wardrobe.is_free(hook) { earlier.is_free(hook) }
  }

  if wardrobe.pieces[id].place is :hook(filled) {
    prove earlier.is_free(filled) and not wardrobe.is_free(filled)
  }
}

spec fn is_the_morning_of(due: clock.Minute, now: clock.Minute) -> Bool {
  now / (24 * 60) == due / (24 * 60) and 9 * 60 <= now % (24 * 60) < 12 * 60
}

pub proof fn starts_on_schedule(seed: u32) {
  claim is_on_schedule(World(seed)) and clock.day(World(seed).next_molt) == 4
}

// Noon never comes with a molt still to begin.
pub proof fn is_never_late(world: World) {
  require is_on_schedule(world) and not world.is_molting()
  claim world.now < world.next_molt or is_the_morning_of(world.next_molt, world.now)
}
