// Why she's never late for a molt. A new crab is on schedule, and every step and move keeps her so.
import ./clock
import ./hooks { Hook }
import ./piece { PieceId }
import ./routine { step_minutes, stride }
import ./tank { middle_of }
import ./wardrobe { Wardrobe }
import ./world { World }

// Whatever she's doing, it leaves her time to begin her next molt before noon. A crab from an older
// save may not be like this until she has next left her shell.
pub spec fn is_on_schedule(world: World) -> Bool {
  due = world.next_molt
  strides_to_middle = ((middle_of(world.spot()) - world.position).abs() + stride - 1) / stride
  due % (24 * 60) == 9 * 60 and match world.activity {
    :resting | :walking =>
      world.busy_until <= due + 90 and world.now + strides_to_middle * step_minutes < due + 170
    :inspecting(_) => world.now < world.busy_until <= due + 60
    :molting => due <= world.now < world.busy_until <= due + 240 and strides_to_middle == 0
    // Each piece that she carries over fills a hook, and takes under an hour.
    :picking_over =>
      world.now < world.busy_until and world.busy_until + 60 * bare_hooks(world.wardrobe) <= due
  }
}

pub spec fn bare_hooks(wardrobe: Wardrobe) -> Int { Hook.all.count(hook => wardrobe.is_free(hook)) }

pub proof fn fills_a_hook(id: PieceId, wardrobe: Wardrobe, earlier: Wardrobe) {
  require id < earlier.pieces.size and wardrobe.differs_only_in(id, earlier)
  require earlier.pieces[id].is_loose() and wardrobe.pieces[id].is_worn()
  claim bare_hooks(wardrobe) < bare_hooks(earlier)

  prove every hook: Hook {
    if wardrobe.is_free(hook) { earlier.is_free(hook) }
  }

  if wardrobe.pieces[id].place is :hook(filled) {
    prove earlier.is_free(filled) and not wardrobe.is_free(filled)
  }
}

pub spec fn is_the_morning_of(due: clock.Minute, now: clock.Minute) -> Bool {
  now / (24 * 60) == due / (24 * 60) and 9 * 60 <= now % (24 * 60) < 12 * 60
}

pub proof fn starts_on_schedule(seed: u32) {
  claim is_on_schedule(World(seed)) and clock.day(World(seed).next_molt) == 4
}

// Noon never comes with a molt still to begin.
pub proof fn is_never_late(world: World) {
  require is_on_schedule(world) and not world.is_molting()
  claim world.now < world.next_molt or is_the_morning_of(world.next_molt, world.now)
}
