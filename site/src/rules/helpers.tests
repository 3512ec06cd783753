import random { Rng }
import ./hooks { Hook }
import ./piece { Growth, Piece, PieceId }
import ./routine
import ./season { Season }
import ./species { Species }
import ./tank { Scenery, Surroundings, Tank, middle_of }
import ./wardrobe { Wardrobe }
import ./world { World }

pub const meadow = Surroundings {
  scenery: :meadow,
  light: 80,
  current: 50,
  danger: 20,
  season: :spring,
}

// The open sand is beside the pump, which is at full power, and the lamp is turned down. So a
// sugar kelp is more burden than help there.
pub const dark_rapids = Tank {
  scenery: [:sand, :meadow, :kelp, :reef, :grotto],
  pump_power: 100,
  brightness: 0,
}

// A wardrobe in which she wears these pieces, whose ids are their positions in the list.
pub fn wearing(outfit: [(Species, Hook, Growth)]) -> Wardrobe {
  var wardrobe = Wardrobe()
  for (species, hook, size) in outfit {
    id = wardrobe.add_clipping(species, 600, 0)
    if not wardrobe.fasten(id, hook) or not wardrobe.resize(id, size) { panic("it doesn't fit") }
  }

  wardrobe
}

pub fn ids(pieces: [Piece]) -> List<Int> { pieces.map(piece => Int(piece.id)) }

pub fn time(day: Int, hour: Int, minute: Int) -> Int { ((day - 1) * 24 + hour) * 60 + minute }

// A new crab on the first morning of summer, when neither of her passengers is in or out of season
// and the green meadow is her favorite.
pub fn new_in_summer() -> World {
  World { ..World(1), now: time(7, 8, 0), next_molt: time(10, 9, 0) }
}

pub fn run_until(edit world: World, now: Int) {
  while world.now < now { routine.step(edit world) }
}

pub fn run_hours(edit world: World, hours: Int) { run_until(edit world, world.now + hours * 60) }

// Runs until she has put on a piece from the sand, or let it go.
pub fn run_until_judged(edit world: World, id: PieceId) {
  while world.wardrobe.pieces[id].is_loose() { routine.step(edit world) }
}

pub fn finish_molt(edit world: World) {
  while world.is_molting() { routine.step(edit world) }
}

pub fn latest_news(world: World, count: Int) -> List<Text> {
  world.diary[world.diary.size - count..].map(entry => entry.news.sentence(world.wardrobe.pieces))
}

// An outfit of a few families, which is often near her limit.
pub fn random_outfit(edit rng: Rng) -> Wardrobe {
  var wardrobe = Wardrobe()
  for hook in Hook.all {
    if rng.chance(0.2) { continue }
    id = if rng.choice(wardrobe.worn()) is some(parent) and rng.chance(0.3) {
      wardrobe.bud(parent.id, hook, 0) else continue
    } else {
      wardrobe.add_clipping(Species.all[rng.below(Species.all.size)], 600, 0)
    }

    _ = wardrobe.fasten(id, hook)
    _ = wardrobe.resize(id, 8 + rng.below(93))
  }

  wardrobe
}

pub fn random_surroundings(edit rng: Rng) -> Surroundings {
  Surroundings {
    scenery: Scenery.all[rng.below(Scenery.all.size)],
    light: rng.below(101),
    current: rng.below(101),
    danger: rng.below(101),
    season: Season.all[rng.below(Season.all.size)],
  }
}

// It's 02:00 on day 8. She wears piece 1, Mabel II, a bud of size 100 that has come through two
// molts and has a ribbon. Mabel was left on an old shell, and Mabel III withered.
pub fn with_old_favorite() -> World {
  var wardrobe = wearing([(:lettuce, :crown, 80)])
  for hook in [Hook.left_brow, :right_brow] { _ = wardrobe.bud(0, hook, time(1, 10, 0)) }
  wardrobe.retire(2, :withered)
  for _ in 0..2 {
    wardrobe.molt()
    _ = wardrobe.fasten(1, :crown)
    wardrobe.harden()
  }

  _ = wardrobe.resize(1, 100)
  _ = wardrobe.tie_ribbon(1)
  World { seed: 1, now: time(8, 2, 0), next_molt: time(10, 9, 0), wardrobe }
}

// It's noon on that day, and she's bare in the green meadow. Mabel II is in a jar, at size 60.
pub fn with_old_favorite_in_jar() -> World {
  var world = World { ..with_old_favorite(), now: time(8, 12, 0), position: middle_of(1) }
  _ = world.wardrobe.resize(1, 60)
  world.wardrobe.retire(1, :withered)
  world
}
