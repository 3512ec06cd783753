import ./helpers { finish_molt, ids, run_hours, run_until, time, wearing }
import ./routine
import ./species { Species }
import ./tank { Tank }
import ./world { World }

test "a molt's page shows what she carried over and what she left" {
  var world = World { seed: 1, next_molt: 8 * 60 }
  world.wardrobe =
    wearing([(:fire, :crown, 100), (:dulse, :left_hip, 100), (:fire, :right_hip, 90)])
  routine.skip_to_molt(edit world)
  finish_molt(edit world)
  [page] = world.album.molts else panic("there's one page")
  expect page.number == 1 and ids(page.before.pieces) == [0, 1, 2]
  expect ids(page.carried_over()) == [0, 1] and ids(page.left_behind()) == [2]
}

// The molts that a line names, read back from its words.
fn named_in(line: Str) -> List<Int> {
  match line.words().filter_map(word => word.to_int()) {
    [only] => [only]
    [first, last] => List.filled_by(last - first + 1, i => first + i)
    else => panic("a line names one molt or a run of them")
  }
}

test "the album keeps her first thirty molts and her latest thirty, and names every other" {
  // An older save may have lost some from the start already.
  lost = each(0, 1, 5, 29, 30, 31, 50)
  var album = Album {}
  for latest in lost + 1..=100 {
    album.begin_molt(latest, 0, Look { pieces: [], scenery: :sand })
    every_molt = List.filled_by(latest, i => i + 1)
    expect album.molts.map(page => page.number)
      == every_molt.filter(number => number > lost and not (30 < number <= latest - 30))

    var listed = List<Int>()
    for page in album.molts {
      if album.missing_before(page) is some(line) { listed += named_in(line) }
      listed.push(page.number)
    }

    expect listed == every_molt
  }
}

test "a rosette is won once, by the first look that earns it" {
  var wardrobe = wearing([(:dulse, :crown, 100), (:fire, :left_hip, 100), (:dulse, :right_hip, 99)])
  var album = Album {}
  album.judge(Look { pieces: wardrobe.worn(), scenery: :reef }, 10)
  expect album.awards.is_empty()

  _ = wardrobe.resize(2, 100)
  for now in [20, 30] {
    album.judge(Look { pieces: wardrobe.worn(), scenery: :reef }, now)
  }

  expect album.awards.map(award => (award.rosette, Int(award.at))) == [(:seeing_red, 20)]
}

test "an outfit that earns a rosette just as a molt begins wins it then" {
  (seed, rosette, day) =
    each((152, Rosette.fully_booked, 7), (97, Rosette.evergreen, 4), (31, Rosette.dynasty, 7))
  var world = World(u32(seed))
  run_until(edit world, time(day, 9, 0))
  expect world.activity == :molting
  expect world.album.award_for(rosette) == Award { rosette, at: world.now, look: world.look() }
}

test "a rosette that she earns while picking over her old shell is won as her new shell sets" {
  var world = World(152)
  run_until(edit world, time(10, 13, 45))
  expect Rosette.heirloom.is_earned_by(world.look()) and world.album.award_for(:heirloom) is none
  routine.step(edit world)
  expect not world.is_molting() and world.album.award_for(:heirloom)?.at == time(10, 13, 50)
}

// The rosettes won in a year by a player who offers these clippings every morning.
fn won_with(tank: Tank, clippings: [Species]) -> List<Rosette> {
  var world = World { ..World(7), tank }
  for _ in 0..24 {
    for species in clippings { _ = world.offer(species, world.place_beside_her()) }
    run_hours(edit world, 24)
  }

  world.album.awards.map(award => award.rosette)
}

test "every rosette can be won" {
  won = won_with(Tank {}, [])
    + won_with(Tank {}, [:kelp, :kelp, :kelp, :kelp, :tube])
    + won_with(Tank {}, [:dulse, :dulse, :dulse, :dulse])
    + won_with(Tank { has_pufferfish: true }, [:lemon, :fire, :breadcrumb])
    + won_with(Tank { lamp_position: 1040, brightness: 100 }, [:wrack, :wrack, :wrack, :wrack])
  expect Rosette.all.filter(rosette => not won.has(rosette)) == []
}
