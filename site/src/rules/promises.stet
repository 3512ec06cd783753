// What `routine.step` promises, by name. Each compares the world after a step with the `earlier`
// one. They have their own figures, so that a slip in the code's is noticed. schedule.stet has the
// promises about when and where she molts.
import ./clock
import ./piece { Piece }
import ./season { Season }
import ./tank { Surroundings }
import ./wardrobe { has_had_an_hour_in_a_jar }
import ./world { World }

// A piece never moves from hook to hook, and it counts another molt just when it's carried over. A
// ribbon sends it to a jar wherever it would have gone.
pub spec fn moves_pieces_only_as_allowed(world: World, earlier: World) -> Bool {
  every i, was in earlier.wardrobe.pieces { can_become(was, world.wardrobe.pieces[i]) }
}

spec fn can_become(was: Piece, piece: Piece) -> Bool {
  is_carried_over = was.place is :old_shell(_) and piece.place is :hook(_)
  piece.molts_survived == was.molts_survived + (if is_carried_over { 1 } else { 0 })
    and (piece.place == was.place or match was.place {
      :sand(_) => piece.place is :hook(_) | :jar | :gone(:declined)
      :hook(hook) => piece.place == :old_shell(hook)
        or piece.place is :jar | :gone(:replaced | :withered | :overgrown)
      :old_shell(_) => piece.place is :hook(_) | :jar | :gone(:left_on_shell)
      :jar | :gone(_) => false
    })
}

// At night and through a molt, no piece changes size, and none is born but a wild clipping.
pub spec fn grows_nothing_by_night_or_in_a_molt(world: World, earlier: World) -> Bool {
  if earlier.is_molting() or not clock.is_daytime(world.now) {
    every i, piece in world.wardrobe.pieces {
      if i < earlier.wardrobe.pieces.size {
        piece.size == earlier.wardrobe.pieces[i].size
      } else {
        piece.origin.parent is none and season.is_time_for_wild_clipping(world.now)
      }
    }
  }
}

// A piece stays in its jar, and grows there at each hour when her passengers do.
pub spec fn raises_pieces_in_jars(world: World, earlier: World) -> Bool {
  can_grow = world.now % 60 == 0 and clock.is_daytime(world.now) and not earlier.is_molting()
  every i, was in earlier.wardrobe.pieces {
    piece = world.wardrobe.pieces[i]
    if was.place == :jar {
      if can_grow { has_had_an_hour_in_a_jar(piece, was) } else { piece == was }
    }
  }
}

// What she can carry changes only as she leaves her shell, and as the new one sets.
pub spec fn changes_strength_only_in_a_molt(world: World, earlier: World) -> Bool {
  world.wardrobe.has_shell_of(earlier.wardrobe) or match earlier.activity {
    :molting => world.wardrobe.is_soft and world.wardrobe.molts == earlier.wardrobe.molts + 1
    :picking_over => not world.wardrobe.is_soft and world.wardrobe.molts == earlier.wardrobe.molts
    else => false
  }
}

pub spec fn gives_each_molt_a_page(world: World, earlier: World) -> Bool {
  if world.wardrobe.molts != earlier.wardrobe.molts {
    world.album.molts.last()?.number == world.wardrobe.molts
  }
}

// Each new rosette is for the outfit that she has now, and none is won while she's picking over her
// old shell.
pub spec fn awards_only_earned_rosettes(world: World, earlier: World) -> Bool {
  if world.activity == :picking_over {
    world.album.awards == earlier.album.awards
  } else {
    world.album.has_judged(world.look(), world.now, earlier.album)
  }
}

// No piece leaves the sand, to be worn or turned down, unless she's in the spot where it lies.
pub spec fn judges_pieces_where_they_lie(world: World, earlier: World) -> Bool {
  if earlier.inspects_in_its_spot() {
    world.inspects_in_its_spot() and every i, was in earlier.wardrobe.pieces {
      if was.place is :sand(position) and world.wardrobe.pieces[i].place != was.place {
        tank.spot_at(position) == tank.spot_at(earlier.position)
      }
    }
  }
}

// These two give her present surroundings. They leave World's own methods alone, so that a slip in
// one of those is noticed.
pub spec fn daylight_at(now: Int, world: World) -> Surroundings {
  world.tank.by_day(tank.spot_at(world.position), Season.all[now / (6 * 24 * 60) % 4])
}

pub spec fn surroundings_at(now: Int, world: World) -> Surroundings {
  is_lamp_on = 5 * 60 <= now % (24 * 60) < 23 * 60
  day = daylight_at(now, world)
  if is_lamp_on or day.light < 5 { day } else { Surroundings { ..day, light: 5 } }
}
