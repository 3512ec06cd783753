// The crab's day, one small step at a time. The same world always takes the same step.
import random
import ./clock { minutes_per_hour }
import ./dressing
import ./growth
import ./habits
import ./news { News }
import ./piece { Piece, PieceId }
import ./promises
import ./sand { Drop, reach }
import ./schedule { bare_hooks, is_on_schedule }
import ./season
import ./tank { Position, Spot, middle_of, spot_count }
import ./taste
import ./wardrobe { Wardrobe, has_had_an_hour_in_a_jar }
import ./world { Activity, World, molt_after }

pub const step_minutes = 5

// These are distances along the floor.
pub const stride = 24
const step_out_of_shell = 100
const shell_slide = 85

// These are in minutes.
const sinking_time = 30
const inspecting_time = 35
const fastening_time = 20
const molting_time = 55
const stepping_out_time = 60
const keepsake_time = 35

pub fn step(edit world: World) {
  spec earlier = old world
  spec now = earlier.now + step_minutes
  claim world.now == now and world.tank == earlier.tank

  // Her pieces.
  claim world.keeps_ages_of(earlier) and world.wardrobe.has_ribbons_of(earlier.wardrobe)
  claim if earlier.is_consistent() { world.is_consistent() }
  claim if earlier.is_consistent() { promises.moves_pieces_only_as_allowed(world, earlier) }
  claim promises.grows_nothing_by_night_or_in_a_molt(world, earlier)
  claim promises.raises_pieces_in_jars(world, earlier)

  // Her molts.
  claim schedule.molts_on_time(world, earlier) and schedule.molts_in_one_spot(world, earlier)
  claim schedule.molts_in_her_favorite_spot_unless_late(world, earlier)
  claim promises.changes_strength_only_in_a_molt(world, earlier)

  // Her album.
  claim promises.gives_each_molt_a_page(world, earlier) and world.keeps_pages_of(earlier)
  claim world.has_her_rosettes() and world.keeps_rosettes_of(earlier)
  claim promises.awards_only_earned_rosettes(world, earlier)

  // She ranks pieces in her present surroundings. They grow, and get their hooks, by its daylight.
  claim promises.judges_pieces_where_they_lie(world, earlier)
  claim before taste.score(_, around) { around == promises.surroundings_at(now, earlier) }
  claim before growth.pass_hour(_, around) { around == promises.daylight_at(now, earlier) }
  claim before dressing.put_on(_, _, around) { around == promises.daylight_at(now, earlier) }

  // Nothing goes around the functions whose claims say how she chooses.
  claim never uses Wardrobe.fasten except [dressing.put_on]
  claim never uses Wardrobe.retire except [dressing.try_on, growth.grow, growth.spread]
  claim never uses Wardrobe.resize except [growth.grow, growth.trim]
  claim never uses dressing.put_on except [dressing.try_on, dressing.carry_over]
  claim before dressing.try_on(_, id, _, _) { earlier.activity == :inspecting(id) }
  claim before dressing.carry_over(_, _, _) { earlier.activity == :picking_over }

  world.now += step_minutes
  if world.now % minutes_per_hour == 0 { pass_hour(edit world) }
  if world.now >= world.busy_until { act(edit world) }

  // Each thing that she could be doing leaves her on schedule for its own reason.
  prove if is_on_schedule(old world) { is_on_schedule(world) } by { cases old world.activity }

  // The judges wait while she's picking over her old shell, since that outfit isn't finished.
  if world.activity != :picking_over { world.album.judge(world.look(), world.now) }
}

fn act(edit world: World) {
  spec around = (old world).around()
  claim world.keeps_ages_rosettes_and_pages_of(old world) and world.now == old world.now
  claim world.wardrobe.pieces.size == old world.wardrobe.pieces.size
  claim world.wardrobe.has_ribbons_of(old world.wardrobe)
  claim every i, was in old world.wardrobe.pieces { world.wardrobe.pieces[i].size == was.size }
  claim every i, was in old world.wardrobe.pieces {
    if was.place == :jar { world.wardrobe.pieces[i] == was }
  }

  claim if old world.activity == :molting { is_on_schedule(world) }
  claim if (old world).is_consistent() {
    world.is_consistent() and promises.moves_pieces_only_as_allowed(world, old world)
  }

  claim promises.judges_pieces_where_they_lie(world, old world)

  // She never puts on a piece that's more burden than help, and never lets a good one go while she
  // has room for it.
  claim every i, was in old world.wardrobe.pieces {
    piece = world.wardrobe.pieces[i]
    if was.is_loose() and piece.is_worn() { taste.score(was, around) > 0 }
  }

  claim every i, was in old world.wardrobe.pieces {
    if was.is_loose() and not world.wardrobe.pieces[i].is_in_tank() {
      taste.score(was, around) <= 0 or not old world.wardrobe.has_room_for(was)
    }
  }

  match world.activity {
    :resting | :walking => choose_what_to_do(edit world)
    :inspecting(id) => decide_on(edit world, id)
    :molting => leave_shell(edit world)
    :picking_over => pick_over_shell(edit world)
  }
}

// Runs the tank until she's about to molt.
pub fn skip_to_molt(edit world: World) {
  claim world.keeps_ages_rosettes_and_pages_of(old world) and world.is_molting()
  claim world.wardrobe.has_shell_of(old world.wardrobe)
  claim world.wardrobe.has_ribbons_of(old world.wardrobe)
  claim if (old world).is_consistent() { world.is_consistent() }
  claim if is_on_schedule(old world) { is_on_schedule(world) }
  claim if (old world).inspects_in_its_spot() { world.inspects_in_its_spot() }
  claim if (old world).has_her_rosettes() { world.has_her_rosettes() }

  while not world.is_molting() { step(edit world) }
}

// Her passengers rest at night, and while they're being moved from shell to shell. So do the jars.
fn pass_hour(edit world: World) {
  spec can_grow = clock.is_daytime(old world.now) and not (old world).is_molting()
  claim has_only_passed_time(world, old world)
  claim if (old world).is_consistent() { world.is_consistent() }
  claim every i, was in old world.wardrobe.pieces {
    piece = world.wardrobe.pieces[i]
    if can_grow and was.is_worn() {
      growth.has_had_an_hour_on_a_hook(piece, was)
    } else if can_grow and was.place == :jar {
      has_had_an_hour_in_a_jar(piece, was)
    } else {
      piece == was
    }
  }

  claim every i in old world.wardrobe.pieces.size..world.wardrobe.pieces.size {
    can_grow
      or (world.wardrobe.pieces[i].origin.parent is none
        and season.is_time_for_wild_clipping(world.now))
  }

  claim if not can_grow { bare_hooks(world.wardrobe) == bare_hooks(old world.wardrobe) }

  if clock.is_daytime(world.now) and not world.is_molting() {
    // The jars come first, so that a piece doesn't grow in the hour that it's saved.
    world.wardrobe.grow_in_jars()
    grow_outfit(edit world)
  }

  follow_calendar(edit world)
}

// Pieces may have changed or come to be, but she has done nothing, and nor has the player.
spec fn has_only_passed_time(world: World, earlier: World) -> Bool {
  identical(world, World {
    ..earlier,
    wardrobe: world.wardrobe,
    diary: world.diary,
    drops: world.drops,
  })
    and world.keeps_ages_rosettes_and_pages_of(earlier)
    and world.wardrobe.has_shell_of(earlier.wardrobe)
    and world.wardrobe.has_ribbons_of(earlier.wardrobe)
}

fn grow_outfit(edit world: World) {
  claim identical(world, World { ..old world, wardrobe: world.wardrobe, diary: world.diary })
  claim growth.has_only_grown(world.wardrobe, old world.wardrobe)
  claim growth.has_only_budded(world.wardrobe, old world.wardrobe, world.now)
  claim if (old world).is_consistent() { world.is_consistent() }

  var rng = random.stream(world.seed, world.now)
  around = world.around()
  happenings = growth.pass_hour(edit world.wardrobe, around, world.now, edit rng)
  report(edit world, happenings)
}

fn report(edit world: World, happenings: [News]) {
  claim identical(world, World { ..old world, diary: world.diary })

  for happening in happenings { world.note(happening) }
}

// A season is noted as it begins, and brings its wild clipping that morning unless the sand is
// full.
fn follow_calendar(edit world: World) {
  spec before = old world.wardrobe.pieces
  spec is_due = season.is_time_for_wild_clipping(old world.now)
  claim if is_due and old world.wardrobe.on_sand().size < 6 {
    world.wardrobe.pieces.size == before.size + 1
      and world.wardrobe.pieces[..before.size] == before
      and world.wardrobe.pieces[before.size].origin.parent is none
      and world.wardrobe.pieces[before.size].origin.species == world.season().wild_clipping
      and world.wardrobe.pieces[before.size].place == :sand(600)
  } else {
    identical(world.wardrobe, old world.wardrobe)
  }

  claim has_only_passed_time(world, old world)
  claim if (old world).is_consistent() { world.is_consistent() }

  if season.minutes_into(world.now) == 0 { world.note(:new_season(world.season())) }
  if not season.is_time_for_wild_clipping(world.now) { return }
  id = world.offer(world.season().wild_clipping, tank.width / 2) else return
  world.note(:drifted_in(id))
}

fn begin(edit world: World, activity: Activity, minutes: Int) {
  world.activity = activity
  world.busy_until = world.now + minutes
}

fn choose_what_to_do(edit world: World) {
  spec is_late = old world.now >= old world.next_molt + 2 * 60
  spec goal = middle_of(if is_late { (old world).spot() } else { favorite_spot(old world) })
  spec is_due = old world.now >= old world.next_molt
  spec is_idle = clock.is_daytime(old world.now) and old world.wardrobe.on_sand().is_empty()

  // She walks straight to her favorite spot when she's due to molt, and by day unless there's a
  // clipping to fetch. From two hours after it's due, she makes for the middle of her own spot
  // instead. She molts once she's there, and never before it's due.
  claim if is_due or is_idle {
    (goal - world.position).abs() == max(0, (goal - old world.position).abs() - stride)
  }

  claim if not (old world).is_molting() {
    world.is_molting() == (is_due and old world.position == goal)
  }

  if world.now >= world.next_molt {
    spot = if world.must_molt_here() { world.spot() } else { favorite_spot(world) }
    if walk_to(edit world, middle_of(spot)) { begin(edit world, :molting, molting_time) }
  } else if world.next_to_fetch() is some(drop) {
    fetch(edit world, drop)
  } else if clock.is_daytime(world.now) {
    settle(edit world)
  } else {
    _ = walk_to(edit world, middle_of(prowling_spot(world)))
  }
}

pub fn favorite_spot(world: World) -> Spot {
  spec worn = world.wardrobe.worn()
  spec best = habits.appeal(worn, world.tank, result, world.season())
  claim every spot: Spot {
    habits.appeal(worn, world.tank, spot, world.season()) <= best
  }

  claim result == world.spot()
    or best > habits.appeal(worn, world.tank, world.spot(), world.season())

  habits.favorite_spot(world.wardrobe.worn(), world.tank, world.spot(), world.season())
}

// The dark hides her anywhere, so she wanders somewhere new every three hours.
fn prowling_spot(world: World) -> Spot {
  var rng = random.stream(world.seed, (world.now + minutes_per_hour) / (3 * minutes_per_hour))
  rng.below(spot_count)
}

// Takes one stride, and returns whether she was there already.
fn walk_to(edit world: World, goal: Position) -> Bool {
  has_arrived = world.position == goal
  world.position += (goal - world.position).clamp(-stride, stride)
  world.activity = if has_arrived { :resting } else { :walking }
  has_arrived
}

// The diary mentions her spot only when it's a different one from last time.
fn settle(edit world: World) {
  if not walk_to(edit world, middle_of(favorite_spot(world))) { return }
  scenery = world.around().scenery
  last_time = world.diary.last_where(entry => entry.news is :settled(_))
  if last_time?.news != :settled(scenery) { world.note(:settled(scenery)) }
}

// She judges by the spot that she's in, so it isn't enough to reach a piece from next door.
fn fetch(edit world: World, drop: Drop) {
  :sand(position) = world.wardrobe.pieces[drop.id].place else return
  if (position - world.position).abs() > reach or tank.spot_at(position) != world.spot() {
    _ = walk_to(edit world, position)
  } else if world.now - drop.at < sinking_time {
    world.activity = :resting
  } else {
    begin(edit world, :inspecting(drop.id), inspecting_time)
  }
}

fn decide_on(edit world: World, id: PieceId) {
  begin(edit world, :resting, fastening_time)

  // Only a save that was edited by hand could name a piece that isn't there.
  if world.wardrobe.pieces.get(id)?.is_loose() != true { return }

  (around, daylight) = (world.around(), world.daylight())
  verdict = dressing.try_on(edit world.wardrobe, id, around, daylight)
  report(edit world, news_of(verdict, id, world.wardrobe.pieces))
}

fn news_of(verdict: dressing.Verdict, id: PieceId, pieces: [Piece]) -> List<News> {
  match verdict {
    :fastened => [:fastened(id, pieces[id].hook() else panic("it was fastened"))]
    :swapped_for(other) => news.of_giving_up(pieces[other], :replaced, :swapped(id, other))
    :not_worth_it => news.of_giving_up(pieces[id], :declined, :not_worth_it(id))
    :no_room => news.of_giving_up(pieces[id], :declined, :no_room(id))
  }
}

// She steps toward the middle of the tank, but stays in the same spot.
fn leave_shell(edit world: World) {
  direction = if world.position > tank.width / 2 { -1 } else { 1 }
  world.album.begin_molt(world.wardrobe.molts + 1, world.now, world.look())
  world.wardrobe.molt()
  world.shell_position = (world.position - direction * shell_slide).clamp(0, tank.width)
  world.position += direction * step_out_of_shell
  world.next_molt = molt_after(world.now)
  world.note(:molted)
  begin(edit world, :picking_over, stepping_out_time)
}

fn pick_over_shell(edit world: World) {
  claim if world.is_molting() { bare_hooks(world.wardrobe) < bare_hooks(old world.wardrobe) }

  (around, daylight) = (world.around(), world.daylight())
  if dressing.carry_over(edit world.wardrobe, around, daylight) is some(id) {
    proof schedule.fills_a_hook(id, world.wardrobe, old world.wardrobe)
    world.note(:carried_over(id))
    begin(edit world, :picking_over, keepsake_time)
    return
  }

  unwanted = world.wardrobe.on_old_shell()
  report(edit world, news.of_hardening(world.wardrobe.worn().size, unwanted))
  saved = unwanted.filter(piece => piece.has_ribbon).map(piece => piece.id)
  world.album.finish_molt(world.look(), saved)
  world.wardrobe.harden()
  begin(edit world, :resting, stepping_out_time)
}
