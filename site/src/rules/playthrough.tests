// Whole games, which have to keep the rules, and whose diary, album and caption have to tell what
// happened.
import json
import random { Rng }
import ./album { Award }
import ./clock
import ./headline
import ./helpers { finish_molt, ids, run_until, run_until_judged, time }
import ./hooks { Hook }
import ./look { Look }
import ./news { News }
import ./piece { Fate, Piece }
import ./rosettes { Rosette }
import ./species { Percent }
import ./tank { Side, Spot, middle_of }
import ./taste
import ./world { read_save }

fn has_come_about(news: News, before: World, after: World) -> Bool {
  was = before.wardrobe.pieces
  now = after.wardrobe.pieces
  match news {
    :moved_in | :cutting_taken(_) => false
    :fastened(id, hook) => was[id].place is :sand(_) and now[id].place == :hook(hook)
    :swapped(id, loser) =>
      was[id].place is :sand(_) and now[id].is_worn() and is_given_up(now[loser], :replaced)
    :not_worth_it(id) =>
      is_given_up(now[id], :declined) and taste.score(now[id], after.around()) <= 0
    :no_room(id) => is_given_up(now[id], :declined) and taste.score(now[id], after.around()) > 0
    :budded(id) => id >= was.size
    :overgrew(id, loser) => id >= was.size and now[loser].place == :gone(:overgrown)
    :withered(id) => was[id].is_worn() and now[id].place == :gone(:withered)
    :settled(scenery) => after.tank.scenery[after.spot()] == scenery
    :molted => after.wardrobe.molts == before.wardrobe.molts + 1
    :carried_over(id) => was[id].place is :old_shell(_) and now[id].is_worn()
    :hardened(kept, left) => kept == now.count(piece => piece.is_worn())
      and left == was.count(piece => piece.place is :old_shell(_))
    :new_season(it) => after.season() == it and before.season() != it
    :drifted_in(id) => id >= was.size and now[id].place is :sand(_)
    :saved_from(id, fate) => now[id].place == :jar and match was[id].place {
      :sand(_) => fate == :declined
      :hook(_) => fate is :replaced | :withered | :overgrown
      :old_shell(_) => fate == :left_on_shell
      else => false
    }
    :hardened_and_saved(kept, left, saved) => kept == now.count(piece => piece.is_worn())
      and left == was.count(piece => piece.place is :old_shell(_) and not piece.has_ribbon)
      and saved == was.count(piece => piece.place is :old_shell(_) and piece.has_ribbon)
  }
}

fn is_given_up(piece: Piece, fate: Fate) -> Bool {
  piece.place == if piece.has_ribbon { :jar } else { :gone(fate) }
}

fn is_about(news: News, piece: Piece) -> Bool {
  if piece.place == :jar { return news is :saved_from(id, _) and id == piece.id }
  match news {
    :fastened(id, _)
      | :not_worth_it(id)
      | :no_room(id)
      | :budded(id)
      | :withered(id)
      | :drifted_in(id)
      | :carried_over(id) => id == piece.id
    :swapped(a, b) | :overgrew(a, b) => a == piece.id or b == piece.id
    :molted => piece.place is :old_shell(_)
    :hardened(_, _) | :hardened_and_saved(_, _, _) => piece.place == :gone(:left_on_shell)
    :moved_in | :settled(_) | :new_season(_) | :saved_from(_, _) | :cutting_taken(_) => false
  }
}

fn check_diary(before: World, after: World) {
  news = after.diary.filter(entry => entry.at == after.now).map(entry => entry.news)
  expect news.filter(it => not has_come_about(it, before, after)) == []
  expect news.has(:new_season(after.season())) == (after.season() != before.season())
  moved = after.wardrobe.pieces.filter(
    piece => before.wardrobe.pieces.get(piece.id)?.place != piece.place
  )
  expect moved.filter(piece => not news.any(it => is_about(it, piece))) == []
}

fn check_album(before: World, after: World) {
  won = Rosette.all.filter(
    rosette => after.activity != :picking_over
      and rosette.is_earned_by(after.look())
      and before.album.award_for(rosette) is none
  )
  expect after.album.awards
    == before.album.awards
      + won.map(rosette => Award { rosette, at: after.now, look: after.look() })
  if not before.wardrobe.is_soft or after.wardrobe.is_soft { return }

  page = after.album.molts.last() else panic("a molt has a page")
  expect page.number == after.wardrobe.molts
  expect page.after == Look {
    pieces: after.wardrobe.worn(),
    scenery: after.tank.scenery[after.spot()],
    is_soft: true,
  }

  expect ids(page.carried_over()) == ids(after.wardrobe.worn())
  unwanted = before.wardrobe.on_old_shell()
  expect ids(page.left_behind()) == ids(unwanted.filter(piece => not piece.has_ribbon))
  expect ids(page.saved_in_nursery()) == ids(unwanted.filter(piece => piece.has_ribbon))
}

// The caption names the scenery that she's in, or what she has just walked toward.
fn check_caption(was_at: Position, world: World) {
  caption = headline.of(world)
  here = world.tank.scenery[world.spot()].label.lower_ascii()
  if caption.contains("settled in") or caption.contains("spending the day") {
    expect caption.contains(here)
  }

  if caption.contains("on the prowl") { expect not clock.is_daytime(world.now) }
  if goal_named_in(caption, world) is some(goal) {
    expect (goal - world.position).abs() <= (goal - was_at).abs()
  }
}

fn goal_named_in(caption: Str, world: World) -> Position? {
  for spot, scenery in world.tank.scenery {
    if caption == "She’s heading for the {scenery.label.lower_ascii()}." { return middle_of(spot) }
  }

  for piece in world.wardrobe.pieces {
    if piece.place is :sand(position) and caption == "She has her eye on {piece.title()}." {
      return position
    }
  }

  none
}

// Every few hours the player offers a clipping, moves a ribbon or tries for a cutting, and about
// once a day rearranges the whole tank.
fn meddle(edit game: Playthrough, edit rng: Rng) {
  if rng.below(40) == 0 {
    _ = game.offer(Species.all[rng.below(Species.all.size)], rng.below(1201))
  }

  if rng.below(300) == 0 { rearrange(edit game, edit rng) }
  if rng.below(30) == 0 { use_ribbon(edit game, edit rng) }
  if rng.below(100) == 0 { try_cutting(edit game, edit rng) }
}

fn try_cutting(edit game: Playthrough, edit rng: Rng) {
  parent = rng.choice(game.world.wardrobe.worn()) else return
  id = game.take_cutting(parent.id) catch _ { return }
  expect game.world.diary.last()?.news == :cutting_taken(id)
}

fn use_ribbon(edit game: Playthrough, edit rng: Rng) {
  piece = rng.choice(game.world.wardrobe.pieces.filter(piece => piece.is_alive())) else return
  if not piece.has_ribbon {
    _ = game.tie_ribbon(piece.id)
  } else if piece.place == :jar and rng.chance(0.7) {
    _ = game.offer_again(piece.id, rng.below(1201))
  } else if piece.place == :jar {
    game.release(piece.id)
  } else {
    game.untie_ribbon(piece.id)
  }
}

fn rearrange(edit game: Playthrough, edit rng: Rng) {
  var scenery = copy game.world.tank.scenery
  rng.shuffle(edit scenery)
  game.arrange(Tank {
    scenery,
    lamp_position: rng.below(1201),
    brightness: rng.below(101),
    pump_side: if rng.chance(0.5) { :left } else { :right },
    pump_power: rng.below(101),
    has_pufferfish: rng.chance(0.3),
  })
}

test "over forty days, the diary, the album and the caption tell just what happened" {
  seed = each(1..=4)
  var game = Playthrough(World(u32(seed))), rng = random.new(seed)
  while clock.day(game.world.now) <= 41 {
    meddle(edit game, edit rng)
    check_caption(game.world.position, game.world)
    before = copy game.world
    game.step()
    check_caption(before.position, game.world)
    check_diary(before, game.world)
    check_album(before, game.world)
  }

  expect game.world.wardrobe.molts == 13
  expect game.world.wardrobe.pieces.any(piece => piece.origin.is_cutting)
}

test "from eleven, however the tank is rearranged, she keeps to her spot and the caption does too" (
  seed: u32,
  position: Position,
) {
  eleven = time(4, 11, 0)
  var game = Playthrough(World { ..World(seed), now: eleven - 180, position })
  var rng = random.new(seed)
  while game.world.now < eleven {
    meddle(edit game, edit rng)
    rearrange(edit game, edit rng)
    game.step()
  }

  spot = game.world.spot()
  while game.world.wardrobe.molts == 0 or game.world.is_molting() {
    meddle(edit game, edit rng)
    rearrange(edit game, edit rng)
    caption = headline.of(game.world)
    named = game.world.tank.scenery.filter(it => caption.contains(it.label.lower_ascii()))
    expect named.all(it => it == game.world.tank.scenery[spot]) and not caption.contains("eye on")
    game.step()
    expect game.world.spot() == spot
  }
}

test "the first game in README.md goes the same for any crab, however late in the day it begins" (
  seed: u32,
  steps_before_pausing: u8,
) {
  var world = World(seed)
  run_until(edit world, world.now + 5 * Int(steps_before_pausing))
  id = world.offer(:kelp, world.place_beside_her()) else panic("there's room")
  run_until_judged(edit world, id)
  expect headline.of(world).starts_with("She fastened Pearl the sugar kelp to her")

  routine.skip_to_molt(edit world)
  finish_molt(edit world)
  [page] = world.album.molts else panic("there's one page")
  expect clock.day(page.at) == 4 and not page.carried_over().is_empty()
  expect world.wardrobe.pieces[1].place is :gone(:withered | :overgrown)
}

test "skipping to a molt gives the same world as waiting for it" (seed: u32, species: Species) {
  var game = Playthrough(World(seed))
  _ = game.offer(species, 100)
  var waited = copy game.world
  while not waited.is_molting() { routine.step(edit waited) }
  game.skip_to_molt()
  expect game.world == waited
}

type Play =
  | offer(Species, Position)
  | handle(nth_living: u8, Handling)
  | move_lamp(Position, Percent)
  | set_pump(Side, Percent)
  | swap_scenery(Spot, Spot)
  | toggle_pufferfish
  | wait(steps: u8)
  | skip

type Handling = tie_ribbon | untie_ribbon | take_cutting | offer_again(Position) | release

fn play(edit world: World, move: Play) {
  match move {
    :offer(species, position) => _ = world.offer(species, position)
    :handle(nth, handling) => {
      living = ids(world.wardrobe.pieces.filter(piece => piece.is_alive()))
      if not living.is_empty() { handle(edit world, living[nth % living.size], handling) }
    }
    :move_lamp(position, level) =>
      (world.tank.lamp_position, world.tank.brightness) = (position, level)
    :set_pump(side, power) => (world.tank.pump_side, world.tank.pump_power) = (side, power)
    :swap_scenery(a, b) => world.tank.scenery.swap(a, b)
    :toggle_pufferfish => world.tank.has_pufferfish = not world.tank.has_pufferfish
    :wait(steps) => for _ in 0..steps { routine.step(edit world) }
    :skip => routine.skip_to_molt(edit world)
  }
}

// The player may try anything on any living piece, and is often refused.
fn handle(edit world: World, id: PieceId, handling: Handling) {
  match handling {
    :tie_ribbon => _ = world.wardrobe.tie_ribbon(id)
    :untie_ribbon => world.wardrobe.untie_ribbon(id)
    :take_cutting => _ = world.take_cutting(id) catch _ { return }
    :offer_again(position) => _ = world.offer_again(id, position)
    :release => world.wardrobe.release(id)
  }
}

test "however the game is played, it keeps its rules and can be saved" (
  seed: u32,
  moves: List<Play>,
) {
  set_time_limit(120s)
  var world = World(seed)
  for move in moves {
    before = copy world.wardrobe.pieces
    play(edit world, move)
    worn = world.wardrobe.worn()
    expect Hook.all.all(hook => worn.count(piece => piece.place == :hook(hook)) <= 1)
    expect worn.sum(piece => piece.size * piece.origin.species.density) <= world.wardrobe.limit()
    expect before.all(piece => world.wardrobe.pieces[piece.id].origin == piece.origin)
    expect world.wardrobe.is_soft == (world.activity == :picking_over)
  }

  expect read_save(json.encode(world)) == world
}
