// The world that's being played, and each move that changes it. Every move is saved at once.
import widgets/dialog
import widgets/toasts
import ./overlay
import ./rules/clock
import ./rules/piece { Piece, PieceId }
import ./rules/playthrough { Playthrough }
import ./rules/species { Species }
import ./rules/tank { Position, Tank }
import ./rules/wardrobe { Refusal, smallest_to_cut }
import ./rules/world { World }
import ./saving { save }
import ./timekeeping { Speed }

var playthrough = resume()
pub live world = @playthrough.world

fn new_world() -> World { World(u32(Random.below(1_000_000_000))) }

fn resume() -> Playthrough { Playthrough(saving.found else new_world()) }

// Takes up the game that another tab has saved.
pub fn follow_save() { @playthrough = Playthrough(saving.found else return) }

// Announces the rosettes that are won while some time passes.
fn celebrating(pass: fn()) {
  won_before = @world.album.awards.size
  pass()
  for award in @world.album.awards[won_before..] {
    toasts.show("She won the “{award.rosette.label}” rosette!", kind: :success)
  }
}

// The world is saved on each of its hours, and whenever the diary has something new.
pub fn step() {
  celebrating(() => @playthrough.step())
  if @world.now % clock.minutes_per_hour == 0 or @world.diary.last()?.at == @world.now { save() }
}

pub fn choose_speed(speed: Speed) {
  timekeeping.set_speed(speed)
  save()
}

pub fn skip_to_molt() {
  celebrating(() => @playthrough.skip_to_molt())
  if timekeeping.speed == :paused { timekeeping.set_speed(:normal) }
  save()
}

// Drops a clipping at a place along the tank, or else beside her.
pub fn offer(species: Species, position: Position? = none) {
  if @playthrough.offer(species, position else @world.place_beside_her()) is none {
    say_sand_is_full()
  }

  save()
}

// Does the same with a piece from its jar.
pub fn offer_again(id: PieceId, position: Position? = none) {
  is_dropped = @playthrough.offer_again(id, position else @world.place_beside_her())
  if not is_dropped and @world.is_sand_full() { say_sand_is_full() }
  save()
}

fn say_sand_is_full() {
  toasts.show("The sand is full. Let her look at those first.", kind: :warning)
}

pub fn tie_ribbon(id: PieceId) {
  if not @playthrough.tie_ribbon(id) { toasts.show(no_ribbon_text(), kind: :warning) }
  save()
}

fn no_ribbon_text() -> Text {
  wearers = @world.wardrobe.ribboned().map(piece => piece.origin.name).join(", ")
  "All four ribbons are in use ({wearers}). Untie one first."
}

// Untying a piece that's in a jar releases it, so that needs a yes.
pub action untie_ribbon(id: PieceId) {
  skip if running

  (seed, piece) = (@world.seed, copy @world.wardrobe.pieces[id])
  if piece.place != :jar {
    @playthrough.untie_ribbon(id)
    return save()
  }

  is_sure = await dialog.confirm(
    "Release {piece.title()}?",
    detail: "Without its ribbon it leaves the nursery, and is gone for good.",
    accept: "Yes, release it",
    decline: "Keep it",
    is_destructive: true,
  )

  // Another tab may have started over meanwhile, and the yes was for this piece alone.
  if is_sure and @world.seed == seed and @world.wardrobe.pieces.get(id)?.origin == piece.origin {
    @playthrough.release(id)
    save()
  }
}

pub fn take_cutting(parent_id: PieceId) {
  _ = @playthrough.take_cutting(parent_id) catch reason {
    return toasts.show(refusal_text(reason, @world.wardrobe.pieces[parent_id]), kind: :warning)
  }

  save()
}

fn refusal_text(reason: Refusal, parent: Piece) -> Text {
  name = parent.origin.name
  match reason {
    :molting => "She’s molting. Wait until her new shell has set to take a cutting."
    :not_worn => "She isn’t wearing {name}, so there’s no cutting to take."
    :too_small =>
      "{name} is too small, at size {parent.size}. A cutting needs size {smallest_to_cut} or more."
    :no_jar => "No jar is empty. A cutting needs a jar and a ribbon of its own."
    :no_ribbon => "A cutting needs a ribbon. {no_ribbon_text()}"
  }
}

pub fn arrange(tank: Tank) {
  @playthrough.arrange(tank)
  save()
}

pub fn ask_to_start_over() {
  is_sure = await dialog.confirm(
    "Start over with a new crab?",
    detail: "This crab, her outfit, her nursery and her album will be gone for good."
      + if saving.is_old_save_in_the_way { " So will the save that couldn’t be read." } else { "" },
    accept: "Yes, start over",
    decline: "Keep her",
    is_destructive: true,
  )

  if not is_sure { return }
  start_over()
  overlay.close()
}

fn start_over() {
  @playthrough = Playthrough(new_world())
  timekeeping.set_speed(:normal)
  saving.give_up_old_save()
  save()
}
