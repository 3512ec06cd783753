// The world that's being played: the passing of its time, the player's changes, and its saving.
import storage
import widgets/dialog
import widgets/toasts
import ./rules/clock
import ./rules/piece { Piece, PieceId }
import ./rules/playthrough { Playthrough }
import ./rules/species { Species }
import ./rules/tank { Position, Tank }
import ./rules/wardrobe { Refusal, smallest_to_cut }
import ./rules/world { World, read_save }

// At normal speed, a day in the tank takes just under a minute.
const steps_per_second = 5.0

pub table Speed | label: Str | factor: F64 {
  paused        | "Pause"    | 0.0
  normal        | "Play"     | 1.0
  fast          | "Fast"     | 5.0
}

pub type Overlay = album | help

const save_key = "crab"

live saved =
  storage.slot(save_key, World(0), from_text: read_save, on.outside_change: follow_other_tab())

// A save that can't be read when the page opens gives way to a new tank, and this is its text until
// then. One that turns up later is another tab's, perhaps from a newer version of the page, and is
// left alone.
var old_save: Text? = if @saved.is_unreadable { Storage.get(:local, save_key) } else { none }

// If there's no room for a copy of it, it stays until the player starts over.
var has_copy = copy_old_save()
pub live is_old_save_in_the_way = @old_save is not none and not @has_copy

// The slot says nothing when one text that it can't read takes the place of another.
live other_tabs = storage.watch(save_key, on.outside_change: read_again())

var playthrough = resume()
pub live world = @playthrough.world
pub var speed = Speed.normal

pub var overlay: Overlay? = none

// Time waits while something covers the tank. A molt is the big event, so it's never hurried.
pub live pace = if @overlay is not none or untie_ribbon.running {
  0.0
} else if @world.is_molting() {
  min(@speed.factor, 1.0)
} else {
  @speed.factor
}

// The part of a step that has passed since the last whole one.
var step_progress = 0.0

fn new_world() -> World { World(u32(Random.below(1_000_000_000))) }

fn resume() -> Playthrough { Playthrough(@saved.found else new_world()) }

// If another tab has saved since this one last heard, reading again follows that tab first.
fn save() {
  read_again()
  if @is_old_save_in_the_way { @has_copy = copy_old_save() }
  if not @saved.is_unreadable or (@old_save is not none and @has_copy) { @saved.set(@world) }
}

fn read_again() {
  @saved.read_again()
  if @old_save is some(text) and Storage.get(:local, save_key) != text { @old_save = none }
}

// The slot makes this same copy as it saves, but doesn't say whether that's why a save failed.
fn copy_old_save() -> Bool {
  text = @old_save else return false
  Storage.set(:local, "{save_key}.unread", text)
}

fn discard_old_save() { _ = Storage.set(:local, save_key, none) }

// A tab that's frozen, or in the back/forward cache, hears nothing of the others.
task catch_up_on_waking {
  loop {
    await Window.wait_for(["visibilitychange"])
    read_again()
  }
}

// Two running tabs would overwrite each other's saves, so the one that hears of the other stops.
fn follow_other_tab() {
  @playthrough = Playthrough(@saved.found else return)
  if @speed == :paused { return }
  @speed = :paused
  toasts.show("The tank is open in another tab, so it’s paused here.")
}

task report_unreadable_save {
  restart on @saved.is_unreadable, @old_save is none

  if not @saved.is_unreadable {
    @old_save = none
  } else if @old_save is not none {
    if @has_copy {
      show_error("Your saved tank couldn’t be read, so this is a new one.")
    }
  } else {
    @speed = :paused
    show_error(
      "Another tab’s save can’t be read here, so this one has stopped saving. Reload this page."
    )
  }
}

fn show_error(text: Str) { toasts.show(text, kind: :error, duration: 0s) }

// Announces the rosettes that are won while some time passes.
fn celebrating(pass: fn()) {
  won_before = @world.album.awards.size
  pass()
  for award in @world.album.awards[won_before..] {
    toasts.show("She won the “{award.rosette.label}” rosette!", kind: :success)
  }
}

// The world is saved on each of its hours, and whenever the diary has something new.
pub fn pass_time(seconds: F64) {
  @step_progress += seconds * steps_per_second * @pace
  while @step_progress >= 1.0 {
    @step_progress -= 1.0
    celebrating(() => @playthrough.step())
    if @world.now % clock.minutes_per_hour == 0 or @world.diary.last()?.at == @world.now { save() }
  }
}

pub fn set_speed(chosen: Speed) {
  @speed = chosen
  save()
}

pub fn open_overlay(chosen: Overlay) { @overlay = chosen }

pub fn close_overlay() { @overlay = none }

pub fn skip_to_molt() {
  celebrating(() => @playthrough.skip_to_molt())
  if @speed == :paused { @speed = :normal }
  save()
}

// Drops a clipping at a place along the tank, or else beside her.
pub fn offer(species: Species, position: Position? = none) {
  if @playthrough.offer(species, position else @world.place_beside_her()) is none {
    say_sand_is_full()
  }

  save()
}

// Does the same with a piece from its jar.
pub fn offer_again(id: PieceId, position: Position? = none) {
  is_dropped = @playthrough.offer_again(id, position else @world.place_beside_her())
  if not is_dropped and @world.is_sand_full() { say_sand_is_full() }
  save()
}

fn say_sand_is_full() {
  toasts.show("The sand is full. Let her look at those first.", kind: :warning)
}

pub fn tie_ribbon(id: PieceId) {
  if not @playthrough.tie_ribbon(id) { toasts.show(no_ribbon_text(), kind: :warning) }
  save()
}

fn no_ribbon_text() -> Text {
  wearers = @world.wardrobe.ribboned().map(piece => piece.origin.name).join(", ")
  "All four ribbons are in use ({wearers}). Untie one first."
}

// Untying a piece that's in a jar releases it, so that needs a yes.
pub action untie_ribbon(id: PieceId) {
  skip if running

  (seed, piece) = (@world.seed, copy @world.wardrobe.pieces[id])
  if piece.place != :jar {
    @playthrough.untie_ribbon(id)
    return save()
  }

  is_sure = await dialog.confirm(
    "Release {piece.title()}?",
    detail: "Without its ribbon it leaves the nursery, and is gone for good.",
    accept: "Yes, release it",
    decline: "Keep it",
    is_destructive: true,
  )

  // Another tab may have started over meanwhile, and the yes was for this piece alone.
  if is_sure and @world.seed == seed and @world.wardrobe.pieces.get(id)?.origin == piece.origin {
    @playthrough.release(id)
    save()
  }
}

pub fn take_cutting(parent_id: PieceId) {
  _ = @playthrough.take_cutting(parent_id) catch reason {
    return toasts.show(refusal_text(reason, @world.wardrobe.pieces[parent_id]), kind: :warning)
  }

  save()
}

fn refusal_text(reason: Refusal, parent: Piece) -> Text {
  name = parent.origin.name
  match reason {
    :molting => "She’s molting. Wait until her new shell has set to take a cutting."
    :not_worn => "She isn’t wearing {name}, so there’s no cutting to take."
    :too_small =>
      "{name} is too small, at size {parent.size}. A cutting needs size {smallest_to_cut} or more."
    :no_jar => "No jar is empty. A cutting needs a jar and a ribbon of its own."
    :no_ribbon => "A cutting needs a ribbon. {no_ribbon_text()}"
  }
}

pub fn arrange(tank: Tank) {
  @playthrough.arrange(tank)
  save()
}

pub fn start_over() {
  @playthrough = Playthrough(new_world())
  set_speed(:normal)
  if not @is_old_save_in_the_way { return }
  discard_old_save()
  save()
}
