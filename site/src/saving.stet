// Keeps the game in the browser's storage, without writing over a save that isn't this tab's to
// replace, and tells the player what it finds there.
import storage
import widgets/toasts
import ./game
import ./rules/world { World, read_save }
import ./timekeeping

const key = "crab"

live slot = storage.slot(key, World(0), from_text: read_save, on.outside_change: follow_other_tab())

// Whose save the browser has. An "old" one is the text that couldn't be read when the page opened.
type Owner =
  // There's no save, or there's one that this tab has read.
  | this_tab
  // A copy of it is safe, so the new tank is saved in its place.
  | old_and_copied(Text)
  // There's no room for a copy, so it stays until there is, or the player starts over.
  | old_and_in_the_way(Text)
  // It turned up later and can't be read, perhaps from a newer version of the page. It's left
  // alone.
  | other_tab

var owner = owner_on_opening()

pub live is_old_save_in_the_way = @owner is :old_and_in_the_way(_)

// The world that was last saved, if there's one that can be read.
pub live found = @slot.found

fn owner_on_opening() -> Owner {
  if not @slot.is_unreadable { return :this_tab }
  copy_old_save(Storage.get(:local, key) else return :other_tab)
}

// The slot makes this same copy as it saves, but doesn't say whether that's why a save failed.
fn copy_old_save(text: Str) -> Owner {
  if Storage.set(:local, "{key}.unread", text) {
    :old_and_copied(text)
  } else {
    :old_and_in_the_way(text)
  }
}

// An old save stays old for just as long as its text is still there.
fn owner_now() -> Owner {
  if not @slot.is_unreadable { return :this_tab }
  match @owner {
    :old_and_copied(text) | :old_and_in_the_way(text) if Storage.get(:local, key) == text => @owner
    else => :other_tab
  }
}

// If another tab has saved since this one last heard, this follows that tab.
fn catch_up() {
  @slot.read_again()
  @owner = owner_now()
}

// There may be room by now for the copy that didn't fit.
fn prepare_to_write() {
  catch_up()
  if @owner is :old_and_in_the_way(text) { @owner = copy_old_save(text) }
}

pub fn save() {
  prepare_to_write()
  if @owner is :old_and_in_the_way(_) | :other_tab { return }
  @slot.set(game.world)
  @owner = owner_now()
}

// Discards an old save that's in the way, if it's still there and still can't be copied.
pub fn give_up_old_save() {
  if not @is_old_save_in_the_way { return }
  prepare_to_write()
  if @is_old_save_in_the_way { discard_old_save() }
}

fn discard_old_save() { _ = Storage.set(:local, key, none) }

// The slot says nothing when one text that it can't read takes the place of another.
live other_tabs = storage.watch(key, on.outside_change: catch_up())

// A tab that's frozen, or in the back/forward cache, hears nothing of the others.
task catch_up_on_waking {
  loop {
    await Window.wait_for(["visibilitychange"])
    catch_up()
  }
}

// Two running tabs would overwrite each other's saves, so the one that hears of the other stops.
fn follow_other_tab() {
  if @slot.found is none { return }
  game.follow_save()
  if timekeeping.speed == :paused { return }
  timekeeping.set_speed(:paused)
  toasts.show("The tank is open in another tab, so it’s paused here.")
}

// Each save that can't be read has its notice.

const new_tank_notice = "Your saved tank couldn’t be read, so this is a new one."

// This runs just once, as the page opens.
task report_copied_save {
  if @owner is :old_and_copied(_) { toasts.show(new_tank_notice, kind: :error, duration: 0s) }
}

// The notice goes as soon as the tank can be saved, and comes back if the player says no.
task offer_to_discard_save {
  run while @is_old_save_in_the_way

  text = "{new_tank_notice} There’s no room to keep a copy of the old save. "
    + "Starting over will discard it, and let the tank be saved."
  while await toasts.show_with_button(text, "Discard it", kind: :error, duration: 0s) {
    await game.ask_to_start_over()
  }
}

task stop_for_other_tab {
  run while @owner == :other_tab

  timekeeping.set_speed(:paused)
  toasts.show(
    "Another tab’s save can’t be read here, so this one has stopped saving. Reload this page.",
    kind: :error,
    duration: 0s,
  )
}
