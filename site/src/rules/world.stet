// Everything that's saved, and what the player can do to it. routine.stet has what the crab does.
import json { Json }
import ./album { Album }
import ./clock { Minute, minutes_per_day, minutes_per_hour }
import ./hooks { Hook }
import ./look { Look }
import ./news { News }
import ./piece { Growth, Piece, PieceId }
import ./rosettes { Rosette }
import ./sand { Drop, clear_of_walls }
import ./season { Season }
import ./species { Species }
import ./tank { Position, Spot, Surroundings, Tank }
import ./wardrobe { Refusal, Wardrobe }

pub const most_on_sand = 6
const diary_length = 60
const days_between_molts = 3
const molting_hour = 9
const hours_to_reach_favorite = 2

pub type Activity = resting | walking | inspecting(PieceId) | molting | picking_over

pub data Entry { at: Minute, news: News }

pub data World {
  seed: u32,
  now: Minute = 8 * minutes_per_hour,
  tank: Tank = Tank {},
  wardrobe: Wardrobe = Wardrobe(),
  position: Position = tank.middle_of(2),
  activity: Activity = :resting,
  // She doesn't begin anything else until this time.
  busy_until: Minute = 0,
  next_molt: Minute = molt_after(0),
  // Where she left her last shell. The picture takes only the side of her that it's on.
  shell_position: Position = 0,
  // The newest entry is last.
  diary: List<Entry> = [],
  album: Album = Album {},
  // The queue of pieces to fetch, which sand.stet keeps.
  drops: List<Drop> = [],
}

pub Activity is Json
pub Entry is Json
pub World is Json

// A piece's age is the time since its birthday. So every age stays true if the clock only goes
// forward, no birthday or ancestry changes, and a new piece's birthday is when it appeared.
pub spec fn World.keeps_ages_of(self, earlier: World) -> Bool {
  @now >= earlier.now
    and @wardrobe.keeps_record_of(earlier.wardrobe)
    and every i in earlier.wardrobe.pieces.size..@wardrobe.pieces.size {
      earlier.now <= @wardrobe.pieces[i].origin.born <= @now
    }
}

// She still has every rosette that she had won.
pub spec fn World.keeps_rosettes_of(self, earlier: World) -> Bool {
  @album.awards.size >= earlier.album.awards.size
    and @album.awards[..earlier.album.awards.size] == earlier.album.awards
}

// The album has dropped none of her first 30 molts or her latest 30.
pub spec fn World.keeps_pages_of(self, earlier: World) -> Bool {
  @wardrobe.molts >= earlier.wardrobe.molts and every page in earlier.album.molts {
    if page.number <= 30 or page.number > @wardrobe.molts - 30 { @album.has_page(page) }
  }
}

pub spec fn World.keeps_ages_rosettes_and_pages_of(self, earlier: World) -> Bool {
  @keeps_ages_of(earlier) and @keeps_rosettes_of(earlier) and @keeps_pages_of(earlier)
}

// No piece has a negative age, and she's soft and has an old shell only while she picks it over. A
// new world is like this, and every step and offer keeps it so.
pub fn World.is_consistent(self) -> Bool {
  @wardrobe.is_soft == (@activity == :picking_over)
    and @wardrobe.pieces.all(
      piece => piece.origin.born <= @now and (@wardrobe.is_soft or piece.place is not :old_shell(_))
    )
}

// Any piece that she's inspecting lies in the spot where she stands. A crab from an older save may
// not be like this until she has finished with that piece.
pub spec fn World.inspects_in_its_spot(self) -> Bool {
  if @activity is :inspecting(id) {
    @wardrobe.pieces.get(id)?.place is some(:sand(position))
      and tank.spot_at(position) == tank.spot_at(@position)
  }
}

// She has every rosette that her outfit earns, unless she's still picking it off her old shell.
pub spec fn World.has_her_rosettes(self) -> Bool {
  @activity == :picking_over or every rosette: Rosette {
    if rosette.is_earned_by(@look()) { @album.has_won(rosette) }
  }
}

// Gives none for text that isn't a world, or is one that no game could have come to.
pub fn read_save(text: Str) -> World? {
  claim if result is some(world) { world.is_consistent() }

  world = try json.try_decode<World>(text)
  if world.is_consistent() { world } else { none }
}

// She arrives with two passengers from her home reef.
pub fn World.new(seed: u32) -> World {
  claim result.is_consistent() and result.inspects_in_its_spot() and result.has_her_rosettes()

  var world = World { seed }
  world.arrive_with(:lettuce, :left_shoulder, 55)
  world.arrive_with(:fire, :right_brow, 45)
  world.note(:moved_in)
  world
}

fn World.arrive_with(edit self, species: Species, hook: Hook, size: Growth) {
  id = @wardrobe.add_clipping(species, @position, @now)
  _ = @wardrobe.fasten(id, hook)
  _ = @wardrobe.resize(id, size)
}

// She molts in the morning, every third day.
pub fn molt_after(now: Minute) -> Minute {
  (now / minutes_per_day + days_between_molts) * minutes_per_day + molting_hour * minutes_per_hour
}

// From 11:00 on her molting day, she gives up on reaching her favorite spot.
pub fn World.must_molt_here(self) -> Bool {
  @now >= @next_molt + hours_to_reach_favorite * minutes_per_hour
}

pub fn World.spot(self) -> Spot { tank.spot_at(@position) }

pub fn World.season(self) -> Season { season.at(@now) }

// Her present surroundings.
pub fn World.around(self) -> Surroundings {
  if clock.is_daytime(@now) { @daylight() } else { @tank.by_night(@spot(), @season()) }
}

pub fn World.daylight(self) -> Surroundings { @tank.by_day(@spot(), @season()) }

pub fn World.is_molting(self) -> Bool { @activity is :molting | :picking_over }

pub fn World.look(self) -> Look {
  claim result.pieces == @wardrobe.worn()

  Look { pieces: @wardrobe.worn(), scenery: @daylight().scenery, is_soft: @wardrobe.is_soft }
}

pub fn World.note(edit self, news: News) {
  @diary.push(Entry { at: @now, news })
  if @diary.size > diary_length { _ = @diary.remove(0) }
}

// Drops a clipping into the tank, unless too many are lying there already.
pub fn World.offer(edit self, species: Species, position: Position) -> PieceId? {
  claim @keeps_ages_rosettes_and_pages_of(old self)
    and identical(self, World { ..old self, wardrobe: @wardrobe, drops: @drops })
  claim @wardrobe.has_shell_of(old @wardrobe) and @wardrobe.has_ribbons_of(old @wardrobe)
  claim if (old self).is_consistent() { @is_consistent() }
  claim (result is none) == (old @wardrobe.on_sand().size >= most_on_sand)
  claim if result is some(id) {
    @wardrobe.pieces.size == id + 1
      and @wardrobe.pieces[..id] == old @wardrobe.pieces
      and @wardrobe.pieces[id].origin.species == species
      and @wardrobe.pieces[id].origin.parent is none
      and @wardrobe.pieces[id].place == :sand(position.clamp(70, 1130))
  } else {
    identical(self, old self)
  }

  if @is_sand_full() { return none }
  id = @wardrobe.add_clipping(species, clear_of_walls(position), @now)
  sand.join_queue(edit @drops, Drop { id, at: @now }, @wardrobe.on_sand())
  id
}

// Drops a piece from its jar into the tank. It stays in its jar if the sand is full.
pub fn World.offer_again(edit self, id: PieceId, position: Position) -> Bool {
  claim identical(self, World { ..old self, wardrobe: @wardrobe, drops: @drops })
  claim result == (old @wardrobe.pieces.get(id)?.place == :jar and old @wardrobe.on_sand().size < 6)
  claim if result {
    @wardrobe.pieces[id]
        == Piece { ..old @wardrobe.pieces[id], place: :sand(position.clamp(70, 1130)) }
      and @wardrobe.differs_only_in(id, old @wardrobe)
  } else {
    identical(self, old self)
  }

  if @wardrobe.pieces.get(id)?.place != :jar or @is_sand_full() { return false }
  @wardrobe.take_from_jar(id, clear_of_walls(position))
  sand.join_queue(edit @drops, Drop { id, at: @now }, @wardrobe.on_sand())
  true
}

// Takes a cutting from a worn piece, or fails with the reason that it can't.
pub fn World.take_cutting(edit self, parent_id: PieceId) -> PieceId {
  require parent_id < @wardrobe.pieces.size

  if @is_molting() { fail Refusal.molting }
  id = @wardrobe.take_cutting(parent_id, @now)
  @note(:cutting_taken(id))
  id
}

pub fn World.is_sand_full(self) -> Bool { @wardrobe.on_sand().size >= most_on_sand }

pub fn World.next_to_fetch(self) -> Drop? { sand.first_in_queue(@drops, @wardrobe.on_sand()) }

// Where a piece lands if it wasn't aimed. Each new piece moves the turn on.
pub fn World.place_beside_her(self) -> Position {
  claim tank.spot_at(clear_of_walls(result)) == tank.spot_at(@position)

  sand.place_beside(@position, @wardrobe.on_sand(), @wardrobe.pieces.size)
}
