// Every piece that there has ever been, and where each one is now. Other files can't write these
// fields, so only the methods here have to keep the rules that are claimed below.
import json { Json }
import ./clock { Minute }
import ./hooks { Hook }
import ./names
import ./piece {
  Fate, Growth, Origin, Piece, PieceId, bud_size, clipping_size, cutting_size, weight_of,
}
import ./species { Species }
import ./tank { Position }

pub const ribbon_count = 4

// There's a jar for each ribbon, so a piece that its ribbon saves always has one to go to.
pub const jar_count = ribbon_count

// A piece grows no larger than this in a jar.
pub const jar_size = 60

pub const smallest_to_cut = 45

// Why a cutting can't be taken.
pub type Refusal = molting | not_worn | too_small | no_jar | no_ribbon

pub type Wardrobe {
  pub readonly pieces: List<Piece> = [],
  pub readonly molts: Int = 0,
  pub readonly is_soft: Bool = false,
}
  // Each hook holds at most one piece.
  // allow(slow-guard): The inner loop runs only for worn pieces, and there are just nine hooks.
  claim every i, a in @pieces {
    if a.is_worn() {
      every j, b in @pieces { i == j or a.place != b.place }
    }
  }
  // She never wears more weight than she can carry.
  claim @pieces.sum(piece => piece.worn_weight()) <= strength(@molts, @is_soft)
  // A piece's id is its position, and its ancestry leads back to one clipping of its own species.
  claim every i, piece in @pieces { piece.id == i and has_true_ancestry(piece, @pieces) }
  // A piece with a ribbon is never lost, and only such a piece is in a jar. There are at most four.
  claim every piece in @pieces {
    if piece.has_ribbon { piece.place is not :gone(_) } else { piece.place != :jar }
  }
  claim @pieces.count(piece => piece.has_ribbon) <= 4
  claim every method except [tie_ribbon, untie_ribbon, release, take_cutting] {
    @has_ribbons_of(old self)
  }
  claim @molts >= 0
  claim every method { @keeps_record_of(old self) }
  // Only a molt and its hardening change what she can carry.
  claim every method except [molt, harden] { @has_shell_of(old self) }

pub Wardrobe is Json

// No piece is ever forgotten, and nothing changes its name, birthday or ancestry. One that's gone
// stays just as it was.
pub spec fn Wardrobe.keeps_record_of(self, earlier: Wardrobe) -> Bool {
  @pieces.size >= earlier.pieces.size and every i, piece in earlier.pieces {
    @pieces[i].origin == piece.origin and if piece.place is :gone(_) { @pieces[i] == piece }
  }
}

pub spec fn Wardrobe.has_shell_of(self, earlier: Wardrobe) -> Bool {
  @molts == earlier.molts and @is_soft == earlier.is_soft
}

// No ribbon has been tied or untied, and no new piece has one.
pub spec fn Wardrobe.has_ribbons_of(self, earlier: Wardrobe) -> Bool {
  every i, piece in @pieces {
    piece.has_ribbon == (i < earlier.pieces.size and earlier.pieces[i].has_ribbon)
  }
}

pub spec fn Wardrobe.keeps_ribboned_pieces_of(self, earlier: Wardrobe) -> Bool {
  every i, was in earlier.pieces {
    if was.has_ribbon { @pieces[i].place is not :gone(_) }
  }
}

// No piece has been added, and every other one is as it was.
pub spec fn Wardrobe.differs_only_in(self, id: PieceId, earlier: Wardrobe) -> Bool {
  @pieces.size == earlier.pieces.size
    and every other, piece in earlier.pieces { other == id or @pieces[other] == piece }
}

fn has_true_ancestry(piece: Piece, pieces: [Piece]) -> Bool {
  origin = piece.origin
  parent_id = origin.parent else return origin.founder == piece.id and origin.generation == 1
  parent = pieces.get(parent_id) else return false
  parent_id < piece.id
    and origin.founder <= parent_id
    and origin.species == parent.origin.species
    and origin.founder == parent.origin.founder
    and origin.generation > 1
    and origin.generation - 1 == parent.origin.generation
}

// Going from parent to parent always ends at the piece's founder, a clipping of its own species,
// and its generation counts the pieces on the way.
pub proof fn descends_from_a_clipping(wardrobe: Wardrobe, id: PieceId) {
  require id < wardrobe.pieces.size
  decreases id

  spec origin = wardrobe.pieces[id].origin
  spec line = lineage(wardrobe.pieces, id)
  claim line.size == origin.generation and line.first()?.id == origin.founder
  claim line.size > 0 and line[0].origin.parent is none
  claim every ancestor in line { ancestor.origin.species == origin.species }

  if origin.parent is some(parent) { descends_from_a_clipping(wardrobe, parent) }
}

// A piece's ancestors, oldest first, and then the piece itself.
spec fn lineage(pieces: [Piece], id: PieceId) -> [Piece] {
  decreases id

  piece = pieces.get(id) else return []
  if piece.origin.parent is some(parent) and parent < id {
    lineage(pieces, parent) + [piece]
  } else {
    [piece]
  }
}

// She can carry 22 g at first, and 4 g more after each molt, up to 42 g. A shell that's still soft
// bears half as much.
pub fn strength(molts: Int, is_soft: Bool) -> Int {
  claim if molts >= 0 {
    result * (if is_soft { 2 } else { 1 }) == min(2200 + 400 * molts, 4200)
  }

  hardened = 2200 + 400 * molts.clamp(0, 5)
  if is_soft { hardened / 2 } else { hardened }
}

pub fn Wardrobe.new() -> Wardrobe { Wardrobe {} }

pub fn Wardrobe.limit(self) -> Int { strength(@molts, @is_soft) }

pub fn Wardrobe.load(self) -> Int { @pieces.sum(piece => piece.worn_weight()) }

// How much more she could carry.
pub fn Wardrobe.spare(self) -> Int { @limit() - @load() }

pub fn Wardrobe.worn(self) -> List<Piece> { @pieces.filter(piece => piece.is_worn()) }

pub fn Wardrobe.on_sand(self) -> List<Piece> { @pieces.filter(piece => piece.place is :sand(_)) }

pub fn Wardrobe.on_old_shell(self) -> List<Piece> {
  @pieces.filter(piece => piece.place is :old_shell(_))
}

pub fn Wardrobe.in_jars(self) -> List<Piece> {
  claim result.size <= 4

  @pieces.filter(piece => piece.place == :jar)
}

pub fn Wardrobe.ribboned(self) -> List<Piece> { @pieces.filter(piece => piece.has_ribbon) }

pub fn Wardrobe.is_free(self, hook: Hook) -> Bool {
  @pieces.all(piece => piece.place != :hook(hook))
}

pub fn Wardrobe.has_room_for(self, piece: Piece) -> Bool {
  piece.weight() <= @spare() and Hook.all.any(hook => @is_free(hook))
}

// The rules on hooks and weight again, from the pieces' own fields. The type's claims share
// `is_worn` and `weight` with the code, so a slip in one of those would get past them.
pub proof fn is_never_overdressed(wardrobe: Wardrobe, hook: Hook) {
  spec hooked = wardrobe.pieces.filter(piece => piece.place is :hook(_))
  spec weight = hooked.sum(piece => piece.origin.species.density * piece.size)
  claim wardrobe.pieces.count(piece => piece.place == :hook(hook)) <= 1
  claim weight <= strength(wardrobe.molts, wardrobe.is_soft)

  // What the page shows, and what she goes by, are those same figures.
  claim wardrobe.worn() == hooked and wardrobe.load() == weight
  claim wardrobe.limit() == strength(wardrobe.molts, wardrobe.is_soft)
  claim wardrobe.spare() == wardrobe.limit() - weight
}

// There's room for a piece exactly when she could fasten it to some hook.
pub proof fn room_is_a_hook_and_the_strength(wardrobe: Wardrobe, newcomer: Piece) {
  spec has_bare_hook = any hook: Hook {
    every piece in wardrobe.pieces { piece.place != :hook(hook) }
  }

  claim wardrobe.has_room_for(newcomer)
    == (has_bare_hook and wardrobe.load() + newcomer.weight() <= wardrobe.limit())
}

pub fn Wardrobe.family(self, founder: PieceId) -> List<Piece> {
  @pieces.filter(piece => piece.origin.founder == founder)
}

// Lays a new clipping on the sand.
pub fn Wardrobe.add_clipping(
  edit self,
  species: Species,
  position: Position,
  now: Minute,
) -> PieceId {
  claim result == old @pieces.size and @pieces[..result] == old @pieces
  claim @pieces.size == result + 1
  claim @pieces[result].place == :sand(position) and @pieces[result].age(now) == 0
  claim @pieces[result].origin.species == species and @pieces[result].origin.parent is none
  claim @pieces[result].size == clipping_size and @pieces[result].molts_survived == 0

  id = @pieces.size
  name = names.for_clipping(@pieces.count(piece => piece.origin.parent is none))
  origin = Origin { name, species, born: now, parent: none, founder: id, generation: 1 }
  @pieces.push(Piece { id, origin, place: :sand(position), size: clipping_size })
  id
}

// Fastens a piece from the sand or her old shell. It's refused if the hook is taken or the piece
// is too heavy.
pub fn Wardrobe.fasten(edit self, id: PieceId, hook: Hook) -> Bool {
  require id < @pieces.size
  spec before = old @pieces[id]
  claim result == (before.is_loose() and old @is_free(hook) and before.weight() <= old @spare())
  claim if not result { identical(self, old self) }

  claim if result { is_now_on(hook, @pieces[id], before) }
  claim @differs_only_in(id, old self)

  if not @pieces[id].is_loose() or not @is_free(hook) or @pieces[id].weight() > @spare() {
    return false
  }

  if @pieces[id].place is :old_shell(_) { @pieces[id].molts_survived += 1 }
  @pieces[id].place = :hook(hook)
  true
}

// It's the same piece that it was, with the same size, age and ancestry. It has come through one
// more molt if it's from her old shell, and otherwise no more.
pub spec fn is_now_on(hook: Hook, piece: Piece, before: Piece) -> Bool {
  piece == Piece { ..before, place: :hook(hook), molts_survived: piece.molts_survived }
    and piece.molts_survived
      == before.molts_survived + if before.place is :old_shell(_) { 1 } else { 0 }
}

// Ends a piece's story, unless it has already ended. The album still remembers it. A piece with a
// ribbon goes to a jar instead.
pub fn Wardrobe.retire(edit self, id: PieceId, fate: Fate) {
  require id < @pieces.size
  spec before = old @pieces[id]
  claim not @pieces[id].is_in_tank()
  claim if before.is_alive() {
    @pieces[id] == Piece { ..before, place: before.place_after(fate) }
  }

  claim @load() == old @load() - before.worn_weight()
  claim if before.place is :hook(hook) { @is_free(hook) }
  claim @differs_only_in(id, old self)

  if @pieces[id].is_alive() { @pieces[id].place = @pieces[id].place_after(fate) }
}

// Grows or shrinks a worn piece. Growth that she couldn't carry is refused.
pub fn Wardrobe.resize(edit self, id: PieceId, size: Growth) -> Bool {
  require id < @pieces.size
  spec before = old @pieces[id]
  spec after = Piece { ..before, size }
  claim result == (before.is_worn() and after.weight() - before.weight() <= old @spare())
  claim if result { @pieces[id] == after } else { identical(self, old self) }
  claim @differs_only_in(id, old self)

  gain = weight_of(@pieces[id].origin.species, size) - @pieces[id].weight()
  if not @pieces[id].is_worn() or gain > @spare() { return false }
  @pieces[id].size = size
  true
}

// Starts a worn piece's child on a free hook, if she can carry it.
pub fn Wardrobe.bud(edit self, parent_id: PieceId, hook: Hook, now: Minute) -> PieceId? {
  require parent_id < @pieces.size
  spec source = old @pieces[parent_id]
  spec can_carry = weight_of(source.origin.species, bud_size) <= old @spare()
  claim (result is not none) == (source.is_worn() and old @is_free(hook) and can_carry)
  claim if result is none { identical(self, old self) }
  claim if result is some(id) {
    id == old @pieces.size and @pieces.size == id + 1 and @pieces[..id] == old @pieces
  }

  claim if result is some(id) {
    child = @pieces[id]
    child.origin.parent == parent_id
      and child.place == :hook(hook)
      and child.age(now) == 0
      and child.size == bud_size
      and child.molts_survived == 0
      and not child.origin.is_cutting
  }

  parent = @pieces[parent_id]
  is_light_enough = weight_of(parent.origin.species, bud_size) <= @spare()
  if not parent.is_worn() or not @is_free(hook) or not is_light_enough { return none }

  id = @pieces.size
  origin = @next_child_of(parent, now, is_cutting: false)
  @pieces.push(Piece { id, origin, place: :hook(hook), size: bud_size })
  id
}

fn Wardrobe.next_child_of(self, parent: Piece, now: Minute, is_cutting: Bool) -> Origin {
  founder = parent.origin.founder
  Origin {
    name: names.for_child(@pieces[founder].origin.name, @family(founder).size),
    species: parent.origin.species,
    born: now,
    parent: parent.id,
    founder,
    generation: parent.origin.generation + 1,
    is_cutting,
  }
}

// Starts a worn piece's child in a jar. Like every piece there, it needs a ribbon of its own.
pub fn Wardrobe.take_cutting(edit self, parent_id: PieceId, now: Minute) -> PieceId {
  require parent_id < @pieces.size
  claim succeeds == (old self).can_spare_a_cutting(parent_id)
  claim if fails {
    identical(self, old self)
  } else {
    result == old @pieces.size and @has_cutting_from(parent_id, old self, now)
  }

  parent = copy @pieces[parent_id]
  if not parent.is_worn() { fail Refusal.not_worn }
  if parent.size < smallest_to_cut { fail Refusal.too_small }
  if @in_jars().size >= jar_count { fail Refusal.no_jar }
  if @ribboned().size >= ribbon_count { fail Refusal.no_ribbon }

  id = @pieces.size
  origin = @next_child_of(parent, now, is_cutting: true)
  @pieces[parent_id].size -= cutting_size
  @pieces.push(Piece { id, origin, place: :jar, size: cutting_size, has_ribbon: true })
  id
}

pub spec fn Wardrobe.can_spare_a_cutting(self, parent_id: PieceId) -> Bool {
  @pieces[parent_id].place is :hook(_)
    and @pieces[parent_id].size >= 45
    and @pieces.count(piece => piece.place == :jar) < 4
    and @pieces.count(piece => piece.has_ribbon) < 4
}

// The parent has lost 15 in size, and nothing else about it or any other piece has changed. The one
// new piece is its child, which has just been born in a jar.
pub spec fn Wardrobe.has_cutting_from(
  self,
  parent_id: PieceId,
  earlier: Wardrobe,
  now: Minute,
) -> Bool {
  child = @pieces.get(earlier.pieces.size) else return false
  @pieces.size == earlier.pieces.size + 1
    and @pieces[parent_id].size == earlier.pieces[parent_id].size - 15
    and every i, was in earlier.pieces {
      @pieces[i] == if i == parent_id { Piece { ..was, size: @pieces[i].size } } else { was }
    }
    and child.origin.parent == parent_id
    and child.origin.is_cutting
    and child.origin.born == now
    and child.place == :jar
    and child.size == 15
    and child.molts_survived == 0
    and child.has_ribbon
}

// She backs out of her shell, and all that she wore stays on it.
pub fn Wardrobe.molt(edit self) {
  claim @is_soft and @molts == old @molts + 1
  claim @pieces == (old @pieces).map(after_molt)
  claim every piece in @pieces { not piece.is_worn() }

  // A molt itself loses nothing, and changes only where the pieces are.
  claim every i, piece in old @pieces {
    @pieces[i] == Piece { ..piece, place: @pieces[i].place }
      and @pieces[i].place
        == if piece.place is :hook(hook) { :old_shell(hook) } else { piece.place }
  }

  @pieces = @pieces.map(after_molt)
  @molts += 1
  @is_soft = true
}

fn after_molt(piece: Piece) -> Piece {
  if piece.place is :hook(hook) { Piece { ..piece, place: :old_shell(hook) } } else { piece }
}

// Her new shell sets, and whatever is still on the old one is left behind or saved in a jar.
pub fn Wardrobe.harden(edit self) {
  claim not @is_soft and @pieces == (old @pieces).map(after_hardening)
  claim @molts == old @molts

  // She loses nothing but what's on the old shell, and all of that.
  claim every i, piece in old @pieces {
    @pieces[i]
      == if piece.place is :old_shell(_) {
        Piece { ..piece, place: if piece.has_ribbon { :jar } else { :gone(:left_on_shell) } }
      } else {
        piece
      }
  }

  @pieces = @pieces.map(after_hardening)
  @is_soft = false
}

fn after_hardening(piece: Piece) -> Piece {
  if piece.place is not :old_shell(_) { return piece }
  Piece { ..piece, place: piece.place_after(:left_on_shell) }
}

// It's refused if the piece has gone, or if all the ribbons are on others.
pub fn Wardrobe.tie_ribbon(edit self, id: PieceId) -> Bool {
  require id < @pieces.size
  spec before = old @pieces[id]
  spec in_use = old @pieces.count(piece => piece.has_ribbon)
  claim result == (before.has_ribbon or (before.place is not :gone(_) and in_use < 4))
  claim @pieces[id] == Piece { ..before, has_ribbon: result } and @differs_only_in(id, old self)

  if @pieces[id].has_ribbon { return true }
  if not @pieces[id].is_alive() or @ribboned().size >= ribbon_count { return false }
  @pieces[id].has_ribbon = true
  true
}

// A piece that's in a jar keeps its ribbon, since only `release` may lose it.
pub fn Wardrobe.untie_ribbon(edit self, id: PieceId) {
  require id < @pieces.size
  spec before = old @pieces[id]
  claim @pieces[id] == Piece { ..before, has_ribbon: before.place == :jar }
  claim @differs_only_in(id, old self)

  if @pieces[id].place != :jar { @pieces[id].has_ribbon = false }
}

// Unties a piece that's in a jar, and lets it go for good.
pub fn Wardrobe.release(edit self, id: PieceId) {
  require id < @pieces.size
  spec before = old @pieces[id]
  claim @pieces[id]
    == if before.place == :jar {
      Piece { ..before, place: :gone(:released), has_ribbon: false }
    } else {
      before
    }

  claim @differs_only_in(id, old self)

  if @pieces[id].place != :jar { return }
  @pieces[id].place = :gone(:released)
  @pieces[id].has_ribbon = false
}

// Lays a piece from the nursery on the sand, just as it was.
pub fn Wardrobe.take_from_jar(edit self, id: PieceId, position: Position) {
  require id < @pieces.size and @pieces[id].place == :jar
  claim @pieces[id] == Piece { ..old @pieces[id], place: :sand(position) }
  claim @differs_only_in(id, old self)

  @pieces[id].place = :sand(position)
}

// An hour's growth in the nursery.
pub fn Wardrobe.grow_in_jars(edit self) {
  claim @pieces.size == old @pieces.size and every i, was in old @pieces {
    if was.place == :jar { has_had_an_hour_in_a_jar(@pieces[i], was) } else { @pieces[i] == was }
  }

  for edit piece in @pieces {
    if piece.place == :jar and piece.size < jar_size { piece.size += 1 }
  }
}

// It has gained 1 in size, up to 60, and is otherwise as it was.
pub spec fn has_had_an_hour_in_a_jar(piece: Piece, was: Piece) -> Bool {
  piece == if was.size < 60 { Piece { ..was, size: was.size + 1 } } else { was }
}
