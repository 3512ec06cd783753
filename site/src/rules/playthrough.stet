// One crab's game, as the page holds it. The page can read the world but can't write it, so every
// move has to be one of these methods, and has to keep the claims below.
import ./piece { Piece, PieceId }
import ./routine
import ./schedule { is_on_schedule }
import ./shrinking
import ./species { Species }
import ./tank { Position, Tank }
import ./world { World }

pub type Playthrough { pub readonly world: World }
  claim @world.is_consistent()
  claim every method { @world.keeps_ages_of(old @world) }
  claim every method { @world.keeps_rosettes_of(old @world) }
  claim every method { @world.keeps_pages_of(old @world) }
  claim every method {
    if is_on_schedule(old @world) { is_on_schedule(@world) }
  }
  claim every method {
    if (old @world).inspects_in_its_spot() { @world.inspects_in_its_spot() }
  }
  claim every method {
    if (old @world).has_her_rosettes() { @world.has_her_rosettes() }
  }
  // Only her own routine moves her or the clock, or changes what she can carry.
  claim every method except [step, skip_to_molt] {
    @world.now == old @world.now
      and @world.position == old @world.position
      and @world.activity == old @world.activity
      and @world.next_molt == old @world.next_molt
      and @world.wardrobe.has_shell_of(old @world.wardrobe)
  }
  // Only her routine changes a piece, but for tying its ribbon, taking it from its jar or taking a
  // cutting from it. `take_cutting` has its own claims for the rules that let it off.
  claim every method except [step, skip_to_molt, take_cutting] {
    every i, was in old @world.wardrobe.pieces {
      piece = @world.wardrobe.pieces[i]
      piece == Piece { ..was, has_ribbon: piece.has_ribbon, place: piece.place }
        and (piece.place == was.place or was.place == :jar)
    }
  }
  claim every method except [
    step,
    skip_to_molt,
    offer_again,
    tie_ribbon,
    untie_ribbon,
    release,
    take_cutting,
  ] {
    @world.wardrobe.pieces[..old @world.wardrobe.pieces.size] == old @world.wardrobe.pieces
  }
  // Only the player ties or unties a ribbon.
  claim every method except [tie_ribbon, untie_ribbon, release, take_cutting] {
    @world.wardrobe.has_ribbons_of(old @world.wardrobe)
  }
  // A piece with a ribbon is never lost, unless the player releases it.
  claim every method except [release] {
    @world.wardrobe.keeps_ribboned_pieces_of(old @world.wardrobe)
  }

pub fn Playthrough.new(take world: World) -> Playthrough {
  require world.is_consistent()
  claim identical(result.world, world)

  Playthrough { world }
}

pub fn Playthrough.step(edit self) { routine.step(edit @world) }

pub fn Playthrough.skip_to_molt(edit self) { routine.skip_to_molt(edit @world) }

pub fn Playthrough.offer(edit self, species: Species, position: Position) -> PieceId? {
  @world.offer(species, position)
}

pub fn Playthrough.offer_again(edit self, id: PieceId, position: Position) -> Bool {
  @world.offer_again(id, position)
}

pub fn Playthrough.take_cutting(edit self, parent_id: PieceId) -> PieceId {
  require parent_id < @world.wardrobe.pieces.size
  spec before = old @world
  claim succeeds
    == (before.activity is not :molting | :picking_over
      and before.wardrobe.can_spare_a_cutting(parent_id))

  // A cutting that's refused changes nothing.
  claim if fails {
    identical(self, old self)
  } else {
    result == before.wardrobe.pieces.size
      and @world.wardrobe.has_cutting_from(parent_id, before.wardrobe, before.now)
      and identical(@world, World { ..before, wardrobe: @world.wardrobe, diary: @world.diary })
  }

  id = @world.take_cutting(parent_id)

  // These steps are for the claim that every method keeps `has_her_rosettes`. No other move changes
  // the size of a piece that she wears without the judges seeing it.
  prove @world.wardrobe.pieces[..id].filter(piece => piece.is_worn()) == @world.wardrobe.worn()
  proof shrinking.earns_no_rosette(
    @world.look(),
    before.look(),
    @world.wardrobe.pieces[..id],
    before.wardrobe.pieces,
  )
  id
}

pub fn Playthrough.arrange(edit self, tank: Tank) { @world.tank = tank }

pub fn Playthrough.tie_ribbon(edit self, id: PieceId) -> Bool { @world.wardrobe.tie_ribbon(id) }

pub fn Playthrough.untie_ribbon(edit self, id: PieceId) { @world.wardrobe.untie_ribbon(id) }

pub fn Playthrough.release(edit self, id: PieceId) { @world.wardrobe.release(id) }
