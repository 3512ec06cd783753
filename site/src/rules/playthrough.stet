// One crab's game, as the page holds it. The page can read the world but can't write it, so every
// move has to be one of these methods, and has to keep the claims below.
import ./piece { PieceId }
import ./routine
import ./schedule { is_on_schedule }
import ./species { Species }
import ./tank { Position, Tank }
import ./world { World }

pub type Playthrough { pub readonly world: World }
  claim @world.is_consistent()
  claim every method { @world.follows(old @world) }
  claim every method {
    if is_on_schedule(old @world) { is_on_schedule(@world) }
  }
  // Only her own routine moves her or the clock, or changes a piece or what she can carry.
  claim every method except [step, skip_to_molt] {
    @world.now == old @world.now
      and @world.position == old @world.position
      and @world.activity == old @world.activity
      and @world.next_molt == old @world.next_molt
      and @world.wardrobe.has_shell_of(old @world.wardrobe)
      and @world.wardrobe.pieces[..old @world.wardrobe.pieces.size] == old @world.wardrobe.pieces
  }

pub fn Playthrough.new(take world: World) -> Playthrough {
  require world.is_consistent()
  claim identical(result.world, world)

  Playthrough { world }
}

pub fn Playthrough.step(edit self) { routine.step(edit @world) }

pub fn Playthrough.skip_to_molt(edit self) { routine.skip_to_molt(edit @world) }

pub fn Playthrough.offer(edit self, species: Species, position: Position) -> PieceId? {
  @world.offer(species, position)
}

pub fn Playthrough.arrange(edit self, tank: Tank) { @world.tank = tank }
