// A tag for something on offer that's in or out of season. It sits on its button's top edge.
import ./game
import ./rules/species { Species }

pub view SeasonMark(species: Species, ...span) {
  live is_in = game.world.season().favors(species)
  live is_out = game.world.season().shuns(species)

  <span class="season-mark" class.in={@is_in} class.out={@is_out} ...>
    if @is_in { "In season" } else if @is_out { "Out of season" }
  </span>
}
