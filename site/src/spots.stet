// A card under each spot in the tank. Reordering the cards moves the scenery.
import icons { Icon }
import extra/sortable { Sortable }
import ./game
import ./needs { Needs }
import ./rules/habits
import ./rules/routine
import ./rules/tank { Scenery, Spot }

// Through a molt she stays where she is, whichever spot would suit her half-dressed.
live favorite: Spot? = if game.world.is_molting() {
  none
} else {
  routine.favorite_spot(game.world)
}

fn move_scenery(move: sortable.Move<Scenery>) {
  var scenery = copy game.world.tank.scenery
  move.apply(edit scenery, it => it)
  game.arrange(tank.Tank { ..game.world.tank, scenery })
}

pub view Spots() {
  <Sortable
    class="spots"
    items={game.world.tank.scenery}
    id={scenery => scenery}
    name={scenery => scenery.label}
    label="Scenery, from left to right"
    flow={:across}
    on.move={move_scenery(value)}
  >
    view row(scenery) {
      spot = game.world.tank.scenery.find(scenery) else return
      <SpotCard spot={spot}/>
    }
  </Sortable>
}

view SpotCard(spot: Spot) {
  live around = game.world.tank.by_day(spot, game.world.season())
  live appeal =
    habits.appeal(game.world.wardrobe.worn(), game.world.tank, spot, game.world.season())
  live is_molting_here = game.world.is_molting() and spot == game.world.spot()

  <div class="spot" class.favorite={spot == @favorite} class.molting={@is_molting_here}>
    <strong>{@around.scenery.label}</strong>
    <Needs light={@around.light} current={@around.current}/>
    <span class="appeal">
      <Icon name={icons.heart}/>
      "Appeal {@appeal}"
      if spot == @favorite { <span class="sr-only">", her favorite"</span> }
    </span>
    if @is_molting_here { <span class="molting-tag">"Molting here"</span> }
  </div>
}
