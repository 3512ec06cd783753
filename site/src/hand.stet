// How the player offers a clipping or a piece from a jar: by a click, a key, or a drag to the tank.
import browser
import page
import extra/sortable/dragging
import ./game
import ./rules/piece { PieceId }
import ./rules/species { Species }
import ./rules/tank { Position, Scenery }

pub type Gift = clipping(Species) | from_jar(PieceId)

// The place along the tank that's under a point in the window, if the tank is.
fn position_under(pointer: dragging.Point) -> Position? {
  box = try page.rect("#tank")
  (across, down) = ((pointer.x - box.x) / box.width, (pointer.y - box.y) / box.height)
  if not (0.0 <= across <= 1.0 and 0.0 <= down <= 1.0) { return none }
  (across * F64(tank.width)).to_int_clamped(0, tank.width)
}

fn offer(gift: Gift, position: Position?) {
  match gift {
    :clipping(species) => game.offer(species, position: position)
    :from_jar(id) => game.offer_again(id, position: position)
  }
}

// `aim` is where a gift falls if it isn't dragged. None is beside her.
pub helper hand(aim: Scenery?) {
  var held: Gift? = none
  var has_dragged = false
  live drag = dragging.drag<Gift>(on.lift: lift(value), on.drop: drop(), on.cancel: @held = none)

  pub live pointer = @drag.pointer
  pub live is_lifted = @drag.is_lifted

  pub live held_species: Species? = match @held {
    some(:clipping(species)) => species
    some(:from_jar(id)) => game.world.wardrobe.pieces.get(id)?.origin.species
    none => none
  }

  pub fn press(gift: Gift, event: PointerEvent) {
    @has_dragged = false
    @drag.begin(gift, event.handle)
  }

  fn lift(gift: Gift) {
    @held = gift
    @has_dragged = true
  }

  // A drag can end in a click on its button, which mustn't count. A key's click has a count of 0.
  pub fn click(gift: Gift, event: PointerEvent) {
    if event.click_count > 0 and @has_dragged { return }
    spot = game.world.tank.scenery.find_where(scenery => scenery == aim)
    offer(gift, spot.map(it => tank.middle_of(it)))
  }

  fn drop() {
    gift = replace(edit @held, none) else return
    if position_under(@drag.pointer) is some(position) { offer(gift, position) }
  }

  task cancel_on_escape {
    run while @held is not none

    await Window.wait_for_key("Escape")
    @drag.stop()
    @held = none
  }

  // On a phone, the tank and the jars don't fit on the screen together.
  task scroll_to_tank {
    run while @held is not none

    var last_frame = await Window.next_frame()
    loop {
      now = await Window.next_frame()
      if page.rect("#tank") is some(box) and box.y < 0.0 {
        @drag.scroll_near_edges(document.document_element, now - last_frame)
      }

      last_frame = now
    }
  }
}
