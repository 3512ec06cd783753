// A piece's ribbon: the mark beside its name, and the button that ties or unties it.
import icons { Icon }
import ./game
import ./rules/piece { Piece, PieceId }

// It goes by the piece as it is today, even beside a name from an old photo.
pub view RibbonMark(id: PieceId) {
  if game.world.wardrobe.pieces.get(id)?.has_ribbon == true {
    <span class="ribbon" role="img" aria-label="With a ribbon"><Icon name={icons.ribbon}/></span>
  }
}

pub view RibbonButton(piece: Piece) {
  live words = if piece.has_ribbon { "Untie the ribbon" } else { "Tie a ribbon" }

  <button
    class="small ribbon-button"
    aria-label="{@words} on {piece.origin.name}"
    on.click={
      if piece.has_ribbon { game.untie_ribbon(piece.id) } else { game.tie_ribbon(piece.id) }
    }
  >
    {@words}
  </button>
}
