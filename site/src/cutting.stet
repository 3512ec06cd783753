// The button that takes a cutting, which only a worn piece has.
import ./game
import ./rules/piece { Piece }

// It's never disabled, so that a press can say why a cutting is refused.
pub view CuttingButton(piece: Piece) {
  live in_jars = game.world.wardrobe.in_jars()
    .filter(other => other.origin.is_cutting and other.origin.parent == piece.id)

  if piece.is_worn() {
    <button
      class="small cutting-button"
      aria-label="Take a cutting from {piece.origin.name}"
      on.click={game.take_cutting(piece.id)}
    >
      "Take a cutting"
    </button>
    // The nursery is often out of sight, and on a phone a toast would cover the button.
    <span class="cuttings muted" role="status">
      if not @in_jars.is_empty() {
        "In the nursery: {@in_jars.map(cutting => cutting.origin.name).join(", ")}"
      }
    </span>
  }
}
