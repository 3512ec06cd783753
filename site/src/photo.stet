// A canvas that shows one look, and is painted again whenever that changes.
import browser
import ./art/pen
import ./art/portrait
import ./rules/look { Look }
import ./rules/piece { PieceId }

pub view Photo(look: Look, featured: List<PieceId> = []) {
  var canvas: HTMLCanvasElement? = none

  task paint {
    restart on @canvas, look, featured

    portrait.draw(pen.for_canvas(@canvas else return, portrait.width) else return, look, featured)
  }

  <canvas
    class="photo"
    width="704"
    height="400"
    role="img"
    aria-label={describe(look)}
    on.mount={@canvas = element}
  ></canvas>
}

fn describe(look: Look) -> Text {
  outfit = look.pieces.map(piece => piece.title()).join(", ")
  "The crab in the {look.scenery.label.lower_ascii()}, wearing {if outfit.is_empty() { "nothing" } else { outfit }}"
}
