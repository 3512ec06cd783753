// A small picture of a species.
import browser
import ./art/pen
import ./art/point { at }
import ./art/sprigs { Sprig }
import ./rules/species { Species }

pub view Swatch(species: Species) {
  <canvas
    class="swatch"
    width="128"
    height="128"
    aria-hidden="true"
    key={species}
    on.mount={draw(element, species)}
  ></canvas>
}

fn draw(canvas: HTMLCanvasElement, species: Species) {
  brush = pen.for_canvas(canvas, 100.0) else return
  (root, scale) = match species {
    :kelp => (at(50.0, 97.0), 0.82)
    :lettuce | :dulse | :wrack => (at(50.0, 94.0), 1.0)
    else => (at(50.0, 86.0), 1.25)
  }

  pen.placed(brush, root, 0.0, scale, () => sprigs.draw(brush, Sprig { species, seed: 3 }))
}
