// A jar in the nursery, with any piece in it at its size.
import browser
import ../rules/piece { Piece }
import ./pen { Pen, fill_with_gradient, line, outline, placed }
import ./point { at }
import ./sprigs { Sprig }

pub const width = 120.0

pub fn draw(pen: Pen, content: Piece?) {
  trace_glass(pen)
  fill_with_gradient(pen, at(0.0, 20.0), at(0.0, 148.0), [
    "rgb(120 200 220 / 0.1)",
    "rgb(40 140 170 / 0.4)",
  ])
  pen.fill()
  if content is some(piece) { draw_piece(pen, piece) }
  trace_glass(pen)
  outline(pen, 2.0, "rgb(200 235 245 / 0.6)")
  line(pen, [at(14.0, 44.0), at(14.0, 84.0)], 3.0, "rgb(255 255 255 / 0.25)")
  pen.begin_path()
  pen.round_rect(22, 2, 76, 13, 4)
  pen.fill_style = "#b98a52"
  pen.fill()
}

fn trace_glass(pen: Pen) {
  pen.begin_path()
  pen.round_rect(4, 15, 112, 134, [26, 26, 12, 12])
}

fn draw_piece(pen: Pen, piece: Piece) {
  species = piece.origin.species
  root = at(width / 2.0, 135.0)
  sprig = Sprig { species, seed: piece.id, growth: F64(piece.size) / 100.0 }
  placed(
    pen,
    root,
    0.0,
    if species.kind == :sponge { 1.4 } else { 0.94 },
    () => sprigs.draw(pen, sprig),
  )
  placed(pen, root + at(0.0, 3.0), 0.0, 0.8, () => sprigs.draw_ribbon(pen))
}
