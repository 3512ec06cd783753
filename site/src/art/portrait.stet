// A close-up of the crab in one look, posed in front of her scenery.
import browser
import ../rules/look { Look }
import ../rules/piece { PieceId }
import ./crab { Pose }
import ./pen { Pen, fill_with_gradient, oval, placed }
import ./point { Point, at }
import ./scenery
import ./sprigs { Sprig }

pub const width = 440.0
const height = 250.0

// If some pieces are featured, the others are drawn faintly.
pub fn draw(pen: Pen, look: Look, featured: [PieceId]) {
  fill_with_gradient(pen, Point {}, at(0.0, height), ["#2596a8", "#125570"])
  pen.fill_rect(0, 0, width, height)
  for x in [44.0, 396.0] {
    placed(pen, at(x, 222.0), 0.0, 0.7, () => scenery.draw(pen, look.scenery, 0.0, x))
  }

  pen.fill_style = "rgb(20 96 122 / 0.35)"
  pen.fill_rect(0, 0, width, height)
  oval(pen, at(width / 2.0, 262.0), 400.0, 54.0, "#dcc99b")
  placed(pen, at(width / 2.0, 172.0), 0.0, 1.05, () => draw_sitter(pen, look, featured))
}

fn draw_sitter(pen: Pen, look: Look, featured: [PieceId]) {
  pose = Pose { softness: if look.is_soft { 1.0 } else { 0.0 } }
  crab.draw_body(pen, pose)
  for hook in crab.back_to_front {
    piece = look.pieces.first_where(piece => piece.hook() == hook) else continue
    mount = crab.mount(hook, pose)
    sprig = Sprig { species: piece.origin.species, seed: piece.id, growth: F64(piece.size) / 100.0 }
    placed(pen, mount.root, mount.angle, 1.0, () => {
      pen.global_alpha = opacity_of(piece.id, featured)
      sprigs.draw(pen, sprig)
    })
  }

  crab.draw_face(pen, pose)
  for piece in look.pieces.filter(piece => piece.has_ribbon) {
    mount = crab.mount(piece.hook() else continue, pose)
    placed(pen, mount.root, mount.angle, 1.0, () => {
      pen.global_alpha = opacity_of(piece.id, featured)
      sprigs.draw_ribbon(pen)
    })
  }
}

fn opacity_of(id: PieceId, featured: [PieceId]) -> F64 {
  if featured.is_empty() or featured.has(id) { 1.0 } else { 0.16 }
}
