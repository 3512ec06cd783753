// The pufferfish, who patrols the tank and puffs up whenever he passes over her.
import browser
import math { tau }
import ./ambience { easing }
import ./pen { Pen, blob, disc, fill_with_gradient, line, oval }
import ./point { Point, at, heading, mix, scatter }

// `presence` is 0 while he's out of the tank, and 1 once he has swum down into it.
pub data Pufferfish { seconds: F64 = 0.0, presence: F64 = 0.0, puff: F64 = 0.0 }

fn Pufferfish.center(self) -> Point {
  at(
    600.0 + 440.0 * (@seconds * 0.22).sin(),
    mix(-90.0, 190.0, @presence) + 26.0 * (@seconds * 0.8).sin(),
  )
}

pub fn Pufferfish.follow(edit self, is_in_tank: Bool, crab_x: F64, seconds: F64) {
  @presence = mix(@presence, if is_in_tank { 1.0 } else { 0.0 }, easing(1.8, seconds))
  if @presence > 0.01 { @seconds += seconds }
  is_over_her = (@center().x - crab_x).abs() < 110.0
  @puff = mix(@puff, if is_over_her { 1.0 } else { 0.0 }, easing(3.0, seconds))
}

pub fn Pufferfish.draw(self, pen: Pen) {
  if @presence <= 0.01 { return }
  (across, down) = (44.0 + 6.0 * @puff, 29.0 + 19.0 * @puff)
  wag = 7.0 * (@seconds * 8.0).sin()
  pen.save()
  pen.translate(@center().x, @center().y)

  // He's drawn facing right, and flips over as he turns.
  pen.scale((9.0 * (@seconds * 0.22).cos()).clamp(-1.0, 1.0), 1)
  blob(
    pen,
    [at(10.0 - across, 0.0), at(-across - 32.0, wag - 26.0), at(-across - 32.0, wag + 26.0)],
    "#e2a54b",
  )
  for i in 0..22 {
    spine = heading(F64(i) * tau / 22.0, 1.0)
    base = at(spine.x * across, spine.y * down)
    line(pen, [base, base + spine * (1.0 + 9.0 * @puff)], 2.6, "#f4e3b2")
  }

  pen.begin_path()
  pen.ellipse(0, 0, across, down, 0, 0, tau)
  fill_with_gradient(pen, at(0.0, -down), at(0.0, down), ["#c9913e", "#eccb7a", "#fff6dc"])
  pen.fill()
  for i in 0..9 {
    disc(pen, at(-30.0 + 5.5 * F64(i), -down * (0.15 + 0.5 * scatter(i, 1))), 2.4, "#94652a")
  }

  blob(pen, [at(4.0, 6.0), at(-18.0, wag * 0.5 - 4.0), at(-18.0, wag * 0.5 + 22.0)], "#e2a54b")
  disc(pen, at(across - 21.0, -8.0), 9.5, "#fffaf0")
  disc(pen, at(across - 19.0, -8.0 + 4.0 * @puff), 5.0, "#22161a")
  oval(pen, at(across - 1.0, 5.0), 4.0, 5.0, "#d9735a")
  pen.restore()
}
