// The water, the sand, and the lamp and the pump that act on them.
import browser
import ../rules/tank { Side }
import ./pen { Pen, disc, fill_with_gradient, line, oval, ring }
import ./point { Point, at, scatter }

pub const width = F64(tank.width)
pub const height = 600.0

// Where the sand meets the back of the tank.
pub const horizon = 492.0

pub fn draw_backdrop(pen: Pen, colors: [Text]) {
  fill_with_gradient(pen, Point {}, at(0.0, horizon), colors)
  pen.fill_rect(0, 0, width, height)
  draw_ridge(pen, 330.0, 60.0, 1.0, "rgb(14 70 98 / 0.35)")
  draw_ridge(pen, 420.0, 34.0, 4.0, "rgb(12 60 86 / 0.5)")
  draw_ridge(pen, horizon - 14.0, 6.0, 7.0, "#7f9f92")
}

fn trace_ridge(pen: Pen, level: F64, swell: F64, phase: F64) {
  pen.begin_path()
  pen.move_to(0, height)
  for x in 0..=tank.width by 15 {
    wave = (F64(x) / 130.0 + phase).sin() * 0.7 + (F64(x) / 47.0 + phase * 2.0).sin() * 0.3
    pen.line_to(x, level + swell * wave)
  }

  pen.line_to(width, height)
}

fn draw_ridge(pen: Pen, level: F64, swell: F64, phase: F64, color: Str) {
  trace_ridge(pen, level, swell, phase)
  pen.fill_style = color
  pen.fill()
}

// A veil of water sets the scenery back, and a bank of sand buries its feet.
pub fn draw_foreground(pen: Pen) {
  pen.fill_style = "rgb(24 112 136 / 0.1)"
  pen.fill_rect(0, 0, width, height)
  trace_ridge(pen, horizon + 7.0, 5.0, 2.0)
  fill_with_gradient(pen, at(0.0, horizon - 10.0), at(0.0, height), [
    "#b4b897", "#dcc99b", "#e6cf9e",
  ])
  pen.fill()
  for i in 0..70 {
    depth = scatter(i, 2)
    size = 1.0 + 3.5 * depth * scatter(i, 3)
    color = if i % 3 == 0 { "rgb(255 248 225 / 0.6)" } else { "rgb(120 100 70 / 0.28)" }
    oval(pen, at(width * scatter(i, 1), horizon + 18.0 + 88.0 * depth), size * 1.6, size, color)
  }
}

// Rays fan out from the lamp. `glow` runs from 0 to 1.
pub fn draw_rays(pen: Pen, lamp_x: F64, glow: F64, seconds: F64) {
  colors = ["rgb(255 250 205 / {(0.17 * glow).to_fixed(3)})", "rgb(255 250 205 / 0)"]
  fill_with_gradient(pen, Point {}, at(0.0, height), colors)
  for i in -3..=3 {
    foot = lamp_x + F64(i) * 105.0 + 26.0 * (seconds * 0.4 + F64(i) * 2.1).sin()
    spread = 62.0 + 24.0 * (seconds * 0.55 + F64(i) * 1.3).sin()
    pen.begin_path()
    pen.move_to(lamp_x + F64(i) * 11.0 - 8.0, 40)
    pen.line_to(lamp_x + F64(i) * 11.0 + 8.0, 40)
    pen.line_to(foot + spread, height)
    pen.line_to(foot - spread, height)
    pen.fill()
  }
}

// Darkens the tank away from the lamp. `strength` is how dark the darkest part gets.
pub fn draw_gloom(pen: Pen, lamp_x: F64, glow: F64, strength: F64) {
  colors = List.filled_by(13, i => {
    lit = glow * max(0.2, 1.0 - (F64(i) * 100.0 - lamp_x).abs() / 800.0)
    "rgb(4 14 44 / {(strength * (1.0 - lit).powi(2)).to_fixed(3)})"
  })

  fill_with_gradient(pen, Point {}, at(width, 0.0), colors)
  pen.fill_rect(0, 0, width, height)
}

// Specks drift with the current, and shine at night. `drift` is how far the water has moved.
pub fn draw_specks(pen: Pen, drift: F64, darkness: F64, seconds: F64) {
  for i in 0..60 {
    nearness = 0.4 + 0.6 * scatter(i, 6)
    x = (width * scatter(i, 4) + drift * nearness).floor_mod(width)
    y = 50.0 + 440.0 * scatter(i, 5) + 9.0 * (seconds * 0.6 + F64(i)).sin()
    twinkle = darkness * (0.5 + 0.5 * (seconds * 2.0 + F64(i) * 1.7).sin())
    if twinkle > 0.05 {
      disc(pen, at(x, y), 6.0, "rgb(90 255 225 / {(0.16 * twinkle).to_fixed(2)})")
    }

    disc(pen, at(x, y), 1.8 * nearness, "rgb(200 255 245 / {(0.25 + 0.7 * twinkle).to_fixed(2)})")
  }
}

pub fn draw_lamp(pen: Pen, lamp_x: F64, glow: F64) {
  pen.fill_style = "#0a1f2b"
  pen.fill_rect(0, 0, width, 16)
  line(pen, [at(0.0, 16.0), at(width, 16.0)], 3.0, "#3c5c68")
  oval(pen, at(lamp_x, 42.0), 62.0, 18.0, "rgb(255 244 190 / {(0.25 * glow).to_fixed(2)})")
  oval(pen, at(lamp_x, 40.0), 42.0, 9.0, "hsl(50 100% {(22.0 + 70.0 * glow).round()}%)")
  pen.begin_path()
  pen.round_rect(lamp_x - 54.0, 6, 108, 34, [26, 26, 5, 5])
  fill_with_gradient(pen, at(0.0, 6.0), at(0.0, 40.0), ["#f0c776", "#b9812f"])
  pen.fill()
  for x in [-9.0, 0.0, 9.0] {
    line(pen, [at(lamp_x + x, 17.0), at(lamp_x + x, 30.0)], 3.0, "#8a5d1e")
  }
}

// `power` runs from 0 to 1.
pub fn draw_pump(pen: Pen, side: Side, power: F64, seconds: F64) {
  pen.save()
  if side == :right { pen.transform(-1, 0, 0, 1, width, 0) }
  for i in 0..(power * 26.0).to_int_clamped(0, 26) {
    age = (seconds * 0.45 + scatter(i, 7)).floor_mod(1.0)
    rise = age * age * (90.0 + 70.0 * scatter(i, 8)) + 26.0 * (scatter(i, 9) - 0.5)
    bubble = at(48.0 + age * (90.0 + 420.0 * power) * (0.5 + 0.5 * scatter(i, 11)), 200.0 - rise)
    ring(
      pen,
      bubble,
      2.0 + 4.0 * scatter(i, 10),
      1.3,
      "rgb(225 250 255 / {(0.75 - 0.75 * age).to_fixed(2)})",
    )
  }

  line(pen, [at(12.0, 16.0), at(12.0, 180.0)], 4.0, "#16323f")
  pen.begin_path()
  pen.round_rect(-10, 172, 56, 56, 12)
  pen.fill_style = "#1d3d4b"
  pen.fill()
  oval(pen, at(45.0, 200.0), 8.0, 23.0, "#5c8391")
  oval(pen, at(46.0, 200.0), 4.0, 16.0, "#0c202a")
  disc(pen, at(18.0, 200.0), 4.0, if power > 0.02 { "#6ff0c4" } else { "#44606a" })
  pen.restore()
}
