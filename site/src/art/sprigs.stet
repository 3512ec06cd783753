// Draws a piece of each species, rooted at the origin and growing upward. A full-grown seaweed is
// about 100 units tall, and a sponge about half that.
import browser
import math { pi }
import ../rules/species { Species }
import ./pen { Color, Pen, blob, disc, fill_with_gradient, line, outline, oval, trace_blob }
import ./point { Point, at, heading, mix, scatter }

const ribbon_color = "#5ad1ff"
const ribbon_edge = "#0b4a70"

pub data Sprig {
  species: Species,
  // Each seed gives a slightly different shape.
  seed: Int,
  // These three run from 0 to 1. Pallor shows poor health, and haze shows distance.
  growth: F64 = 1.0,
  pallor: F64 = 0.0,
  haze: F64 = 0.0,
  // The current, from -1 for a strong one to the left to 1 for a strong one to the right.
  flow: F64 = 0.0,
  seconds: F64 = 0.0,
}

table healthy_color(species: Species) -> Color {
  :lettuce    => Color { hue: 105.0, saturation: 62.0, lightness: 54.0 }
  :kelp       => Color { hue: 38.0, saturation: 78.0, lightness: 50.0 }
  :dulse      => Color { hue: 350.0, saturation: 72.0, lightness: 55.0 }
  :wrack      => Color { hue: 262.0, saturation: 72.0, lightness: 68.0 }
  :breadcrumb => Color { hue: 140.0, saturation: 42.0, lightness: 52.0 }
  :lemon      => Color { hue: 51.0, saturation: 95.0, lightness: 60.0 }
  :fire       => Color { hue: 10.0, saturation: 92.0, lightness: 57.0 }
  :tube       => Color { hue: 285.0, saturation: 58.0, lightness: 60.0 }
}

fn Sprig.color(self) -> Color {
  color = healthy_color(@species)
  Color {
    hue: color.hue,
    saturation: color.saturation * (1.0 - 0.7 * @pallor) * (1.0 - 0.3 * @haze),
    lightness: mix(mix(color.lightness, 52.0, @pallor), 24.0, @haze),
  }
}

// A number from -1 to 1 that's this sprig's own.
fn Sprig.quirk(self, salt: Int) -> F64 { scatter(@seed, salt) * 2.0 - 1.0 }

pub fn draw(pen: Pen, sprig: Sprig) {
  scale = 0.25 + 0.75 * sprig.growth.sqrt()
  pen.save()
  pen.scale(scale, scale)
  match sprig.species {
    :lettuce => draw_lettuce(pen, sprig)
    :kelp => draw_kelp(pen, sprig)
    :dulse => draw_fork(pen, sprig, Point {}, 0.1 * sprig.quirk(0), 1)
    :wrack => draw_wrack(pen, sprig)
    :breadcrumb => draw_breadcrumb(pen, sprig)
    :lemon => draw_lemon(pen, sprig)
    :fire => draw_fire(pen, sprig)
    :tube => draw_tubes(pen, sprig)
  }

  pen.restore()
}

// How far the water bends a frond, at a share of the way along it.
fn Sprig.bend(self, frond: Int, along: F64) -> F64 {
  wave = (@seconds * 1.5 + @quirk(frond) * 3.0 - along * 3.0).sin()
  along * (0.7 * @flow + wave * (0.16 + 0.2 * @flow.abs()))
}

// The points along the middle of a frond, as the water bends it.
fn Sprig.spine(self, frond: Int, angle: F64, length: F64, joints: Int) -> List<Point> {
  var points: List<Point> = [Point {}]
  for i in 0..joints {
    bent = angle + @bend(frond, F64(i + 1) / F64(joints))
    points.push(points[i] + heading(bent, length / F64(joints)))
  }

  points
}

// A leaf around a spine. It's widest toward its tip if `taper` is over 1, and its edge is ruffled.
fn draw_blade(pen: Pen, spine: [Point], width: F64, taper: F64, color: Color, tone: F64) {
  var left = List<Point>(), right = List<Point>()
  last = spine.size - 1
  for i in 1..last {
    step = spine[i + 1] - spine[i - 1]
    across = at(-step.y, step.x) / step.length()
    half = width * (pi * (F64(i) / F64(last)).pow(taper)).sin().pow(0.7)
    ruffle = if i % 2 == 0 { 0.24 } else { -0.24 }
    left.push(spine[i] + across * (half * (1.0 + ruffle)))
    right.push(spine[i] - across * (half * (1.0 - ruffle)))
  }

  trace_blob(pen, [spine[0], spine[0]] + left + [spine[last]] + right.reversed())
  fill_with_gradient(pen, spine[0], spine[last], [
    color.lighter(tone - 14.0),
    color.lighter(tone + 9.0),
  ])
  pen.fill()
  outline(pen, 0.9, color.lighter(tone - 20.0, opacity: 0.6))
  line(pen, spine[..last - 1], 1.1, color.lighter(tone + 18.0, opacity: 0.55))
}

fn draw_lettuce(pen: Pen, sprig: Sprig) {
  for i, (angle, length, tone) in [(-0.55, 58.0, -8.0), (0.55, 60.0, -5.0), (0.0, 76.0, 2.0)] {
    spine = sprig.spine(i, angle + 0.15 * sprig.quirk(i), length + 6.0 * sprig.quirk(i + 5), 10)
    draw_blade(pen, spine, 15.0, 1.5, sprig.color(), tone)
  }
}

fn draw_kelp(pen: Pen, sprig: Sprig) {
  color = sprig.color()
  for i, (angle, length, tone) in [(-0.3, 84.0, -8.0), (0.3, 72.0, -3.0), (0.0, 116.0, 3.0)] {
    spine = sprig.spine(i, angle + 0.1 * sprig.quirk(i), length + 8.0 * sprig.quirk(i + 5), 16)
    draw_blade(pen, spine, 7.0, 1.15, color, tone)
    disc(pen, spine[2], 3.2, color.lighter(tone + 12.0))
  }
}

// Dulse forks in two, again and again. Branch n has the branches 2n and 2n + 1.
fn draw_fork(pen: Pen, sprig: Sprig, from: Point, angle: F64, branch: Int) {
  depth = F64(branch).log2().floor()
  bent = angle + 0.35 * sprig.bend(0, (depth + 1.0) / 4.0)
  to = from + heading(bent, 18.0 + 4.0 * sprig.quirk(branch))
  line(pen, [from, to], 5.0 + depth * 0.8, sprig.color().lighter(depth * 6.0 - 14.0))
  if branch >= 8 { return }
  spread = 0.48 - 0.07 * depth
  draw_fork(pen, sprig, to, bent - spread, branch * 2)
  draw_fork(pen, sprig, to, bent + spread, branch * 2 + 1)
}

// Feathery stems, whose tips shimmer blue.
fn draw_wrack(pen: Pen, sprig: Sprig) {
  color = sprig.color()
  shimmer = Color { ..color, hue: 195.0 + 25.0 * (sprig.seconds + sprig.quirk(9) * 3.0).sin() }
  for i, (angle, length) in [(-0.5, 62.0), (0.5, 66.0), (0.0, 88.0)] {
    spine = sprig.spine(i, angle + 0.12 * sprig.quirk(i), length, 8)
    line(pen, spine, 2.4, color.lighter(-18.0))
    for joint in 2..spine.size {
      bent = angle + sprig.bend(i, F64(joint) / 8.0)
      reach = 17.0 - 1.3 * F64(joint)
      stem = spine[joint]
      barbs = [stem + heading(bent - 0.85, reach), stem, stem + heading(bent + 0.85, reach)]
      tone = if joint > 6 { shimmer.lighter(6.0) } else { color.lighter(F64(joint) * 3.5 - 16.0) }
      line(pen, barbs, 3.4, tone)
    }
  }
}

// A crust of little volcanoes.
fn draw_breadcrumb(pen: Pen, sprig: Sprig) {
  color = sprig.color()
  for i, (x, height, tone) in [(3.0, 40.0, -5.0), (-14.0, 27.0, 1.0), (15.0, 22.0, 5.0)] {
    top = at(x * 1.2, -height - 4.0 * sprig.quirk(i))
    trace_blob(pen, [
      at(x - 22.0, 6.0), at(x - 11.0, -height * 0.4), top + at(-7.0, -3.0), top + at(7.0, -3.0),
      at(x + 11.0, -height * 0.4), at(x + 22.0, 6.0),
    ])

    fill_with_gradient(pen, top, at(x, 6.0), [
      color.lighter(tone + 12.0),
      color.lighter(tone - 10.0),
    ])
    pen.fill()
    oval(pen, top + at(0.0, 2.0), 4.2, 2.4, color.lighter(-32.0))
    draw_pores(pen, sprig, i, at(x, -height * 0.25), 8.0)
  }
}

fn draw_lemon(pen: Pen, sprig: Sprig) {
  color = sprig.color()
  for i, (x, y, radius) in [(2.0, -26.0, 16.0), (-13.0, -9.0, 13.0), (12.0, -7.0, 12.0)] {
    center = at(x + 2.0 * sprig.quirk(i), y)
    disc(pen, center, radius, Color { ..color, hue: 42.0 }.lighter(-13.0))
    disc(pen, center - at(1.2, 1.8), radius - 2.2, color.lighter(0.0))
    oval(pen, center - at(0.0, radius * 0.55), 3.6, 2.0, color.lighter(-32.0))
    draw_pores(pen, sprig, i, center + at(0.0, 1.5), radius * 0.55)
  }
}

fn draw_fire(pen: Pen, sprig: Sprig) {
  color = sprig.color()
  ember = Color { ..color, hue: 32.0 }
  for i, (angle, length) in [(-0.2, 48.0), (0.3, 41.0), (-0.75, 31.0), (0.85, 27.0)] {
    knuckle = heading(angle * 1.3, length * 0.5)
    tip = knuckle + heading(angle * 0.4 + 0.2 * sprig.quirk(i), length * 0.5)
    line(pen, [Point {}, knuckle, tip], 13.0, color.lighter(-16.0))
    line(pen, [Point {}, knuckle, tip].map(point => point - at(0.8, 0.6)), 9.5, color.lighter(0.0))
    disc(pen, tip - at(0.6, 0.6), 3.8, ember.lighter(8.0))
    draw_pores(pen, sprig, i, knuckle, 3.5)
  }
}

fn draw_tubes(pen: Pen, sprig: Sprig) {
  color = sprig.color()
  for i, (angle, length, tone) in [(0.05, 60.0, -4.0), (-0.42, 43.0, 0.0), (0.48, 34.0, 4.0)] {
    height = length + 5.0 * sprig.quirk(i)
    pen.save()
    pen.rotate(angle + 0.15 * sprig.bend(i, 1.0))
    trace_blob(pen, [
      at(-5.0, 4.0),
      at(-9.5, -height * 0.5),
      at(-8.0, -height),
      at(-8.0, -height),
      at(8.0, -height),
      at(8.0, -height),
      at(9.5, -height * 0.5),
      at(5.0, 4.0),
    ])

    fill_with_gradient(pen, at(-9.0, 0.0), at(9.0, 0.0), [
      color.lighter(tone + 6.0),
      color.lighter(tone - 16.0),
    ])
    pen.fill()
    oval(pen, at(0.0, -height), 8.6, 4.4, color.lighter(20.0))
    oval(pen, at(0.0, -height), 5.8, 2.5, color.lighter(-36.0))
    pen.restore()
  }
}

fn draw_pores(pen: Pen, sprig: Sprig, lobe: Int, center: Point, spread: F64) {
  color = sprig.color().lighter(-24.0, opacity: 0.6)
  for i in 0..4 {
    offset = heading(F64(i) * 1.7 + sprig.quirk(lobe) * 3.0, spread * (0.45 + 0.18 * F64(i)))
    disc(pen, center + offset, 1.2, color)
  }
}

// A bow at the foot of a piece. It's the same size on any piece, so that it shows on the smallest.
pub fn draw_ribbon(pen: Pen) {
  knot = at(0.0, -3.0)
  for side in [-1.0, 1.0] {
    tail = [knot, at(side * 5.0, 4.0), at(side * 10.0, 9.0)]
    line(pen, tail, 5.4, ribbon_edge)
    line(pen, tail, 3.0, ribbon_color)
    blob(pen, [knot, knot, at(side * 17.0, -17.0), at(side * 19.0, 7.0)], ribbon_color)
    outline(pen, 1.3, ribbon_edge)
  }

  disc(pen, knot, 4.2, ribbon_edge)
  disc(pen, knot, 3.0, "#d6f4ff")
}
