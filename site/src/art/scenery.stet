// Draws the scenery of one spot, with the origin at the middle of its floor.
import browser
import ../rules/species { Species }
import ../rules/tank { Scenery }
import ./pen { Color, Pen, blob, disc, fill_with_gradient, line, oval, placed, trace_blob }
import ./point { Point, at, heading, scatter }
import ./sprigs { Sprig }

data Planting { species: Species, root: Point, scale: F64, haze: F64, angle: F64 = 0.0 }

fn plant(species: Species, x: F64, y: F64, scale: F64, haze: F64) -> Planting {
  Planting { species, root: at(x, y), scale, haze, angle: x / 700.0 }
}

// Each list runs from the back of the tank to the front.
fn plantings(scenery: Scenery) -> List<Planting> {
  match scenery {
    :kelp => [
      plant(:kelp, -20.0, -12.0, 3.2, 0.9), plant(:kelp, 55.0, -10.0, 2.6, 0.8),
      plant(:kelp, -70.0, -4.0, 2.5, 0.65), plant(:kelp, 10.0, 0.0, 2.0, 0.55),
      plant(:lemon, -76.0, 12.0, 1.0, 0.45), plant(:lemon, 80.0, 10.0, 0.8, 0.45),
    ]
    :meadow => [
      plant(:lettuce, 0.0, -14.0, 3.0, 0.95),
      plant(:lettuce, -58.0, -6.0, 2.1, 0.8),
      plant(:lettuce, 58.0, -6.0, 2.2, 0.8),
      plant(:lettuce, -4.0, 2.0, 1.5, 0.65),
      plant(:breadcrumb, -78.0, 10.0, 1.1, 0.5),
      plant(:lettuce, 84.0, 12.0, 0.9, 0.5),
    ]
    :sand => []
    :reef => [
      plant(:dulse, 6.0, -96.0, 1.9, 0.8), plant(:dulse, -58.0, -52.0, 1.4, 0.65),
      plant(:fire, 62.0, -52.0, 1.4, 0.6), plant(:dulse, 10.0, -30.0, 1.0, 0.55),
      plant(:fire, -80.0, 12.0, 0.9, 0.45), plant(:dulse, 86.0, 12.0, 0.8, 0.45),
    ]
    :grotto => [
      plant(:wrack, -34.0, -226.0, 1.2, 0.55), plant(:wrack, 52.0, -208.0, 0.9, 0.6),
      plant(:tube, 8.0, -232.0, 0.9, 0.55), plant(:tube, 22.0, -6.0, 1.8, 0.85),
      plant(:wrack, -88.0, 12.0, 1.1, 0.5), plant(:tube, 90.0, 12.0, 1.1, 0.45),
    ]
  }
}

pub fn draw(pen: Pen, scenery: Scenery, flow: F64, seconds: F64) {
  match scenery {
    :sand => draw_starfish(pen)
    :reef => draw_boulders(pen)
    :grotto => draw_arch(pen)
    :kelp | :meadow => {}
  }

  for seed, planting in plantings(scenery) {
    sprig = Sprig {
      species: planting.species,
      seed,
      haze: planting.haze,
      flow: 0.5 * flow,
      seconds: 0.7 * seconds,
    }

    placed(pen, planting.root, planting.angle, planting.scale, () => sprigs.draw(pen, sprig))
  }
}

fn draw_rock(pen: Pen, corners: [Point], height: F64, color: Color) {
  trace_blob(pen, corners)
  fill_with_gradient(pen, at(0.0, -height), Point {}, [color.lighter(7.0), color.lighter(-6.0)])
  pen.fill()
}

fn draw_boulders(pen: Pen) {
  color = Color { hue: 345.0, saturation: 24.0, lightness: 27.0 }
  for (x, across, height) in [(6.0, 68.0, 116.0), (-58.0, 52.0, 70.0), (60.0, 54.0, 68.0)] {
    corners = [
      at(x - across - 6.0, 16.0), at(x - across, -height * 0.65), at(x - across * 0.3, -height),
      at(x + across * 0.7, -height * 0.9), at(x + across + 8.0, 16.0),
    ]

    draw_rock(pen, corners, height, color)
  }
}

fn draw_arch(pen: Pen) {
  color = Color { hue: 262.0, saturation: 24.0, lightness: 32.0 }
  outside = [
    at(-128.0, 14.0), at(-128.0, 14.0), at(-124.0, -110.0), at(-104.0, -150.0), at(-84.0, -232.0),
    at(10.0, -250.0), at(92.0, -212.0), at(104.0, -140.0), at(128.0, -90.0), at(128.0, 14.0),
    at(128.0, 14.0),
  ]

  draw_rock(pen, outside, 250.0, color)
  for i in 0..16 {
    pit = at(0.0, -70.0) + heading(F64(i) / 5.0 - 1.5, 1.0) * (100.0 + 8.0 * scatter(i, 1))
    disc(pen, at(pit.x, pit.y * 1.25), 2.0 + 5.0 * scatter(i, 2), color.lighter(-8.0, opacity: 0.7))
  }

  mouth = [
    at(-90.0, 14.0), at(-90.0, 14.0), at(-86.0, -120.0), at(-40.0, -196.0), at(52.0, -184.0),
    at(88.0, -100.0), at(90.0, 14.0), at(90.0, 14.0),
  ]

  draw_rock(pen, mouth, 190.0, Color { hue: 268.0, saturation: 42.0, lightness: 17.0 })
}

fn draw_starfish(pen: Pen) {
  blob(pen, [at(-92.0, 30.0), at(-72.0, -50.0), at(-14.0, -36.0), at(4.0, 30.0)], "#6f8a8c")
  oval(pen, at(6.0, 2.0), 19.0, 13.0, "#869c98")
  pen.save()
  pen.translate(-44.0, -14.0)
  for arm in 0..5 {
    line(pen, [Point {}, heading(F64(arm) * 1.257 + 0.3, 13.0)], 7.0, "#e9906a")
  }

  disc(pen, Point {}, 3.0, "#f8c9a4")
  pen.restore()
}
