// Each season's look: the color of the water, and what drifts in it.
import browser
import math { tau }
import ../rules/season { Season }
import ./pen { Pen, blob, disc, line, placed }
import ./point { Point, at, heading, scatter }
import ./water

// From the surface down to the sand.
pub fn water_colors(season: Season) -> List<Text> {
  match season {
    :spring => ["#35b0a0", "#1a7f82", "#125a68"]
    :summer => ["#8fe3ee", "#1f9fe0", "#1462b4"]
    :autumn => ["#d0904a", "#8a5a44", "#463c4c"]
    :winter => ["#c4cdf2", "#6670b8", "#343a7c"]
  }
}

// It goes behind the scenery, so that none of it is mistaken for a clipping.
pub fn draw(pen: Pen, season: Season, drift: F64, seconds: F64) {
  for i in 0..34 {
    nearness = 0.6 + 0.6 * scatter(i, 12)
    x = water.width * scatter(i, 13)
      + 0.3 * drift * nearness
      + 14.0 * (seconds * 0.7 + F64(i)).sin()
    y = (water.horizon * scatter(i, 14) + 11.0 * seconds * nearness).floor_mod(water.horizon)
    turn = tau * scatter(i, 15) + 0.3 * seconds
    placed(pen, at(x.floor_mod(water.width), y), turn, nearness, () => {
      pen.global_alpha = 0.8 * min(1.0, (water.horizon - y) / 120.0)
      match season {
        :spring => draw_blossom(pen)
        :summer => draw_glint(pen)
        :autumn => draw_leaf(pen, if i % 2 == 0 { "#c9381f" } else { "#f5b13d" })
        :winter => draw_snowflake(pen)
      }
    })
  }

  if season == :winter { draw_icicles(pen) }
}

fn draw_blossom(pen: Pen) {
  for petal in 0..5 {
    disc(pen, heading(F64(petal) * tau / 5.0, 6.0), 4.6, "#ffc9de")
  }

  disc(pen, Point {}, 2.6, "#fff3b0")
}

fn draw_glint(pen: Pen) {
  for ray in 0..8 {
    angle = F64(ray) * tau / 8.0
    line(pen, [heading(angle, 8.0), heading(angle, 12.0)], 2.0, "#ffe873")
  }

  disc(pen, Point {}, 5.0, "#ffe873")
}

fn draw_leaf(pen: Pen, color: Str) {
  (tip, stem) = (at(0.0, -15.0), at(0.0, 11.0))
  blob(pen, [tip, tip, at(12.0, 2.0), stem, stem, at(-12.0, 2.0)], color)
  line(pen, [at(0.0, -8.0), at(0.0, 16.0)], 1.3, "#6b2a14")
}

fn draw_snowflake(pen: Pen) {
  for arm in 0..3 {
    tip = heading(F64(arm) * tau / 6.0, 9.0)
    line(pen, [tip, Point {} - tip], 2.2, "#ffffff")
  }
}

fn draw_icicles(pen: Pen) {
  pen.begin_path()
  pen.move_to(0, 0)
  for i in 0..=60 {
    pen.line_to(F64(i) * 20.0, if i % 2 == 0 { 30.0 } else { 44.0 + 46.0 * scatter(i, 16) })
  }

  pen.line_to(water.width, 0)
  pen.fill_style = "rgb(244 250 255 / 0.9)"
  pen.fill()
}
