// Shapes that the canvas has no single call for.
import browser
import math { tau }
import ./point { Point }

pub type Pen = CanvasRenderingContext2D

// The hue is in degrees, and the others are percentages.
pub data Color { hue: F64, saturation: F64, lightness: F64 }

pub fn Color.lighter(self, by: F64, opacity: F64 = 1.0) -> Text {
  "hsl({@hue.round()} {@saturation.round()}% {(@lightness + by).round()}% / {opacity.to_fixed(2)})"
}

// Returns a pen on a cleared canvas, which is `width` units across however many pixels it has.
pub fn for_canvas(canvas: HTMLCanvasElement, width: F64) -> Pen? {
  pen = try canvas.get_context("2d")
  pen.reset_transform()
  pen.clear_rect(0, 0, canvas.width, canvas.height)
  pen.scale(F64(canvas.width) / width, F64(canvas.width) / width)
  pen.line_cap = :round
  pen.line_join = :round
  pen
}

// Draws with the origin moved to a point, and turned and scaled about it.
pub fn placed(pen: Pen, origin: Point, angle: F64, scale: F64, draw: fn()) {
  pen.save()
  pen.translate(origin.x, origin.y)
  pen.rotate(angle)
  pen.scale(scale, scale)
  draw()
  pen.restore()
}

pub fn oval(pen: Pen, center: Point, across: F64, down: F64, color: Str) {
  pen.fill_style = color
  pen.begin_path()
  pen.ellipse(center.x, center.y, across, down, 0, 0, tau)
  pen.fill()
}

pub fn disc(pen: Pen, center: Point, radius: F64, color: Str) {
  oval(pen, center, radius, radius, color)
}

pub fn ring(pen: Pen, center: Point, radius: F64, width: F64, color: Str) {
  pen.begin_path()
  pen.arc(center.x, center.y, radius, 0, tau)
  outline(pen, width, color)
}

// Strokes the path that was last traced.
pub fn outline(pen: Pen, width: F64, color: Str) {
  pen.line_width = width
  pen.stroke_style = color
  pen.stroke()
}

pub fn line(pen: Pen, points: [Point], width: F64, color: Str) {
  pen.begin_path()
  for point in points { pen.line_to(point.x, point.y) }
  outline(pen, width, color)
}

// Fills a closed curve that rounds off every corner of a polygon.
pub fn blob(pen: Pen, corners: [Point], fill: Str) {
  trace_blob(pen, corners)
  pen.fill_style = fill
  pen.fill()
}

pub fn trace_blob(pen: Pen, corners: [Point]) {
  start = corners[corners.size - 1].toward(corners[0], 0.5)
  pen.begin_path()
  pen.move_to(start.x, start.y)
  for i, corner in corners {
    end = corner.toward(corners[(i + 1) % corners.size], 0.5)
    pen.quadratic_curve_to(corner.x, corner.y, end.x, end.y)
  }
}

// Makes the next fills blend evenly through these colors, from one point to another.
pub fn fill_with_gradient(pen: Pen, from: Point, to: Point, colors: [Text]) {
  gradient = pen.create_linear_gradient(from.x, from.y, to.x, to.y)
  for i, color in colors {
    gradient.add_color_stop(F64(i) / F64(colors.size - 1), color)
  }

  pen.fill_style = gradient
}

// Gives a canvas as many pixels as it covers on the screen, up to twice its size in CSS pixels.
pub fn sharpen(canvas: HTMLCanvasElement, height_to_width: F64) {
  width = F64(canvas.client_width) * min(window.device_pixel_ratio, 2.0)
  if canvas.width == width.to_int_clamped(1, 4000) { return }
  canvas.width = width.to_int_clamped(1, 4000)
  canvas.height = (F64(canvas.width) * height_to_width).to_int_clamped(1, 4000)
}
