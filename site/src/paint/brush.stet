// The strokes that the pictures are made of.
import browser
import math { tau }
import extra/gestures { Placement }
import ../rules/vector { Vector, toward }

pub type Pen = CanvasRenderingContext2D

// Clears the canvas, fits it to the screen's pixels, and has the pen draw in the grove's
// millimeters.
pub fn begin(canvas: HTMLCanvasElement, camera: Placement) -> Pen? {
  ratio = min(window.device_pixel_ratio, 2.0)
  width = (F64(canvas.client_width) * ratio).to_int_clamped(low: 1)
  height = (F64(canvas.client_height) * ratio).to_int_clamped(low: 1)
  if canvas.width != width { canvas.width = width }
  if canvas.height != height { canvas.height = height }

  pen = try canvas.get_context("2d")
  pen.reset_transform()
  pen.clear_rect(0, 0, width, height)
  pen.translate(camera.x * ratio, camera.y * ratio)
  pen.scale(camera.scale * ratio, camera.scale * ratio)
  pen.line_cap = :round
  pen.line_join = :round
  pen
}

// A number from 0 to 1 that looks random, but is the same in every frame.
pub fn noise(seed: F64, draw: Int = 0) -> F64 {
  ((seed * 12.9898 + F64(draw) * 78.233).floor_mod(tau).sin() * 43758.5453).floor_mod(1.0)
}

pub fn fill(pen: Pen, color: Str) {
  pen.fill_style = color
  pen.fill()
}

pub fn stroke(pen: Pen, width: F64, color: Str) {
  pen.line_width = width
  pen.stroke_style = color
  pen.stroke()
}

pub fn circle(pen: Pen, center: Vector, radius: F64) {
  pen.begin_path()
  pen.arc(center.x, center.y, radius, 0, tau)
}

pub fn disc(pen: Pen, center: Vector, radius: F64, color: Str) {
  circle(pen, center, radius)
  fill(pen, color)
}

pub fn oval(pen: Pen, center: Vector, radii: Vector, tilt: F64, color: Str) {
  pen.begin_path()
  pen.ellipse(center.x, center.y, radii.x, radii.y, tilt, 0, tau)
  fill(pen, color)
}

pub fn path(pen: Pen, points: [Vector]) {
  pen.begin_path()
  for point in points { pen.line_to(point.x, point.y) }
}

pub fn line(pen: Pen, points: [Vector], width: F64, color: Str) {
  path(pen, points)
  stroke(pen, width, color)
}

// `rgb` is three numbers, as in "255 240 200".
pub fn glow(pen: Pen, center: Vector, radius: F64, rgb: Str, strength: F64) {
  light = pen.create_radial_gradient(center.x, center.y, 0, center.x, center.y, radius)
  light.add_color_stop(0, "rgb({rgb} / {strength})")
  light.add_color_stop(1, "rgb({rgb} / 0)")
  circle(pen, center, radius)
  pen.fill_style = light
  pen.fill()
}

pub fn leaf(pen: Pen, stalk: Vector, heading: F64, length: F64, color: Str, breadth: F64 = 0.36) {
  along = toward(heading) * length
  across = Vector(-along.y, along.x) * breadth
  (belly, tip) = (stalk + along * 0.42, stalk + along)
  pen.begin_path()
  pen.move_to(stalk.x, stalk.y)
  pen.quadratic_curve_to(belly.x + across.x, belly.y + across.y, tip.x, tip.y)
  pen.quadratic_curve_to(belly.x - across.x, belly.y - across.y, stalk.x, stalk.y)
  fill(pen, color)
}
