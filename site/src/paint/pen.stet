// Shapes that the other painters share.
import browser
import math { pi, tau }
import ../rules/plane { Vector }

pub type Pen = CanvasRenderingContext2D

// Adds a circle to the path.
pub fn circle(pen: Pen, middle: Vector, radius: F64) {
  pen.move_to(middle.x + radius, middle.y)
  pen.arc(middle.x, middle.y, radius, 0, tau)
}

pub fn fill_circle(pen: Pen, middle: Vector, radius: F64, color: Str) {
  pen.begin_path()
  circle(pen, middle, radius)
  fill(pen, color)
}

pub fn fill_oval(pen: Pen, middle: Vector, radii: Vector, color: Str, tilt: F64 = 0.0) {
  pen.begin_path()
  pen.ellipse(middle.x, middle.y, radii.x, radii.y, tilt, 0, tau)
  fill(pen, color)
}

// Strokes part of a circle around the axle. The canvas measures its angles from the right and
// clockwise, where the game measures them from the bottom and counterclockwise.
pub fn band(pen: Pen, radius: F64, from: F64, to: F64, width: F64, color: Str) {
  pen.begin_path()
  pen.arc(0, 0, radius, pi / 2.0 - to, pi / 2.0 - from)
  stroke(pen, width, color)
}

pub fn hoop(pen: Pen, radius: F64, width: F64, color: Str) {
  band(pen, radius, 0.0, tau, width, color)
}

// Adds a line through the points to the path.
pub fn line(pen: Pen, points: [Vector]) {
  for i, point in points {
    if i == 0 { pen.move_to(point.x, point.y) } else { pen.line_to(point.x, point.y) }
  }
}

pub fn fill(pen: Pen, color: Str) {
  pen.fill_style = color
  pen.fill()
}

pub fn stroke(pen: Pen, width: F64, color: Str) {
  pen.line_width = width
  pen.stroke_style = color
  pen.stroke()
}

// Runs `paint` with the pen moved to a point and turned counterclockwise, and then puts it back.
pub fn placed(pen: Pen, at: Vector, angle: F64, paint: fn()) {
  pen.save()
  pen.translate(at.x, at.y)
  pen.rotate(-angle)
  paint()
  pen.restore()
}

pub fn xy(x: F64, y: F64) -> Vector { Vector { x, y } }
