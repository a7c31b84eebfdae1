// Small helpers for drawing on a canvas.
import browser
import math { tau }
import ../camera { Camera, Frame }
import ../cloth { Ink, Stroke }
import ../vector { Vector }

pub type Pen = CanvasRenderingContext2D

pub const ink_width = 19.0

// How many of the screen's own pixels the canvas covers.
pub fn pixel_size(canvas: HTMLCanvasElement) -> Vector {
  Vector { x: F64(canvas.client_width), y: F64(canvas.client_height) } * window.device_pixel_ratio
}

// Wipes the canvas, and gives a pen that draws the frame in threads. It's none while the canvas
// takes up no room.
pub fn fresh_pen(canvas: HTMLCanvasElement, frame: Frame) -> Pen? {
  size = pixel_size(canvas)
  if size.x < 1.0 or size.y < 1.0 { return none }
  canvas.width = size.x.round()
  canvas.height = size.y.round()
  pen = try canvas.get_context("2d")
  camera = Camera(frame, size.x, size.y)
  pen.set_transform(camera.scale, 0.0, 0.0, camera.scale, camera.origin.x, camera.origin.y)
  pen.line_cap = :round
  pen.line_join = :round
  pen
}

// The top left corner and the size of what the canvas shows, in threads.
pub fn area_in_view(pen: Pen) -> (Vector, Vector) {
  matrix = pen.get_transform()
  size = Vector { x: F64(pen.canvas.width), y: F64(pen.canvas.height) }
  (Vector { x: -matrix.e, y: -matrix.f } / matrix.a, size / matrix.a)
}

pub fn line(pen: Pen, from: Vector, to: Vector, color: Str, width: F64) {
  pen.begin_path()
  pen.move_to(from.x, from.y)
  pen.line_to(to.x, to.y)
  outline(pen, color, width)
}

pub fn circle(pen: Pen, center: Vector, radius: F64) {
  pen.begin_path()
  pen.arc(center.x, center.y, radius, 0, tau)
}

pub fn box(pen: Pen, corner: Vector, width: F64, height: F64, rounding: F64) {
  pen.begin_path()
  pen.round_rect(corner.x, corner.y, width, height, rounding)
}

pub fn fill(pen: Pen, color: Str) {
  pen.fill_style = color
  pen.fill()
}

pub fn outline(pen: Pen, color: Str, width: F64) {
  pen.stroke_style = color
  pen.line_width = width
  pen.stroke()
}

// Adds a stroke to the path, squeezed to `squeeze` of its width and then moved across to `left`.
pub fn follow(pen: Pen, stroke: Stroke, left: F64 = 0.0, squeeze: F64 = 1.0) {
  first = stroke.points.first() else return

  // A browser may skip a line with no length, so the nudge makes sure that a dot shows.
  pen.move_to(left + F64(first.x) * squeeze - 0.1, first.y)
  for point in stroke.points { pen.line_to(left + F64(point.x) * squeeze, point.y) }
}

// Prints the inks in their order. `add_strokes` adds one ink's strokes to the path.
pub fn print_inks(pen: Pen, is_wet: Bool, line_width: F64, add_strokes: fn(Ink)) {
  for ink in Ink.all {
    pen.begin_path()
    add_strokes(ink)
    outline(pen, if is_wet { ink.color } else { ink.dry().color }, line_width)
  }
}
