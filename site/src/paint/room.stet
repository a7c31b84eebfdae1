// The bathroom behind the curtain.
import browser
import math { pi }
import ../camera { Frame }
import ../cloth { column_width, picture_width, rail_width }
import ../vector { Vector }
import ./pen { Pen, area_in_view, box, circle, fill, line, outline }

pub const rail_y = -330.0
pub const rail_end = F64(picture_width) / 2.0

const tile_size = 300.0
const tub_top = 1900.0
const floor_y = 2520.0

// Takes in the room's height, and a curtain of this many columns.
pub fn frame(columns: F64) -> Frame {
  width = (max(columns, F64(rail_width) + 2.0) + 2.0) * F64(column_width)
  Frame { center: Vector { y: 1020.0 }, size: Vector { x: width, y: 3160.0 } }
}

pub fn paint_room(pen: Pen) {
  paint_wall(pen)
  paint_floor(pen)
  paint_towel(pen, Vector { x: -2000.0, y: 650.0 })
  paint_porthole(pen, Vector { x: 1930.0, y: 640.0 })
  paint_tub(pen)
}

// The wall reaches the edges of a canvas of any shape.
fn paint_wall(pen: Pen) {
  (corner, size) = area_in_view(pen)
  pen.fill_style = "#e9f6f2"
  pen.fill_rect(corner.x, corner.y, size.x, size.y)
  columns = (size.x / 2.0 / tile_size).ceil().to_int_clamped()
  rows = ((floor_y - corner.y) / tile_size).ceil().to_int_clamped()
  for row in 1..=rows {
    for column in -columns..columns { paint_tile(pen, row, column) }
  }
}

// Only a tall canvas shows much of the floor.
fn paint_floor(pen: Pen) {
  (corner, size) = area_in_view(pen)
  pen.fill_style = "#2f6670"
  pen.fill_rect(corner.x, floor_y - 50.0, size.x, size.y)
  box(pen, Vector { x: -1050.0, y: floor_y + 200.0 }, 2100.0, 460.0, 230.0)
  fill(pen, "#f08f7c")
  box(pen, Vector { x: -960.0, y: floor_y + 280.0 }, 1920.0, 300.0, 150.0)
  outline(pen, "#fffaf0", 30.0)
}

// Rows are counted up from the floor. Glazed tiles never quite match, so each has its own shade.
fn paint_tile(pen: Pen, row: Int, column: Int) {
  corner = Vector { x: F64(column) * tile_size + 7.0, y: floor_y - F64(row) * tile_size + 7.0 }
  box(pen, corner, tile_size - 14.0, tile_size - 14.0, 22.0)
  shade = (row * row * 7 + column * column * 4 + row * column * 3 + column).floor_mod(5)
  fill(pen, "hsl(174 38% {71 + shade}%)")
}

fn paint_towel(pen: Pen, hook: Vector) {
  circle(pen, hook, 150.0)
  outline(pen, "#c9962f", 26.0)
  circle(pen, hook - Vector { y: 150.0 }, 42.0)
  fill(pen, "#d9a640")
  box(pen, hook + Vector { x: -170.0, y: 90.0 }, 380.0, 860.0, 40.0)
  fill(pen, "#d9745f")
  box(pen, hook + Vector { x: -205.0, y: 80.0 }, 380.0, 740.0, 40.0)
  fill(pen, "#f08f7c")
  pen.fill_style = "#fffaf0"
  for y in [620.0, 700.0] { pen.fill_rect(hook.x - 205.0, hook.y + y, 380, 36) }
}

fn paint_porthole(pen: Pen, center: Vector) {
  circle(pen, center, 310.0)
  fill(pen, "#dff3fb")
  pen.begin_path()
  pen.arc(center.x, center.y, 310, 0.2, pi - 0.2)
  fill(pen, "#6db8e3")
  circle(pen, center + Vector { x: 90.0, y: -100.0 }, 66.0)
  fill(pen, "#ffd977")
  circle(pen, center, 320.0)
  outline(pen, "#d9a640", 76.0)
  for rivet in 0..8 {
    circle(pen, center + Vector { x: 320.0 }.turned(F64(rivet) * pi / 4.0), 14.0)
    fill(pen, "#a5731f")
  }
}

fn paint_tub(pen: Pen) {
  half = rail_end + 170.0
  for side in [-1.0, 1.0] {
    foot = Vector { x: side * (half - 380.0), y: floor_y }
    line(pen, foot - Vector { x: side * 80.0, y: 170.0 }, foot, "#c9962f", 100.0)
    circle(pen, foot + Vector { x: side * 20.0 }, 62.0)
    fill(pen, "#dcab43")
  }

  pen.begin_path()
  pen.round_rect(-half, tub_top, 2.0 * half, 520.0, [0.0, 0.0, 460.0, 460.0])
  fill(pen, "#f08f7c")
  box(pen, Vector { x: -half - 70.0, y: tub_top - 60.0 }, 2.0 * half + 140.0, 120.0, 60.0)
  fill(pen, "#ffffff")
}

pub fn paint_rail(pen: Pen) {
  (left, right) = (Vector { x: -rail_end, y: rail_y }, Vector { x: rail_end, y: rail_y })
  shine = Vector { y: -9.0 }
  line(pen, left, right, "#b9852a", 44.0)
  line(pen, left + shine, right + shine, "#f3d582", 12.0)
  for side in [-1.0, 1.0] {
    knob = Vector { x: side * (rail_end + 58.0), y: rail_y }
    circle(pen, knob, 58.0)
    fill(pen, "#d9a640")
    outline(pen, "#a5731f", 10.0)
    circle(pen, knob + Vector { x: -16.0, y: -18.0 }, 16.0)
    fill(pen, "#fbe9b0")
  }
}
