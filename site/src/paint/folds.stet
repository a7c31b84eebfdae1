// The pleats: their shadows, their pegs, and marks on the lines that come up to them.
import browser
import ../cloth { LineEnd }
import ../drape { Drape }
import ../pleating { Pleat }
import ../seam { Seam }
import ../vector { Vector }
import ./curtain { bottom_at, top_at, trace_band }
import ./pen { Pen, box, circle, fill, line, outline }

const shadow_width = 70.0

// Cloth gets darker as it turns away into a fold.
pub fn shade_closing_columns(pen: Pen, drape: Drape) {
  for column, openness in drape.openness {
    if not (0.0 < openness < 1.0) { continue }
    trace_band(pen, drape, column, column + 1)
    fill(pen, "rgb(90 70 30 / {0.5 * (1.0 - openness)})")
  }
}

pub fn paint_fold(pen: Pen, x: F64, drape: Drape) {
  shadow = pen.create_linear_gradient(x, 0, x + shadow_width, 0)
  shadow.add_color_stop(0, "rgb(90 70 30 / 0.26)")
  shadow.add_color_stop(1, "rgb(90 70 30 / 0)")
  pen.fill_style = shadow
  pen.fill_rect(x, top_at(x), min(shadow_width, drape.right() - x), bottom_at(x) - top_at(x))
}

// Lines that meet get a gold bead, and each loose end gets a red dot on its own side.
pub fn mark_seam(pen: Pen, seam: Seam, left: F64, right: F64) {
  for end in seam.loose_left { mark_end(pen, end, left - 12.0, 17.0, "#e0402a") }
  for end in seam.loose_right { mark_end(pen, end, right + 12.0, 17.0, "#e0402a") }
  for end in seam.met { mark_end(pen, end, (left + right) / 2.0, 25.0, "#ffb400") }
}

fn mark_end(pen: Pen, end: LineEnd, x: F64, radius: F64, color: Str) {
  circle(pen, Vector { x, y: F64(end.y) }, radius)
  outline(pen, "#ffffff", 14.0)
  fill(pen, color)
}

// A peg has its pleat's depth written on it, and turns gold when every line meets.
pub fn paint_peg(pen: Pen, pleat: Pleat, x: F64, is_whole: Bool) {
  (color, edge) = if is_whole { ("#ffc533", "#a06f00") } else { ("#f4806b", "#a63a28") }
  head = Vector { x, y: top_at(x) - 60.0 }
  box(pen, head - Vector { x: 34.0 }, 68.0, 240.0, 26.0)
  fill(pen, color)
  outline(pen, edge, 8.0)
  line(pen, head + Vector { y: 120.0 }, head + Vector { y: 236.0 }, edge, 8.0)
  circle(pen, head, 70.0)
  fill(pen, color)
  outline(pen, edge, 8.0)

  pen.font = "700 88px system-ui, sans-serif"
  pen.text_align = :center
  pen.fill_style = "#3a2410"
  pen.fill_text("{pleat.depth}", head.x, head.y + 31.0)
}

// Shows which crease a pinch would begin at.
pub fn paint_cursor(pen: Pen, x: F64) {
  (top, bottom) = (Vector { x, y: top_at(x) }, Vector { x, y: bottom_at(x) })
  line(pen, top, bottom, "rgb(36 64 110 / 0.55)", 12.0)
}
