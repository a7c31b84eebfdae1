// Hints, which are drawn on the cloth as a tailor would chalk them.
import browser
import ../drape { Drape, print_height }
import ../hint { Hint }
import ../pleating { Pleat }
import ../vector { Vector }
import ./curtain { bottom_at, top_at, trace_band }
import ./pen { Pen, circle, fill, line, outline }

const chalk = "#d2442c"

pub fn paint_hint(pen: Pen, hint: Hint, drape: Drape) {
  match hint {
    :pinch(pleat) => {
      mark_strip(pen, pleat, drape)
      (left, right) = (drape.crease_x(pleat.start), drape.crease_x(pleat.end()))
      if right - left > 250.0 { paint_arrow(pen, left + 50.0, right - 50.0) }
    }
    :let_out(pleat) => {
      x = drape.fold_x(pleat)
      dash_crease(pen, x)
      circle(pen, Vector { x, y: top_at(x) - 10.0 }, 175.0)
      outline(pen, chalk, 18.0)
    }
  }
}

pub fn mark_strip(pen: Pen, pleat: Pleat, drape: Drape) {
  trace_band(pen, drape, pleat.start, pleat.end())
  fill(pen, "rgb(255 197 51 / 0.2)")
  dash_crease(pen, drape.crease_x(pleat.start))
  dash_crease(pen, drape.crease_x(pleat.end()))
}

// It has a solid border, so that it isn't told from a hidden strip by its color alone.
pub fn mark_false_strip(pen: Pen, pleat: Pleat, drape: Drape) {
  trace_band(pen, drape, pleat.start, pleat.end())
  fill(pen, "rgb(123 63 196 / 0.25)")
  outline(pen, "#7b3fc4", 26.0)
}

fn dash_crease(pen: Pen, x: F64) {
  pen.set_line_dash([50.0, 45.0])
  line(pen, Vector { x, y: top_at(x) + 10.0 }, Vector { x, y: bottom_at(x) }, chalk, 14.0)
  pen.set_line_dash(List<F64>())
}

// The white edge keeps the arrow clear of the print behind it.
fn paint_arrow(pen: Pen, from: F64, to: F64) {
  y = print_height / 2.0
  pen.begin_path()
  pen.move_to(from, y)
  pen.line_to(to, y)
  pen.move_to(to - 70.0, y - 70.0)
  pen.line_to(to, y)
  pen.line_to(to - 70.0, y + 70.0)
  outline(pen, "#ffffff", 64.0)
  outline(pen, chalk, 28.0)
}
