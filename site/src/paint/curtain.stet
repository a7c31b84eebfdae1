// The curtain itself: its cloth, its print and its rings.
import browser
import math
import ../cloth { Column, column_width }
import ../drape { Drape, print_height }
import ../vector { Vector }
import ./pen { Pen, circle, fill, follow, ink_width, line, outline, print_inks }
import ./room { rail_end, rail_y }

pub const cloth_color = "#fffaf0"

const header_height = 210.0
const hem_height = 70.0

// A column that's narrower than this is lost in the fold.
const least_openness = 0.08

// Cloth that's past the end of the rail has nothing to hang from. Only its edges droop, since the
// print has to stay level for heights to be compared.
fn droop(x: F64) -> F64 {
  overhang = max(x.abs() - rail_end, 0.0)
  150.0 * (1.0 - (-overhang / 450.0).exp())
}

pub fn top_at(x: F64) -> F64 { droop(x) - header_height }
pub fn bottom_at(x: F64) -> F64 { print_height + hem_height + droop(x) }

pub fn paint_cloth(pen: Pen, drape: Drape) {
  shadow = Vector { x: 26.0, y: 40.0 }
  pen.translate(shadow.x, shadow.y)
  trace_band(pen, drape, 0, drape.openness.size)
  fill(pen, "rgb(16 60 70 / 0.2)")
  pen.translate(-shadow.x, -shadow.y)
  trace_band(pen, drape, 0, drape.openness.size)
  fill(pen, cloth_color)

  for column, openness in drape.openness {
    if openness < least_openness { continue }
    x = drape.crease_x(column)
    line(pen, Vector { x, y: top_at(x) }, Vector { x, y: bottom_at(x) }, "#ece2cf", 5.0)
  }
}

// The outline of the cloth between two creases.
pub fn trace_band(pen: Pen, drape: Drape, from: Int, to: Int) {
  pen.begin_path()
  for crease in from..=to {
    pen.line_to(drape.crease_x(crease), top_at(drape.crease_x(crease)))
  }

  pen.line_to(drape.crease_x(to), bottom_at(drape.crease_x(to)))
  for crease in reverse from..to {
    (left, right) = (drape.crease_x(crease), drape.crease_x(crease + 1))
    middle = (left + right) / 2.0
    scallop = 55.0 * drape.openness[crease]
    pen.quadratic_curve_to(middle, bottom_at(middle) + scallop, left, bottom_at(left))
  }

  pen.close_path()
}

pub fn paint_print(pen: Pen, cloth: [Column], drape: Drape) {
  print_inks(pen, false, ink_width, ink => {
    for column, openness in drape.openness {
      if openness < least_openness { continue }
      left = drape.crease_x(column)
      for stroke in cloth[column].strokes {
        if stroke.ink == ink { follow(pen, stroke, left: left, squeeze: openness) }
      }
    }
  })
}

// There's a ring for every two columns, and those that miss the rail dangle.
pub fn paint_rings(pen: Pen, drape: Drape) {
  var x = drape.left + F64(column_width)
  while x < drape.right() {
    eyelet = Vector { x, y: top_at(x) + 42.0 }
    circle(pen, eyelet, 17.0)
    fill(pen, "#6f9f9c")
    outline(pen, "#d9a640", 10.0)

    pen.begin_path()
    if x.abs() < rail_end {
      pen.ellipse(x, (eyelet.y + rail_y - 30.0) / 2.0, 24, 96, 0, 0, math.tau)
    } else {
      pen.ellipse(x + x.sign() * 46.0, eyelet.y - 46.0, 24, 66, x.sign() * 0.8, 0, math.tau)
    }

    outline(pen, "#5d7c86", 11.0)
    x += 2.0 * F64(column_width)
  }
}
