// The shower that runs when a curtain is solved, and brings out the picture's colors.
import browser
import random
import ../cloth { Stroke }
import ../drape { Drape, print_height }
import ../vector { Vector }
import ./curtain { cloth_color, trace_band }
import ./pen { Pen, circle, fill, line, outline }
import ./picture { paint_wet_picture }
import ./room { rail_end }

// The cloth is wet through once this much of the shower has run.
const soaking_time = 0.4

// Paints the wet picture over the dry one, as far down as the water has come.
pub fn soak(pen: Pen, picture: [Stroke], drape: Drape, progress: F64) {
  pen.save()
  clip_to_wet_part(pen, (print_height + 900.0) * progress / soaking_time - 500.0)
  trace_band(pen, drape, 0, drape.openness.size)
  fill(pen, cloth_color)
  pen.clip()
  pen.translate(drape.left, 0)
  paint_wet_picture(pen, picture)
  pen.restore()
}

// Water runs down in fingers, and not in a level line.
fn clip_to_wet_part(pen: Pen, depth: F64) {
  pen.begin_path()
  pen.move_to(rail_end, -1000)
  pen.line_to(-rail_end, -1000)
  for step in 0..=120 {
    x = rail_end * (F64(step) / 60.0 - 1.0)
    pen.line_to(x, depth + 90.0 * (x / 70.0).sin() + 110.0 * (x / 190.0).sin())
  }

  pen.clip()
}

// The seed is fixed, so each drop and bubble keeps its own path from frame to frame.
pub fn paint_spray(pen: Pen, progress: F64) {
  var rng = random.new(1)
  for _ in 0..110 {
    (x, start) = ((rng.float() * 2.0 - 1.0) * rail_end, rng.float() * soaking_time)
    y = (progress - start) * 16000.0 - 800.0
    if y < print_height {
      line(pen, Vector { x, y }, Vector { x, y: y + 130.0 }, "#8fcdf0b0", 12.0)
    }
  }

  for _ in 0..46 {
    (x, start) = ((rng.float() * 2.0 - 1.0) * (rail_end + 400.0), 0.2 + rng.float() * 0.3)
    paint_soap_bubble(pen, x, 35.0 + 75.0 * rng.float(), (progress - start) * 2.0)
  }
}

// A bubble swells, drifts up and fades as its age goes from 0 to 1.
fn paint_soap_bubble(pen: Pen, x: F64, radius: F64, age: F64) {
  if not (0.0 < age < 1.0) { return }
  center = Vector { x: x + 70.0 * (age * 7.0 + x).sin(), y: print_height - age * radius * 26.0 }
  pen.global_alpha = min(1.0, 4.0 * (1.0 - age))
  circle(pen, center, radius * min(1.0, age * 8.0))
  fill(pen, "#ffffff70")
  outline(pen, "#a9d8f2", 8.0)
  pen.global_alpha = 1.0
}
