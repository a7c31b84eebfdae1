// A whole picture, as it looks once it's wet.
import browser
import ../camera { Frame }
import ../cloth { Stroke, picture_width }
import ../curves
import ../drape { print_height }
import ../vector { Vector }
import ./pen { Pen, fill, follow, fresh_pen, ink_width, print_inks }

const size = Vector { x: F64(picture_width), y: print_height }

pub const picture_frame = Frame { center: size / 2.0, size }

// Each loop gets a wash of its own ink. The longest go first, so that a face doesn't cover its
// eyes.
pub fn paint_wet_picture(pen: Pen, picture: [Stroke], line_width: F64 = ink_width) {
  loops = picture.filter(stroke => stroke.is_loop())
  for stroke in loops.sorted_by(stroke => -curves.length(stroke.path()).to_int_clamped(0)) {
    pen.begin_path()
    follow(pen, stroke)
    fill(pen, stroke.ink.wash)
  }

  print_inks(pen, true, line_width, ink => {
    for stroke in picture {
      if stroke.ink == ink { follow(pen, stroke) }
    }
  })
}

pub fn paint_thumbnail(canvas: HTMLCanvasElement, picture: [Stroke]) {
  pen = fresh_pen(canvas, picture_frame) else return
  paint_wet_picture(pen, picture, line_width: 60.0)
}
