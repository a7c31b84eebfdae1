// Where the cloth is at one moment. Positions are in threads, from the middle of the rail across
// and from the top of the print down.
import ./cloth
import ./pleating { Pleating }

pub const column_width = F64(cloth.column_width)
pub const print_height = F64(cloth.height)

// `openness` has each column's share of its full width, which is 0 once it's tucked away.
pub data Drape { left: F64, openness: List<F64> }

// The curtain at rest, in the middle of the rail.
pub fn Drape.of(pleating: Pleating) -> Drape {
  Drape {
    left: -F64(pleating.width()) * column_width / 2.0,
    openness: List.filled_by(pleating.cloth_width, column => {
      if pleating.hides(column) { 0.0 } else { 1.0 }
    }),
  }
}

pub fn Drape.crease_x(self, crease: Int) -> F64 { @left + @openness[..crease].sum() * column_width }
pub fn Drape.right(self) -> F64 { @crease_x(@openness.size) }
