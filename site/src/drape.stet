// Where the cloth is at one moment. Positions are in threads, from the middle of the rail across
// and from the top of the print down.
import ./cloth { column_width }
import ./pleating { Pleat, Pleating }

pub const print_height = F64(cloth.height)

// `openness` has each column's share of its full width, which is 0 once it's tucked away.
pub data Drape { left: F64, openness: List<F64> }

// The curtain at rest, in the middle of the rail.
pub fn Drape.of(pleating: Pleating) -> Drape {
  Drape {
    left: -F64(pleating.width()) * F64(column_width) / 2.0,
    openness: List.filled_by(pleating.cloth_width, column => {
      if pleating.hides(column) { 0.0 } else { 1.0 }
    }),
  }
}

// Moves a share of the way to another drape of the same cloth.
pub fn Drape.approach(edit self, target: Drape, share: F64) {
  @left = ease(@left, target.left, share, 0.5)
  for column, openness in target.openness {
    @openness[column] = ease(@openness[column], openness, share, 0.005)
  }
}

// Easing alone would never arrive, so this jumps the last little way.
pub fn ease(from: F64, to: F64, share: F64, near_enough: F64) -> F64 {
  if from.is_near(to, near_enough) { to } else { from + (to - from) * share }
}

// Where a pleat's fold is, or the middle of its cloth while that's still closing.
pub fn Drape.fold_x(self, pleat: Pleat) -> F64 {
  (@crease_x(pleat.start) + @crease_x(pleat.end())) / 2.0
}

pub fn Drape.crease_x(self, crease: Int) -> F64 {
  @left + @openness[..crease].sum() * F64(column_width)
}

pub fn Drape.right(self) -> F64 { @crease_x(@openness.size) }
