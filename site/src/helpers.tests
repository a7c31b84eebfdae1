import ./pleating { Pleat, Pleating }

// A pleating from each pleat's start and depth.
pub fn pleated(cloth_width: Size, pleats: [(Int, Int)]) -> Pleating {
  var pleating = Pleating.flat(cloth_width)
  for (start, depth) in pleats {
    if not pleating.pinch(Pleat { start, depth }) { panic("the test's pleats don't fit") }
  }

  pleating
}
