import ./helpers { pleated }

// This hangs 32 columns wide, from -1600 to 1600, with pegs at -1000 and -400. Their heads are 270
// threads above the print, and are the highest things on it.
fn curtain() -> Pleating { pleated(46, [(6, 3), (18, 4)]) }

test "a press takes the peg or the crease that it's on, and nothing that it's far from" {
  (pleating, is_finger) = (curtain(), each(false, true))
  for x in -3000..3000 by 40 {
    for y in -3000..4000 by 70 {
      hold = hold_at(Vector { x: F64(x), y: F64(y) }, pleating, is_finger)
      if x.abs() > 1900 or y < -600 or y > 2400 { expect hold is none }
      if x.abs() <= 1600 and 100 <= y <= 2000 { expect hold == :crease((x + 1650) / 100) }
      for i, peg_x in [-1000, -400] {
        is_held = hold == :peg(pleating.pleats[i])
        if (x - peg_x).abs() <= 70 and -340 <= y <= -30 { expect is_held }
        if (x - peg_x).abs() > 300 { expect not is_held }
      }
    }
  }
}
