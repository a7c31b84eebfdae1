import ./curves
import ./helpers { Presses, drawn }

test "a smudge covers just the cells whose middles are within 40 threads of a column's ink" (
  presses: Presses,
  choice: u8,
) {
  set_time_limit(120s)
  inked = cloth.cut_into_columns(drawn(presses).picture(), 24).filter(it => it.strokes.size > 0)
  column = inked.get(Int(choice) % max(inked.size, 1)) else Column {}
  (smudge, paths) = (Smudge.of(column), column.strokes.map(stroke => stroke.path()))
  for y in 12..=2012 by 25 {
    for x in 12..=112 by 25 {
      middle = Point { x, y }
      expect smudge.covers(middle)
        == paths.any(path => curves.passes_near(path, middle.vector(), 40.0))
    }
  }
}
