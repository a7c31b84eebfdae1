import ./levels { Level }

type Spot = Int where 0 <= it <= 53
type Depth = Int where 1 <= it <= 5

test "following the hints solves a curtain, whatever mess it's in" (
  level: Level,
  mess: List<(Spot, Depth)>,
) {
  set_time_limit(120s)
  puzzle = level.recipe().puzzle() else panic("it makes no puzzle")
  var pleating = Pleating.flat(puzzle.cloth.size)
  for (start, depth) in mess { pleating.pinch(Pleat { start, depth }) }
  for _ in 0..pleating.pleats.size + level.pleat_count {
    hint = next_hint(puzzle, pleating) else break
    match hint {
      :let_out(pleat) => pleating.let_out(pleat)
      :pinch(pleat) => expect pleating.pinch(pleat)
    }
  }

  expect puzzle.judge(pleating) == :solved and next_hint(puzzle, pleating) is none
}
