import ./disguise { PleatCount }
import ./game { Game }
import ./grip { place_of }
import ./helpers { Presses, drawn }
import ./keys { press_key }
import ./levels { Level }
import ./secret { Secret, Seed }

type Start = Int where 0 <= it <= 53
type Depth = Int where 1 <= it <= 5

test "following the hints solves a curtain, whatever mess it's in" (
  level: Level,
  mess: List<(Start, Depth)>,
) {
  set_time_limit(120s)
  puzzle = level.recipe().puzzle() else panic("it makes no puzzle")
  var pleating = Pleating.flat(puzzle.cloth.size)
  for (start, depth) in mess { pleating.pinch(Pleat { start, depth }) }
  for _ in 0..pleating.pleats.size + level.pleat_count {
    hint = next_hint(puzzle, pleating) else break
    match hint {
      :let_out(pleat) => pleating.let_out(pleat)
      :pinch(pleat) => expect pleating.pinch(pleat)
    }
  }

  expect puzzle.judge(pleating) == :solved and next_hint(puzzle, pleating) is none
}

test "the hints and the keyboard solve a player's own drawing" (
  presses: Presses,
  pleat_count: PleatCount,
  seed: Seed,
  mess: List<(Start, Depth)>,
) {
  set_time_limit(120s)
  puzzle = Secret { drawing: drawn(presses), pleat_count, seed }.recipe().puzzle() else return
  var game = Game(puzzle)
  for (place, depth) in mess { pinch_by_keys(edit game, place, depth) }
  for _ in 0..game.pleating.pleats.size + pleat_count {
    game.ask_for_hint()
    match game.hint else break {
      :let_out(pleat) => _ = press_key(edit game, :let_out, place_of(pleat, game.pleating))
      :pinch(pleat) => pinch_by_keys(edit game, place_of(pleat, game.pleating), pleat.depth)
    }
  }

  expect game.verdict() == :solved
}

fn pinch_by_keys(edit game: Game, place: Int, depth: Int) {
  _ = press_key(edit game, :pinch, place)
  for _ in 0..depth { _ = press_key(edit game, :step(1), place) }
  _ = press_key(edit game, :pinch, place)
}
