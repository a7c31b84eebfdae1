import ./helpers { pleated }
import ./levels { Level }

// The duck's cloth has 46 columns, and its pleats are (6, 3), (18, 4) and (32, 4).
fn duck() -> Game {
  Game(Level.duck.recipe().puzzle() else panic("the duck makes no puzzle"))
}

fn Game.drag(edit self, place: Int, steps: Int) {
  @grab(:crease(place))
  @pull(steps)
  @release()
}

test "the last pleat only counts once it's let go" {
  var game = duck()
  game.drag(32, 4)
  game.drag(26, -4)
  game.grab(:crease(6))
  game.pull(3)
  expect game.verdict() == :too_wide(6) and game.attempt().pleating.width() == 24
  game.release()
  expect game.verdict() == :solved
}

test "undo takes back each change, and skips drags that changed nothing" {
  var game = duck()
  game.drag(3, 1)
  game.drag(9, 0)
  game.let_all_out()
  game.let_all_out()
  game.undo()
  expect game.pleating == pleated(46, [(3, 1)])
  game.undo()
  expect game.pleating == pleated(46, []) and not game.can_undo()
}

test "undoing a pleat that's in hand lets go of it" {
  var game = duck()
  game.drag(3, 1)
  game.grab(:peg(Pleat { start: 3, depth: 1 }))
  game.undo()
  game.pull(2)
  game.release()
  expect game.pleating.pleats.is_empty()
}

test "a hint outlasts a drag that does nothing, but not an undo" {
  var game = duck()
  game.drag(3, 1)
  game.ask_for_hint()
  game.drag(9, 0)
  expect game.hint == :let_out(Pleat { start: 3, depth: 1 })
  game.undo()
  expect game.hint is none
}

fn reopened(kept: [(Int, Int)]) -> Game {
  pleats = kept.map(((start, depth)) => Pleat { start, depth })
  Game(duck().puzzle, kept: pleats, begins_with_hint: true)
}

test "a game reopens with its kept pleats, no hint and nothing to undo" {
  game = reopened([(44, 1), (6, 3), (12, 1)])
  expect game.pleating == pleated(46, [(6, 4), (44, 1)])
  expect game.hint is none and not game.can_undo()
}

test "it opens flat, with its hint, if kept pleats overlap, run off the cloth or solve it" {
  kept: List<(Int, Int)> = each(
    [],
    [(6, 3), (11, 1)],
    [(6, 3), (6, 3)],
    [(6, 3), (45, 1)],
    [(6, 3), (18, 4), (32, 4)],
    [(32, 4), (6, 1), (18, 4), (8, 2)],
  )
  game = reopened(kept)
  expect game.pleating.pleats.is_empty() and game.hint == :pinch(Pleat { start: 6, depth: 3 })
}
