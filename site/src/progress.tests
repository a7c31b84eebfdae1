import ./levels { Level }

// The solution's pleats are made from right to left, and the last is left in hand.
fn all_but_won(level: Level) -> Game {
  var game = Game(level.recipe().puzzle() else panic("it makes no puzzle"))
  for pleat in reverse copy game.puzzle.solution.pleats {
    game.release()
    game.grab(:crease(pleat.start))
    game.pull(pleat.depth)
  }

  game
}

test "a curtain is recorded once, when its own last pleat is let go" {
  level = each(Level.all)
  var game = all_but_won(level), progress = Progress { solved: ["a dropped curtain"] }
  progress.record(level, game)
  expect progress.solved == ["a dropped curtain"] and progress.title_of(level) is none

  game.release()
  for other in Level.all[..] + [level] { progress.record(other, game) }
  expect progress.solved == ["a dropped curtain", level.name]
  expect progress.title_of(level) == level.title
}
