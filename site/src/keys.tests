import ./cloth { Column }
import ./helpers { pleated }
import ./pleating { Pleating }
import ./puzzle { Puzzle }

// Eight columns are few enough for random keys to reach the edges and other pleats.
fn small_game() -> Game {
  Game(Puzzle(List.filled(6, Column {}), pleated(8, [(2, 1)]), List.filled(8, Column {})))
}

type Which = Int where 0 <= it < 7

test "whatever keys are pressed, Undo goes back through each pleating that they made" (
  presses: List<Which>,
) {
  var game = small_game(), place = 4, seen: List<Pleating> = [pleated(8, [])]
  for which in presses {
    place = press_key(edit game, cloth_keys[which].id, place)
    if game.pleating != seen.last() { seen.push(game.pleating) }
  }

  for pleating in reverse seen {
    expect game.pleating == pleating
    game.undo()
  }

  expect not game.can_undo()
}

test "pulling back from an obstacle takes effect at once, on either side" {
  way = each(-1, 1)
  var game = small_game()
  _ = press_key(edit game, :pinch, 4)
  for _ in 0..5 { _ = press_key(edit game, :step(way), 4) }
  expect game.attempt().steps == 2 * way
  _ = press_key(edit game, :step(-way), 4)
  expect game.attempt().steps == way
}
