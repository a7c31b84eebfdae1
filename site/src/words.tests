import ./cloth { Column, LineEnd }
import ./helpers { pleated }

// A level line runs through every column, so it meets across any fold. Only `fall` tells the
// columns apart.
fn level_line(falls: [Int]) -> List<Column> {
  falls.map(fall => {
    ends: List<LineEnd> = [LineEnd { ink: :kelp, y: 500, fall }]
    Column { left_ends: ends, right_ends: ends }
  })
}

fn pinched_at(place: Int) -> Game {
  var game = Game(Puzzle(level_line([1, 2, 3]), pleated(5, [(1, 1)]), level_line([0; 5])))
  game.grab(:crease(place))
  game.pull(1)
  game.release()
  game
}

test "a player isn't sent to look for loose ends when there are none" {
  expect status(pinched_at(2), "A line").starts_with("It fits, and every line meets")
  expect status(pinched_at(3), "A line").ends_with("Look for lines that don't meet.")
}

test "a title keeps its own punctuation" {
  expect status(pinched_at(1), "A line") == "A line!"
  expect status(pinched_at(1), "Marry me?") == "Marry me?"
}
