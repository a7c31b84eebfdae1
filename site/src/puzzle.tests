import ./cloth { Point, Stroke }
import ./helpers { pleated }

// Each letter stands for a column with a dot at its own height.
fn columns(letters: Str) -> List<Column> {
  letters.bytes.map(letter => {
    Column { strokes: [Stroke { ink: :navy, points: [Point { x: 50, y: letter }] }] }
  })
}

test "the secret is spread apart, and doodles outside the hidden strips are dropped" {
  puzzle = Puzzle(columns("CAT"), pleated(9, [(1, 1), (4, 2)]), columns("stuvwxyz!"))
  expect puzzle.cloth == columns("CtuAwxyzT")
}

test "a curtain has to fit the rail and show the secret" {
  puzzle = Puzzle(columns("CAT"), pleated(7, [(1, 2)]), columns("-wxyz--"))
  expect puzzle.judge(pleated(7, [])) == :too_wide(4)
  expect puzzle.judge(pleated(7, [(1, 3)])) == :too_narrow(2)
  expect puzzle.judge(pleated(7, [(2, 2)])) == :wrong_picture
  expect puzzle.judge(pleated(7, [(1, 2)])) == :solved
}

test "other pleats that show the same columns are accepted too" {
  puzzle = Puzzle(columns("CAT"), pleated(7, [(1, 2)]), columns("-xyAz--"))
  expect puzzle.cloth == columns("CxyAzAT")
  expect puzzle.judge(pleated(7, [(1, 1), (4, 1)])) == :solved
  expect puzzle.judge(pleated(7, [(1, 1), (3, 1)])) == :solved
}

test "the right columns in the wrong order aren't accepted" {
  puzzle = Puzzle(columns("CAT"), pleated(7, [(1, 2)]), columns("-TAxy--"))
  expect puzzle.judge(pleated(7, [(3, 2)])) == :wrong_picture
}
