type Start = Int where 0 <= it <= 13
type Depth = Int where 1 <= it <= 3
type Move = pinch(Start, Depth) | let_out_first

test "a pleat hides twice its depth" {
  var pleating = Pleating.flat(8)
  expect pleating.pinch(Pleat { start: 1, depth: 2 })
  expect pleating.shown() == [0, 5, 6, 7] and pleating.width() == 4
}

test "a pleat can't take another's cloth, or run off the edge" {
  var pleating = Pleating.flat(8)
  pleating.pinch(Pleat { start: 2, depth: 1 })
  expect not pleating.pinch(Pleat { start: 3, depth: 1 })
  expect not pleating.pinch(Pleat { start: 0, depth: 3 })
  expect not pleating.pinch(Pleat { start: 7, depth: 1 })
  expect pleating.pleats == [Pleat { start: 2, depth: 1 }]
}

test "pleats that touch become one, even if it hides the whole cloth" {
  var pleating = Pleating.flat(8)
  pleating.pinch(Pleat { start: 6, depth: 1 })
  pleating.pinch(Pleat { start: 0, depth: 1 })
  pleating.pinch(Pleat { start: 2, depth: 2 })
  expect pleating.pleats == [Pleat { start: 0, depth: 4 }] and pleating.shown().is_empty()
}

test "pleating matches a plain row of hidden and shown columns" (moves: List<Move>) {
  var pleating = Pleating.flat(12), is_hidden = List.filled(12, false)
  for move in moves {
    match move {
      :pinch(start, depth) => {
        end = start + depth + depth
        is_free = end <= 12 and not is_hidden[start..end].has(true)
        expect pleating.pinch(Pleat { start, depth }) == is_free
        if is_free { is_hidden[start..end].fill(true) }
      }
      :let_out_first => {
        var column = is_hidden.find(true) else continue
        first = pleating.pleats[0]
        pleating.let_out(first)
        while is_hidden.get(column) == true {
          is_hidden[column] = false
          column += 1
        }
      }
    }

    expect pleating.shown().size == is_hidden.count(hidden => not hidden)
    expect pleating.shown().all(column => not is_hidden[column])
  }
}
