import ./helpers { points_at }

type Coordinate = Int where -150 <= it <= 550

fn line(points: [(Int, Int)]) -> Stroke { Stroke { ink: :coral, points: points_at(points) } }

test "a line is cut where it crosses each crease" {
  columns = cut_into_columns([line([(250, 500), (50, 100)])], 4)
  expect columns[0].strokes == [line([(100, 200), (50, 100)])]
  expect columns[1].strokes == [line([(100, 400), (0, 200)])]
  expect columns[2].strokes == [line([(50, 500), (0, 400)])]
  expect columns[3] == Column {}
  expect columns[1].left_ends == [LineEnd { ink: :kelp, y: 200, fall: 200 }]
  expect columns[1].right_ends == [LineEnd { ink: :kelp, y: 400, fall: 200 }]
}

test "a line that runs down a crease doesn't cross it" {
  columns = cut_into_columns([line([(100, 0), (100, 900)])], 2)
  expect columns == [Column {}, Column { strokes: [line([(0, 0), (0, 900)])] }]
}

test "ink stays in its column, and each line goes on in the next" (
  corners: List<(Coordinate, Coordinate)>,
) {
  columns = cut_into_columns([line(corners.map(((x, y)) => (Int(x), Int(y))))], 4)
  for column in columns {
    expect column.strokes.all(stroke => stroke.points.all(point => 0 <= point.x <= column_width))
  }

  for crease in 1..4 {
    expect columns[crease - 1].right_ends == columns[crease].left_ends
  }
}
