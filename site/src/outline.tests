import ./cloth { Point }

test "lines are read in tens of threads, in the ink that was named last" {
  (a, b, c) = (Point { x: 10, y: 20 }, Point { x: 35, y: 20 }, Point { x: 35, y: 90 })
  expect read_outline("gold M 1 2 L 3.5 2 L 3.5 9 Z\n coral M 1 2 L 3.5 9")
    == [Stroke { ink: :gold, points: [a, b, c, a] }, Stroke { ink: :coral, points: [a, c] }]
}

test "a curve passes halfway to the point that it leans toward" {
  [curve] = read_outline("M 0 0 Q 10 20 20 0") else panic("there should be one stroke")
  expect curve.points.last() == Point { x: 200, y: 0 }
  expect 99 <= (curve.points.map(point => point.y).max() else 0) <= 100
}

test "a circle closes, and keeps its radius" {
  [circle] = read_outline("O 50 60 10") else panic("there should be one stroke")
  expect circle.points.first() == circle.points.last()
  center = Vector { x: 500.0, y: 600.0 }
  expect circle.points.all(point => point.vector().distance_to(center).is_near(100.0, 1.0))
}
