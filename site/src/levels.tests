import ./pleating { Pleat, Pleating }
import ./seam { Seam }

// Every pleating that can be made of pleats whose lines all meet.
fn tidy_pleatings(puzzle: Puzzle) -> List<Pleating> {
  var found: List<Pleating> = [Pleating.flat(puzzle.cloth.size)]
  for start in 0..puzzle.cloth.size {
    for depth in 1..=(puzzle.cloth.size - start) / 2 {
      pleat = Pleat { start, depth }
      if not Seam.across(pleat, puzzle.cloth).is_whole() { continue }
      for i in 0..found.size {
        var pleating = copy found[i]
        if pleating.pinch(pleat) { found.push(pleating) }
      }
    }
  }

  found
}

// A symmetrical picture also has folds where every line meets its mirror image. Those are fair
// traps, as long as they can't add up to the rail's width.
test "a curtain that fits the rail with every line met is solved" {
  level = each(Level.all)
  puzzle = level.recipe().puzzle() else panic("it makes no puzzle")
  expect puzzle.solution.pleats.size == level.pleat_count
  fitting = tidy_pleatings(puzzle).filter(pleating => pleating.width() == 24)
  expect fitting == [puzzle.solution]
}

test "each picture fits on the cloth" {
  level = each(Level.all)
  for stroke in level.recipe().picture {
    expect stroke.points.all(point => 0 < point.x < 2400 and 0 < point.y < 2000)
  }
}
