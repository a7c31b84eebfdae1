import ./pleating { Pleat, Pleating }
import ./puzzle { Puzzle }
import ./seam { Seam }

// Every pleating that can be made of pleats whose lines all meet.
fn tidy_pleatings(puzzle: Puzzle) -> List<Pleating> {
  var found: List<Pleating> = [Pleating.flat(puzzle.cloth.size)]
  for start in 0..puzzle.cloth.size {
    for depth in 1..=(puzzle.cloth.size - start) / 2 {
      pleat = Pleat { start, depth }
      if not Seam.across(pleat, puzzle.cloth).is_whole() { continue }
      for i in 0..found.size {
        var pleating = copy found[i]
        if pleating.pinch(pleat) { found.push(pleating) }
      }
    }
  }

  found
}

// A symmetrical picture also has folds where every line meets its mirror image. Those are fair
// traps, as long as they can't add up to the rail's width.
test "a curtain that fits the rail with every line met is solved" {
  level = each(Level.all)
  puzzle = level.recipe().puzzle() else panic("it makes no puzzle")
  expect puzzle.solution.pleats.size == level.pleat_count
  fitting = tidy_pleatings(puzzle).filter(pleating => pleating.width() == 24)
  expect fitting == [puzzle.solution]
}

test "each picture fits on the cloth" {
  level = each(Level.all)
  for stroke in level.recipe().picture {
    expect stroke.points.all(point => 0 < point.x < 2400 and 0 < point.y < 2000)
  }
}

// Each strip is given by its first and last columns.
test "each curtain has its own width and strips" {
  (level, width, strips) = each(
    (Level.duck, 46, "6-11 18-25 32-39"),
    (Level.whale, 50, "6-11 15-22 28-31 36-43"),
    (Level.teapot, 52, "5-10 15-22 27-34 40-45"),
    (Level.sailboat, 54, "3-6 12-17 22-29 34-39 43-48"),
    (Level.cat, 54, "4-7 12-17 22-27 31-38 43-48"),
    (Level.lighthouse, 54, "3-6 12-17 22-29 33-38 43-48"),
    (Level.owl, 54, "4-7 11-14 18-21 25-28 32-39 44-49"),
    (Level.bicycle, 54, "4-7 11-14 18-21 25-28 32-39 43-48"),
  )
  puzzle = level.recipe().puzzle() else panic("it makes no puzzle")
  expect puzzle.cloth.size == width
  expect puzzle.solution.pleats.map(pleat => "{pleat.start}-{pleat.end() - 1}").join(" ") == strips
}
