import ./helpers { cuts_at, penned, wedge }

fn limit_after(cuts: [(Int, Int)], change: Change) -> Limit? {
  broken_limit(changed(cuts_at(cuts), change), wedge().picture())
}

const three: List<(Int, Int)> = [(5, 2), (12, 4), (18, 3)]
const six: List<(Int, Int)> = [(5, 2), (8, 2), (12, 4), (15, 2), (18, 3), (21, 2)]

test "a change is made in its place, and a new cut is 2 deep" {
  cuts = cuts_at(three)
  expect changed(cuts, :add(8)) == cuts_at([(5, 2), (8, 2), (12, 4), (18, 3)])
  expect changed(cuts, :remove(12)) == cuts_at([(5, 2), (18, 3)])
  expect changed(cuts, :set_depth(5, 4)) == cuts_at([(5, 4), (12, 4), (18, 3)])
}

test "a change may go right up to each limit, and no further" {
  expect [3, 7, 10, 14, 21].all(crease => limit_after(three, :add(crease)) is none)
  expect [11, 12, 13].all(crease => limit_after(three, :add(crease)) == :too_close)
  expect [-1, 0, 2, 22, 24].all(crease => limit_after(three, :add(crease)) == :no_line)
  expect limit_after(three, :set_depth(12, 5)) == :too_deep
  expect limit_after(three, :set_depth(5, 1)) == :too_shallow
  expect limit_after(six[..5], :add(21)) is none
  expect limit_after(six, :add(10)) == :too_many
  expect limit_after(six, :set_depth(5, 3)) == :too_much
  expect limit_after([(5, 4), (8, 4), (12, 4), (15, 2)], :add(18)) == :too_much
  expect limit_after([(12, 4)], :remove(12)) == :too_few
}

test "a line that ends on a crease crosses it from the left, but not from the right" {
  picture = penned([[(500, 300), (900, 300)]]).picture()
  expect crossed_creases(picture) == [6, 7, 8, 9]
}
