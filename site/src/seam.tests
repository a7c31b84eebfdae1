import ./cloth { Ink }

fn ends(heights: [Int], ink: Ink = :kelp) -> List<LineEnd> { heights.map(y => LineEnd { ink, y }) }

test "lines meet if they have the same ink and nearly the same height" {
  seam = Seam.between(ends([900, 100, 500]), ends([112, 513]) + ends([900], ink: :coral))
  expect seam.met == ends([100]) and seam.loose_left == ends([500, 900])
  expect seam.summary() == "1 of 3 lines met" and not seam.is_whole()
}

test "an end has only one partner, and close ends all find theirs" {
  expect Seam.between(ends([100, 104]), ends([102])).summary() == "1 of 2 lines met"
  expect Seam.between(ends([102]), ends([100, 104])).summary() == "1 of 2 lines met"
  expect Seam.between(ends([110, 100]), ends([120, 108])).summary() == "all 2 lines meet"
}

test "a seam joins the columns just outside its pleat" {
  cloth = [
    Column { left_ends: ends([1000]), right_ends: ends([300]) },
    Column { left_ends: ends([300]) },
    Column { right_ends: ends([700]) },
    Column { left_ends: ends([300]) },
  ]
  expect Seam.across(Pleat { start: 1, depth: 1 }, cloth).is_whole()
  expect Seam.across(Pleat { start: 2, depth: 1 }, cloth).summary() == "no lines cross"
  expect not Seam.across(Pleat { start: 0, depth: 2 }, cloth).is_whole()
}

// There are few heights, so that many ends are near each other.
type Height = Int where 0 <= it <= 60

test "each end, from the top down, meets the highest one of its ink that's near and free" (
  lefts: List<(Bool, Height)>,
  rights: List<(Bool, Height)>,
) {
  (left, right) = (in_two_inks(lefts), in_two_inks(rights))
  var met = List<LineEnd>(), loose = List<LineEnd>(), free = right.sorted_by(end => end.y)
  for end in left.sorted_by(end => end.y) {
    if free.find_where(it => it.ink == end.ink and (it.y - end.y).abs() <= 12) is some(partner) {
      _ = free.remove(partner)
      met.push(end)
    } else {
      loose.push(end)
    }
  }

  by_ink = [met, loose, free].map(list => list.sorted_by(end => Int(end.ink)))
  seam = Seam.between(left, right)
  expect [seam.met, seam.loose_left, seam.loose_right] == by_ink
}

fn in_two_inks(ends: [(Bool, Height)]) -> List<LineEnd> {
  ends.map(((is_blue, y)) => LineEnd { ink: if is_blue { :sky } else { :kelp }, y })
}
