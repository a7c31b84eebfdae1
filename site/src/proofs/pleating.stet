// Lemmas about pleatings, which are only for the prover.
part of pleating

proof fn pleats_fit(pleats: [Pleat], room: Int) {
  require room >= 0, every pleat in pleats { pleat.end() <= room }
  require every later in 0..pleats.size {
    every earlier in 0..later { pleats[earlier].end() < pleats[later].start }
  }

  claim pleats.sum(pleat => pleat.width()) <= room

  if pleats.last() is some(last) { pleats_fit(pleats[..pleats.size - 1], last.start) }
}

// The pleats are just the runs of hidden columns.
pub proof fn pleats_are_runs(pleating: Pleating, pleat: Pleat) {
  claim pleating.pleats.has(pleat)
    == (not pleating.hides(pleat.start - 1)
      and not pleating.hides(pleat.end())
      and every column in pleat.start..pleat.end() { pleating.hides(column) })

  if pleating.pleats.first_where(other => other.hides(pleat.start)) is some(other) {
    prove not pleating.hides(other.start - 1) and not pleating.hides(other.end())
  }
}

// A column that shows comes just after those that show to its left.
pub proof fn place_in_view(pleating: Pleating, column: Int) {
  require 0 <= column < pleating.cloth_width and not pleating.hides(column)
  claim pleating.in_view().get(pleating.in_view().count(other => other < column)) == column

  prove range_list(0, pleating.cloth_width)[column] == column
  prove pleating.in_view().has(column)

  if pleating.in_view().find(column) is some(at) {
    spec view = pleating.in_view()
    prove view == view[..at] + view[at..]
    prove view[..at].count(other => other < column) == at
    prove view[at..].count(other => other < column) == 0
  }
}

// Two pleatings that hide the same columns show the same ones.
pub proof fn same_hidden_same_view(a: Pleating, b: Pleating) {
  claim if a.cloth_width == b.cloth_width and b.hides_just(a.pleats) {
    a.in_view() == b.in_view()
  } by {
    filter_same(
      range_list(0, a.cloth_width),
      column => not a.hides(column),
      column => not b.hides(column),
    )
  }
}
