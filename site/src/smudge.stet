// The part of a column that's on or beside its ink. Every hidden column is compared with each of
// the secret's, so a busy one's lines are only gone over once, to make this.
import ./cloth { Column, Point }
import ./grid { Grid }

const cell_size = 25
const reach = 40

pub type Smudge { covered: Grid }

pub fn Smudge.of(column: Column) -> Smudge {
  var covered = Grid(0, cloth.column_width, cell_size)
  for stroke in column.strokes { covered.add_stroke(stroke, reach) }
  Smudge { covered }
}

// Whether the middle of the cell that holds a point is near ink.
pub fn Smudge.covers(self, point: Point) -> Bool { @covered.has_ink_at(point) }
