// A secret that someone has drawn.
import ./cloth { Ink, Point, Stroke }
import ./curves
import ./motifs
import ./promised
import ./vector { Vector }

// This is several times what the page's own pictures use. It keeps a stranger's link quick to open.
pub const most_ink = 200000

// A point makes the link longer even if it adds little to its line.
const ink_per_point = 30

// Keeps a line's thickness on the cloth.
const margin = 10
const last_x = cloth.picture_width - margin
const last_y = cloth.height - margin

// A fish that's stamped with a click has its nose this far to the right of its middle.
pub const usual_fish_reach = 125

pub type Shape = line | bubble | seaweed | fish

// A line passes by all of its points. The other shapes stretch from the first to the last.
pub data Mark { shape: Shape, ink: Ink, points: List<Point> }
  where points.size > 0 and points.all(point => is_on_cloth(point))

pub fn is_on_cloth(point: Point) -> Bool {
  margin <= point.x <= last_x and margin <= point.y <= last_y
}

pub fn nearest_on_cloth(point: Point) -> Point {
  claim is_on_cloth(result)

  Point { x: point.x.clamp(margin, last_x), y: point.y.clamp(margin, last_y) }
}

// This goes by the cloth's own size, and not by the limits that the code keeps to.
pub spec fn is_all_on_cloth(strokes: [Stroke]) -> Bool {
  width = cloth.rail_width * cloth.column_width
  every stroke in strokes {
    stroke.points.all(point => 0 <= point.x < width and 0 <= point.y <= cloth.height)
  }
}

// A click, or a drag that's too short to show, stamps a shape of the usual size.
pub fn Mark.is_click(self) -> Bool { @drag().length() < 45.0 }

fn Mark.drag(self) -> Vector { @points[@points.size - 1].vector() - @points[0].vector() }

pub fn Mark.strokes(self) -> List<Stroke> {
  claim identical(result, promised.strokes(self))
  claim never panics
  claim terminates
  claim is_all_on_cloth(result)

  (from, drag, is_click) = (@points[0].vector(), @drag(), @is_click())
  strokes: List<Stroke> = match @shape {
    :line => [Stroke.through(@ink, curves.smoothed(@points.map(point => point.vector())))]
    :bubble => motifs.bubble(@ink, from, if is_click { 95.0 } else { drag.length() })
    :seaweed =>
      motifs.seaweed(@ink, from, from + (if is_click { Vector { y: -650.0 } } else { drag }))
    :fish =>
      motifs.fish(@ink, from, if is_click { Vector { x: F64(usual_fish_reach) } } else { drag })
  }

  strokes.map(stroke => Stroke {
    ink: stroke.ink,
    points: stroke.points.map(point => nearest_on_cloth(point)),
  })
}

fn Mark.ink_needed(self) -> Int {
  length = @strokes().sum(stroke => curves.length(stroke.path()))
  length.to_int_clamped(0, most_ink) + @points.size * ink_per_point
}

fn Mark.is_near(self, spots: [Vector], reach: F64) -> Bool {
  paths = @strokes().map(stroke => stroke.path())
  paths.any(path => spots.any(spot => curves.passes_near(path, spot, reach)))
}

pub type Drawing { pub readonly marks: List<Mark> = [], ink_used: Int = 0 }
  claim @ink_used == @marks.sum(mark => mark.ink_needed())
  claim 0 <= @ink_used <= most_ink

pub fn Drawing.blank() -> Drawing { Drawing {} }

// It's none if the marks need too much ink.
pub fn Drawing.of(take marks: List<Mark>) -> Drawing? {
  claim (result is none) == (marks.sum(mark => mark.ink_needed()) > most_ink)
  claim if result is some(drawing) { drawing.marks == marks }

  ink_used = marks.sum(mark => mark.ink_needed())
  if ink_used > most_ink { none } else { Drawing { marks, ink_used } }
}

pub fn Drawing.picture(self) -> List<Stroke> {
  claim never panics
  claim terminates

  // The cutting would drop any ink that was off the cloth.
  claim is_all_on_cloth(result)

  claim result == promised.picture(@marks)

  picture_of(@marks)
}

fn picture_of(marks: [Mark]) -> List<Stroke> {
  claim same as promised.picture

  marks.flat_map(mark => mark.strokes())
}

// Returns false, and adds nothing, if there isn't enough ink left.
pub fn Drawing.add(edit self, take mark: Mark) -> Bool {
  claim result == ((old @marks).sum(it => it.ink_needed()) + mark.ink_needed() <= most_ink)
  claim @marks == if result { old @marks + [mark] } else { old @marks }

  needed = mark.ink_needed()
  if @ink_used + needed > most_ink { return false }
  @ink_used += needed
  @marks.push(mark)
  true
}

// Removes every mark that comes near any of these spots, and gets its ink back.
pub fn Drawing.erase(edit self, spots: [Vector], reach: F64) {
  @marks.retain(mark => not mark.is_near(spots, reach))
  @ink_used = @marks.sum(mark => mark.ink_needed())
}
