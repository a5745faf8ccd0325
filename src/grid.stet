// The flat grid that outlines are rounded onto. Its points are one millimeter apart, so every test
// of an outline is exact, in whole numbers.

// 100,000 km, which is beyond the edge of any map of the Earth.
pub const max_coordinate = 100_000_000_000

pub type Coordinate = Int where -max_coordinate <= it <= max_coordinate
pub data Point { x: Coordinate, y: Coordinate }

pub type Micrometers = i128

// An area is kept doubled, in square millimeters, since that's always a whole number.
pub type TwiceArea = i128

// A map's unit of length. `count` of them make exactly `millimeters`.
pub table Unit | millimeters: Int | count: Int {
  meters       | 1000             | 1
  feet         | 3048             | 10
  survey_feet  | 1_200_000        | 3937
}

fn round_coordinate(value: F64, unit: Unit) -> Coordinate? {
  millimeters = value * F64(unit.millimeters) / F64(unit.count)
  Coordinate.of(try millimeters.round().to_int())
}

// Returns the nearest point of the grid, or none if the position is off the grid.
pub fn Point.nearest(x: F64, y: F64, unit: Unit) -> Point? {
  Point { x: try round_coordinate(x, unit), y: try round_coordinate(y, unit) }
}

// The points of the grid that a position on it could be rounded to, nearest first.
pub fn Point.around(x: F64, y: F64, unit: Unit) -> List<Point> {
  // A position that's within a micrometer of a grid line is on it.
  step = 0.499 * F64(unit.count) / F64(unit.millimeters)
  shifts = [(0.0, 0.0), (-step, -step), (-step, step), (step, -step), (step, step)]
  shifts.filter_map(((right, up)) => Point.nearest(x + right, y + up, unit)).sorted_by(point => {
    (east, north) = point.in_units(unit)
    (east - x).powi(2) + (north - y).powi(2)
  })
}

// The point as it would be written in the map's file.
pub fn Point.in_units(self, unit: Unit) -> (F64, F64) {
  scale = F64(unit.count) / F64(unit.millimeters)
  (F64(@x) * scale, F64(@y) * scale)
}

pub fn Point.distance_to(self, other: Point) -> Micrometers {
  claim never panics
  claim 0 <= result <= 3000 * max_coordinate

  across = F64(other.x - @x)
  up = F64(other.y - @y)
  millimeters = (across * across + up * up).sqrt()
  (millimeters * 1000.0).round().to_int() else panic("the grid is small enough to measure")
}

// An upright rectangle, which includes its sides.
pub data Bounds { left: Int, bottom: Int, right: Int, top: Int }

pub fn Bounds.between(a: Point, b: Point) -> Bounds {
  Bounds { left: min(a.x, b.x), bottom: min(a.y, b.y), right: max(a.x, b.x), top: max(a.y, b.y) }
}

// The square that reaches this far from the point on both axes.
pub fn Bounds.around(point: Point, margin: Int) -> Bounds {
  Bounds.between(point, point).grown(margin)
}

pub fn Bounds.meets(self, other: Bounds) -> Bool {
  @left <= other.right and other.left <= @right and @bottom <= other.top and other.bottom <= @top
}

pub fn Bounds.has(self, point: Point) -> Bool {
  @left <= point.x <= @right and @bottom <= point.y <= @top
}

pub spec fn covers(outer: Bounds, inner: Bounds) -> Bool {
  outer.left <= inner.left
    and inner.right <= outer.right
    and outer.bottom <= inner.bottom
    and inner.top <= outer.top
}

// Whether the gap between two rectangles is at most the margin, both across and up.
pub spec fn are_within(a: Bounds, b: Bounds, margin: Int) -> Bool {
  max(max(a.left - b.right, b.left - a.right), max(a.bottom - b.top, b.bottom - a.top)) <= margin
}

pub fn Bounds.joined(self, other: Bounds) -> Bounds {
  Bounds {
    left: min(@left, other.left),
    bottom: min(@bottom, other.bottom),
    right: max(@right, other.right),
    top: max(@top, other.top),
  }
}

pub fn Bounds.grown(self, margin: Int) -> Bounds {
  Bounds {
    left: @left - margin,
    bottom: @bottom - margin,
    right: @right + margin,
    top: @top + margin,
  }
}
