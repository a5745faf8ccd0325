// Exact tests on the straight edges of an outline.
import ./grid { Bounds, Micrometers, Point }

part proofs/edges

pub data Edge { from: Point, to: Point }

pub fn Edge.bounds(self) -> Bounds { Bounds.between(@from, @to) }
pub fn Edge.reversed(self) -> Edge { Edge { from: @to, to: @from } }
pub fn Edge.width(self) -> Int { (@to.x - @from.x).abs() }
pub fn Edge.height(self) -> Int { (@to.y - @from.y).abs() }
pub fn Edge.length(self) -> Micrometers { @from.distance_to(@to) }

// Twice the area of the triangle that the edge makes with the point. It's positive if the point is
// to the edge's left, and zero if it's in line with the edge.
pub fn Edge.turn(self, point: Point) -> i128 {
  i128(@to.x - @from.x) * (point.y - @from.y) - i128(@to.y - @from.y) * (point.x - @from.x)
}

pub fn Edge.has(self, point: Point) -> Bool { @bounds().has(point) and @turn(point) == 0 }

// Whether some point of the edge is within `margin` millimeters of the point, on both axes.
pub fn Edge.is_near(self, point: Point, margin: Int) -> Bool {
  @bounds().grown(margin).has(point) and @turn(point).abs() <= i128(margin) * (@width() + @height())
}

// The dot product of the edges' directions.
pub fn Edge.dot(self, other: Edge) -> i128 {
  i128(@to.x - @from.x) * (other.to.x - other.from.x)
    + i128(@to.y - @from.y) * (other.to.y - other.from.y)
}

// Whether the edges point away from each other by more than a right angle.
pub fn Edge.opposes(self, other: Edge) -> Bool { @dot(other) < 0 }

fn Edge.separates_ends_of(self, other: Edge) -> Bool {
  (first, second) = (@turn(other.from), @turn(other.to))
  first < 0 < second or second < 0 < first
}

// Whether each edge passes from one side of the other to its far side.
pub fn Edge.crosses(self, other: Edge) -> Bool {
  @bounds().meets(other.bounds()) and @separates_ends_of(other) and other.separates_ends_of(self)
}

// Whether the edges have any point in common.
pub fn Edge.meets(self, other: Edge) -> Bool {
  claim if result { @bounds().meets(other.bounds()) }

  @crosses(other) or @has(other.from) or @has(other.to) or other.has(@from) or other.has(@to)
}

// The point that's `share / whole` of the way along the edge, with each coordinate times `whole`.
spec fn Edge.scaled_point(self, share: Int, whole: Int) -> (Int, Int) {
  ((whole - share) * @from.x + share * @to.x, (whole - share) * @from.y + share * @to.y)
}

// No meeting is missed, even at a point that's between those of the grid.
pub proof fn a_common_point_is_found(a: Edge, b: Edge, on_a: Int, on_b: Int, whole: Int) {
  require whole > 0, 0 <= on_a <= whole, 0 <= on_b <= whole
  require a.scaled_point(on_a, whole) == b.scaled_point(on_b, whole)
  claim a.meets(b)

  stays_between(a.from.x, a.to.x, b.from.x, b.to.x, on_a, on_b, whole)
  stays_between(a.from.y, a.to.y, b.from.y, b.to.y, on_a, on_b, whole)
  stays_between(b.from.x, b.to.x, a.from.x, a.to.x, on_b, on_a, whole)
  stays_between(b.from.y, b.to.y, a.from.y, a.to.y, on_b, on_a, whole)
  ends_are_on_both_sides(a, b, on_a, on_b, whole)
  ends_are_on_both_sides(b, a, on_b, on_a, whole)
  if a.turn(b.from) == 0 and a.turn(b.to) == 0 and b.turn(a.from) == 0 and b.turn(a.to) == 0 {
    in_line_edges_meet(a, b)
  }
}

// The ends of either edge that lie on the other. Edges that touch have one, and edges that run
// along each other have two.
pub fn Edge.contacts(self, other: Edge) -> List<Point> {
  var points = List<Point>()
  for point in [@from, @to, other.from, other.to] {
    if @has(point) and other.has(point) { points.push_unique(point) }
  }

  points
}

pub fn Edge.runs_along(self, other: Edge) -> Bool { @contacts(other).size > 1 }

// Where two edges meet, to within a millimeter, for telling someone where to look.
pub fn Edge.meeting_point(self, other: Edge) -> Point {
  if not @crosses(other) { return @contacts(other).first() else panic("the edges meet") }

  before = other.turn(@from)
  whole = before - other.turn(@to)
  Point {
    x: Int(@from.x + before * (@to.x - @from.x) / whole),
    y: Int(@from.y + before * (@to.y - @from.y) / whole),
  }
}
