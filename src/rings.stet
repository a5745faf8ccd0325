// A ring is one closed line of an outline: its outside, or a hole.
import ./defects { Defect, Flaw }
import ./edges { Edge }
import ./grid { Bounds, Point, TwiceArea, covers }
import ./spatial { Index }

part proofs/rings

pub type Ring { pub readonly edges: List<Edge>, pub readonly signed_area: TwiceArea, index: Index }
  claim @signed_area == shoelace(@edges)
  claim @edges.size >= 3
  claim is_indexed(@edges, @index)
  // No ring crosses or touches itself.
  claim is_simple(@edges)

spec fn is_indexed(edges: [Edge], index: Index) -> Bool {
  index.items.size == edges.size
    and every i in 0..edges.size { index.items[i] == edges[i].bounds() }
}

// Consecutive edges may share their corner, and no others may meet at all.
spec fn clash(edges: [Edge], i: Int, j: Int) -> Bool {
  0 <= i < j < edges.size
    and edges[i].meets(edges[j])
    and (not (j == i + 1 or (i == 0 and j == edges.size - 1)) or edges[i].runs_along(edges[j]))
}

pub spec fn is_simple(edges: [Edge]) -> Bool {
  every i in 0..edges.size {
    every j in i + 1..edges.size { not clash(edges, i, j) }
  }
}

// Returns a later edge that clashes with edge i.
fn find_clash(edges: [Edge], index: Index, i: Size) -> Size? {
  proved require is_indexed(edges, index) and i < edges.size
  claim if result is some(j) {
    clash(edges, i, j)
  } else {
    every j in i + 1..edges.size { not clash(edges, i, j) }
  }

  nearby = index.meeting(edges[i].bounds())

  // Only a nearby edge can clash.
  prove every j in i + 1..edges.size {
    if edges[i].meets(edges[j]) { nearby.has(j) }
  }

  for done, j in nearby {
    // None of those that have been tried does.
    invariant every tried in nearby[..done] { not clash(edges, i, tried) }

    if j <= i or not edges[i].meets(edges[j]) { continue }
    are_consecutive = j == i + 1 or (i == 0 and j == edges.size - 1)
    if not are_consecutive or edges[i].runs_along(edges[j]) { return j }
  }

  none
}

// The edges from each point to the next. Rounding may have made two points one, which is no edge.
pub spec fn edges_along(points: [Point]) -> List<Edge> {
  if points.size < 2 { return [] }
  (from, to) = (points[points.size - 2], points[points.size - 1])
  edges_along(points[..points.size - 1]) + if from == to { [] } else { [Edge { from, to }] }
}

fn edges_through(points: [Point]) -> List<Edge> {
  claim result == edges_along(points)

  var edges = List<Edge>()
  for i in 1..points.size {
    invariant edges == edges_along(points[..min(i, points.size)])

    if points[i - 1] != points[i] { edges.push(Edge { from: points[i - 1], to: points[i] }) }
  }

  edges
}

// Whether the line through the points is closed, long enough and simple.
pub spec fn is_ring(points: [Point]) -> Bool {
  points.first() == points.last()
    and edges_along(points).size >= 3
    and is_simple(edges_along(points))
}

// Checks a ring as GML gives it, with its first point repeated at the end.
pub fn Ring.of(points: [Point]) -> Ring {
  claim if succeeds { result.edges == edges_along(points) }
  claim succeeds == is_ring(points)

  if points.first() != points.last() { fail Defect { flaw: :not_closed, near: points.last() } }
  edges = edges_through(points)
  if edges.size < 3 { fail Defect { flaw: :too_few_corners, near: points.first() } }

  index = Index(edges.map(edge => edge.bounds()))
  for i in 0..edges.size {
    j = find_clash(edges, index, i) else continue
    flaw: Flaw = if edges[i].crosses(edges[j]) { :crosses_itself } else { :touches_itself }
    fail Defect { flaw, near: edges[i].meeting_point(edges[j]) }
  }

  Ring { edges, signed_area: signed_area_of(edges), index }
}

// The shoelace formula, which is positive for a ring that runs counterclockwise.
pub spec fn shoelace(edges: [Edge]) -> Int {
  edges.sum(edge => edge.from.x * edge.to.y - edge.to.x * edge.from.y)
}

fn signed_area_of(edges: [Edge]) -> TwiceArea {
  claim result == shoelace(edges)

  var area: TwiceArea = 0
  for edge in edges {
    area += i128(edge.from.x) * edge.to.y - i128(edge.to.x) * edge.from.y
  }

  area
}

pub fn Ring.bounds(self) -> Bounds {
  claim every edge in @edges { covers(result, edge.bounds()) }

  var bounds = @edges[0].bounds()
  for edge in @edges { bounds = bounds.joined(edge.bounds()) }
  bounds
}

// The edges whose bounds meet the target.
pub fn Ring.edges_near(self, target: Bounds) -> List<Edge> {
  claim is_permutation(result, edges_meeting(@edges, target))

  found = @index.meeting(target)
  proof picks_the_same_edges(@edges, @index.items, found, target)
  found.map(i => @edges[i])
}

pub spec fn edges_meeting(edges: [Edge], target: Bounds) -> List<Edge> {
  edges.filter(edge => edge.bounds().meets(target))
}

// The edges that pass within the margin of the point.
pub fn Ring.edges_at(self, point: Point, margin: Int) -> List<Edge> {
  @edges_near(Bounds.around(point, margin)).filter(edge => edge.is_near(point, margin))
}

// Whether there's such an edge. It stops at the first, since a wide margin may take in thousands.
pub fn Ring.has_edge_at(self, point: Point, margin: Int) -> Bool {
  @index.meeting(Bounds.around(point, margin)).any(at => @edges[at].is_near(point, margin))
}

pub type Side = inside | on_line | outside

// Counts how often a ray that goes right from the point crosses the ring.
pub fn Ring.side_of(self, point: Point) -> Side {
  ray = Bounds.between(point, Point { ..point, x: grid.max_coordinate })
  var is_inside = false
  for edge in @edges_near(ray) {
    if edge.has(point) { return :on_line }
    rises = edge.from.y <= point.y < edge.to.y
    falls = edge.to.y <= point.y < edge.from.y
    if (rises and edge.turn(point) > 0) or (falls and edge.turn(point) < 0) {
      is_inside = not is_inside
    }
  }

  if is_inside { :inside } else { :outside }
}

// The positions of the rings that have the point strictly inside them. The index has their bounds.
pub fn rings_around(rings: [Ring], index: Index, point: Point) -> List<Size> {
  index.meeting(Bounds.between(point, point)).filter(ring => rings[ring].side_of(point) == :inside)
}
