// The rules for holes. Each ring has been checked by itself already, and `check` then judges a
// tract's holes in these steps. The first fault that's found is the one that's reported.
// 1. A hole may touch another ring at single points, but not cross it or run along it. Rounding may
//    have put a corner that was drawn on the other's line a little way over it. Such a corner
//    *overshoots*, and it only touches if that's by no more than the tolerance.
// 2. The touches mustn't make a loop, which would cut the land apart. Steps 1 and 2 are taken for
//    one pair of rings at a time.
// 3. If any corner overshoots, there mustn't be a loop even when near misses count as touches.
// 4. Each hole has to be inside the outer ring, and inside no other hole.
//
// Before any of that, `round_inward` goes over the map and tries these steps on each polygon. If a
// sound one has a corner that overshoots only by rounding, that corner is rounded the other way.
import graph
import ./borders { Tolerance }
import ./contacts
import ./county
import ./defects { Defect }
import ./edges { Edge }
import ./gml { Feature, Polygon }
import ./grid { Bounds, Point, Unit }
import ./rings { Ring, Side, rings_around }
import ./spatial { Index }

// The rings of one tract, with an index of their bounds. The outer ring is first.
pub data Layout { rings: [Ring], index: read Index, tolerance: Tolerance }

// Where two rings touch. If it `overshoots`, they only do so thanks to the tolerance.
data Touch { points: List<Point>, overshoots: Bool }

// The touches of each hole with the rings before it, by their positions.
pub type Touches { by_pair: Map<(Size, Size), Touch> }

fn Touches.has_overshoot(self) -> Bool { @by_pair.any((_, touch) => touch.overshoots) }

fn Touches.overshoot_between(self, a: Size, b: Size) -> Bool {
  @by_pair.get((max(a, b), min(a, b))) is some(touch) and touch.overshoots
}

// Fails with a Defect unless every hole is sound.
pub fn Layout.check(self) -> Touches {
  claim if @rings.size == 1 { succeeds }

  touches = @check_touches()
  if touches.has_overshoot() { @check_near_misses(touches) }
  @check_nesting(touches)
  touches
}

// The rings before the hole that are close enough to touch it.
fn Layout.rings_before(self, hole: Size) -> List<Size> {
  @index.meeting(@index.items[hole]).filter(position => position < hole)
}

fn Layout.pairing(self, hole: Size, other: Size) -> Pairing {
  wrong_side: Side = if other == 0 { :outside } else { :inside }
  Pairing { hole: @rings[hole], other: @rings[other], wrong_side, tolerance: @tolerance }
}

// Steps 1 and 2.
fn Layout.check_touches(self) -> Touches {
  var by_pair = Map<(Size, Size), Touch>(), chains = Chains(@rings.size)
  for hole in 1..@rings.size {
    for other in @rings_before(hole) {
      touch = @pairing(hole, other).touch()
      if touch.points.is_empty() { continue }
      chains.join(hole, other, touch.points)
      by_pair[(hole, other)] = touch
    }
  }

  Touches { by_pair }
}

// Step 3. If holes were drawn to cut the land apart, rounding may have made one corner overshoot
// and left another short.
fn Layout.check_near_misses(self, touches: Touches) {
  var chains = Chains(@rings.size)
  for hole in 1..@rings.size {
    for other in @rings_before(hole) {
      points = touches.by_pair.get((hole, other))?.points else []
      chains.join(hole, other, @pairing(hole, other).with_near_misses(points))
    }
  }
}

// Step 4. Two rings touch once at most, so one end or the other of any edge shows which side a hole
// is on. An end that overshoots would mislead, but step 1 has placed every corner of such a pair.
fn Layout.check_nesting(self, touches: Touches) {
  var land = @rings[0].signed_area.abs()
  for hole in 1..@rings.size {
    edge = @rings[hole].edges[0]
    var around = rings_around(@rings, @index, edge.from) + rings_around(@rings, @index, edge.to)
    around.retain(ring => not touches.overshoot_between(hole, ring))
    if touches.overshoot_between(hole, 0) { around.push(0) }

    // A wide tolerance could let holes cover all of a tiny tract.
    land -= @rings[hole].signed_area.abs()
    if around.max() != 0 or land <= 0 { fail Defect { flaw: :hole_outside, near: edge.from } }
  }
}

// Which rings are joined by touches. The rings and the points where they touch are the nodes of a
// graph, which mustn't have a loop. That also rules out a hole that crosses another ring at their
// corners, since it has to cross back.
type Chains {
  ring_count: Size,
  nodes: Map<Point, Size>,
  links: Set<(Size, Point)>,
  connected: graph.UnionFind,
}

fn Chains.new(ring_count: Size) -> Chains {
  Chains { ring_count, nodes: Map(), links: Set(), connected: graph.UnionFind() }
}

// Joins two rings at each of the points, and fails if that closes a loop.
fn Chains.join(edit self, hole: Size, other: Size, points: [Point]) {
  for point in points {
    node = @nodes.get_or_insert(point, @ring_count + @nodes.size)
    for ring in [hole, other] {
      if @links.add((ring, point)) and not @connected.union(ring, node) {
        fail Defect { flaw: :hole_divides, near: point }
      }
    }
  }
}

// A hole and a ring before it. `wrong_side` is the side of that ring where the hole may not be.
data Pairing { hole: read Ring, other: read Ring, wrong_side: Side, tolerance: Tolerance }

// Fails if the rings do more than touch. There are no points if they're apart.
fn Pairing.touch(self) -> Touch {
  var exact = List<Point>(), crossings = List<Point>(), corners = List<Point>()
  for edge in @hole.edges {
    for nearby in @other.edges_near(edge.bounds()) {
      if edge.runs_along(nearby) { fail crossing_near(edge.meeting_point(nearby)) }
      exact.append(edge.contacts(nearby))
      if not edge.crosses(nearby) { continue }

      point = edge.meeting_point(nearby)
      corners.push(@overshooting_end(edge, nearby) else fail crossing_near(point))
      crossings.push(point)
    }
  }

  first = crossings.first() else return Touch { points: exact, overshoots: false }
  overshoots = @overshooting_corners()
  if not overshoots.all(corner => @is_on_both(corner)) or @run_together() {
    fail crossing_near(first)
  }

  points = corners + overshoots + exact
  if not points.all(point => @are_one_spot(point, points[0])) {
    return Touch { points, overshoots: true }
  }

  // A corner goes over the line and comes back once. Any more would fence off some land.
  if crossings.size + Set.of(exact).size > 2 { fail crossing_near(first) }
  Touch { points: [points[0]], overshoots: true }
}

fn crossing_near(point: Point) -> Defect { Defect { flaw: :hole_crosses, near: point } }

// Of two edges that cross, an end that overshoots the other by no more than the tolerance.
fn Pairing.overshooting_end(self, edge: Edge, nearby: Edge) -> Point? {
  for end in [edge.from, edge.to] {
    if nearby.is_near(end, @tolerance) and @other.side_of(end) == @wrong_side { return end }
  }

  for end in [nearby.from, nearby.to] {
    if edge.is_near(end, @tolerance) and @hole.side_of(end) == :inside { return end }
  }

  none
}

// The other's corners that could be in the hole, or next to it.
fn Pairing.corners_by_hole(self) -> List<Point> {
  @other.edges_near(@hole.bounds().grown(1)).map(edge => edge.from)
}

// Each ring's corners that overshoot the other, however far.
fn Pairing.overshooting_corners(self) -> List<Point> {
  @hole.edges.map(edge => edge.from).filter(corner => @other.side_of(corner) == @wrong_side)
    + @corners_by_hole().filter(corner => @hole.side_of(corner) == :inside)
}

fn Pairing.is_on_both(self, point: Point) -> Bool {
  @hole.has_edge_at(point, @tolerance) and @other.has_edge_at(point, @tolerance)
}

// Whether the rings share what would be a border, if they were two parcels.
fn Pairing.run_together(self) -> Bool {
  lines = @hole.edges.flat_map(edge => {
    @other.edges_near(edge.bounds().grown(@tolerance))
      .filter_map(nearby => borders.common_line(edge, nearby, @tolerance))
  })

  contacts.is_more_than_a_corner(lines, @tolerance)
}

fn Pairing.are_one_spot(self, a: Point, b: Point) -> Bool {
  not contacts.is_long(Bounds.between(a, b), @tolerance)
}

// Whether the corner is under a millimeter from the ring, as rounding may leave one that was on it.
fn just_misses(corner: Point, ring: Ring) -> Bool {
  ring.edges_at(corner, 1).any(edge => edge.turn(corner).abs() < edge.width() + edge.height())
}

// The points, and each other place where a corner of one ring just misses the other.
fn Pairing.with_near_misses(self, take points: List<Point>) -> List<Point> {
  misses = @hole.edges.map(edge => edge.from).filter(corner => just_misses(corner, @other))
    + @corners_by_hole().filter(corner => just_misses(corner, @hole))
  for corner in misses {
    if not points.any(point => @are_one_spot(point, corner)) { points.push(corner) }
  }

  points
}

// A hole's corner that's drawn on another ring may be nearest to a point of the grid that
// overshoots it. This rounds such a corner the other way, so that the hole is measured within its
// land. It changes the map's own numbers, since the claims take each position to go to its nearest
// point.
pub fn round_inward(
  take features: List<Feature>,
  unit: Unit,
  tolerance: Tolerance,
) -> List<Feature> {
  for edit feature in features {
    if edit feature.shape is :drawn(polygons) {
      for edit polygon in polygons {
        if moved_inward(polygon, unit, tolerance) is some(moved) { polygon = moved }
      }
    }
  }

  features
}

// Returns none unless a corner overshoots and the polygon is sound both ways, so this never hides a
// fault or makes one.
fn moved_inward(polygon: Polygon, unit: Unit, tolerance: Tolerance) -> Polygon? {
  if polygon.rings.size < 2 { return none }
  var rings = List<Ring>()
  for positions in polygon.rings {
    rings.push(county.round_ring(positions, unit) catch _ { return none })
  }

  index = Index(rings.map(ring => ring.bounds()))
  layout = Layout { rings, index, tolerance }
  touches = layout.check() catch _ { return none }
  if not touches.has_overshoot() { return none }

  var moved = copy polygon
  for hole in 1..polygon.rings.size {
    for at in 0..polygon.rings[hole].size by 2 {
      choices = Point.around(polygon.rings[hole][at], polygon.rings[hole][at + 1], unit)
      corner = choices.first_where(point => not layout.would_overshoot(hole, point)) else continue
      (x, y) = corner.in_units(unit)
      moved.rings[hole][at] = x
      moved.rings[hole][at + 1] = y
    }
  }

  _ = county.round_polygon(moved, unit, tolerance) catch _ { return none }
  moved
}

// Whether a corner of this hole would overshoot another ring, if it were at the point.
fn Layout.would_overshoot(self, hole: Size, point: Point) -> Bool {
  @rings[0].side_of(point) == :outside
    or rings_around(@rings, @index, point).any(ring => ring != 0 and ring != hole)
}
