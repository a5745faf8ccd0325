// Finds where a hole touches another ring of its tract. Rounding may have put a corner that was
// drawn on the other's line a little way across it.
import ./borders { Tolerance }
import ./contacts
import ./defects { Defect }
import ./edges { Edge }
import ./grid { Bounds, Point }
import ./rings { Ring, Side }

// A hole and a ring before it. `wrong_side` is the side of that ring where the hole may not be.
pub data Pairing { hole: read Ring, other: read Ring, wrong_side: Side, tolerance: Tolerance }

// `is_across` says whether the rings only touch thanks to the tolerance.
pub data Touches { points: List<Point>, is_across: Bool }

// Fails if the rings do more than touch.
pub fn Pairing.touches(self) -> Touches {
  var exact = List<Point>(), crossings = List<Point>(), corners = List<Point>()
  for edge in @hole.edges {
    for nearby in @other.edges_near(edge.bounds()) {
      if edge.runs_along(nearby) { fail crossing_near(edge.meeting_point(nearby)) }
      exact.append(edge.contacts(nearby))
      if not edge.crosses(nearby) { continue }

      point = edge.meeting_point(nearby)
      corners.push(@end_across(edge, nearby) else fail crossing_near(point))
      crossings.push(point)
    }
  }

  first = crossings.first() else return Touches { points: exact, is_across: false }
  across = @corners_across()
  if not across.all(corner => @is_on_both(corner)) or @run_together() { fail crossing_near(first) }

  points = corners + across + exact
  if not points.all(point => @are_one_spot(point, points[0])) {
    return Touches { points, is_across: true }
  }

  // A corner goes across and comes back once. Any more would fence off some land.
  if crossings.size + Set.of(exact).size > 2 { fail crossing_near(first) }
  Touches { points: [points[0]], is_across: true }
}

fn crossing_near(point: Point) -> Defect { Defect { flaw: :hole_crosses, near: point } }

// Of two edges that cross, an end that's across the other by no more than the tolerance.
fn Pairing.end_across(self, edge: Edge, nearby: Edge) -> Point? {
  for end in [edge.from, edge.to] {
    if nearby.is_near(end, @tolerance) and @other.side_of(end) == @wrong_side { return end }
  }

  for end in [nearby.from, nearby.to] {
    if edge.is_near(end, @tolerance) and @hole.side_of(end) == :inside { return end }
  }

  none
}

// The other's corners that could be in the hole, or next to it.
fn Pairing.corners_by_hole(self) -> List<Point> {
  @other.edges_near(@hole.bounds().grown(1)).map(edge => edge.from)
}

// Each ring's corners that are across the other, however far.
fn Pairing.corners_across(self) -> List<Point> {
  @hole.edges.map(edge => edge.from).filter(corner => @other.side_of(corner) == @wrong_side)
    + @corners_by_hole().filter(corner => @hole.side_of(corner) == :inside)
}

fn Pairing.is_on_both(self, point: Point) -> Bool {
  @hole.has_edge_at(point, @tolerance) and @other.has_edge_at(point, @tolerance)
}

// Whether the rings share what would be a border, if they were two parcels.
fn Pairing.run_together(self) -> Bool {
  lines = @hole.edges.flat_map(edge => {
    @other.edges_near(edge.bounds().grown(@tolerance))
      .filter_map(nearby => borders.common_line(edge, nearby, @tolerance))
  })

  contacts.is_more_than_a_corner(lines, @tolerance)
}

fn Pairing.are_one_spot(self, a: Point, b: Point) -> Bool {
  not contacts.is_long(Bounds.between(a, b), @tolerance)
}

// Whether the corner is under a millimeter from the ring, as rounding may leave one that was on it.
fn just_misses(corner: Point, ring: Ring) -> Bool {
  ring.edges_at(corner, 1).any(edge => edge.turn(corner).abs() < edge.width() + edge.height())
}

// Adds each other place where a corner of one ring just misses the other.
pub fn Pairing.add_near_misses(self, edit points: List<Point>) {
  misses = @hole.edges.map(edge => edge.from).filter(corner => just_misses(corner, @other))
    + @corners_by_hole().filter(corner => just_misses(corner, @hole))
  for corner in misses {
    if not points.any(point => @are_one_spot(point, corner)) { points.push(corner) }
  }
}
