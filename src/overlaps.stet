// Finds land that two tracts both claim. Overlaps that are within the tolerance don't count.
import ./borders { Tolerance }
import ./contacts
import ./edges { Edge }
import ./grid { Coordinate, Point }
import ./sight { Profile }
import ./tracts { Tract }

// Returns a point at which the tracts overlap, if they do.
pub fn find(a: Tract, b: Tract, tolerance: Tolerance) -> Point? {
  if find_clear(a, b, tolerance) is some(point) { return point }
  point = try (find_narrow(a, b, tolerance) else find_narrow(b, a, tolerance))

  // A wider tolerance shouldn't move the place that a warning gives.
  find_clear(a, b, borders.default_tolerance) else point
}

fn find_clear(a: Tract, b: Tract, tolerance: Tolerance) -> Point? {
  find_intrusion(a, b, tolerance) else find_intrusion(b, a, tolerance)
}

// Looks for an edge of `tract` that enters the other's land, or that has it on the same side.
fn find_intrusion(tract: Tract, other: Tract, tolerance: Tolerance) -> Point? {
  for ours in tract.edges_near(other.bounds()) {
    nearby = other.edges_near(ours.bounds().grown(tolerance))
    for theirs in nearby {
      if crosses_clearly(ours, theirs, tolerance) { return ours.meeting_point(theirs) }
      if ours.opposes(theirs) { continue }
      line = borders.common_line(ours, theirs, tolerance) else continue
      if contacts.is_long(line.bounds(), tolerance)
          and not is_sliver(line, ours, tract, other, tolerance) {
        return line.from
      }

      // The line may be only a corner or a sliver, so look for land that both have beside it.
      probe = probe_beside(ours, tolerance) else continue
      if is_well_inside(probe, tract, tolerance) and is_well_inside(probe, other, tolerance) {
        return probe
      }
    }

    probes = probes_along(ours, nearby, tolerance)
    if probes.first_where(probe => is_well_inside(probe, other, tolerance)) is some(probe) {
      return probe
    }
  }

  none
}

// An overlap that's under about two tolerances wide may have no point that's well inside either
// tract, so this measures how far the other's edges have come past each of the tract's.
fn find_narrow(tract: Tract, other: Tract, tolerance: Tolerance) -> Point? {
  for ours in tract.edges_near(other.bounds()) {
    for theirs in other.edges_near(ours.bounds().grown(2 * probe_margin(tolerance))) {
      if not ours.opposes(theirs) { continue }
      if find_between(ours, theirs, tract, other, tolerance) is some(point) { return point }
    }
  }

  none
}

// Looks for land that both tracts have between two edges which would be a border, if a corner of
// theirs weren't more than the tolerance past ours.
fn find_between(
  ours: Edge,
  theirs: Edge,
  tract: Tract,
  other: Tract,
  tolerance: Tolerance,
) -> Point? {
  corner = try [theirs.from, theirs.to].first_where(end => is_past(end, ours, tolerance))
  profile = try Profile.of(theirs, ours, tolerance)
  leeway = sight.own_leeway(ours, tolerance)
  wide = profile.part_behind(leeway)
  if wide.from == wide.to { return none }

  // A taper may be too wide only at its very end, so the probe stays back from that.
  is_taper = runs_with(theirs.reversed(), ours)
    and not tract.edges_at(corner, tolerance).any(edge => runs_with(edge, ours))
  inset = max((wide.to - wide.from) / 2, if is_taper { Int(leeway) } else { 0 })
  probe = profile.halfway(ours, if profile.slope < 0 { wide.to - inset } else { wide.from + inset })

  // A taper's two sides have been measured. Any other edge that's near the probe narrows the
  // overlap.
  margin = tolerance.ceil_div(2)
  is_clear = tract.edges_at(probe, margin).all(edge => is_taper and runs_with(edge, ours))
    and other.edges_at(probe, margin)
      .all(edge => is_taper and (runs_with(edge, theirs) or edge.runs_along(ours)))
  if not (is_clear and tract.surrounds(probe) and other.surrounds(probe)) { return none }

  past = profile.part_behind(0)
  sight.place(ours, (past.from + past.to) / 2, 0)
}

// Whether two edges point the same way, to within half a right angle.
fn runs_with(a: Edge, b: Edge) -> Bool { (a.turn(b.to) - a.turn(b.from)).abs() <= a.dot(b) }

// Whether the corner is abreast of the edge, and more than the tolerance to its land's side.
fn is_past(corner: Point, edge: Edge, tolerance: Tolerance) -> Bool {
  0 <= edge.dot(Edge { from: edge.from, to: corner }) <= edge.dot(edge)
    and edge.turn(corner) > 0
    and not edge.is_near(corner, tolerance)
}

// Where a tract tapers to less than the tolerance, its far side runs the same way as its neighbor's
// edge, but its near side runs back between them. A narrow strip and its copy do overlap, though.
fn is_sliver(line: Edge, ours: Edge, tract: Tract, other: Tract, tolerance: Tolerance) -> Bool {
  middle = halfway(line.from, line.to)
  margin = probe_margin(tolerance)
  (our_sides, their_sides) = (tract.edges_at(middle, margin), other.edges_at(middle, margin))
  is_copy = Set.of(our_sides) == Set.of(their_sides)
  not is_copy and (our_sides + their_sides).any(side => side.opposes(ours))
}

fn crosses_clearly(a: Edge, b: Edge, tolerance: Tolerance) -> Bool {
  a.crosses(b)
    and not [a.from, a.to].any(end => b.is_near(end, tolerance))
    and not [b.from, b.to].any(end => a.is_near(end, tolerance))
}

// An edge that crosses nothing can still enter a tract through one of its corners. So this returns
// the edge's start, and a point between each two of the corners along it.
fn probes_along(edge: Edge, nearby: [Edge], tolerance: Tolerance) -> List<Point> {
  var stops = nearby.map(other => other.from).filter(corner => edge.is_near(corner, tolerance))
  stops.extend([edge.from, edge.to])
  stops.sort_by(stop => edge.from.distance_to(stop))

  var probes: List<Point> = [edge.from]
  for i in 1..stops.size { probes.push(halfway(stops[i - 1], stops[i])) }
  probes
}

fn halfway(a: Point, b: Point) -> Point { Point { x: (a.x + b.x) / 2, y: (a.y + b.y) / 2 } }

// A point on the land's side of the edge, and clear of it. It's none if that's off the grid.
fn probe_beside(edge: Edge, tolerance: Tolerance) -> Point? {
  (distance, size) = (3 * probe_margin(tolerance), max(edge.width(), edge.height()))
  Point {
    x: try Coordinate.of(edge.from.x - (edge.to.y - edge.from.y) * distance / size),
    y: try Coordinate.of(edge.from.y + (edge.to.x - edge.from.x) * distance / size),
  }
}

fn is_well_inside(point: Point, tract: Tract, tolerance: Tolerance) -> Bool {
  not tract.has_edge_at(point, probe_margin(tolerance)) and tract.surrounds(point)
}

// A probe is rounded onto the grid too.
fn probe_margin(tolerance: Tolerance) -> Int { tolerance + 1 }
