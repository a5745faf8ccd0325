// Finds land that two tracts both claim. Overlaps that are within the tolerance don't count.
import ./borders { Tolerance }
import ./contacts
import ./edges { Edge }
import ./grid { Bounds, Coordinate, Point }
import ./tracts { Tract }

// Returns a point at which the tracts overlap, if they do.
pub fn find(a: Tract, b: Tract, tolerance: Tolerance) -> Point? {
  find_intrusion(a, b, tolerance) else find_intrusion(b, a, tolerance)
}

// Looks for an edge of `tract` that enters the other's land, or that has it on the same side.
fn find_intrusion(tract: Tract, other: Tract, tolerance: Tolerance) -> Point? {
  for ours in tract.edges_near(other.bounds()) {
    nearby = other.edges_near(ours.bounds().grown(tolerance))
    for theirs in nearby {
      if crosses_clearly(ours, theirs, tolerance) { return ours.meeting_point(theirs) }
      if ours.opposes(theirs) { continue }
      line = borders.common_line(ours, theirs, tolerance) else continue
      if contacts.is_long(line.bounds(), tolerance) { return line.from }

      // A short line may be only a corner, so look for land that both have beside it.
      probe = probe_beside(ours, tolerance) else continue
      if is_well_inside(probe, tract, tolerance) and is_well_inside(probe, other, tolerance) {
        return probe
      }
    }

    probes = probes_along(ours, nearby, tolerance)
    if probes.first_where(probe => is_well_inside(probe, other, tolerance)) is some(probe) {
      return probe
    }
  }

  none
}

fn crosses_clearly(a: Edge, b: Edge, tolerance: Tolerance) -> Bool {
  a.crosses(b)
    and not [a.from, a.to].any(end => b.is_near(end, tolerance))
    and not [b.from, b.to].any(end => a.is_near(end, tolerance))
}

// An edge that crosses nothing can still enter a tract through one of its corners. So this returns
// the edge's start, and a point between each two of the corners along it.
fn probes_along(edge: Edge, nearby: [Edge], tolerance: Tolerance) -> List<Point> {
  var stops = nearby.map(other => other.from).filter(corner => edge.is_near(corner, tolerance))
  stops.extend([edge.from, edge.to])
  stops.sort_by(stop => edge.from.distance_to(stop))

  var probes: List<Point> = [edge.from]
  for i in 1..stops.size {
    probes.push(Point {
      x: (stops[i - 1].x + stops[i].x) / 2,
      y: (stops[i - 1].y + stops[i].y) / 2,
    })
  }

  probes
}

// A point on the land's side of the edge, and clear of it. It's none if that's off the grid.
fn probe_beside(edge: Edge, tolerance: Tolerance) -> Point? {
  (distance, size) = (3 * (tolerance + 1), max(edge.width(), edge.height()))
  Point {
    x: try Coordinate.of(edge.from.x - (edge.to.y - edge.from.y) * distance / size),
    y: try Coordinate.of(edge.from.y + (edge.to.x - edge.from.x) * distance / size),
  }
}

fn is_well_inside(point: Point, tract: Tract, tolerance: Tolerance) -> Bool {
  margin = tolerance + 1  // A probe is rounded onto the grid too.
  nearby = tract.edges_near(Bounds.between(point, point).grown(margin))
  not nearby.any(edge => edge.is_near(point, margin)) and tract.surrounds(point)
}
