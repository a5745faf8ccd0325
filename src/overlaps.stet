// Finds land that two tracts both claim. An overlap that's no wider than the tolerance doesn't
// count, unless one outline copies the other.
//
// Land that both tracts have is fenced in by their edges. So some edge of one tract has the other's
// land where its own is, and there are only three ways for that to be so:
// - It crosses an edge of the other (`find_crossing`).
// - It lies along an edge of the other, with both lands on the same side (`find_doubled_edge`).
// - It runs through the other's land, and meets that outline only at corners, if at all
//   (`find_buried_edge`).
//
// Those three find the wide overlaps. But they pass over whatever is close to an outline, so that
// rounding can't fool them, and an overlap under about two tolerances wide may have nothing else.
// Such a thin one lies between two edges that face each other, so `find_thin` measures it there.
//
// Each search is made from both tracts. That together they miss nothing is tested, and not proved.
import ./borders { Tolerance }
import ./contacts
import ./edges { Edge }
import ./grid { Coordinate, Point }
import ./sight { Profile }
import ./spans { Span }
import ./tracts { Tract }

// Returns a point at which the tracts overlap, if they do.
pub fn find(a: Tract, b: Tract, tolerance: Tolerance) -> Point? {
  search = Search { tract: a, other: b, tolerance }
  if search.find_wide_from_either() is some(point) { return point }
  point = try (search.find_thin() else search.swapped().find_thin())

  // An overlap that's thin at this tolerance may be wide at the default one. If so, the warning
  // gives the same place as it does there.
  Search { ..search, tolerance: borders.default_tolerance }.find_wide_from_either() else point
}

// A search along the edges of `tract`, which are called ours. The other's are called theirs.
data Search { tract: read Tract, other: read Tract, tolerance: Tolerance }

fn Search.swapped(self) -> Search {
  Search { tract: @other, other: @tract, tolerance: @tolerance }
}

// A probe is a point that's tried to see whose land it's in. It's well inside a tract if it's more
// than this from the outline, which is a millimeter over the tolerance since a probe is rounded.
fn Search.clearance(self) -> Int { @tolerance + 1 }

fn Search.is_well_inside(self, probe: Point, tract: Tract) -> Bool {
  not tract.has_edge_at(probe, @clearance()) and tract.surrounds(probe)
}

fn Search.find_wide_from_either(self) -> Point? { @find_wide() else @swapped().find_wide() }

// The first overlap along the outline is the one that's reported, whichever its kind.
fn Search.find_wide(self) -> Point? {
  for ours in @tract.edges_near(@other.bounds()) {
    nearby = @other.edges_near(ours.bounds().grown(@tolerance))
    for theirs in nearby {
      if @find_crossing(ours, theirs) is some(point) { return point }
      if @find_doubled_edge(ours, theirs) is some(point) { return point }
    }

    if @find_buried_edge(ours, nearby) is some(point) { return point }
  }

  none
}

// An edge that ends within the tolerance of the one that it crosses only touches it.
fn Search.find_crossing(self, ours: Edge, theirs: Edge) -> Point? {
  crosses_clearly = ours.crosses(theirs)
    and not [ours.from, ours.to].any(end => theirs.is_near(end, @tolerance))
    and not [theirs.from, theirs.to].any(end => ours.is_near(end, @tolerance))
  if crosses_clearly { ours.meeting_point(theirs) } else { none }
}

// Every edge has its land on its left, so two that run the same way along a line have the same
// land.
fn Search.find_doubled_edge(self, ours: Edge, theirs: Edge) -> Point? {
  if ours.opposes(theirs) { return none }
  line = try borders.common_line(ours, theirs, @tolerance)
  if contacts.is_long(line.bounds(), @tolerance) and not @is_sliver(line, ours) { return line.from }

  // The line may be only a corner or a sliver, so look for land that both have beside it.
  probe = try @probe_beside(ours)
  if @is_well_inside(probe, @tract) and @is_well_inside(probe, @other) { probe } else { none }
}

// Where a tract tapers to less than the tolerance, its far side runs the same way as its neighbor's
// edge, but its near side runs back between them. A narrow strip and its copy do overlap, though.
fn Search.is_sliver(self, line: Edge, ours: Edge) -> Bool {
  middle = halfway(line.from, line.to)
  our_sides = @tract.edges_at(middle, @clearance())
  their_sides = @other.edges_at(middle, @clearance())
  is_copy = Set.of(our_sides) == Set.of(their_sides)
  not is_copy and (our_sides + their_sides).any(side => side.opposes(ours))
}

// A point on the land's side of the edge. It's none if that's off the grid.
fn Search.probe_beside(self, edge: Edge) -> Point? {
  // Their edge may be one clearance in from ours, and the probe has to be another past that. The
  // third makes up for a slant, where the same step gains about a sixth less.
  distance = 3 * @clearance()
  size = max(edge.width(), edge.height())
  Point {
    x: try Coordinate.of(edge.from.x - (edge.to.y - edge.from.y) * distance / size),
    y: try Coordinate.of(edge.from.y + (edge.to.x - edge.from.x) * distance / size),
  }
}

// An edge that crosses nothing can still enter the other tract through one of its corners. So this
// tries the edge's start, and a point between each two of the corners along it.
fn Search.find_buried_edge(self, ours: Edge, nearby: [Edge]) -> Point? {
  var stops = nearby.map(theirs => theirs.from).filter(corner => ours.is_near(corner, @tolerance))
  stops.extend([ours.from, ours.to])
  stops.sort_by(stop => ours.from.distance_to(stop))

  var probes: List<Point> = [ours.from]
  for i in 1..stops.size { probes.push(halfway(stops[i - 1], stops[i])) }
  probes.first_where(probe => @is_well_inside(probe, @other))
}

fn halfway(a: Point, b: Point) -> Point { Point { x: (a.x + b.x) / 2, y: (a.y + b.y) / 2 } }

// The ground between two edges that would be a border, if this corner of theirs weren't more than
// the tolerance past ours. `too_wide` is the part of our edge where it's wider than the tolerance.
data Strip { ours: Edge, theirs: Edge, corner: Point, profile: Profile, too_wide: Span }

fn Strip.between(ours: Edge, theirs: Edge, tolerance: Tolerance) -> Strip? {
  if not ours.opposes(theirs) { return none }
  corner = try [theirs.from, theirs.to].first_where(end => is_past(end, ours, tolerance))
  profile = try Profile.of(theirs, ours, tolerance)
  too_wide = profile.part_behind(sight.own_leeway(ours, tolerance))
  if too_wide.from == too_wide.to { return none }
  Strip { ours, theirs, corner, profile, too_wide }
}

// Whether the corner is abreast of the edge, and more than the tolerance to its land's side.
fn is_past(corner: Point, edge: Edge, tolerance: Tolerance) -> Bool {
  0 <= edge.dot(Edge { from: edge.from, to: corner }) <= edge.dot(edge)
    and edge.turn(corner) > 0
    and not edge.is_near(corner, tolerance)
}

// A point midway between the two edges. It's in the middle of the part that's too wide, or farther
// if that's what it takes to be `least_inset` micrometers from the wider end.
fn Strip.probe(self, least_inset: Int = 0) -> Point {
  inset = max((@too_wide.to - @too_wide.from) / 2, least_inset)
  at = if @profile.slope < 0 { @too_wide.to - inset } else { @too_wide.from + inset }
  @profile.halfway(@ours, at)
}

// The point on our edge that a warning gives.
fn Strip.middle(self) -> Point {
  past = @profile.part_behind(0)
  sight.place(@ours, (past.from + past.to) / 2, 0)
}

// A strip needn't be land of both tracts, as when it's between the far sides of two tapers. So each
// is probed.
fn Search.find_thin(self) -> Point? {
  // `find_buried_edge` probes halfway along a taper, where it has half of its width. So what
  // it leaves for this search is up to two clearances wide.
  widest = 2 * @clearance()
  for ours in @tract.edges_near(@other.bounds()) {
    for theirs in @other.edges_near(ours.bounds().grown(widest)) {
      strip = Strip.between(ours, theirs, @tolerance) else continue
      overlaps = if @is_taper(strip) { @taper_overlaps(strip) } else { @jut_overlaps(strip) }
      if overlaps { return strip.middle() }
    }
  }

  none
}

// A strip is a taper if its sides run together, and its corner isn't on another edge of our side.
// Any other is a jut, where their outline turns steeply into our land or follows a bend in it.
fn Search.is_taper(self, strip: Strip) -> Bool {
  runs_with(strip.theirs.reversed(), strip.ours)
    and not @tract.edges_at(strip.corner, @tolerance).any(edge => runs_with(edge, strip.ours))
}

// Whether two edges point the same way, to within half a right angle.
fn runs_with(a: Edge, b: Edge) -> Bool { (a.turn(b.to) - a.turn(b.from)).abs() <= a.dot(b) }

// Land that's wider than the tolerance has half of that on each side of its middle. An edge that's
// nearer to a strip's probe makes the overlap narrower than the strip.
fn Search.half_width(self) -> Int { @tolerance.ceil_div(2) }

fn Search.is_in_both(self, probe: Point) -> Bool {
  @tract.surrounds(probe) and @other.surrounds(probe)
}

fn Search.jut_overlaps(self, strip: Strip) -> Bool {
  probe = strip.probe()
  not @tract.has_edge_at(probe, @half_width())
    and not @other.has_edge_at(probe, @half_width())
    and @is_in_both(probe)
}

fn Search.taper_overlaps(self, strip: Strip) -> Bool {
  // A taper may be too wide only at its very end, so the probe stays a tolerance back from that.
  probe = strip.probe(least_inset: Int(sight.own_leeway(strip.ours, @tolerance)))

  // Its own two sides have been measured, so they may be nearer than any other edge. If it's all of
  // the other tract, then one of them is theirs as well as ours.
  @tract.edges_at(probe, @half_width()).all(edge => runs_with(edge, strip.ours))
    and @other.edges_at(probe, @half_width())
      .all(edge => runs_with(edge, strip.theirs) or edge.runs_along(strip.ours))
    and @is_in_both(probe)
}
