// Measures the border that two tracts share.
import ./contacts
import ./edges { Edge }
import ./grid { Bounds, Micrometers, Point }
import ./rings
import ./spans { Span, count_covered, covered_length }
import ./tracts { Tract }

part proofs/borders, proofs/lines

// How many millimeters a corner may be from a line, and still be on it. It can't be zero, since
// rounding alone can put a corner a millimeter from the slanted line that it was drawn on.
pub type Tolerance = Int where 1 <= it <= 1000

pub const default_tolerance = 2

// The direction in which two edges run, taken together. It never points left or straight down.
data Heading { across: Int, up: Int }

fn Heading.of(a: Edge, b: Edge) -> Heading {
  alike = if a.opposes(b) { b.reversed() } else { b }
  across = a.to.x - a.from.x + alike.to.x - alike.from.x
  up = a.to.y - a.from.y + alike.to.y - alike.from.y
  if across < 0 or (across == 0 and up < 0) {
    Heading { across: -across, up: -up }
  } else {
    Heading { across, up }
  }
}

fn Heading.progress(self, point: Point) -> i128 { i128(@across) * point.x + i128(@up) * point.y }

// Orders points along the heading. To order them by x or y alone would misplace two corners that
// face each other across a slanted gap.
fn comes_before(a: Point, b: Point, heading: Heading) -> Bool {
  (first, second) = (heading.progress(a), heading.progress(b))
  first < second or (first == second and (a.x < b.x or (a.x == b.x and a.y < b.y)))
}

fn in_order(edge: Edge, heading: Heading) -> Edge {
  if comes_before(edge.to, edge.from, heading) { edge.reversed() } else { edge }
}

// From the later of their starts to the earlier of their ends, which is backward if they're apart.
fn overlap_of(a: Edge, b: Edge, heading: Heading) -> Edge {
  Edge {
    from: if comes_before(a.from, b.from, heading) { b.from } else { a.from },
    to: if comes_before(a.to, b.to, heading) { a.to } else { b.to },
  }
}

// Whether the line starts and ends on the edge.
pub fn lies_along(line: Edge, edge: Edge, tolerance: Tolerance) -> Bool {
  edge.is_near(line.from, tolerance) and edge.is_near(line.to, tolerance)
}

// The line along which two edges run together.
pub fn common_line(a: Edge, b: Edge, tolerance: Tolerance) -> Edge? {
  claim if result is some(line) {
    lies_along(line, a, tolerance) and lies_along(line, b, tolerance)
  }

  heading = Heading.of(a, b)
  line = overlap_of(in_order(a, heading), in_order(b, heading), heading)
  if not comes_before(line.from, line.to, heading) { return none }
  if lies_along(line, a, tolerance) and lies_along(line, b, tolerance) { line } else { none }
}

// Two edges share the very same line from either side, so it has the same length.
pub proof fn same_from_either_side(a: Edge, b: Edge, tolerance: Tolerance) {
  claim common_line(a, b, tolerance) == common_line(b, a, tolerance)
  claim a.opposes(b) == b.opposes(a)
}

// A straight piece of a border, with the edge of each tract that it lies along.
pub data Stretch { line: Edge, ours: Edge, theirs: Edge }

pub type Border {
  pub readonly stretches: List<Stretch>,
  pub readonly length: Micrometers,
  tolerance: Tolerance,
}
  // A border is never just a corner. Some run of its stretches has two ends that are well apart,
  // and every stretch lies on an edge of each tract.
  claim contacts.has_long_run(@stretches.map(stretch => stretch.line), @tolerance)
  claim every stretch in @stretches { lies_along_both(stretch, @tolerance) }

fn lies_along_both(stretch: Stretch, tolerance: Tolerance) -> Bool {
  lies_along(stretch.line, stretch.ours, tolerance)
    and lies_along(stretch.line, stretch.theirs, tolerance)
}

// Each edge has its land on its left, so the two sides of a border run opposite ways.
pub fn shared_line(ours: Edge, theirs: Edge, tolerance: Tolerance) -> Edge? {
  claim never panics
  claim if result is some(line) {
    lies_along(line, ours, tolerance)
      and lies_along(line, theirs, tolerance)
      and grid.are_within(ours.bounds(), theirs.bounds(), tolerance)
  }

  if ours.opposes(theirs) { common_line(ours, theirs, tolerance) } else { none }
}

// Whether the stretch is the line that an edge of the tract shares with an edge of the other.
pub spec fn is_stretch_of(
  stretch: Stretch,
  tract: Tract,
  other: Tract,
  tolerance: Tolerance,
) -> Bool {
  tract.outline().has(stretch.ours)
    and other.outline().has(stretch.theirs)
    and shared_line(stretch.ours, stretch.theirs, tolerance) == stretch.line
}

spec fn is_line_of(line: Edge, tract: Tract, other: Tract, tolerance: Tolerance) -> Bool {
  any ours in tract.outline() {
    any theirs in other.outline() { shared_line(ours, theirs, tolerance) == line }
  }
}

// Tracts share a border if their common lines have a run that's more than a corner.
pub spec fn share_a_border(tract: Tract, other: Tract, tolerance: Tolerance) -> Bool {
  opaque

  any lines: List<Edge> {
    contacts.has_long_run(lines, tolerance)
      and every line in lines { is_line_of(line, tract, other, tolerance) }
  }
}

pub fn stretches_along(ours: Edge, other: Tract, tolerance: Tolerance) -> List<Stretch> {
  claim every stretch: Stretch {
    result.has(stretch)
      == (stretch.ours == ours
        and other.outline().has(stretch.theirs)
        and shared_line(ours, stretch.theirs, tolerance) == stretch.line)
  }

  near = other.edges_near(ours.bounds().grown(tolerance))
  prove every theirs in other.outline() {
    if shared_line(ours, theirs, tolerance) is not none { near.has(theirs) }
  }

  prove every theirs in near { other.outline().has(theirs) }
  var stretches = List<Stretch>()
  for done, theirs in near {
    invariant every stretch: Stretch {
      stretches.has(stretch)
        == (stretch.ours == ours
          and near[..done].has(stretch.theirs)
          and shared_line(ours, stretch.theirs, tolerance) == stretch.line)
    }

    if shared_line(ours, theirs, tolerance) is some(line) {
      stretches.push(Stretch { line, ours, theirs })
    }
  }

  stretches
}

pub fn stretches_between(tract: Tract, other: Tract, tolerance: Tolerance) -> List<Stretch> {
  claim every stretch: Stretch {
    result.has(stretch) == is_stretch_of(stretch, tract, other, tolerance)
  }

  near = tract.edges_near(other.bounds().grown(tolerance))
  prove every stretch: Stretch {
    if is_stretch_of(stretch, tract, other, tolerance) { near.has(stretch.ours) }
  }

  prove every ours in near { tract.outline().has(ours) }
  var stretches = List<Stretch>()
  for done, ours in near {
    invariant every stretch: Stretch {
      stretches.has(stretch)
        == (near[..done].has(stretch.ours) and is_stretch_of(stretch, tract, other, tolerance))
    }

    stretches.append(stretches_along(ours, other, tolerance))
  }

  stretches
}

fn make_a_border(stretches: [Stretch], tolerance: Tolerance) -> Bool {
  contacts.is_more_than_a_corner(stretches.map(stretch => stretch.line), tolerance)
}

// This is quicker than measuring the border.
pub fn have_a_border(tract: Tract, other: Tract, tolerance: Tolerance) -> Bool {
  claim result == share_a_border(tract, other, tolerance)

  stretches = stretches_between(tract, other, tolerance)
  proof decided_by_all_stretches(stretches, tract, other, tolerance)
  make_a_border(stretches, tolerance)
}

// The parts of an edge that it shares with any edge of the other tract.
pub spec fn spans_beside(ours: Edge, other: Tract, tolerance: Tolerance) -> List<Span> {
  other.outline()
    .filter_map(theirs => shared_line(ours, theirs, tolerance))
    .map(line => Span.along(ours, line))
}

// Finds those parts, from just the other's edges that are near.
pub fn shared_spans(ours: Edge, other: Tract, tolerance: Tolerance) -> List<Span> {
  claim every span: Span {
    result.has(span) == spans_beside(ours, other, tolerance).has(span)
  }

  stretches = stretches_along(ours, other, tolerance)
  beside = stretches.map(stretch => Span.along(ours, stretch.line))
  prove every theirs in other.outline() {
    if shared_line(ours, theirs, tolerance) is some(line) {
      stretches.has(Stretch { line, ours, theirs }) and beside.has(Span.along(ours, line))
    }
  }

  prove every span in spans_beside(ours, other, tolerance) { beside.has(span) }
  prove every span in beside { spans_beside(ours, other, tolerance).has(span) }
  beside
}

// How many micrometers of the edge are in at least one of those parts.
spec fn part_beside(ours: Edge, other: Tract, tolerance: Tolerance) -> Int {
  count_covered(spans_beside(ours, other, tolerance), ours.length())
}

spec fn side_length(tract: Tract, other: Tract, tolerance: Tolerance) -> Int {
  tract.outline().sum(ours => part_beside(ours, other, tolerance))
}

// If the two sides of a border aren't drawn quite alike, its length is that of the shorter.
pub spec fn border_length(tract: Tract, other: Tract, tolerance: Tolerance) -> Int {
  min(side_length(tract, other, tolerance), side_length(other, tract, tolerance))
}

fn measure_edge(ours: Edge, other: Tract, tolerance: Tolerance) -> Int {
  claim result == part_beside(ours, other, tolerance)

  beside = shared_spans(ours, other, tolerance)
  proof spans.same_cover_same_count(beside, spans_beside(ours, other, tolerance), ours.length())
  covered_length(beside, Size(ours.length()))
}

// How much of the tract's own outline is beside the other. The stretches' lines aren't just added
// up, since they slant across any gap, and overlap where a border winds tightly.
fn measure_side(tract: Tract, other: Tract, tolerance: Tolerance) -> Micrometers {
  claim result == side_length(tract, other, tolerance)

  target = other.bounds().grown(tolerance)
  near = tract.edges_near(target)
  var length: Micrometers = 0
  for done, ours in near {
    invariant length == near[..done].sum(each => part_beside(each, other, tolerance))

    length += measure_edge(ours, other, tolerance)
  }

  prove every ours in tract.outline() {
    ours.bounds().meets(target) or part_beside(ours, other, tolerance) == 0
  } by {
    if not ours.bounds().meets(target) {
      prove every theirs in other.outline() { shared_line(ours, theirs, tolerance) is none }
      spans.count_run(spans_beside(ours, other, tolerance), 0, ours.length(), false)
    }
  }

  length
}

// Returns none unless the tracts share a border.
pub fn Border.between(tract: Tract, other: Tract, tolerance: Tolerance) -> Border? {
  claim (result is not none) == share_a_border(tract, other, tolerance)
  claim if result is some(border) { border.length == border_length(tract, other, tolerance) }

  // No stretch is missed, and none is made up.
  claim if result is some(border) {
    every stretch: Stretch {
      border.stretches.has(stretch) == is_stretch_of(stretch, tract, other, tolerance)
    }
  }

  stretches = stretches_between(tract, other, tolerance)
  proof decided_by_all_stretches(stretches, tract, other, tolerance)
  if not make_a_border(stretches, tolerance) { return none }

  length = min(measure_side(tract, other, tolerance), measure_side(other, tract, tolerance))
  Border { stretches, length, tolerance }
}

pub proof fn border_from_either_side(a: Tract, b: Tract, tolerance: Tolerance) {
  claim share_a_border(a, b, tolerance) == share_a_border(b, a, tolerance)

  prove every ours: Edge {
    every theirs: Edge {
      shared_line(ours, theirs, tolerance) == shared_line(theirs, ours, tolerance)
    }
  } by {
    same_from_either_side(ours, theirs, tolerance)
  }

  prove every line: Edge {
    is_line_of(line, a, b, tolerance) == is_line_of(line, b, a, tolerance)
  }
}

pub proof fn bordering_tracts_are_close(a: Tract, b: Tract, tolerance: Tolerance) {
  claim if share_a_border(a, b, tolerance) { grid.are_within(a.bounds(), b.bounds(), tolerance) }

  prove every line: Edge {
    if is_line_of(line, a, b, tolerance) { grid.are_within(a.bounds(), b.bounds(), tolerance) }
  }
}

// Whichever tract is taken first, there's a border of the same length, or there's none.
pub proof fn same_length_from_either_side(a: Tract, b: Tract, tolerance: Tolerance) {
  claim Border.between(a, b, tolerance)?.length == Border.between(b, a, tolerance)?.length

  border_from_either_side(a, b, tolerance)
}

// Take any two points that are both on an edge of each tract, wherever those edges' corners are.
// All of the edge between them is counted, and if they're five tolerances apart, the tracts share
// a border.
pub proof fn counts_in_full(
  a: Tract,
  b: Tract,
  ours: Edge,
  theirs: Edge,
  piece: Edge,
  tolerance: Tolerance,
) {
  require a.outline().has(ours), b.outline().has(theirs), ours.opposes(theirs)
  require piece.from != piece.to, is_part_of(piece, ours), is_part_of(piece, theirs)
  claim every at in spans.offset_along(ours, piece.from)..spans.offset_along(ours, piece.to) {
    spans.is_covered(spans_beside(ours, b, tolerance), at)
  }

  claim if max(piece.width(), piece.height()) >= 5 * tolerance { share_a_border(a, b, tolerance) }

  common_line_has(ours, theirs, piece, tolerance)
  if shared_line(ours, theirs, tolerance) is some(line) {
    offset_is_between(ours, line, piece.from)
    offset_is_between(ours, line, piece.to)
    prove spans_beside(ours, b, tolerance).has(Span.along(ours, line))
    if max(piece.width(), piece.height()) >= 5 * tolerance { one_long_line(a, b, line, tolerance) }
  }
}

spec fn is_part_of(piece: Edge, edge: Edge) -> Bool { edge.has(piece.from) and edge.has(piece.to) }

// If the only place where two outlines come within the tolerance of one point is a spot less than
// five tolerances across, the tracts share no border.
pub proof fn a_corner_is_no_border(a: Tract, b: Tract, spot: Bounds, tolerance: Tolerance) {
  require spot.right - spot.left < 5 * tolerance, spot.top - spot.bottom < 5 * tolerance
  require every point: Point {
    if is_on(a, point, tolerance) and is_on(b, point, tolerance) { spot.has(point) }
  }

  claim not share_a_border(a, b, tolerance)

  prove every line: Edge {
    if is_line_of(line, a, b, tolerance) { spot.has(line.from) and spot.has(line.to) }
  }
}

spec fn is_on(tract: Tract, point: Point, tolerance: Tolerance) -> Bool {
  any edge in tract.outline() { edge.is_near(point, tolerance) }
}

// No real strip of land is this narrow, in millimeters.
pub const narrow_gap = 100

// How far apart two tracts may be, and still have a border or a narrow gap between them.
pub fn reach(tolerance: Tolerance) -> Tolerance { max(tolerance, narrow_gap) }
