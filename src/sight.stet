// Measures how far another edge is from ours, straight out from each place along it. That's a
// Profile, and three jobs use it. roads.stet finds the parts of our edge from which the other is in
// range and in view, gaps.stet those where it's only a narrow gap away, and overlaps.stet those
// where it's behind ours.
import ./borders { Tolerance }
import ./edges { Edge }
import ./grid { Point, max_coordinate }
import ./spans { Span, is_covered }

// Depths are kept in this fraction of a micrometer, so that a slope is a whole number.
const fine = 1 << 50

// How an edge looks from ours. It's abreast of this span, `start` out from the span's beginning,
// and `slope` farther with each micrometer. A line straight out is within the tolerance of it for
// `leeway` micrometers before it gets there.
pub data Profile { span: Span, start: i128, slope: i128, leeway: i128 = 0 }

spec fn Profile.exact_depth(self, at: Int) -> Int { @start + @slope * (at - @span.from) }

fn Profile.depth(self, at: Int) -> i128 {
  claim result == @exact_depth(at)

  @start + @slope * (at - @span.from)
}

fn Profile.level(span: Span, micrometers: i128) -> Profile {
  Profile { span, start: micrometers * fine, slope: 0 }
}

fn direction(edge: Edge) -> (F64, F64) {
  (F64(edge.to.x - edge.from.x), F64(edge.to.y - edge.from.y))
}

// How many micrometers the point is along the edge, and out to its right, away from its land.
fn locate(point: Point, edge: Edge) -> (Int, Int) {
  (across, up) = direction(edge)
  (x, y) = direction(Edge { from: edge.from, to: point })
  square = across * across + up * up
  along = (across * x + up * y) / square * F64(Int(edge.length()))
  out = 1000.0 * (up * x - across * y) / square.sqrt()
  (whole(along), whole(out))
}

fn whole(micrometers: F64) -> Int { micrometers.round().to_int() else panic("it's on the grid") }

// The point of the grid that's nearest to a place so many micrometers along the edge, and out.
pub fn place(edge: Edge, along: Int, out: Int) -> Point {
  (across, up) = direction(edge)
  forward = F64(along) / F64(Int(edge.length()))
  right = F64(out) / 1000.0 / (across * across + up * up).sqrt()
  x = F64(edge.from.x) + forward * across + right * up
  y = F64(edge.from.y) + forward * up - right * across
  Point {
    x: x.round().to_int_clamped(-max_coordinate, max_coordinate),
    y: y.round().to_int_clamped(-max_coordinate, max_coordinate),
  }
}

// How many micrometers straight out from ours it takes to go this many millimeters from the edge,
// along the map's axes. The edge is abreast of `extent` micrometers of our line.
fn leeway(edge: Edge, extent: i128, millimeters: Int) -> i128 {
  require extent > 0

  (i128(1_000_000) * millimeters * (edge.width() + edge.height()) + extent - 1) / extent
}

// The same from our edge itself. It's up to 1.42 times as far on a slant.
pub fn own_leeway(ours: Edge, millimeters: Int) -> i128 { leeway(ours, ours.length(), millimeters) }

// It's none if the edge is off to one side of ours. One that's seen end on has an empty span.
pub fn Profile.of(theirs: Edge, ours: Edge, tolerance: Tolerance) -> Profile? {
  (a, b) = (locate(theirs.from, ours), locate(theirs.to, ours))
  (first, last) = if a.0 <= b.0 { (a, b) } else { (b, a) }
  (from, to) = (max(first.0, 0), min(last.0, Int(ours.length())))
  if from > to { return none }

  (span, extent) = (Span { from, to }, last.0 - first.0)
  if extent == 0 { return Profile.level(span, first.1) }

  slope = i128(last.1 - first.1) * fine / extent
  start = i128(first.1) * fine + slope * (from - first.0)
  Profile { span, start, slope, leeway: leeway(theirs, extent, tolerance) }
}

// The edge's own point that's straight out from this far along ours, and the point halfway to it.
pub fn Profile.point(self, ours: Edge, at: Size) -> Point {
  place(ours, at, Int(@depth(at) / fine))
}

pub fn Profile.halfway(self, ours: Edge, at: Int) -> Point {
  place(ours, at, Int(@depth(at) / fine / 2))
}

// For how many steps, up to the limit, a value that falls steadily is above zero.
fn steps_above_zero(value: i128, fall: i128, limit: Size) -> Size {
  require fall >= 0
  claim result <= limit
  claim every step in 0..limit { (step < result) == (value - fall * step > 0) }

  if value <= 0 { return 0 }
  if fall == 0 { limit } else { Size(min((value - 1) / fall + 1, limit)) }
}

// The part of the span where one profile is more than the margin beyond the other. If that's
// nothing, it's an empty span at the end that comes closest.
fn part_beyond(span: Span, far: Profile, near: Profile, margin: Int) -> Span {
  require span.from <= span.to
  claim span.from <= result.from <= result.to <= span.to
  claim every at in span.from..span.to {
    (result.from <= at < result.to) == (far.exact_depth(at) - near.exact_depth(at) > margin)
  }

  lead = far.depth(span.from) - near.depth(span.from) - margin
  gain = far.slope - near.slope
  width = span.to - span.from
  prove every at in span.from..span.to {
    far.exact_depth(at) - near.exact_depth(at) - margin == lead + gain * (at - span.from)
  }

  if gain > 0 {
    Span { from: span.from + steps_above_zero(1 - lead, gain, width), to: span.to }
  } else {
    Span { from: span.from, to: span.from + steps_above_zero(lead, -gain, width) }
  }
}

pub spec fn Profile.is_in_range(self, at: Int, reach: Int) -> Bool {
  @span.from <= at < @span.to and 100_000 * fine < @exact_depth(at) <= reach * fine
}

// The part of our edge from which this one is more than 10 cm away, and at most `reach`
// micrometers.
pub fn Profile.part_in_range(self, reach: Int) -> Span {
  require @span.from <= @span.to
  claim result.from <= result.to
  claim every at: Int { (result.from <= at < result.to) == @is_in_range(at, reach) }

  past_gap = part_beyond(@span, self, Profile.level(@span, 1000 * borders.narrow_gap), 0)
  part_beyond(past_gap, Profile.level(@span, reach), self, -1)
}

// The part of our edge where this one is more than so many micrometers behind it, on its land's
// side.
pub fn Profile.part_behind(self, micrometers: i128) -> Span {
  part_beyond(@span, Profile.level(@span, -micrometers), self, 0)
}

// The part where it's at most so many micrometers out.
pub fn Profile.part_within(self, micrometers: i128) -> Span {
  part_beyond(@span, Profile.level(@span, micrometers), self, -1)
}

// Whether a line straight out from this far along our edge meets the other before the target.
// `roadside` is our edge's own leeway. An edge that's within that is on our roadside, and one
// that's within the tolerance of the target, as the target is of it, is on the far one.
pub spec fn hides(other: Profile, target: Profile, at: Int, roadside: Int) -> Bool {
  other.span.from <= at < other.span.to
    and other.exact_depth(at) > roadside * fine
    and target.exact_depth(at) - other.exact_depth(at) > min(other.leeway, target.leeway) * fine
}

fn Profile.abreast_part(self, span: Span) -> Span {
  Span { from: max(span.from, @span.from), to: min(span.to, @span.to) }
}

// It's empty, but in the right place, for an edge that's seen end on.
fn shadow(other: Profile, target: Profile, span: Span, roadside: i128) -> Span {
  claim every at in span.from..span.to {
    (result.from <= at < result.to) == hides(other, target, at, roadside)
  }

  both = other.abreast_part(span)
  if both.from >= both.to { return Span { from: both.to, to: both.to } }

  ahead = part_beyond(both, other, Profile.level(both, roadside), 0)
  start = other.start + min(other.leeway, target.leeway) * fine
  part_beyond(ahead, target, Profile { ..other, start }, 0)
}

// An empty span where the other edge is halfway to the target. On a road that's under two
// tolerances wide, an edge can cross from one side to the other and never hide anything.
fn halfway_crossing(other: Profile, target: Profile, span: Span) -> Span? {
  claim if result is some(crossing) { crossing.from == crossing.to }

  both = other.abreast_part(span)
  if both.from >= both.to { return none }

  middle = Profile { ..target, start: target.start / 2, slope: target.slope / 2 }
  past = part_beyond(both, other, middle, 0)
  at = if other.slope > middle.slope { past.from } else { past.to }
  Span { from: at, to: at }
}

// The parts of the span from which no other edge hides this one. No edge runs through the middle
// of the ground that one of them looks across, so that's either all open or all in some parcel.
pub fn Profile.parts_in_view(self, span: Span, others: [Profile], roadside: i128) -> List<Span> {
  claim every at: Int {
    is_covered(result, at)
      == (span.from <= at < span.to
        and every other in others { not hides(other, self, at, roadside) })
  }

  shadows = others.map(other => shadow(other, self, span, roadside))
  crossings = others.filter_map(other => halfway_crossing(other, self, span))
  spans.uncovered(span, shadows + crossings)
}
