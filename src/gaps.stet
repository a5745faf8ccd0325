// Measures the border that a narrow gap keeps two tracts from sharing. That usually means that the
// map is coarser than the tolerance.
import ./borders { Tolerance, narrow_gap }
import ./contacts
import ./edges { Edge }
import ./grid { Micrometers }
import ./sight { Profile }
import ./spans { Span }
import ./tracts { Tract }

const least_length = 1_000_000

// Straight out from a slanted edge, a narrow gap reaches up to 1.21 times as far along one axis.
const search_margin = narrow_gap * 5 / 4

// The part of our edge that theirs is straight across a narrow gap from, or closer.
fn narrow_part(ours: Edge, theirs: Edge, tolerance: Tolerance) -> Span? {
  if not ours.opposes(theirs) { return none }
  profile = try Profile.of(theirs, ours, tolerance)

  // An edge that's well behind ours, and never well in front, is an overlap or a taper's far side.
  leeway = sight.own_leeway(ours, tolerance)
  behind = profile.part_behind(leeway)
  if behind.from < behind.to and profile.part_within(leeway) == profile.span { return none }

  profile.part_within(sight.own_leeway(ours, narrow_gap))
}

data Miss { edge: Edge, span: Span }

// The parts of the tract's outline that are along a narrow gap, and aren't on a border.
fn misses(tract: Tract, other: Tract, tolerance: Tolerance, have_a_border: Bool) -> List<Miss> {
  var found = List<Miss>()
  for edge in tract.edges_near(other.bounds().grown(search_margin)) {
    // Most edges are wholly on a border, and needn't be measured.
    narrow = other.edges_near(edge.bounds().grown(search_margin))
      .filter(theirs => not have_a_border or borders.shared_line(edge, theirs, tolerance) is none)
      .filter_map(theirs => narrow_part(edge, theirs, tolerance))
    if narrow.is_empty() { continue }

    whole = Span { from: 0, to: Size(edge.length()) }
    bordered = if have_a_border { borders.shared_spans(edge, other, tolerance) } else { [] }
    found.append(spans.difference(whole, narrow, bordered).map(span => Miss { edge, span }))
  }

  found
}

fn length_of(side: [Miss]) -> Micrometers { side.sum(miss => miss.span.to - miss.span.from) }

fn Miss.line(self) -> Edge {
  Edge { from: sight.place(@edge, @span.from, 0), to: sight.place(@edge, @span.to, 0) }
}

// The length on the shorter side, if it's a meter or more.
pub fn missed_length(tract: Tract, other: Tract, tolerance: Tolerance) -> Micrometers? {
  have_a_border = borders.have_a_border(tract, other, tolerance)
  ours = misses(tract, other, tolerance, have_a_border)
  if length_of(ours) < least_length { return none }
  length = min(length_of(ours), length_of(misses(other, tract, tolerance, have_a_border)))
  if length < least_length { return none }

  // A wide tolerance takes a contact of a few meters for a corner. No gap is to blame for that.
  is_corner = not have_a_border
    and not borders.stretches_between(tract, other, tolerance).is_empty()
    and not contacts.is_more_than_a_corner(ours.map(miss => miss.line()), tolerance)
  if is_corner { none } else { length }
}
