// Measures how far two tracts face each other across a road.
import ./borders { Tolerance, share_a_border }
import ./edges { Edge }
import ./grid { Bounds, Micrometers, Unit }
import ./obstacles { Obstacles }
import ./sight { Profile }
import ./spans { Span, covered_length, is_covered }
import ./tracts { Tract }

// In the map's units.
pub type RoadWidth = Int where 1 <= it <= 150

// `width` is that of the widest road to look across, in micrometers.
pub type Roads { width: Width, obstacles: Obstacles }
type Width = Int where 0 <= it <= 150_000_000

pub fn Roads.new(width: RoadWidth, unit: Unit, take obstacles: Obstacles) -> Roads {
  Roads { width: 1000 * width * unit.millimeters / unit.count, obstacles }
}

// How many micrometers a point may be from the land that it faces.
fn Roads.reach(self, tolerance: Tolerance) -> Int { @width + 1000 * tolerance }

// The same in whole millimeters, for searching the grid.
pub fn Roads.margin(self, tolerance: Tolerance) -> Int { @reach(tolerance).ceil_div(1000) }

// Lengths are compared to the millimeter, since a width in feet isn't a whole number of them.
fn Roads.is_enough(self, length: Micrometers) -> Bool { length >= @width / 1000 * 1000 - 500 }

// The parcels' edges that may be between this part of our edge and the target.
fn Roads.profiles_before(
  self,
  target: Profile,
  ours: Edge,
  part: Span,
  tolerance: Tolerance,
) -> List<Profile> {
  start = Bounds.between(sight.place(ours, part.from, 0), target.point(ours, part.from))
  end = Bounds.between(sight.place(ours, part.to, 0), target.point(ours, part.to))
  @obstacles.edges_near(start.joined(end).grown(1))
    .filter_map(edge => Profile.of(edge, ours, tolerance))
}

// The parts of our edge from which a line straight out reaches theirs, over open ground alone.
fn Roads.view(self, ours: Edge, theirs: Edge, tolerance: Tolerance) -> List<Span> {
  // No micrometer counts if it's too far from theirs, or if an edge that was found is between them.
  claim every at: Int {
    if is_covered(result, at) {
      Profile.of(theirs, ours, tolerance) is some(target)
        and target.is_in_range(at, @width + 1000 * tolerance)
        and every other in @profiles_before(
          target,
          ours,
          target.part_in_range(@reach(tolerance)),
          tolerance,
        ) {
          not sight.hides(other, target, at, sight.own_leeway(ours, tolerance))
        }
    }
  }

  if not ours.opposes(theirs) { return [] }
  target = Profile.of(theirs, ours, tolerance) else return []
  range = target.part_in_range(@reach(tolerance))
  if range.from == range.to { return [] }

  others = @profiles_before(target, ours, range, tolerance)

  // A parcel that's drawn over both sides of the road has no edge between them.
  target.parts_in_view(range, others, sight.own_leeway(ours, tolerance)).filter(part => {
    @obstacles.is_open(target.halfway(ours, (part.from + part.to) / 2))
  })
}

// The parts of an edge that face another tract.
pub data Facing { edge: Edge, spans: List<Span> }

fn Roads.facing(self, ours: Edge, other: Tract, tolerance: Tolerance) -> Facing? {
  // No part of the edge is both on a border with the other and across a road from it.
  claim if result is some(facing) {
    facing.edge == ours and every at: Int {
      not (is_covered(facing.spans, at)
        and is_covered(borders.spans_beside(ours, other, tolerance), at))
    }
  }

  (whole, reach) = (Span { from: 0, to: Size(ours.length()) }, @reach(tolerance))
  far = Bounds.between(sight.place(ours, whole.from, reach), sight.place(ours, whole.to, reach))
  seen = other.edges_near(ours.bounds().joined(far).grown(1))
    .flat_map(theirs => @view(ours, theirs, tolerance))
  if seen.is_empty() { return none }

  // A wide tolerance lets a border have a gap of more than 10 cm, which isn't a road too.
  bordered = borders.shared_spans(ours, other, tolerance)
  Facing { edge: ours, spans: spans.difference(whole, seen, bordered) }
}

// All of a tract's outline that faces another.
pub data FacingOutline { facings: List<Facing>, length: Micrometers }

fn Roads.facing_outline(self, tract: Tract, other: Tract, tolerance: Tolerance) -> FacingOutline {
  var found = FacingOutline { facings: [], length: 0 }
  for ours in tract.edges_near(other.bounds().grown(@margin(tolerance))) {
    facing = @facing(ours, other, tolerance) else continue
    found.length += covered_length(facing.spans, Size(ours.length()))
    found.facings.push(facing)
  }

  found
}

// Whether an edge of the tract crosses the other's outline, or has a corner on it. Tracts that
// overlap without that have no open ground between them.
fn touches(tract: Tract, other: Tract, tolerance: Tolerance) -> Bool {
  tract.edges_near(other.bounds().grown(tolerance)).any(ours => {
    other.edges_near(ours.bounds().grown(tolerance))
      .any(theirs => theirs.is_near(ours.from, tolerance) or theirs.crosses(ours))
  })
}

spec fn is_clear_of(tract: Tract, other: Tract, tolerance: Tolerance) -> Bool {
  touches(tract, other, tolerance) returns _ and not touches(tract, other, tolerance)
}

spec fn Roads.faces(self, tract: Tract, other: Tract, tolerance: Tolerance) -> Bool {
  @facing_outline(tract, other, tolerance) returns _
    and @facing_outline(tract, other, tolerance).length + 500 >= @width / 1000 * 1000
}

// Whether each faces the other along the road's width, and they share a border or else don't touch.
pub spec fn Roads.lie_between(self, a: Tract, b: Tract, tolerance: Tolerance) -> Bool {
  opaque

  grid.are_within(a.bounds(), b.bounds(), @margin(tolerance))
    and @faces(a, b, tolerance)
    and @faces(b, a, tolerance)
    and (share_a_border(a, b, tolerance)
      or (is_clear_of(a, b, tolerance) and is_clear_of(b, a, tolerance)))
}

pub data Crossing { ours: FacingOutline, theirs: FacingOutline }

pub fn Crossing.length(self) -> Micrometers { min(@ours.length, @theirs.length) }

// Returns none unless the tracts are neighbors across a road.
pub fn Roads.crossing(self, tract: Tract, other: Tract, tolerance: Tolerance) -> Crossing? {
  claim (result is not none) == @lie_between(tract, other, tolerance)
  claim if result is some(crossing) {
    crossing.ours == @facing_outline(tract, other, tolerance)
      and crossing.theirs == @facing_outline(other, tract, tolerance)
  }

  if not tract.bounds().grown(@margin(tolerance)).meets(other.bounds()) { return none }
  ours = @facing_outline(tract, other, tolerance)
  if not @is_enough(ours.length) { return none }
  theirs = @facing_outline(other, tract, tolerance)
  if not @is_enough(theirs.length) { return none }

  are_touching = touches(tract, other, tolerance) or touches(other, tract, tolerance)
  if are_touching and not borders.have_a_border(tract, other, tolerance) { return none }
  Crossing { ours, theirs }
}

pub proof fn across_from_either_side(roads: Roads, a: Tract, b: Tract, tolerance: Tolerance) {
  claim roads.lie_between(a, b, tolerance) == roads.lie_between(b, a, tolerance)

  borders.border_from_either_side(a, b, tolerance)
}

// Whichever tract is taken first, there's a crossing of the same length, or there's none.
pub proof fn same_length_from_either_side(roads: Roads, a: Tract, b: Tract, tolerance: Tolerance) {
  claim if roads.crossing(a, b, tolerance) returns there {
    if roads.crossing(b, a, tolerance) returns back { there?.length() == back?.length() }
  }

  across_from_either_side(roads, a, b, tolerance)
}
