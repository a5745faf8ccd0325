// Which tracts the board counts as neighbors: those that share a border and, if it has asked to
// look across roads, those that face each other across one.
import ./borders { Tolerance, share_a_border }
import ./grid
import ./roads { Roads }
import ./tracts { Tract }

pub data Adjacency { tolerance: Tolerance, roads: Roads? = none }

pub spec fn Adjacency.are_across_a_road(self, a: Tract, b: Tract) -> Bool {
  @roads is some(found) and found.lie_between(a, b, @tolerance)
}

pub spec fn Adjacency.are_neighbors(self, a: Tract, b: Tract) -> Bool {
  opaque

  share_a_border(a, b, @tolerance) or @are_across_a_road(a, b)
}

pub fn Adjacency.crossing(self, tract: Tract, other: Tract) -> roads.Crossing? {
  claim (result is not none) == @are_across_a_road(tract, other)

  some(found) = @roads else return none
  found.crossing(tract, other, @tolerance)
}

// This is quicker than measuring how they're joined.
pub fn Adjacency.has_link(self, tract: Tract, other: Tract) -> Bool {
  claim result == @are_neighbors(tract, other)

  borders.have_a_border(tract, other, @tolerance) or @crossing(tract, other) is not none
}

// How many millimeters apart two tracts may be, and still adjoin or have a narrow gap between them.
pub fn Adjacency.reach(self) -> Int {
  across = if @roads is some(found) { found.margin(@tolerance) } else { 0 }
  max(borders.reach(@tolerance), across)
}

pub proof fn Adjacency.neighbors_either_way(self, a: Tract, b: Tract) {
  claim @are_neighbors(a, b) == @are_neighbors(b, a)

  // A border is the same from either side.
  borders.border_from_either_side(a, b, @tolerance)

  // So is a road.
  if @roads is some(found) { roads.across_from_either_side(found, a, b, @tolerance) }
}

pub proof fn Adjacency.neighbors_are_close(self, a: Tract, b: Tract) {
  claim if @are_neighbors(a, b) { grid.are_within(a.bounds(), b.bounds(), @reach()) }

  borders.bordering_tracts_are_close(a, b, @tolerance)
}
