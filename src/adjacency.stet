// What the board counts as adjoining: a shared border, or a road if it has asked to look across
// them.
import ./borders { Tolerance, are_neighbors }
import ./grid
import ./roads { Roads }
import ./tracts { Tract }

pub data Adjacency { tolerance: Tolerance, roads: Roads? = none }

pub spec fn Adjacency.is_across(self, a: Tract, b: Tract) -> Bool {
  @roads is some(found) and found.lie_between(a, b, @tolerance)
}

pub spec fn Adjacency.joins(self, a: Tract, b: Tract) -> Bool {
  opaque

  are_neighbors(a, b, @tolerance) or @is_across(a, b)
}

pub fn Adjacency.crossing(self, tract: Tract, other: Tract) -> roads.Crossing? {
  claim (result is not none) == @is_across(tract, other)

  some(found) = @roads else return none
  found.crossing(tract, other, @tolerance)
}

// This is quicker than measuring how they're joined.
pub fn Adjacency.has_link(self, tract: Tract, other: Tract) -> Bool {
  claim result == @joins(tract, other)

  borders.have_a_border(tract, other, @tolerance) or @crossing(tract, other) is not none
}

// How many millimeters apart two tracts may be, and still adjoin or have a narrow gap between them.
pub fn Adjacency.reach(self) -> Int {
  across = if @roads is some(found) { found.margin(@tolerance) } else { 0 }
  max(borders.reach(@tolerance), across)
}

pub proof fn Adjacency.joins_either_way(self, a: Tract, b: Tract) {
  claim @joins(a, b) == @joins(b, a)

  // A border is the same from either side, and so is a road.
  borders.neighbors_from_either_side(a, b, @tolerance)
  if @roads is some(found) { roads.across_from_either_side(found, a, b, @tolerance) }
}

pub proof fn Adjacency.joined_are_close(self, a: Tract, b: Tract) {
  claim if @joins(a, b) { grid.are_within(a.bounds(), b.bounds(), @reach()) }

  borders.neighbors_are_close(a, b, @tolerance)
}
