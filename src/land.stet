// A set of tracts, each with the id of its parcel, that can be searched by place.
import ./adjacency { Adjacency }
import ./borders { Tolerance }
import ./gaps
import ./grid { Micrometers, Point, TwiceArea }
import ./groups { Pair, all_pairs }
import ./overlaps
import ./spatial { Index }
import ./tracts { Tract }

pub data Plot { parcel: Text, tract: Tract }

pub type Land { pub readonly plots: List<Plot>, index: Index }
  claim @index.items == @plots.map(plot => plot.tract.bounds())

// Whether the plots at these positions are neighbors, along a border or across a road.
pub spec fn is_neighbor_pair(plots: [Plot], pair: Pair, adjacency: Adjacency) -> Bool {
  plots.get(pair.first) is some(first)
    and plots.get(pair.second) is some(second)
    and adjacency.are_neighbors(first.tract, second.tract)
}

// What comparing every plot with every other would find.
pub spec fn neighbor_pairs(plots: [Plot], adjacency: Adjacency) -> List<Pair> {
  claim if plots.size <= 1 << 56 {
    every pair: Pair { result.has(pair) == is_neighbor_pair(plots, pair, adjacency) }
  }

  all_pairs(Size.of(plots.size) else 0).filter(pair => is_neighbor_pair(plots, pair, adjacency))
}

// The area of the plots at these positions, without their holes.
pub spec fn area_at(plots: [Plot], positions: [Int]) -> Int {
  positions.sum(at => if plots.get(at) is some(plot) { plot.tract.net_area() } else { 0 })
}

// The ids of two parcels that claim the same land.
pub data Overlap { first: Text, second: Text, near: Point }

pub fn Plot.overlap(self, other: Plot, tolerance: Tolerance) -> Overlap? {
  Overlap {
    first: @parcel,
    second: other.parcel,
    near: try overlaps.find(@tract, other.tract, tolerance),
  }
}

// Two parcels that run side by side for this length, with a narrow gap between them.
pub data Gap { first: Text, second: Text, length: Micrometers }

// A sign that two outlines which should fit together don't.
pub type Mismatch = overlap(Overlap) | gap(Gap)

pub fn Plot.mismatch(self, other: Plot, tolerance: Tolerance) -> Mismatch? {
  if @overlap(other, tolerance) is some(overlap) { return :overlap(overlap) }
  length = try gaps.missed_length(@tract, other.tract, tolerance)
  :gap(Gap { first: @parcel, second: other.parcel, length })
}

pub fn Land.new(take plots: List<Plot>) -> Land {
  claim identical(result.plots, old plots)

  index = Index(plots.map(plot => plot.tract.bounds()))
  Land { plots, index }
}

pub fn Land.area(self) -> TwiceArea {
  claim result == @plots.sum(plot => plot.tract.net_area())

  @plots.sum(plot => plot.tract.area())
}

// The positions of the plots that may adjoin the tract, or nearly, in order.
pub fn Land.close_to(self, tract: Tract, adjacency: Adjacency) -> List<Size> {
  claim every at in result { at < @plots.size }
  claim every at, plot in @plots {
    if adjacency.are_neighbors(tract, plot.tract) { result.has(at) }
  }

  prove every at, plot in @plots {
    if adjacency.are_neighbors(tract, plot.tract) {
      grid.are_within(tract.bounds(), @index.items[at], adjacency.reach())
    }
  } by {
    adjacency.neighbors_are_close(tract, plot.tract)
  }

  @index.meeting(tract.bounds().grown(adjacency.reach())).sorted()
}

// Each pair of its own plots that may adjoin, once.
pub fn Land.close_pairs(self, adjacency: Adjacency) -> List<Pair> {
  claim every pair in result { 0 <= pair.first < pair.second < @plots.size }
  claim every pair: Pair {
    if pair.first < pair.second and is_neighbor_pair(@plots, pair, adjacency) { result.has(pair) }
  }

  var pairs = List<Pair>()
  for first, plot in @plots {
    invariant every pair: Pair {
      if pair.first < min(first, pair.second) and is_neighbor_pair(@plots, pair, adjacency) {
        pairs.has(pair)
      }
    }

    later = @close_to(plot.tract, adjacency).filter(second => first < second)
    pairs.append(later.map(second => Pair { first, second }))
  }

  pairs
}

pub fn Land.first_overlap(self, tolerance: Tolerance) -> Overlap? {
  claim if @plots.size <= 1 { result is none }

  for pair in @close_pairs(Adjacency { tolerance }) {
    if @plots[pair.first].overlap(@plots[pair.second], tolerance) is some(overlap) {
      return overlap
    }
  }

  none
}
