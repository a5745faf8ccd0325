// A set of tracts, each with the id of its parcel, that can be searched by place.
import ./borders { Tolerance }
import ./grid { Micrometers, Point, TwiceArea }
import ./groups { Pair }
import ./overlaps
import ./spatial { Index }
import ./tracts { Tract }

pub data Plot { parcel: Text, tract: Tract }
pub type Land { pub readonly plots: List<Plot>, index: Index }

// The ids of two parcels that claim the same land.
pub data Overlap { first: Text, second: Text, near: Point }

pub fn Plot.overlap(self, other: Plot, tolerance: Tolerance) -> Overlap? {
  Overlap {
    first: @parcel,
    second: other.parcel,
    near: try overlaps.find(@tract, other.tract, tolerance),
  }
}

// Two parcels that run side by side for this length, with a narrow gap between them.
pub data Gap { first: Text, second: Text, length: Micrometers }

// A sign that two outlines which should fit together don't.
pub type Mismatch = overlap(Overlap) | gap(Gap)

pub fn Plot.mismatch(self, other: Plot, tolerance: Tolerance) -> Mismatch? {
  if @overlap(other, tolerance) is some(overlap) { return :overlap(overlap) }
  length = try borders.missed_length(@tract, other.tract, tolerance)
  :gap(Gap { first: @parcel, second: other.parcel, length })
}

pub fn Land.new(take plots: List<Plot>) -> Land {
  index = Index(plots.map(plot => plot.tract.bounds()))
  Land { plots, index }
}

pub fn Land.area(self) -> TwiceArea { @plots.sum(plot => plot.tract.area()) }

// The positions of the plots that may touch the tract, or nearly, in order.
pub fn Land.close_to(self, tract: Tract, tolerance: Tolerance) -> List<Size> {
  @index.meeting(tract.bounds().grown(borders.reach(tolerance))).sorted()
}

// Each pair of its own plots that may touch, once.
pub fn Land.close_pairs(self, tolerance: Tolerance) -> List<Pair> {
  var pairs = List<Pair>()
  for first, plot in @plots {
    for second in @close_to(plot.tract, tolerance) {
      if first < second { pairs.push(Pair { first, second }) }
    }
  }

  pairs
}

pub fn Land.first_overlap(self, tolerance: Tolerance) -> Overlap? {
  for pair in @close_pairs(tolerance) {
    if @plots[pair.first].overlap(@plots[pair.second], tolerance) is some(overlap) {
      return overlap
    }
  }

  none
}
