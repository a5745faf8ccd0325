// A set of tracts, each with the id of its parcel, that can be searched by place.
import ./borders { Tolerance }
import ./grid { Point, TwiceArea }
import ./overlaps
import ./spatial { Index }
import ./tracts { Tract }

pub data Plot { parcel: Text, tract: Tract }
pub type Land { pub readonly plots: List<Plot>, index: Index }

// The ids of two parcels that claim the same land.
pub data Overlap { first: Text, second: Text, near: Point }

pub fn Plot.overlap(self, other: Plot, tolerance: Tolerance) -> Overlap? {
  Overlap {
    first: @parcel,
    second: other.parcel,
    near: try overlaps.find(@tract, other.tract, tolerance),
  }
}

pub fn Land.new(take plots: List<Plot>) -> Land {
  index = Index(plots.map(plot => plot.tract.bounds()))
  Land { plots, index }
}

pub fn Land.area(self) -> TwiceArea { @plots.sum(plot => plot.tract.area()) }

// The positions of the plots that may touch the tract, in order.
pub fn Land.close_to(self, tract: Tract, tolerance: Tolerance) -> List<Size> {
  @index.meeting(tract.bounds().grown(tolerance)).sorted()
}

// Each pair of its own plots that may touch, once.
pub fn Land.close_pairs(self, tolerance: Tolerance) -> List<(Size, Size)> {
  var pairs = List<(Size, Size)>()
  for first, plot in @plots {
    for second in @close_to(plot.tract, tolerance) {
      if first < second { pairs.push((first, second)) }
    }
  }

  pairs
}

pub fn Land.first_overlap(self, tolerance: Tolerance) -> Overlap? {
  for (first, second) in @close_pairs(tolerance) {
    if @plots[first].overlap(@plots[second], tolerance) is some(overlap) { return overlap }
  }

  none
}
