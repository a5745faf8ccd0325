// The county's map, from which each parcel comes out either checked or with a reason to correct it.
import ./borders { Tolerance }
import ./defects { Defect }
import ./gml { Feature, Polygon, Positions, Shape }
import ./grid { Point, Unit }
import ./land { Land, Overlap, Plot }
import ./rings { Ring }
import ./tracts { Tract }

pub type Problem =
  | not_on_map
  | no_polygon
  | unreadable(Text)
  | off_grid
  | defect(Defect)
  | overlap(Overlap)

pub data Correction { parcel: Text, problem: Problem }

// Some counties draw a parcel in several pieces as several features with one id.
pub type County { shapes: Map<Text, List<Shape>>, unit: Unit }

pub fn County.new(take features: List<Feature>, unit: Unit) -> County {
  var shapes = Map<Text, List<Shape>>()
  for feature in take features {
    shapes.get_or_insert(feature.id, []).push(take feature.shape)
  }

  County { shapes, unit }
}

fn round_ring(positions: Positions, unit: Unit) -> Ring {
  var points = List<Point>()
  for at in 0..positions.size by 2 {
    points.push(Point.nearest(positions[at], positions[at + 1], unit) else fail Problem.off_grid)
  }

  Ring.of(points) catch defect { fail Problem.defect(defect) }
}

fn round_polygon(polygon: Polygon, unit: Unit) -> Tract {
  var holes = List<Ring>()
  for positions in polygon.rings { holes.push(round_ring(positions, unit)) }
  if holes.is_empty() { fail Problem.no_polygon }

  outer = holes.remove(0)
  Tract.of(outer, holes) catch defect { fail Problem.defect(defect) }
}

// All of a parcel's pieces. It fails with a Problem if anything is wrong with any of them.
pub fn County.plots_of(self, parcel: Str, tolerance: Tolerance) -> List<Plot> {
  shapes = @shapes.get(parcel) else fail Problem.not_on_map
  var plots = List<Plot>()
  for shape in shapes {
    match shape {
      :unreadable(reason) => fail Problem.unreadable(reason)
      :drawn(polygons) => for polygon in polygons {
        plots.push(Plot { parcel, tract: round_polygon(polygon, @unit) })
      }
    }
  }

  if plots.is_empty() { fail Problem.no_polygon }
  pieces = Land(plots)
  if pieces.first_overlap(tolerance) is some(overlap) { fail Problem.overlap(overlap) }
  pieces.plots
}

// Returns the land of the parcels that are sound, and a correction for each of the others.
pub fn County.survey(self, parcels: [Text], tolerance: Tolerance) -> (Land, List<Correction>) {
  var plots = List<Plot>(), corrections = List<Correction>()
  for parcel in parcels {
    pieces = @plots_of(parcel, tolerance) catch problem {
      corrections.push(Correction { parcel, problem })
      continue
    }

    plots.append(pieces)
  }

  (Land(plots), corrections)
}
