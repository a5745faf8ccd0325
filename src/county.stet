// The county's map, from which each parcel comes out either checked or with a reason to correct it.
import ./borders { Tolerance }
import ./defects { Defect }
import ./drawings { area_without_holes, corners, is_sound, polygons_in, rings_of }
import ./edges { Edge }
import ./gml { Feature, Polygon, Positions, Shape }
import ./grid { Point, Unit }
import ./land { Land, Overlap, Plot }
import ./rings { Ring, edges_along }
import ./tracts { Tract }

part proofs/county

pub type Problem =
  | not_on_map
  | no_polygon
  | unreadable(Text)
  | off_grid
  | defect(Defect)
  | overlap(Overlap)

pub data Correction { parcel: Text, problem: Problem }

// Some counties draw a parcel in several pieces as several features with one id.
pub type County { shapes: Map<Text, List<Shape>>, pub readonly unit: Unit }

pub spec fn County.shapes_of(self, parcel: Str) -> List<Shape> { @shapes.get(parcel) else [] }
spec fn County.polygons_of(self, parcel: Str) -> List<Polygon> { polygons_in(@shapes_of(parcel)) }

// Whether any ring of any piece of the parcel is unsound, as one that crosses itself is.
pub spec fn County.has_bad_ring(self, parcel: Str) -> Bool {
  any polygon in @polygons_of(parcel) {
    any ring in polygon.rings { not is_sound(ring, @unit) }
  }
}

// Whether the parcel is one sound ring, so that nothing else could be wrong with it.
pub spec fn County.is_plain(self, parcel: Str) -> Bool {
  @shapes_of(parcel) is [:drawn(polygons)]
    and polygons is [polygon]
    and polygon.rings is [ring]
    and is_sound(ring, @unit)
}

// The area of all of the parcel's polygons, without their holes.
pub spec fn County.area_of(self, parcel: Str) -> Int {
  @polygons_of(parcel).sum(polygon => area_without_holes(polygon, @unit))
}

spec data Outline { parcel: Text, rings: List<List<Edge>> }

spec fn outlines(plots: [Plot]) -> List<Outline> {
  plots.map(plot => Outline {
    parcel: plot.parcel,
    rings: plot.tract.rings.map(ring => ring.edges),
  })
}

spec fn as_drawn(parcel: Str, polygons: [Polygon], unit: Unit) -> List<Outline> {
  polygons.map(polygon => Outline { parcel, rings: rings_of(polygon, unit) })
}

spec fn County.outlines_of(self, parcels: [Text]) -> List<Outline> {
  last = parcels.last() else return []
  @outlines_of(parcels[..parcels.size - 1]) + as_drawn(last, @polygons_of(last), @unit)
}

// Whether the plots are just the polygons of these parcels, each with all of its rings.
pub spec fn County.draws(self, parcels: [Text], plots: [Plot]) -> Bool {
  outlines(plots) == @outlines_of(parcels)
}

pub fn County.new(take features: List<Feature>, unit: Unit) -> County {
  // No piece of a parcel is lost, or given to another.
  claim every id: Text {
    identical(
      result.shapes_of(id),
      (old features).filter(each => each.id == id).map(each => each.shape),
    )
  }

  claim result.unit == unit

  var shapes = Map<Text, List<Shape>>()
  for done, feature in take features {
    invariant every id: Text {
      identical(
        shapes.get(id) else [],
        (old features)[..done].filter(each => each.id == id).map(each => each.shape),
      )
    }

    shapes.get_or_insert(feature.id, []).push(take feature.shape)
  }

  County { shapes, unit }
}

pub fn round_ring(positions: Positions, unit: Unit) -> Ring {
  claim succeeds == is_sound(positions, unit)
  claim if succeeds { result.edges == edges_along(corners(positions, unit)) }

  var points = List<Point>()
  for corner in 0..positions.size / 2 {
    invariant points.size == corner and points == corners(positions[..2 * corner], unit)

    point = Point.nearest(positions[2 * corner], positions[2 * corner + 1], unit) else {
      proof drawings.one_is_off_the_grid(positions, unit, corner)
      fail Problem.off_grid
    }

    points.push(point)
  }

  Ring.of(points) catch defect { fail Problem.defect(defect) }
}

pub fn round_polygon(polygon: Polygon, unit: Unit, tolerance: Tolerance) -> Tract {
  claim if succeeds { is_drawn_as(result, polygon, unit) }
  claim if polygon.rings is [ring] and is_sound(ring, unit) { succeeds }

  var holes = List<Ring>()
  for positions in polygon.rings { holes.push(round_ring(positions, unit)) }

  if holes.is_empty() { fail Problem.no_polygon }

  outer = holes.remove(0)
  Tract.of(outer, holes, tolerance) catch defect { fail Problem.defect(defect) }
}

spec fn is_drawn_as(tract: Tract, polygon: Polygon, unit: Unit) -> Bool {
  tract.rings.map(ring => ring.edges) == rings_of(polygon, unit)
    and every ring in polygon.rings { is_sound(ring, unit) }
}

spec fn are_drawn_as(plots: [Plot], parcel: Str, polygons: [Polygon], unit: Unit) -> Bool {
  plots.size == polygons.size and every at, plot in plots {
    plot.parcel == parcel and is_drawn_as(plot.tract, polygons[at], unit)
  }
}

// All of a parcel's pieces. It fails with a Problem if anything is wrong with any of them.
pub fn County.plots_of(self, parcel: Str, tolerance: Tolerance) -> List<Plot> {
  claim if succeeds { are_drawn_as(result, parcel, @polygons_of(parcel), @unit) }
  claim if @has_bad_ring(parcel) or @polygons_of(parcel).is_empty() { fails }
  claim if @shapes_of(parcel).any(shape => shape is :unreadable(_)) { fails }
  claim if @is_plain(parcel) { succeeds }

  shapes = @shapes.get(parcel) else fail Problem.not_on_map
  var plots = List<Plot>()
  for done, shape in shapes {
    match shape {
      :unreadable(reason) => fail Problem.unreadable(reason)
      :drawn(polygons) => for rounded, polygon in polygons {
        invariant are_drawn_as(
          plots,
          parcel,
          polygons_in(shapes[..done]) + polygons[..rounded],
          @unit,
        )

        plots.push(Plot { parcel, tract: round_polygon(polygon, @unit, tolerance) })
      }
    }
  }

  if plots.is_empty() { fail Problem.no_polygon }
  pieces = Land(plots)
  if pieces.first_overlap(tolerance) is some(overlap) { fail Problem.overlap(overlap) }
  pieces.plots
}

// Whether the parcel passes every check.
pub spec fn County.accepts(self, parcel: Str, tolerance: Tolerance) -> Bool {
  @plots_of(parcel, tolerance) returns _
}

// Returns the land of the parcels that are sound, and a correction for each of the others.
pub fn County.survey(self, parcels: [Text], tolerance: Tolerance) -> (Land, List<Correction>) {
  claim @draws(parcels.filter(parcel => @accepts(parcel, tolerance)), result.0.plots)
  claim result.1.map(each => each.parcel)
    == parcels.filter(parcel => not @accepts(parcel, tolerance))

  var plots = List<Plot>(), corrections = List<Correction>()
  for done, parcel in parcels {
    invariant @draws(parcels[..done].filter(each => @accepts(each, tolerance)), plots)
    invariant corrections.map(each => each.parcel)
      == parcels[..done].filter(each => not @accepts(each, tolerance))

    pieces = @plots_of(parcel, tolerance) catch problem {
      corrections.push(Correction { parcel, problem })
      continue
    }

    prove outlines(pieces) == as_drawn(parcel, @polygons_of(parcel), @unit)
    plots.append(pieces)
  }

  (Land(plots), corrections)
}
