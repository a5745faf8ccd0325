// What the map's features say, in the terms that claims use. None of this is ever run.
import ./edges { Edge }
import ./gml { Polygon, Shape }
import ./grid { Point, Unit }
import ./rings { edges_along, is_ring, shoelace }

// A ring's positions on the grid. Any that are off it are left out.
pub spec fn corners(positions: [F64], unit: Unit) -> List<Point> {
  claim 2 * result.size <= positions.size

  size = positions.size
  if size < 2 { return [] }
  last = Point.nearest(positions[size - 2], positions[size - 1], unit)
  corners(positions[..size - 2], unit) + if last is some(point) { [point] } else { [] }
}

// Whether the ring is on the grid and closed, and doesn't cross or touch itself.
pub spec fn is_sound(positions: [F64], unit: Unit) -> Bool {
  opaque

  2 * corners(positions, unit).size == positions.size and is_ring(corners(positions, unit))
}

// The edges of each ring. The outer one is first, and the rest are holes.
pub spec fn rings_of(polygon: Polygon, unit: Unit) -> List<List<Edge>> {
  polygon.rings.map(positions => edges_along(corners(positions, unit)))
}

// The outer ring's area less every hole's.
pub spec fn area_without_holes(polygon: Polygon, unit: Unit) -> Int {
  all = rings_of(polygon, unit)
  outer = all.first() else return 0
  shoelace(outer).abs() - all[1..].sum(hole => shoelace(hole).abs())
}

pub spec fn polygons_in(shapes: [Shape]) -> List<Polygon> {
  last = shapes.last() else return []
  polygons_in(shapes[..shapes.size - 1]) + if last is :drawn(polygons) { polygons } else { [] }
}

pub proof fn one_is_off_the_grid(positions: [F64], unit: Unit, corner: Int) {
  require positions.size % 2 == 0, 0 <= corner < positions.size / 2
  require Point.nearest(positions[2 * corner], positions[2 * corner + 1], unit) is none
  claim 2 * corners(positions, unit).size < positions.size
  decreases positions.size

  if 2 * corner + 2 < positions.size {
    one_is_off_the_grid(positions[..positions.size - 2], unit, corner)
  }
}
