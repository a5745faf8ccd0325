// A hole's corner that's drawn on another ring may be nearest to a point of the grid that's across
// it. This rounds such a corner the other way, so that the hole is measured within its land.
import ./borders { Tolerance }
import ./county
import ./gml { Feature, Polygon }
import ./grid { Point, Unit }

pub fn round_holes(edit features: [Feature], unit: Unit, tolerance: Tolerance) {
  for edit feature in features {
    if edit feature.shape is :drawn(polygons) {
      for edit polygon in polygons {
        if rounded_inward(polygon, unit, tolerance) is some(moved) { polygon = moved }
      }
    }
  }
}

// Returns none unless a corner is across and the polygon is sound both ways, so this never hides a
// fault or makes one.
fn rounded_inward(polygon: Polygon, unit: Unit, tolerance: Tolerance) -> Polygon? {
  if polygon.rings.size < 2 { return none }
  tract = county.round_polygon(polygon, unit, tolerance) catch _ { return none }
  if not tract.has_corner_across { return none }

  var moved = copy polygon
  for hole in 1..polygon.rings.size {
    for at in 0..polygon.rings[hole].size by 2 {
      choices = Point.around(polygon.rings[hole][at], polygon.rings[hole][at + 1], unit)
      corner = choices.first_where(point => not tract.is_across(hole, point)) else continue
      (x, y) = corner.in_units(unit)
      moved.rings[hole][at] = x
      moved.rings[hole][at + 1] = y
    }
  }

  _ = county.round_polygon(moved, unit, tolerance) catch _ { return none }
  moved
}
