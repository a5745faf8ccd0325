// Shapes for the other tests.
import ./gml { Feature, Polygon }
import ./grid { Point }
import ./rings { Ring }
import ./tracts { Tract }

// Reads corners in meters, such as "0,0 4,0 4,2.5".
pub fn points(corners: Str) -> List<Point> {
  corners.words().map(corner => {
    [x, y] = corner.split(',').filter_map(number => number.to_float()) else panic("expected x,y")
    Point.nearest(x, y, :meters) else panic("a test's corners are on the grid")
  })
}

pub fn point(corner: Str) -> Point { points(corner)[0] }

// The same, with the first corner repeated at the end.
pub fn closed(corners: Str) -> List<Point> {
  var ring = points(corners)
  ring.push(ring[0])
  ring
}

// Reads an outer ring and then any holes, with a slash before each.
pub fn tract(outline: Str) -> Tract {
  var holes = List<Ring>()
  for corners in outline.split('/') { holes.push(Ring.of(closed(corners))) }
  outer = holes.remove(0)
  Tract.of(outer, holes)
}

// It's written as for `tract`, and not checked.
pub fn polygon(outline: Str) -> Polygon {
  rings: List<gml.Positions> = outline.split('/').map(corners => {
    closed(corners).flat_map(corner => [F64(corner.x) / 1000.0, F64(corner.y) / 1000.0])
  })

  Polygon { rings }
}

pub fn feature(id: Str, outline: Str) -> Feature {
  Feature { id, systems: [], shape: :drawn([polygon(outline)]) }
}
