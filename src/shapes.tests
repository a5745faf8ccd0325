// Shapes for the other tests.
import ./grid { Point }

// Reads corners in meters, such as "0,0 4,0 4,2.5".
pub fn points(corners: Str) -> List<Point> {
  corners.words().map(corner => {
    [x, y] = corner.split(',').filter_map(number => number.to_float()) else panic("expected x,y")
    Point.nearest(x, y, :meters) else panic("a test's corners are on the grid")
  })
}

pub fn point(corner: Str) -> Point { points(corner)[0] }

// The same, with the first corner repeated at the end.
pub fn closed(corners: Str) -> List<Point> {
  var ring = points(corners)
  ring.push(ring[0])
  ring
}
