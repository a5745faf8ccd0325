// Shapes for the other tests.
import random
import ./borders
import ./edges { Edge }
import ./gml { Feature, Polygon }
import ./grid { Point }
import ./rings { Ring }
import ./tracts { Tract }

// Lengths are in micrometers, and areas are twice their square millimeters.
pub const meter = 1_000_000
pub const square_meter = 2_000_000

// Reads corners in meters, such as "0,0 4,0 4,2.5".
pub fn points(corners: Str) -> List<Point> {
  corners.words().map(corner => {
    [x, y] = corner.split(',').filter_map(number => number.to_float()) else panic("expected x,y")
    Point.nearest(x, y, :meters) else panic("a test's corners are on the grid")
  })
}

pub fn point(corner: Str) -> Point { points(corner)[0] }

// The same, with the first corner repeated at the end.
pub fn closed(corners: Str) -> List<Point> {
  var ring = points(corners)
  ring.push(ring[0])
  ring
}

// Reads an outer ring and then any holes, with a slash before each.
pub fn tract(outline: Str) -> Tract {
  var holes = List<Ring>()
  for corners in outline.split('/') { holes.push(Ring.of(closed(corners))) }
  outer = holes.remove(0)
  Tract.of(outer, holes, borders.default_tolerance)
}

// Every edge of the tract, with the land on its left.
pub fn edges_of(land: Tract) -> List<Edge> { land.edges_near(land.bounds()) }

// It's written as for `tract`, and not checked.
pub fn polygon(outline: Str) -> Polygon {
  rings: List<gml.Positions> = outline.split('/').map(corners => {
    closed(corners).flat_map(corner => [F64(corner.x) / 1000.0, F64(corner.y) / 1000.0])
  })

  Polygon { rings }
}

pub fn feature(id: Str, outline: Str) -> Feature {
  Feature { id, systems: [], shape: :drawn([polygon(outline)]) }
}

// Puts a shape on the map, by turning it about (0, 0) and then moving that point to `origin`.
pub data Frame { cos: F64, sin: F64, origin: (F64, F64) }

// Where a county might be in UTM.
pub const far_away = (500_000.0, 4_000_000.0)

pub fn Frame.new(angle: F64, origin: (F64, F64) = (0.0, 0.0)) -> Frame {
  Frame { cos: angle.cos(), sin: angle.sin(), origin }
}

// The corners are written as for `tract`, and aren't rounded yet.
pub fn Frame.outline(self, corners: [(F64, F64)]) -> Text {
  corners
    .map(((x, y)) => "{@origin.0 + x * @cos - y * @sin},{@origin.1 + x * @sin + y * @cos}")
    .join(" ")
}

pub fn Frame.tract(self, corners: [(F64, F64)]) -> Tract { tract(@outline(corners)) }

// The corners of a straight side, with up to three spare ones anywhere along it, or with many.
fn side(from: (F64, F64), to: (F64, F64), edit rng: random.Rng) -> List<(F64, F64)> {
  count = [0, 0, 1, 3, 40][rng.below(5)]
  var shares: List<F64> = [0.0, 1.0]
  for _ in 0..count { shares.push(F64(rng.between(1, 199)) / 200.0) }
  shares
    .sorted_by(share => share)
    .map(share => (from.0 + share * (to.0 - from.0), from.1 + share * (to.1 - from.1)))
}

// The second tract's side runs into the first by the widths at its two ends, or leaves a gap where
// they're negative. Both sides end on one line, at any slant.
pub fn drifting(
  widths: (F64, F64),
  length: F64,
  angle: F64,
  edit rng: random.Rng,
) -> (Tract, Tract) {
  slant = [0.0, rng.float() - 0.5][rng.below(2)]
  ours = side((0.0, 0.0), (0.0, length), edit rng) + [(-30.0, length - 30.0 * slant), (-30.0, 0.0)]
  theirs = side((-widths.0, 0.0), (-widths.1, length - widths.1 * slant), edit rng)
    + [(30.0, length + 30.0 * slant), (30.0, 0.0)]
  frame = Frame(angle)
  (frame.tract(ours), frame.tract(theirs))
}
