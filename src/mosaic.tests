// Draws counties for the model in sheets.tests. A mosaic is a square of cells that are each cut
// into four triangular tiles. Parcels are painted onto the tiles, one over another, so they come to
// have slanted lines, holes and several pieces.
import random
import ./gml { Feature, Polygon }
import ./grid { Point }

// Cells are two steps wide, so that their centers are on whole steps too.
pub data Spot { x: Int, y: Int }
pub data TileSide { from: Spot, to: Spot }

// Its sides run counterclockwise.
pub data Tile { sides: List<TileSide>, parcel: Int }

// `across` and `up` are how many millimeters a step on each axis moves on the map.
pub data Mosaic { tiles: List<Tile>, tile_of: Map<TileSide, Int>, across: Spot, up: Spot }

pub const parcel_count = 9
const width = 5

// A square or a diamond, in sixths of a cell.
data Dab { x: Int, y: Int, radius: Int, is_diamond: Bool, parcel: Int }

fn Dab.covers(self, corners: [Spot]) -> Bool {
  across = (corners.sum(corner => corner.x) - @x).abs()
  up = (corners.sum(corner => corner.y) - @y).abs()
  if @is_diamond { across + up <= @radius } else { max(across, up) <= @radius }
}

fn random_dab(edit rng: random.Rng) -> Dab {
  Dab {
    x: rng.below(6 * width),
    y: rng.below(6 * width),
    radius: if rng.chance(0.3) { rng.between(6, 12) } else { rng.between(1, 5) },
    is_diamond: rng.chance(0.5),
    parcel: rng.below(parcel_count),
  }
}

pub fn Mosaic.random(edit rng: random.Rng) -> Mosaic {
  var dabs = List<Dab>(), tiles = List<Tile>(), tile_of = Map<TileSide, Int>()
  for _ in 0..rng.between(4, 24) { dabs.push(random_dab(edit rng)) }
  ground = rng.below(parcel_count)
  for cell in 0..width * width {
    center = Spot { x: 2 * (cell % width) + 1, y: 2 * (cell / width) + 1 }
    around = [(-1, -1), (1, -1), (1, 1), (-1, 1)].map(((x, y)) => Spot {
      x: center.x + x,
      y: center.y + y,
    })

    for quarter in 0..4 {
      corners = [around[quarter], around[(quarter + 1) % 4], center]
      sides = List.filled_by(3, i => TileSide { from: corners[i], to: corners[(i + 1) % 3] })
      for side in sides { tile_of[side] = tiles.size }
      parcel = dabs.last_where(dab => dab.covers(corners))?.parcel else ground
      tiles.push(Tile { sides, parcel })
    }
  }

  // The axes are turned to any angle, and are a little out of square.
  (angle, step) = (6.3 * rng.float(), 20_000.0 + 200_000.0 * rng.float())
  (x, y) = (whole(step * angle.cos()), whole(step * angle.sin()))
  up = Spot { x: rng.between(-3000, 3000) - y, y: rng.between(-3000, 3000) + x }
  Mosaic { tiles, tile_of, across: Spot { x, y }, up }
}

fn whole(number: F64) -> Int { number.round().to_int() else panic("it's small") }

pub fn Mosaic.place(self, spot: Spot) -> Point {
  Point {
    x: 500_000_000 + spot.x * @across.x + spot.y * @up.x,
    y: 4_000_000_000 + spot.x * @across.y + spot.y * @up.y,
  }
}

// The tile on the far side, unless that's off the mosaic.
pub fn Mosaic.beyond(self, side: TileSide) -> Int? {
  @tile_of.get(TileSide { from: side.to, to: side.from })
}

// Splits the tiles of these parcels into groups that are joined by whole sides.
pub fn Mosaic.patches(self, parcels: [Int]) -> List<List<Int>> {
  var seen = Set<Int>(), patches = List<List<Int>>()
  for start, tile in @tiles {
    if not parcels.has(tile.parcel) or not seen.add(start) { continue }
    var waiting: List<Int> = [start], patch = List<Int>()
    while waiting.pop() is some(at) {
      patch.push(at)
      for next in @tiles[at].sides.filter_map(side => @beyond(side)) {
        if parcels.has(@tiles[next].parcel) and seen.add(next) { waiting.push(next) }
      }
    }

    patches.push(patch)
  }

  patches
}

// The sides of these tiles that aren't between two of them.
pub fn Mosaic.rim(self, tiles: [Int]) -> List<TileSide> {
  tiles
    .flat_map(tile => @tiles[tile].sides)
    .filter(side => not (@beyond(side) is some(next) and tiles.has(next)))
}

// Follows the rim, and cuts off a ring whenever it comes back to a spot. The outer ring is first.
pub fn Mosaic.rings(self, patch: [Int]) -> List<List<Spot>> {
  var sides = @rim(patch), rings = List<List<Spot>>(), path = List<Spot>()
  while not sides.is_empty() {
    if path.size <= 1 { path = [sides[0].from] }
    side = sides.remove(sides.find_where(each => each.from == path.last()) else panic("it's open"))
    if path.find(side.to) is some(at) { rings.push(path.split_off(at)) }
    path.push(side.to)
  }

  rings.sorted_by(ring => -signed_area(ring))
}

pub fn signed_area(ring: [Spot]) -> Int {
  List.filled_by(ring.size, i => turn(ring[0], ring[i], ring[(i + 1) % ring.size])).sum()
}

fn turn(a: Spot, b: Spot, c: Spot) -> Int { (b.x - a.x) * (c.y - a.y) - (b.y - a.y) * (c.x - a.x) }

// Each surveyor starts anywhere, goes either way, and leaves out most corners that are on a
// straight line. So a parcel's corners are often in the middle of its neighbors' edges.
fn Mosaic.surveyed(self, ring: [Spot], edit rng: random.Rng) -> List<Point> {
  var points = List<Point>()
  start = rng.below(ring.size)
  for i in start..start + ring.size {
    spot = ring[(i + 1) % ring.size]
    if turn(ring[i % ring.size], spot, ring[(i + 2) % ring.size]) != 0 or rng.chance(0.25) {
      points.push(@place(spot))
    }
  }

  if rng.chance(0.5) { points.reversed() } else { points }
}

// Puts a twist in place of the ring's first edge, so that the ring crosses itself.
fn twist(edit ring: List<Point>) {
  (from, to) = (ring[0], ring[1])
  (x, y) = ((from.y - to.y) / 100, (to.x - from.x) / 100)
  ring.insert(1, Point { x: from.x + x, y: from.y + y })
  ring.insert(1, Point { x: to.x + x, y: to.y + y })
}

fn positions(ring: [Point]) -> gml.Positions {
  (copy ring + [ring[0]]).flat_map(point => [F64(point.x) / 1000.0, F64(point.y) / 1000.0])
}

// A parcel's pieces are in one feature or in several. If it's faulty, any one ring of any one piece
// crosses itself. A parcel that has no tiles isn't on the map.
pub fn Mosaic.features(self, parcel: Int, is_faulty: Bool, edit rng: random.Rng) -> List<Feature> {
  var pieces = List<List<List<Point>>>()
  for patch in @patches([parcel]) {
    pieces.push(@rings(patch).map(ring => @surveyed(ring, edit rng)))
  }

  if is_faulty and not pieces.is_empty() {
    edit rings = pieces[rng.below(pieces.size)]
    twist(edit rings[rng.below(rings.size)])
  }

  polygons = pieces.map(rings => Polygon { rings: rings.map(ring => positions(ring)) })
  var features = List<Feature>()
  for some_polygons in polygons.chunks(rng.between(1, 3)) {
    features.push(Feature { id: "{parcel}", systems: [], shape: :drawn(copy some_polygons) })
  }

  features
}
