// Compares whole reviews with a model that only counts a mosaic's tiles and their sides. None of
// its figures come from the program's geometry.
import random
import ./borders
import ./county { County }
import ./edges { Edge }
import ./gml { Feature }
import ./house_lots { HouseLots, LotArea }
import ./mosaic { Mosaic, TileSide, Spot, parcel_count }
import ./review { Review, Sheet }
import ./roll { Application, Roll }
import ./shapes { edges_of }

// Parcel 8 is on the map, and isn't on the roll.
const protected_parcels: List<Int> = [0, 1, 2, 3]
const farms: List<(Text, List<Int>)> = [("Ash", [4]), ("Elm", [5]), ("Oak", [6, 7])]

// `unsound` has the parcels that cross themselves or aren't on the map.
data Case { mosaic: Mosaic, unsound: List<Int>, largest_lot: LotArea?, review: Review }

fn ids(parcels: [Int]) -> List<Text> { parcels.map(parcel => "{parcel}") }

fn draw(seed: u32, tolerance: borders.Tolerance, largest_lot: LotArea? = none) -> Case {
  var rng = random.new(seed), features = List<Feature>(), unsound = List<Int>()
  drawn = Mosaic.random(edit rng)
  for parcel in 0..parcel_count {
    is_faulty = rng.chance(0.15)
    own = drawn.features(parcel, is_faulty, edit rng)
    if is_faulty or own.is_empty() { unsound.push(parcel) }
    features.append(own)
  }

  rng.shuffle(edit features)
  board = Roll {
    protected: ids(protected_parcels),
    applications: farms.map(((farm, parcels)) => Application { farm, parcels: ids(parcels) }),
  }

  lots = largest_lot.map(largest => HouseLots { largest, unit: :meters })
  review = Review.of(County(features, :meters), board, tolerance, lots: lots)
  Case { mosaic: drawn, unsound, largest_lot, review }
}

fn Case.protected(self) -> List<Int> {
  protected_parcels.filter(parcel => not @unsound.has(parcel))
}

fn Case.parcel_of(self, tile: Int) -> Int { @mosaic.tiles[tile].parcel }

fn Case.parcels_of(self, tiles: [Int]) -> Set<Text> {
  Set.of(ids(tiles.map(tile => @parcel_of(tile))))
}

// A tile's area is one square step, and the program keeps areas doubled.
fn Case.area(self, tiles: [Int]) -> Int {
  2 * tiles.size * (@mosaic.across.x * @mosaic.up.y - @mosaic.across.y * @mosaic.up.x)
}

// Areas are exact, but the program rounds each end of a stretch to the micrometer.
fn Case.is_length_of(self, micrometers: i128, sides: [TileSide]) -> Bool {
  exact = sides.sum(side => {
    (from, to) = (@mosaic.place(side.from), @mosaic.place(side.to))
    1000.0 * (F64(to.x - from.x).powi(2) + F64(to.y - from.y).powi(2)).sqrt()
  })

  (F64(Int(micrometers)) - exact).abs() <= 2.0 * F64(sides.size)
}

fn Case.sides_facing(self, sides: [TileSide], tiles: [Int]) -> List<TileSide> {
  sides.filter(side => @mosaic.beyond(side) is some(next) and tiles.has(next))
}

// The holes in each piece of each of these parcels.
fn Case.holes(self, parcels: [Int]) -> List<List<Spot>> {
  parcels
    .flat_map(parcel => @mosaic.patches([parcel]))
    .flat_map(piece => copy @mosaic.rings(piece)[1..])
}

// A thousandth of a hectare is ten million square millimeters, and half of one rounds up.
fn Case.is_house_lot(self, hole: [Spot]) -> Bool {
  tile_count = mosaic.signed_area(hole).abs() / 2
  @largest_lot is some(largest)
    and tile_count * @area([0]) / 2 < 10_000_000 * largest.amount.units + 5_000_000
}

// The sides of tiles that are around these parcels' house lots.
fn Case.lot_rims(self, parcels: [Int]) -> List<TileSide> {
  @holes(parcels).filter(hole => @is_house_lot(hole)).flat_map(hole => {
    List.filled_by(hole.size, i => TileSide { from: hole[i], to: hole[(i + 1) % hole.size] })
  })
}

// The tile that's on the left as the edge sets out.
fn Case.tile_beside(self, edge: Edge) -> Int {
  found = @mosaic.tiles.find_where(tile => tile.sides.any(side => {
    @mosaic.place(side.from) == edge.from and edge.has(@mosaic.place(side.to))
  }))

  found else panic("every edge follows the sides of tiles")
}

// Returns today's blocks, as tiles, in the order that the review has them.
fn check_blocks(case: Case) -> List<List<Int>> {
  blocks = case.mosaic.patches(case.protected())
  preserve = case.review.preserve
  expect preserve.blocks.size == blocks.size

  // A block is known by the tile that's just inside the first edge of its first plot.
  in_order = List.filled_by(blocks.size, block => {
    plot = preserve.land.plots[preserve.block_of.find(block) else panic("a block has a plot")]
    tile = case.tile_beside(edges_of(plot.tract)[0])
    copy blocks.first_where(tiles => tiles.has(tile)) else panic("that tile is protected")
  })

  expect Set.of(in_order) == Set.of(blocks)
  for position, block in preserve.blocks {
    expect block.area == case.area(in_order[position])
    expect Set.of(block.parcels) == case.parcels_of(in_order[position])
    expect block.mismatches.is_empty()
  }

  in_order
}

fn check_sheet(case: Case, sheet: Sheet, parcels: [Int], today: [List<Int>]) {
  tiles = case.mosaic.patches(parcels).join([])
  rim = case.mosaic.rim(tiles)
  expect sheet.area == case.area(tiles)
  fronted = case.sides_facing(rim, today.join([]))
  left_out = case.lot_rims(parcels).filter(side => rim.has(side) and not fronted.has(side))
  expect case.is_length_of(sheet.frontage.boundary, rim.filter(side => not left_out.has(side)))
  expect case.is_length_of(sheet.frontage.lot_rims, left_out)
  expect case.is_length_of(sheet.frontage.protected, fronted)
  expect sheet.mismatches.is_empty()

  var neighbor_count = 0
  for block, members in today {
    for parcel in case.protected() {
      border = case.sides_facing(rim, members.filter(tile => case.parcel_of(tile) == parcel))
      if border.is_empty() { continue }
      neighbor_count += 1
      expect sheet.neighbors.any(each => {
        each.parcel == "{parcel}" and each.block == block and case.is_length_of(each.length, border)
      })
    }
  }

  expect sheet.neighbors.size == neighbor_count

  created = case.mosaic.patches(case.protected() + parcels)
    .filter(patch => patch.any(tile => tiles.has(tile)))
    .map(
      patch => (
        case.area(patch),
        List.filled_by(today.size, block => block).filter(block => patch.has(today[block][0])),
      )
    )
  found = sheet.blocks.map(block => (Int(block.area), block.absorbed.map(each => Int(each))))
  expect found.sorted() == created.sorted()
  expect found.map(block => -block.0).is_sorted()
}

fn check(case: Case) {
  expect case.review.left_out.map(correction => correction.parcel)
    == ids(protected_parcels.filter(parcel => case.unsound.has(parcel)))

  today = check_blocks(case)
  for (farm, parcels) in farms {
    faulty = parcels.filter(parcel => case.unsound.has(parcel))
    sheets = case.review.sheets.filter(sheet => sheet.application.farm == farm)
    refusals = case.review.sent_back.filter(sheet => sheet.application.farm == farm)
    if faulty.is_empty() {
      expect sheets.size == 1 and refusals.is_empty()
      check_sheet(case, sheets[0], parcels, today)
    } else {
      expect sheets.is_empty() and refusals.size == 1
      expect refusals[0].corrections.map(correction => correction.parcel) == ids(faulty)
    }
  }
}

test "every sheet agrees with a count of tiles" (seed: u32, tolerance: borders.Tolerance) {
  check(draw(seed, tolerance))
}

// Without this, a change to the mosaics could make them plain, and the test above would still pass.
test "the mosaics have every kind of farm" {
  var seen = Set<Text>()
  for seed in 0..40 {
    case = draw(u32(seed), borders.default_tolerance)
    check(case)
    for sheet in case.review.sheets {
      parcel = sheet.application.parcels[0].to_int() else panic("ids are numbers")
      pieces = case.mosaic.patches([parcel])
      if pieces.size > 1 { seen.add("several pieces") }
      if pieces.any(piece => case.mosaic.rings(piece).size > 1) { seen.add("a hole") }
      if sheet.blocks.size > 1 { seen.add("several blocks") }
      if sheet.blocks.any(block => block.absorbed.size > 1) { seen.add("joins blocks") }
      if sheet.neighbors.is_empty() { seen.add("stands alone") }
    }

    for correction in case.review.sent_back.flat_map(sheet => sheet.corrections) {
      if correction.problem is :defect(_) { seen.add("crosses itself") }
      if correction.problem is :not_on_map { seen.add("not on the map") }
    }
  }

  expect seen.keys().sorted() == [
    "a hole", "crosses itself", "joins blocks", "not on the map", "several blocks",
    "several pieces", "stands alone",
  ]
}

test "with house lots, every sheet agrees with a count of tiles" (
  seed: u32,
  tolerance: borders.Tolerance,
  largest_lot: LotArea,
) {
  check(draw(seed, tolerance, largest_lot))
}

// Returns the kinds of hole that the case's scored farms have.
fn kinds_of_hole(case: Case) -> List<Text> {
  var seen = List<Text>()
  for (_, parcels) in farms {
    if parcels.any(parcel => case.unsound.has(parcel)) { continue }
    if case.holes(parcels).any(hole => not case.is_house_lot(hole)) { seen.push("too large") }
    for tile in case.lot_rims(parcels).filter_map(side => case.mosaic.beyond(side)) {
      inside = case.parcel_of(tile)
      if parcels.has(inside) {
        seen.push("the farm's own")
      } else {
        seen.push(if case.protected().has(inside) { "protected" } else { "left out" })
      }
    }
  }

  seen
}

test "the mosaics have every kind of house lot, and none lowers a score" {
  var seen = Set<Text>()
  for seed in 0..1000 {
    case = draw(u32(seed), borders.default_tolerance, LotArea { amount: 10 })
    kinds = kinds_of_hole(case)
    if kinds.is_empty() { continue }
    seen.extend(kinds)
    check(case)
    for before in draw(u32(seed), borders.default_tolerance).review.sheets {
      sheet = case.review.sheets.first_where(each => each.application == before.application)
        else panic("the same farms are scored")
      expect sheet.frontage.boundary + sheet.frontage.lot_rims == before.frontage.boundary
      expect sheet.frontage.score() >= before.frontage.score()
    }
  }

  expect seen.keys().sorted() == ["left out", "protected", "the farm's own", "too large"]
}
