// Compares whole reviews that look across roads with a model that walks over one-meter cells.
// Parcels are rectangles, which may overlap, and the map is turned to a slant that the grid can
// hold exactly.
import random
import ./gml { Feature }
import ./review { Sheet }
import ./setup { review_of }
import ./shapes { Frame, far_away, feature, meter, square_meter }

type Use = protected | oak | elm | road | unlisted
data Lot { id: Int, use: Use, x: Int, y: Int, width: Int, height: Int }
data Town { lots: List<Lot>, road_width: Int }

// A meter of outline: the cell that's inside it, and the step that leads out.
data Pace { x: Int, y: Int, across: Int, up: Int }

fn Lot.has(self, x: Int, y: Int) -> Bool { @x <= x < @x + @width and @y <= y < @y + @height }
fn Lot.area(self) -> Int { @width * @height * square_meter }

fn Lot.overlaps(self, other: Lot) -> Bool {
  max(@x, other.x) < min(@x + @width, other.x + other.width)
    and max(@y, other.y) < min(@y + @height, other.y + other.height)
}

fn Lot.paces(self) -> List<Pace> {
  var paces = List<Pace>()
  for x in @x..@x + @width {
    for y in @y..@y + @height {
      for (across, up) in [(1, 0), (0, 1), (-1, 0), (0, -1)] {
        if not @has(x + across, y + up) { paces.push(Pace { x, y, across, up }) }
      }
    }
  }

  paces
}

fn Pace.reaches(self, lot: Lot, steps: Int) -> Bool {
  lot.has(@x + steps * @across, @y + steps * @up)
}

fn border(lot: Lot, other: Lot) -> List<Pace> {
  if lot.overlaps(other) { [] } else { lot.paces().filter(pace => pace.reaches(other, 1)) }
}

fn Town.faces(self, pace: Pace, other: Lot) -> Bool {
  for steps in 1..=@road_width + 1 {
    if @lots.any(lot => lot.use != :road and pace.reaches(lot, steps)) {
      return steps > 1 and pace.reaches(other, steps)
    }
  }

  false
}

// Two rectangles face each other along the same length, and never touch as well.
fn Town.roadside(self, lot: Lot, other: Lot) -> List<Pace> {
  paces = lot.paces().filter(pace => @faces(pace, other))
  if paces.size >= @road_width { paces } else { [] }
}

fn Town.beside(self, lot: Lot, others: [Lot]) -> List<Pace> {
  others.flat_map(other => border(lot, other) + @roadside(lot, other))
}

fn Town.blocks(self, lots: [Lot]) -> List<List<Lot>> {
  var blocks = List<List<Lot>>()
  for lot in lots {
    joined = blocks.filter(block => not @beside(lot, block).is_empty())
    blocks.retain(block => not joined.has(block))
    blocks.push(joined.join([]) + [lot])
  }

  blocks
}

fn Town.random(edit rng: random.Rng) -> Town {
  uses: List<Use> = [:protected, :protected, :protected, :oak, :oak, :elm, :road, :unlisted]
  var lots = List<Lot>()
  for id in 0..30 {
    (x, y, width, height) = (rng.below(14), rng.below(14), rng.between(1, 7), rng.between(1, 7))
    lot = Lot { id, use: uses[rng.below(uses.size)], x, y, width, height }
    under = lots.filter(other => other.overlaps(lot))
    if lot.use is :oak | :elm and under.any(other => other.use == lot.use) { continue }
    if under.is_empty() or rng.chance(0.15) { lots.push(lot) }
  }

  Town { lots, road_width: rng.between(1, 4) }
}

fn Lot.corners(self) -> List<(F64, F64)> {
  [(@x, @y), (@x + @width, @y), (@x + @width, @y + @height), (@x, @y + @height)].map(
    ((x, y)) => (F64(x), F64(y))
  )
}

fn Town.features(self, frame: Frame) -> List<Feature> {
  @lots.map(lot => feature("{lot.id}", frame.outline(lot.corners())))
}

fn Town.rows(self) -> Text {
  var rows = ""
  for lot in @lots.filter(each => each.use != :unlisted) {
    status = if lot.use is :oak | :elm { "applicant" } else { lot.use.name }
    rows.add("{lot.id},{status},{lot.use.name}\n")
  }

  rows
}

fn Town.check_sheet(self, sheet: Sheet, protected: [Lot]) {
  own = @lots.filter(lot => lot.use.name == sheet.application.farm)
  rim = own.flat_map(lot => lot.paces().filter(pace => not @beside(lot, own).has(pace)))
  fronted = own.flat_map(lot => @beside(lot, protected))
  expect sheet.area == own.sum(lot => lot.area())
  expect sheet.frontage.boundary == rim.size * meter
  expect sheet.frontage.protected == rim.count(pace => fronted.has(pace)) * meter

  rows = protected.flat_map(other => [
    ("{other.id}", false, meter * own.sum(lot => border(lot, other).size)),
    ("{other.id}", true, meter * own.sum(lot => @roadside(lot, other).size)),
  ])
  expect sheet.neighbors.map(row => (row.parcel, row.is_across_road, Int(row.length))).sorted()
    == rows.filter(row => row.2 > 0).sorted()

  created = @blocks(own + protected).filter(block => block.any(lot => own.has(lot)))
  expect sheet.blocks.map(block => Int(block.area)).sorted()
    == created.map(block => block.sum(lot => lot.area())).sorted()
}

// Returns how many rows are across a road.
fn check(seed: u32) -> Int {
  var rng = random.new(seed)
  town = Town.random(edit rng)
  (cos, sin) = [(1.0, 0.0), (0.8, 0.6), (-0.28, 0.96), (-0.352, -0.936)][rng.below(4)]
  features = town.features(Frame { cos, sin, origin: far_away })
  found = review_of(features, town.rows(), town.road_width)
  protected = town.lots.filter(lot => lot.use == :protected)
  expect found.sent_back.is_empty()
  expect found.preserve.blocks.map(block => block.parcels.sorted()).sorted()
    == town.blocks(protected).map(block => block.map(lot => "{lot.id}").sorted()).sorted()
  for sheet in found.sheets { town.check_sheet(sheet, protected) }
  found.sheets.sum(sheet => sheet.neighbors.count(row => row.is_across_road))
}

test "every sheet agrees with a walk over cells" (seed: u32) { _ = check(seed) }

test "the towns have neighbors across roads" {
  var rows = 0
  for seed in 0..40 { rows += check(u32(seed)) }
  expect rows >= 20
}
