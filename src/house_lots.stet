// Tells which holes are small enough to be house lots, whose rims aren't held against a farm.
import ./figures
import ./grid { Unit }
import ./rings { shoelace }
import ./tracts { Tract }

// In the report's hectares or acres.
pub data LotArea { amount: Amount }
type Amount = Thousandths where 0.001 <= it <= 100
pub type Thousandths = Decimal(3)

LotArea is Shown {
  fn text(self) -> Text { "{@amount}" }
}

pub LotArea is FromText {
  misfit = "must be from 0.001 to 100, with at most three decimal places"

  fn read(text: Str) -> LotArea? {
    // A Decimal would also take a sign, an exponent or more zeros.
    (whole, fraction) = text.cut('.')
    places = fraction else ""
    if places.size > 3 or not "{whole}{places}".bytes.all(byte => byte.is_digit()) { return none }
    LotArea { amount: try Amount.of(try Thousandths.read(text)) }
  }
}

pub data HouseLots { largest: LotArea, unit: Unit }

// Whether the ring is a hole that's less than half a thousandth over the largest area.
pub spec fn HouseLots.is_small_hole(self, tract: Tract, position: Int) -> Bool {
  square_units = if @unit == :meters { 10_000 } else { 43_560 }
  position > 0
    and tract.rings.get(position) is some(hole)
    and 1000 * shoelace(hole.edges).abs() * @unit.count * @unit.count
      < (2 * @largest.amount.units + 1) * square_units * @unit.millimeters * @unit.millimeters
}

// Whether the tract's ring at this position is the rim of a house lot.
pub fn HouseLots.has(self, tract: Tract, position: Size) -> Bool {
  claim result == @is_small_hole(tract, position)

  position > 0
    and figures.rounded_area(tract.rings[position].signed_area.abs(), @unit)
      <= @largest.amount.units
}
