// Tells which holes are small enough to be house lots, whose rims aren't held against a farm.
import ./figures
import ./grid { Unit }
import ./tracts { Tract }

// In the report's hectares or acres.
pub data LotArea { amount: Amount }
type Amount = Thousandths where 0.001 <= it <= 100
pub type Thousandths = Decimal(3)

LotArea is Shown {
  fn text(self) -> Text { "{@amount}" }
}

pub LotArea is FromText {
  misfit = "must be from 0.001 to 100, with at most three decimal places"

  fn read(text: Str) -> LotArea? {
    // A Decimal would also take a sign, an exponent or more zeros.
    (whole, fraction) = text.cut('.')
    places = fraction else ""
    if places.size > 3 or not "{whole}{places}".bytes.all(byte => byte.is_digit()) { return none }
    LotArea { amount: try Amount.of(try Thousandths.read(text)) }
  }
}

pub data HouseLots { largest: LotArea, unit: Unit }

// Whether the tract's ring at this position is the rim of a house lot.
pub fn HouseLots.has(self, tract: Tract, position: Size) -> Bool {
  position > 0
    and figures.rounded_area(tract.rings[position].signed_area.abs(), @unit)
      <= @largest.amount.units
}
