// Writes measurements in the map's own units. Nothing is rounded to those until here.
import ./grid { Micrometers, Point, TwiceArea, Unit }

// The nearest whole number to numerator / denominator, which isn't negative.
fn nearest(numerator: i128, denominator: i128) -> i128 {
  (2 * numerator + denominator) / (2 * denominator)
}

// Writes a count of hundredths if there are two places, or of thousandths if there are three.
fn fixed(parts: i128, places: Int) -> Text {
  scale = Int(10).pow(places)
  "{Int(parts / scale).with_commas()}.{Int(parts % scale).zero_pad(places)}"
}

table names(unit: Unit) -> (Str, Str) {
  :meters               => ("m", "ha")
  :feet or :survey_feet => ("ft", "acres")
}

// How many square units make a hectare or an acre.
table squares_in_area_unit(unit: Unit) -> Int {
  :meters               => 10_000
  :feet or :survey_feet => 43_560
}

pub fn length(micrometers: Micrometers, unit: Unit) -> Text {
  hundredths = nearest(100 * micrometers * unit.count, 1000 * unit.millimeters)
  "{fixed(hundredths, 2)} {names(unit).0}"
}

// An area as the report rounds it, in thousandths of a hectare or an acre.
pub fn rounded_area(twice: TwiceArea, unit: Unit) -> i128 {
  divisor = i128(unit.millimeters) * unit.millimeters * 2 * squares_in_area_unit(unit)
  nearest(1000 * twice * unit.count * unit.count, divisor)
}

pub fn area(twice: TwiceArea, unit: Unit) -> Text {
  "{fixed(rounded_area(twice, unit), 3)} {names(unit).1}"
}

// A position as it would be written in the map's file.
pub fn place(point: Point, unit: Unit) -> Text {
  (x, y) = point.in_units(unit)
  "({x.to_fixed(2)}, {y.to_fixed(2)})"
}
