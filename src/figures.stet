// Writes measurements in the map's own units. Nothing is rounded to those until here.
import ./grid { Micrometers, Point, TwiceArea, Unit }

// Writes numerator / denominator, which isn't negative.
fn fixed(numerator: i128, denominator: i128, places: Int) -> Text {
  scale = Int(10).pow(places)
  rounded = numerator.mul_div(scale, denominator, :half_up) else panic("a figure on the grid fits")
  "{Int(rounded / scale).with_commas()}.{Int(rounded % scale).zero_pad(places)}"
}

table names(unit: Unit) -> (Str, Str) {
  :meters               => ("m", "ha")
  :feet or :survey_feet => ("ft", "acres")
}

// How many square units make a hectare or an acre.
table squares_in_area_unit(unit: Unit) -> Int {
  :meters               => 10_000
  :feet or :survey_feet => 43_560
}

pub fn length(micrometers: Micrometers, unit: Unit) -> Text {
  "{fixed(micrometers * unit.count, 1000 * unit.millimeters, 2)} {names(unit).0}"
}

pub fn area(twice: TwiceArea, unit: Unit) -> Text {
  divisor = i128(unit.millimeters) * unit.millimeters * 2 * squares_in_area_unit(unit)
  "{fixed(twice * unit.count * unit.count, divisor, 3)} {names(unit).1}"
}

// A position as it would be written in the map's file.
pub fn place(point: Point, unit: Unit) -> Text {
  scale = F64(unit.count) / F64(unit.millimeters)
  "({(F64(point.x) * scale).to_fixed(2)}, {(F64(point.y) * scale).to_fixed(2)})"
}
