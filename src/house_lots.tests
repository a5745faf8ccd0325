import ./shapes { tract }

expect LotArea.read("0.001") == LotArea { amount: 0.001 }
expect LotArea.read(each(".5", "0.5", "0.500")) == LotArea { amount: 0.5 }
expect LotArea.read(each("100", "100.000")) == LotArea { amount: 100 }
expect LotArea.read(each("0", "0.000", "100.001", "-1", "99999999999999999999")) is none

expect LotArea.read(each("0.0005", "1.2345", "2.0000", "1e1", "1.e1", "1,5", "1.2.", ".", ""))
  is none

fn up_to(largest: Str, unit: Unit) -> HouseLots {
  HouseLots { largest: LotArea.read(largest) else panic("a test's area is valid"), unit }
}

const field = "-9,-9 2000,-9 2000,2000 -9,2000"

fn with_hole(width: Str, height: Str) -> Tract {
  tract("{field} / 0,0 {width},0 {width},{height} 0,{height}")
}

test "a hole's area is rounded as the report rounds it" {
  lots = up_to("0.5", :meters)
  expect lots.has(with_hole("100", "50.049"), 1)
  expect not lots.has(with_hole("100", "50.05"), 1)
  expect lots.has(with_hole("0.001", "0.001"), 1)
}

test "the area is in acres for a map in feet" {
  hole = with_hole("402.336", "1005.844")  // This is 100.0004 acres.
  expect up_to("100", :feet).has(hole, 1) and not up_to("99.999", :feet).has(hole, 1)

  larger = with_hole("402.336", "1005.846")  // A survey acre is a little larger.
  expect up_to("100", :survey_feet).has(larger, 1) and not up_to("100", :feet).has(larger, 1)
}

test "each hole is judged by itself, whichever way it runs, and an outer ring is never a lot" {
  land = tract("0,0 90,0 90,90 0,90 / 1,1 9,1 9,9 / 20,1 20,9 29,9 / 1,20 1,80 80,80")
  expect [0, 1, 2, 3].map(ring => up_to("0.004", :meters).has(land, ring))
    == [false, true, true, false]
  expect not up_to("100", :meters).has(land, 0)
}
