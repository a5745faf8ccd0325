expect length(1_234_565_000, :meters) == "1,234.57 m"
expect length(0, :meters) == "0.00 m"
expect length(1_609_344_000, :feet) == "5,280.00 ft"
expect length(1_609_347_219, :survey_feet) == "5,280.00 ft"
expect area(2 * 10_050 * 1_000_000, :meters) == "1.005 ha"
expect area(2 * 1_609_344 * 1_609_344, :feet) == "640.000 acres"
expect area(2 * 1_609_344 * 1_609_344, :survey_feet) == "639.997 acres"
expect place(Point { x: 304_800_610, y: -1200 }, :survey_feet) == "(1000000.00, -3.94)"

test "the whole grid can be written in any unit" {
  side = i128(2 * grid.max_coordinate)
  expect area(2 * side * side, each(Unit.all)).size > 15
}
