test "a position is rounded to the nearest millimeter" {
  expect Point.nearest(1.2344, -1.2346, :meters) == Point { x: 1234, y: -1235 }
  expect Point.nearest(1_000_000.0, 1.0, :feet) == Point { x: 304_800_000, y: 305 }
  expect Point.nearest(1_000_000.0, 3937.0, :survey_feet) == Point { x: 304_800_610, y: 1_200_000 }
}

test "a position off the grid is refused" {
  value = each(1.0e8 + 0.001, -1.0e300, F64.infinity(), F64.infinity() - F64.infinity())
  expect Point.nearest(value, 0.0, :meters) is none
  expect Point.nearest(0.0, value, :meters) is none
}

test "distances are in micrometers" {
  expect Point { x: 1, y: 1 }.distance_to(Point { x: 4, y: 5 }) == 5000
  expect Point { x: 0, y: 0 }.distance_to(Point { x: -1, y: 1 }) == 1414
}

test "any two points are the same distance apart in both directions" (a: Point, b: Point) {
  expect a.distance_to(b) == b.distance_to(a)
}
