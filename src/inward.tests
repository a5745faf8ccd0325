import ./shapes

// The line from (0, 0) to (100, 30) passes through (50.001, 15.0003).
const field = "0,0 100,30 100,100 0,100"

// The corners of the field's hole, once they're on the grid.
fn rounded(hole: [F64]) -> List<Point> {
  var polygon = shapes.polygon(field)
  polygon.rings.push(copy hole + hole[..2])
  var features: List<Feature> = [Feature { id: "1", systems: [], shape: :drawn([polygon]) }]
  round_holes(edit features, :meters, borders.default_tolerance)
  :drawn([after]) = features[0].shape else panic("it's still one polygon")
  expect after.rings[0] == polygon.rings[0]
  after.rings[1].chunks(2).filter_map(position => Point.nearest(position[0], position[1], :meters))
}

test "a corner that's drawn on the boundary is rounded to the inside of it" {
  expect rounded([50.001, 15.0003, 60.0, 50.0, 40.0, 50.0])
    == shapes.closed("50.001,15.001 60,50 40,50")
}

test "any other corner goes to the nearest point" {
  (x, y, nearest) = each(
    (50.002, 15.0006, "50.002,15.001"),
    (50.001, 15.0012, "50.001,15.001"),
    (50.0, 14.999, "50,14.999"),
    (50.0, 14.9, "50,14.9"),
  )
  expect rounded([x, y, 60.0, 50.0, 40.0, 50.0]) == shapes.closed("{nearest} 60,50 40,50")
}

test "a faulty hole isn't moved" {
  (rest, corners) = each(
    ([60.0, 50.0, 50.0, 100.0, 40.0, 50.0], "60,50 50,100 40,50"),
    ([60.0, 50.0, 60.0, 40.0, 40.0, 50.0], "60,50 60,40 40,50"),
    ([80.0, 24.002, 40.0, 50.0], "80,24.002 40,50"),  // It runs along, within the tolerance.
  )
  drawn: List<F64> = [50.001, 15.0003]
  expect rounded(drawn + rest) == shapes.closed("50.001,15 {corners}")
}
