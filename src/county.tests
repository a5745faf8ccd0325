import ./shapes { feature, point }

const field = "0,0 10,0 10,10 0,10"

fn plots(features: [Feature]) -> List<Plot> { County(copy features, :meters).plots_of("a", 2) }

test "features with one id are the pieces of one parcel" {
  other = each("10,0 20,0 20,10 10,10", "30,0 40,0 40,10 30,10")
  expect Land(plots([feature("a", field), feature("b", field), feature("a", other)])).area()
    == 400_000_000
}

test "a piece may lie in another's hole, but not on its land" {
  island = feature("a", "3,3 4,3 4,4")
  expect plots([feature("a", "{field} / 2,2 6,2 6,6 2,6"), island]).size == 2
  expect plots([feature("a", field), island]) fails Problem.overlap(_)
  expect plots([feature("a", field), feature("a", field)]) fails Problem.overlap(_)
}

test "a parcel without a usable outline says why" {
  sound = feature("a", field)
  far = Polygon { rings: [[0.0, 0.0, 1.0e300, 0.0, 0.0, 1.0, 0.0, 0.0]] }
  expect plots([]) fails Problem.not_on_map
  expect plots([Feature { ..sound, shape: :drawn([]) }]) fails Problem.no_polygon
  expect plots([Feature { ..sound, shape: :drawn([far]) }]) fails Problem.off_grid
  expect plots([
    sound,
    Feature { ..sound, shape: :unreadable("uses Arc") },
  ]) fails Problem.unreadable(_)
}

test "one bad ring keeps out its whole parcel, and no other" {
  bad = each("20,0 24,4 24,0 20,4", "19,-1 29,-1 29,9 19,9 / 20,0 24,4 24,0 20,4")
  county = County([feature("a", field), feature("a", bad), feature("b", field)], :meters)
  (sound, corrections) = county.survey(["a", "b"], 2)
  expect sound.plots.map(plot => plot.parcel) == ["b"]

  crossing = Defect { flaw: :crosses_itself, near: point("22,2") }
  expect corrections == [Correction { parcel: "a", problem: :defect(crossing) }]
}
