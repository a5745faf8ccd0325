import ./shapes { point, polygon }

const field = "0,0 10,0 10,10 0,10"

fn obstacles(outlines: [Str]) -> Obstacles {
  Obstacles(outlines.map(each => polygon(each)), :meters)
}

test "ground is open outside a parcel and in its holes, whichever way they run" {
  outer = each(field, "0,10 10,10 10,0 0,0")
  hole = each("2,2 6,2 6,6 2,6", "2,6 6,6 6,2 2,2")
  ground = obstacles(["{outer} / {hole}"])
  expect ["-1,0", "11,5", "3,3"].all(place => ground.is_open(point(place)))
  expect not ["1,2", "7,6", "9,9"].any(place => ground.is_open(point(place)))
}

test "a hole in one parcel doesn't open another" {
  ground = obstacles(["{field} / 2,2 6,2 6,6 2,6", each(field, "2,2 6,2 6,6 2,6")])
  expect not ground.is_open(point("3,3"))
}

test "a faulty outline covers all that it goes around" {
  bow_tie = obstacles(["0,0 10,10 10,0 0,10"])
  expect ["1,5", "9,5", "5,1"].map(place => bow_tie.is_open(point(place))) == [false, false, true]
  expect not obstacles(["{field} {field}"]).is_open(point("5,5"))
}

test "a ring is closed through the corners that are on the grid" {
  rings: List<Positions> = [[0.0, 0.0, 9.0, 0.0, 1.0e300, 5.0, 9.0, 9.0], [], [4.0, 1.0]]
  ground = Obstacles([Polygon { rings }], :meters)
  expect not ground.is_open(point("6,3")) and ground.is_open(point("3,6"))
  expect ground.edges_near(Bounds.between(point("1,1"), point("5,5")))
    == [Edge { from: point("9,9"), to: point("0,0") }]
}
