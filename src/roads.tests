import ./shapes { polygon, tract }

const field = "0,0 100,0 100,100 0,100"
const east = "110,0 200,0 200,100 110,100"

// How many millimeters of each outline face the other, if they're neighbors across a 20 m road.
fn sides(a: Str, b: Str, others: [Str] = [], tolerance: Tolerance = 2) -> (Int, Int)? {
  polygons = [polygon(a), polygon(b)] + others.map(other => polygon(other))
  roads = Roads(20, :meters, Obstacles(polygons, :meters))
  found = roads.crossing(tract(a), tract(b), tolerance)
  expect roads.crossing(tract(b), tract(a), tolerance)
    == found.map(each => Crossing { ours: each.theirs, theirs: each.ours })
  found.map(each => (Int((each.ours.length + 500) / 1000), Int((each.theirs.length + 500) / 1000)))
}

fn both(meters: Int) -> (Int, Int)? { (1000 * meters, 1000 * meters) }

test "a road is more than 10 cm wide, and at most the width plus the tolerance" {
  found =
    ["100.1", "100.101", "120.002", "120.003"].map(x => sides(field, "{x},0 200,0 200,100 {x},100"))
  expect found == [none, both(100), both(100), none]
}

test "each side has to face the other along the width" {
  expect sides(field, "110,80 200,80 200,200 110,200") == both(20)
  expect sides(field, "110,80.001 200,80.001 200,200 110,200") is none

  // The strip faces each point along 30 m, but the sharper one faces it along only 17 m.
  expect sides("0,35 100,35 100,65 0,65", "101,50 116,-50 200,50 116,150") == (30_000, 29_371)
  expect sides("0,35 100,35 100,65 0,65", "101,50 120,35 120,65") is none
}

test "a length of just the width in feet counts, however it's rounded" {
  (a, b) = (field, "110,79.884 200,79.884 200,200 110,200")
  roads = Roads(66, :survey_feet, Obstacles([polygon(a), polygon(b)], :meters))
  expect roads.crossing(tract(a), tract(b), 2)?.length() == 20_116_000
}

test "any parcel that's between is in the way" {
  other = each(
    "104,0 104.01,0 104.01,40 104,40",  // It's in the road,
    "100,0 110,0 110,40 100,40",        // fills it,
    "90,-10 105,-10 105,40 90,40",      // overlaps one side,
    "-50,-50 250,-50 250,40 -50,40",    // covers both,
    "102,0 108,40 108,0 102,40",        // crosses itself,
    "105,0 105,40",                     // or is only a line.
  )
  expect sides(field, east, [other]) == both(60)
}

test "a parcel that's all around is in the way, except in its hole" {
  around = "-50,-50 250,-50 250,250 -50,250"
  expect sides(field, east, [around]) is none
  expect sides(field, east, ["{around} / 100,30 110,30 110,60 100,60"]) == both(30)
}

test "a piece is in its own way" {
  hook = "0,0 100,0 100,90 104,90 104,50 106,50 106,100 0,100"
  expect sides(hook, east) == both(100)
}

test "a copy of one side doesn't hide it, even after rounding" {
  expect sides(field, east, [each(east, "109.999,0 150,0 150,50 110,50")]) == both(100)
}

test "a piece may face the rim of a hole" {
  expect sides("{field} / 20,20 80,20 80,80 20,80", "30,30 70,30 70,70 30,70") == both(160)
}

test "pieces that touch or overlap with no border aren't neighbors" {
  wedge = each(
    "100,0 200,0 200,100 110,100",
    "100.002,1 200,0 200,100 110,100",
    "99,1 200,0 200,100 110,100",
    "110,0 200,0 200,100 110,100 110,51 100,50 110,49",
  )
  expect sides(field, wedge) is none
  expect sides(field, "100.003,1 200,0 200,100 110,100") is not none
}

test "outline that's on a shared border faces nothing" {
  stepped = "100.5,0 200,0 200,100 110,100 110,30 100.5,30"
  expect sides(field, stepped) == both(100)
  expect sides(field, stepped, tolerance: 1000) == both(70)
}
