import random
import ./county { County }
import ./defects { Flaw }
import ./shapes { Frame, closed, feature, square_meter, tract }

const field = "0,0 100,0 100,100 0,100"
const small_field = "0,0 10,0 10,10 0,10"

test "rings may touch at a point" {
  expect tract("{small_field} / 5,0 6,2 4,2").area() == 98 * square_meter
  expect tract("{small_field} / 2,2 4,2 4,4 / 4,4 6,4 6,6").area() == 96 * square_meter
  expect tract("{small_field} / 5,0 4,2 3,2 / 5,0 7,2 6,2").area() == 98 * square_meter
}

test "a hole may not cross or follow another ring" {
  holes = each("8,4 12,4 12,6 8,6", "2,0 4,0 4,2", "2,2 5,2 5,5 / 3,1 4,1 4,6", small_field)
  expect tract("{small_field} / {holes}") fails Defect { flaw: :hole_crosses, .. }
}

test "holes may not cut the land apart, or pass out through their corners" {
  holes = each("5,0 6,5 5,10 4,5", "5,0 6,3 5,5 / 5,5 6,7 5,10", "8,5 10,4 12,5 10,6")
  expect tract("{small_field} / {holes}") fails Defect { flaw: :hole_divides, .. }
}

test "a hole has to be within the land" {
  holes = each(
    "20,20 22,20 22,22",
    "10,5 12,4 12,6",
    "-1,-1 11,-1 11,11 -1,11",
    "1,1 9,1 9,9 1,9 / 4,4 5,4 5,5",
    "1,1 5,4 4,5 / 1,1 9,1 9,9 1,9",
  )
  expect tract("{small_field} / {holes}") fails Defect { flaw: :hole_outside, .. }
}

fn flaw_of(outline: Str, tolerance: Tolerance) -> Flaw? {
  county = County([feature("1", outline)], :meters)
  plots = county.plots_of("1", tolerance) catch problem {
    :defect(defect) = problem else panic("it's one polygon, and on the grid")
    return defect.flaw
  }

  expect plots[0].tract.area() > 0
  none
}

// Each ring's corners are in steps of 100 m.
fn outline_of(rings: [List<(Int, Int)>], angle: F64) -> Text {
  rings
    .map(ring => Frame(angle).outline(ring.map(((x, y)) => (100.0 * F64(x), 100.0 * F64(y)))))
    .join(" / ")
}

fn has_a_crossing(outline: Str) -> Bool {
  var all = List<Edge>()
  for corners in outline.split('/') { all.append(Ring.of(closed(corners)).edges) }
  all.any(edge => all.any(other => edge.crosses(other)))
}

// Returns whether the map was sound, and whether rounding made two of its rings cross.
fn check_turned(tolerance: Tolerance, edit rng: random.Rng) -> (Bool, Bool) {
  var rings: List<List<(Int, Int)>> = [[(0, 0), (6, 0), (6, 6), (3, 5), (0, 8)]]
  for _ in 0..rng.between(1, 3) {
    (x, y) = (rng.below(5), rng.below(5))
    var corners = List<(Int, Int)>()
    for _ in 0..3 { corners.push((x + rng.below(3), y + rng.below(3))) }
    rings.push(corners)
  }

  (drawn, turned) = (outline_of(rings, 0.0), outline_of(rings, 6.3 * rng.float()))
  was_crossed = has_a_crossing(drawn) catch _ { return (false, false) }
  is_crossed = has_a_crossing(turned) catch _ { return (false, false) }
  is_sound = flaw_of(drawn, tolerance) is none

  // Rounding may also pull the rings of a faulty map apart, and then they're sound.
  if is_sound or is_crossed { expect (flaw_of(turned, tolerance) is none) == is_sound }
  (is_sound, is_crossed and not was_crossed)
}

test "turning a map doesn't send back a sound farm, or excuse holes that cross" (
  seed: u32,
  tolerance: Tolerance,
) {
  var rng = random.new(seed)
  for _ in 0..30 { _ = check_turned(tolerance, edit rng) }
}

test "rounding makes the rings cross on many sound maps, and on many faulty ones" {
  var rng = random.new(1), seen = List<(Bool, Bool)>()
  for _ in 0..1000 { seen.push(check_turned(borders.default_tolerance, edit rng)) }
  is_sound = each(true, false)
  expect seen.count(kind => kind == (is_sound, true)) >= 20
}

// Writes each number that has a D, such as 100+D, for this many millimeters.
fn with_depth(outline: Str, millimeters: Int) -> Text {
  depth = F64(millimeters) / 1000.0
  outline
    .replace("100+D", "{100.0 + depth}")
    .replace("100-D", "{100.0 - depth}")
    .replace("50+D", "{50.0 + depth}")
    .replace("-D", "{-depth}")
}

test "a corner may be across another ring by the tolerance, and no more" (tolerance: Tolerance) {
  outline = each(
    "{field} / 100+D,50 80,60 80,40",  // It's across a side,
    "{field} / 80,60 100+D,50 80,40",
    "{field} / 100+D,100+D 70,90 90,70",                      // a corner,
    "0,0 100,0 100,50 100,100 0,100 / 100+D,50 80,60 80,40",  // a spare corner,
    "{field} / 50+D,50 30,60 30,40 / 50,20 70,20 50,80",      // or another hole,
    "{field} / 50,20 70,20 50,80 / 50+D,50 30,60 30,40",
    "0,0 100,0 100,100 0,100 0,70 50+D,50 0,30 / 50,20 70,20 50,80",  // or it's the outer ring's.
  )
  expect flaw_of(with_depth(outline, tolerance), tolerance) is none
  expect flaw_of(with_depth(outline, tolerance + 1), tolerance) == :hole_crosses
}

test "a corner that's across a ring doesn't excuse another fault" (tolerance: Tolerance) {
  (holes, flaw) = each(
    ("100+D,20 100+D,80 80,50", Flaw.hole_crosses),
    ("100+D,20 100-D,80 80,50", :hole_crosses),
    ("100+D,20 100,80 80,50", :hole_crosses),
    ("100-D,50 120,60 120,40", :hole_crosses),
    ("100+D,50 80,60 80,40 / 10,10 30,10 20,-10", :hole_crosses),
    ("100+D,50 50,60 -D,50 50,40", :hole_divides),
    ("100+D,50 50,60 0,50 50,40", :hole_divides),
    ("100+D,50 50,60 50,40 / 0,50 20,60 50+D,50", :hole_divides),
    ("100+D,50 50,70 50,30 / 60,50 70,50 65,55", :hole_outside),
  )
  expect flaw_of(with_depth("{field} / {holes}", tolerance), tolerance) == flaw
}

test "a hole that stops short of a ring doesn't touch it" (tolerance: Tolerance) {
  hole = each("99.999,20 99.999,80 80,50", "99.999,50 50,60 0.001,50 50,40")
  other = each("", " / 50,100+D 40,90 60,90")
  expect flaw_of(with_depth("{field} / {hole}{other}", tolerance), tolerance) is none
}

test "a ring may not cross itself, even by less than the tolerance" (tolerance: Tolerance) {
  ring = with_depth("10,10 50,10 50,90 10,90 10,70 50+D,50 10,30", 1)
  expect flaw_of(each(ring, "{field} / {ring}"), tolerance) == :crosses_itself
}

type Cell = Int where 0 <= it < 49

// The widest tolerance reaches across much of this parcel.
test "whatever holes are accepted, some land is left" (holes: List<[Cell; 4]>) {
  corners = holes.first_items(2).map(hole => {
    hole.map(cell => " {F64(cell % 7 - 1) / 4.0},{F64(cell / 7 - 1) / 4.0}").join("")
  })

  _ = flaw_of("0,0 1,0 1,1 0,1" + corners.map(hole => " /{hole}").join(""), 1000)
}

// The line from (0, 0) to (100, 30) passes through (50.001, 15.0003).
const slanted_field = "0,0 100,30 100,100 0,100"

// The corners of that field's hole, once they're on the grid.
fn rounded(hole: [F64]) -> List<Point> {
  var polygon = shapes.polygon(slanted_field)
  polygon.rings.push(copy hole + hole[..2])
  drawn = Feature { id: "1", systems: [], shape: :drawn([polygon]) }
  features = round_inward([drawn], :meters, borders.default_tolerance)
  :drawn([after]) = features[0].shape else panic("it's still one polygon")
  expect after.rings[0] == polygon.rings[0]
  after.rings[1].chunks(2).filter_map(position => Point.nearest(position[0], position[1], :meters))
}

test "a corner that's drawn on the boundary is rounded to the inside of it" {
  expect rounded([50.001, 15.0003, 60.0, 50.0, 40.0, 50.0]) == closed("50.001,15.001 60,50 40,50")
}

test "any other corner goes to the nearest point" {
  (x, y, nearest) = each(
    (50.002, 15.0006, "50.002,15.001"),
    (50.001, 15.0012, "50.001,15.001"),
    (50.0, 14.999, "50,14.999"),
    (50.0, 14.9, "50,14.9"),
  )
  expect rounded([x, y, 60.0, 50.0, 40.0, 50.0]) == closed("{nearest} 60,50 40,50")
}

test "a faulty hole isn't moved" {
  (rest, corners) = each(
    ([60.0, 50.0, 50.0, 100.0, 40.0, 50.0], "60,50 50,100 40,50"),
    ([60.0, 50.0, 60.0, 40.0, 40.0, 50.0], "60,50 60,40 40,50"),
    ([80.0, 24.002, 40.0, 50.0], "80,24.002 40,50"),  // It runs along, within the tolerance.
  )
  drawn: List<F64> = [50.001, 15.0003]
  expect rounded(drawn + rest) == closed("50.001,15 {corners}")
}
