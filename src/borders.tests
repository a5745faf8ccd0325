import random
import ./gaps
import ./rings { Ring }
import ./shapes { Frame, edges_of, far_away, meter, tract }

const field = "0,0 10,0 10,10 0,10"

// Measures from both sides, which have to agree.
fn measure(a: Tract, b: Tract, tolerance: Tolerance = default_tolerance) -> Micrometers? {
  length = Border.between(a, b, tolerance).map(border => border.length)
  expect Border.between(b, a, tolerance).map(border => border.length) == length
  expect have_a_border(a, b, tolerance) == (length is not none)
  length
}

fn shared(a: Str, b: Str) -> Micrometers? { measure(tract(a), tract(b)) }

test "a border is measured whether or not the corners coincide" {
  expect shared(field, "10,0 20,0 20,10 10,10") == 10 * meter
  expect shared(field, "10,4 10,14 20,14 20,4") == 6 * meter
  expect shared(field, "10,3 20,3 20,5 10,5 10,4.5") == 2 * meter
  expect shared(field, "10,5 15,5 15,15 5,15 5,10 10,10") == 10 * meter
}

test "a tract inside another's hole borders the hole" {
  expect shared("{field} / 2,2 6,2 6,6 2,6", "2,2 6,2 6,6 2,6") == 16 * meter
  expect shared("{field} / 2,2 6,2 6,6 2,6", "3,3 5,3 5,5 3,5") is none
}

test "a corner is no border" {
  other = each(
    "10,10 20,10 20,20 10,20",
    "10,5 20,0 20,10",
    "10,0 10.01,10 20,5",              // A thin wedge lies between them.
    "10,2 15,5 10,8 20,5",             // They touch at two points.
    "10,9.998 20,9.998 20,20 10,20",   // One corner is drawn 2 mm off.
    "10,10 10.001,9.996 20,10 20,20",  // There's a stray point beside the corner.
  )
  expect shared(field, other) is none
}

test "a centimeter is a border" {
  expect shared(field, "10,9.99 20,9.99 20,20 10,20") == 10_000
}

test "a gap wider than the tolerance parts two tracts" {
  expect shared(field, "10.002,0 20,0 20,10 10.002,10") is not none
  beyond = tract("10.003,0 20,0 20,10 10.003,10")
  expect measure(tract(field), beyond) is none
  expect measure(tract(field), beyond, tolerance: 3) is not none
}

test "a corner that's rounded off a slanted line is still on it" {
  length = shared("0,0 300,100 0,100", "100,33.333333 200,0 200,66.666667") else panic("no border")
  expect (length - 105_409_255).abs() < 1000
}

// A rectangle with spare corners along its sides, as its own surveyor might have drawn it.
fn surveyed(box: grid.Bounds, edit rng: random.Rng) -> List<(F64, F64)> {
  ends = [
    (box.left, box.bottom),
    (box.right, box.bottom),
    (box.right, box.top),
    (box.left, box.top),
  ]
  var corners = List<(F64, F64)>()
  for side, (x, y) in ends {
    (next_x, next_y) = ends[(side + 1) % 4]
    for part in [0.0, 0.05 + 0.4 * rng.float(), 0.55 + 0.4 * rng.float()] {
      corners.push(
        (100.0 * (F64(x) + part * F64(next_x - x)), 100.0 * (F64(y) + part * F64(next_y - y)))
      )
    }
  }

  corners
}

test "at any angle, rectangles share what they did before they were rounded" (
  seed: u32,
  tolerance: Tolerance,
) {
  var rng = random.new(seed)
  frame = Frame(rng.float() * 6.3, far_away)
  ours = frame.tract(surveyed(grid.Bounds { left: 0, bottom: 0, right: 2, top: 3 }, edit rng))
  for bottom in -3..=4 {
    theirs =
      frame.tract(surveyed(grid.Bounds { left: 2, bottom, right: 3, top: bottom + 2 }, edit rng))
    expected = (min(3, bottom + 2) - max(0, bottom)) * 100 * meter
    match measure(ours, theirs, tolerance) {
      some(length) => expect expected > 0 and (length - expected).abs() <= 3000
      none => expect expected <= 0
    }
  }
}

// The corners of a line along the x axis, one to ten centimeters apart.
fn close_corners(from: F64, to: F64, edit rng: random.Rng) -> List<(F64, F64)> {
  var corners = List<(F64, F64)>(), x = from
  while x < to - 0.01 {
    corners.push((x, 0.0))
    x += 0.01 + 0.09 * rng.float()
  }

  corners + [(to, 0.0)]
}

test "rounding doesn't lose a border of short edges, or make one of a corner" (
  seed: u32,
  tolerance: Tolerance,
) {
  var rng = random.new(seed)
  frame = Frame(rng.float() * 6.3, far_away)
  ours = frame.tract(close_corners(0.0, 10.0, edit rng) + [(10.0, -9.0), (0.0, -9.0)])
  beside = frame.tract(close_corners(2.0, 12.0, edit rng) + [(12.0, 9.0), (2.0, 9.0)])
  beyond = frame.tract(close_corners(10.0, 12.0, edit rng) + [(12.0, 9.0), (10.0, 9.0)])
  length = measure(ours, beside, tolerance) else panic("they share 8 m")
  expect measure(ours, beyond, tolerance) is none

  // Past the border's end, a short edge may be wholly within the tolerance of the other's side, and
  // so on it. That's measured across and up, so on a slant it reaches 1.415 times as far.
  expect -3000 <= length - 8 * meter <= 3000 + 1415 * tolerance
}

// A straight line at any slope, whose every step is on the grid. So rounding plays no part.
data Course { x: Int, y: Int }

fn Course.random(edit rng: random.Rng) -> Course {
  course = Course { x: rng.between(-4, 4), y: rng.between(-4, 4) }
  if course == Course { x: 0, y: 0 } { Course { x: 1, y: 1 } } else { course }
}

fn Course.at(self, along: Int, aside: Int) -> Point {
  Point { x: 500_000_000 + along * @x - aside * @y, y: 4_000_000_000 + along * @y + aside * @x }
}

// A rectangle with a side from step `from` to step `to` of the course, `aside` steps off it. That
// side is drawn in edges of at most `longest` steps.
fn Course.plot(
  self,
  from: Int,
  to: Int,
  aside: Int,
  depth: Int,
  longest: Int,
  edit rng: random.Rng,
) -> Tract {
  var points: List<Point> = [@at(to, aside), @at(to, depth), @at(from, depth)], along = from
  while along < to {
    points.push(@at(along, aside))
    along += rng.between(1, longest)
  }

  points.push(points[0])
  Tract.of(Ring.of(points), [], default_tolerance)
}

// From a fraction of the tolerance to many times it.
fn random_edge_size(tolerance: Tolerance, edit rng: random.Rng) -> Int {
  1 + tolerance * [1, 4, 16, 400][rng.below(4)] / 4
}

test "a contact of five tolerances is a border, however short its edges" (
  seed: u32,
  tolerance: Tolerance,
) {
  var rng = random.new(seed)
  course = Course.random(edit rng)
  (size, least) = (30 * tolerance, (5 * tolerance).ceil_div(max(course.x.abs(), course.y.abs())))
  ours = course.plot(0, size, 0, -size, random_edge_size(tolerance, edit rng), edit rng)
  for steps in [-1, 0, 1, least - 1, least, size] {
    longest = random_edge_size(tolerance, edit rng)
    theirs = course.plot(size - steps, 2 * size, 0, size, longest, edit rng)
    expect (measure(ours, theirs, tolerance) is not none) == (steps >= least)
  }
}

// A field whose west side is at `x`, with a corner every `step` meters along it.
fn field_in_steps(x: F64, step: F64) -> Tract {
  west = List.filled_by(40, i => " {x},{step * F64(40 - i)}").join("")
  tract("{x},0 30,0 30,{step * 40.0}{west}")
}

test "a border that's drawn in short edges is found, and so is a gap along one" {
  expect measure(tract(field), field_in_steps(10.0, 0.05), tolerance: 20) == 2 * meter
  expect measure(tract(field), field_in_steps(10.0, 0.25), tolerance: 1000) == 10 * meter
  expect gaps.missed_length(tract(field), field_in_steps(10.05, 0.25), 2) is not none
}

test "many corners don't add up to a border" {
  teeth = List.filled_by(9, i => " 10,{i}.5 10,{i}.504 11,{i + 1}").join("")
  expect shared(field, "20,9 20,0 11,0{teeth}") is none
}

test "a border counts in full and no more, across any gap within the tolerance" (
  seed: u32,
  tolerance: Tolerance,
) {
  var rng = random.new(seed)
  course = Course.random(edit rng)
  step = F64(course.x * course.x + course.y * course.y).sqrt()
  widest = (F64(tolerance) / step).floor().to_int() else panic("it's small")
  size = 30 * tolerance
  ours = course.plot(0, size, 0, -size, random_edge_size(tolerance, edit rng), edit rng)
  for gap in [0, rng.between(-widest, widest), widest] {
    (from, to) = (rng.between(-size, size / 3), rng.between(2 * size / 3, 2 * size))
    theirs = course.plot(from, to, gap, size, random_edge_size(tolerance, edit rng), edit rng)
    length = measure(ours, theirs, tolerance) else panic("they share a third of a side at least")

    // Each edge's share is rounded to the micrometer.
    exact = 1000.0 * step * F64(min(to, size) - max(from, 0))
    expect (F64(Int(length)) - exact).abs() <= F64(max(edges_of(ours).size, edges_of(theirs).size))
  }
}

test "a gap isn't measured as part of a border" {
  expect measure(field_in_steps(10.9, 0.25), tract("10,0 10,5 10,10 0,10 0,0"), tolerance: 1000)
    == 10 * meter
}

test "a border that winds within the tolerance counts once" {
  winding = List.filled_by(21, i => " {10.0 + 0.4 * F64(i % 2)},{0.3 * F64(i)}").join("")
  tolerance = each(2, 100, 600, 1000)
  expect measure(tract("0,6 0,0{winding}"), tract("20,6 20,0{winding}"), tolerance) == 10 * meter
}

// The corner that's further right is 19 mm from the other's line, but just short of where it
// starts.
test "a slanted border isn't lost where its corners nearly coincide" {
  (ours, theirs) = (tract("0,0 10,10 0,10"), tract("0.001,-0.026 10,-0.026 10,9.973"))
  length = measure(ours, theirs, tolerance: 20) else panic("no border")
  expect (length - 14_123_044).abs() <= 2
}
