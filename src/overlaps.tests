import math
import random
import ./shapes { drifting, edges_of, tract }

const field = "0,0 10,0 10,10 0,10"

fn overlap(a: Str, b: Str) -> Bool {
  find(tract(a), tract(b), borders.default_tolerance) is not none
}

test "overlaps are found" {
  other = each(
    field,
    "8,8 12,8 12,12 8,12",
    "4,4 6,4 6,6",
    "-1,4 99,4 99,6 -1,6",
    "5,0 10,5 5,10 0,5",  // Every corner is on the field's boundary.
    "-1,-1 99,99 -1,99",  // It enters and leaves through the field's corners.
    "9.99,0 20,0 20,10 9.99,10",
  )
  expect overlap(field, other) and overlap(other, field)
}

test "neighbors don't overlap" {
  other = each(
    "10,0 20,0 20,10 10,10",
    "10,10 20,10 20,20",
    "10,5 20,0 20,10",
    "9.998,2 20,2 20,8 9.998,8",
  )
  expect not overlap(field, other)
  expect not overlap("{field} / 2,2 6,2 6,6 2,6", "2,2 6,2 6,6 2,6")
  expect not overlap("0,0 300,100 0,100", "100,33.333333 200,0 200,66.666667")
}

type Cell = Int where 0 <= it < 16

fn triangle(cells: [Cell; 3]) -> Tract {
  tract(cells.map(cell => "{cell % 4},{cell / 4}").join(" "))
}

// Two triangles are apart just when an edge of one has all of the other on its outer side.
fn has_separating_edge(a: Tract, b: Tract) -> Bool {
  edges_of(a).any(edge => edges_of(b).all(other => edge.turn(other.from) <= 0))
}

test "triangles overlap unless a line separates them" (pairs: List<([Cell; 3], [Cell; 3])>) {
  for (first, second) in pairs {
    a = triangle(first) catch _ { continue }
    b = triangle(second) catch _ { continue }
    expect (find(a, b, borders.default_tolerance) is none)
      == (has_separating_edge(a, b) or has_separating_edge(b, a))
  }
}

// A regular polygon with 120 sides, each `side` meters long.
fn round_field(side: F64) -> Text {
  radius = side * 120.0 / math.tau
  corners = List.filled_by(120, i => {
    angle = F64(i) * math.tau / 120.0
    "{(radius * angle.cos()).to_fixed(3)},{(radius * angle.sin()).to_fixed(3)}"
  })

  corners.join(" ")
}

test "a tract that's drawn in short edges overlaps its copy, but not the land around it" (
  tolerance: Tolerance,
) {
  outline = round_field(F64(tolerance) * each(0.002, 0.004))
  expect find(tract(outline), tract(outline), tolerance) is not none
  expect find(tract(outline), tract("-99,-99 99,-99 99,99 -99,99 / {outline}"), tolerance) is none
}

test "neighbors don't overlap along a border that winds within the tolerance" {
  winding = List.filled_by(21, i => " {10.0 + 0.4 * F64(i % 2)},{0.3 * F64(i)}").join("")
  expect find(tract("0,6 0,0{winding}"), tract("20,6 20,0{winding}"), each(2, 100, 600, 1000))
    is none
}

test "neighbors don't overlap at a spike that's narrower than the tolerance" {
  spiked = "10,0 10,5 10.008,5.001 10,5.002 10,10"
  expect not overlap("0,10 0,0 {spiked}", "20,10 20,0 {spiked}")
}

test "a tract that tapers to a point doesn't overlap the neighbor beside it" {
  (tolerance, corner) = each((2, "0.02,0"), (20, "0.2,0"), (1000, "8,0"))
  expect find(tract("0,0 300,0 300,20"), tract("0,0 0,-99 300,-99 300,0 {corner}"), tolerance)
    is none
}

// Spare corners along a spoke, from a few millimeters to some way out.
fn spoke(angle: F64, edit rng: random.Rng) -> List<Text> {
  var distances: List<F64> = [2000.0]
  for _ in 0..rng.below(5) { distances.push(F64(10.0).pow(5.0 * rng.float() - 2.0)) }
  distances.sorted_by(distance => distance).map(distance => {
    "{(distance * angle.cos()).to_fixed(4)},{(distance * angle.sin()).to_fixed(4)}"
  })
}

// Rounding may make a sharp slice touch itself, and then there's no tract.
fn slice(from: F64, to: F64, edit rng: random.Rng) -> Tract? {
  (out, back) = (spoke(from, edit rng), spoke(to, edit rng).reversed())
  tract("0,0 {out.join(" ")} {back.join(" ")}") catch _ { none }
}

test "slices of a pie overlap just if they share an angle, however sharp they are" (
  seed: u32,
  tolerance: Tolerance,
) {
  var rng = random.new(seed), angles: List<F64> = [6.3 * rng.float()]
  for i in 0..6 { angles.push(angles[i] + F64(10.0).pow(-2.0 * rng.float())) }
  for i in 0..6 {
    ours = slice(angles[i], angles[i + 1], edit rng) else continue
    for j in 0..6 {
      theirs = slice(angles[j], angles[j + 1], edit rng) else continue
      for within in [borders.default_tolerance, tolerance] {
        expect (find(ours, theirs, within) is not none) == (i == j)
      }
    }
  }
}

test "a strip overlaps its copy, however narrow it is" (tolerance: Tolerance) {
  width = F64(tolerance) * each(0.001, 0.002, 0.003, 0.01)
  strip = tract("0,0 99,0 99,{width} 0,{width}")
  expect find(strip, strip, tolerance) is not none
}

test "two tapers side by side don't overlap, even if rounding gives them an edge in common" {
  ours = "0,0 0.023,0.007 0.106,0.03 1924.876,543.005 1903.743,612.994 0.063,0.02"
  theirs = "0,0 0.023,0.007 0.053,0.017 1903.743,612.994 1869.419,710.825 0.027,0.01"
  expect not overlap(ours, theirs)
}

test "two sides overlap just if they do by more than the tolerance, wherever their corners are" (
  seed: u32,
  tolerance: Tolerance,
) {
  var rng = random.new(seed)
  for _ in 0..10 {
    (length, angle, is_wider) = (40.0 + 400.0 * rng.float(), 6.3 * rng.float(), rng.chance(0.5))

    // The tolerance is measured along the axes, so it isn't quite the same from two sides that
    // drift. Rounding moves them by up to 1 mm more.
    drift = 1.0 + 0.003 * F64(tolerance) / length
    share = [1.0, 0.4 + 0.6 * rng.float()][rng.below(2)]
    steps = if is_wider {
      (drift * F64(tolerance) + 2.0) / share
    } else {
      F64(tolerance - 1) * share / drift
    }

    widest = steps / 1000.0 * (angle.cos().abs() + angle.sin().abs())
    narrowest = widest * [0.0, 1.0, 2.0 * rng.float() - 1.0][rng.below(3)]
    (ours, theirs) = drifting((narrowest, widest), length, angle, edit rng)
    expect (find(ours, theirs, tolerance) is not none) == is_wider
    expect (find(theirs, ours, tolerance) is not none) == is_wider
  }
}

test "one millimeter more than the tolerance is an overlap, whatever its shape" (
  tolerance: Tolerance,
) {
  is_wider = each(false, true)
  x = F64(400_000 - tolerance - if is_wider { 1 } else { 0 }) / 1000.0
  steps = List.filled_by(20, i => " {x},{400.0 - 0.0005 * F64(tolerance * i)}").join("")
  other = each(
    "400,0 800,0 800,400 {x},400",          // It tapers,
    "{x},0 800,0 800,400 {x},400",          // or doesn't,
    "400,0 800,0 800,400{steps} 400,300",   // is drawn in short edges,
    "400,0 400,400 {x},400",                // is all of one parcel,
    "400,0 800,0 800,400 400,400 {x},200",  // or is widest in the middle.
  )
  (ours, theirs) = (tract("0,0 400,0 400,400 0,400"), tract(other))
  expect (find(ours, theirs, tolerance) is not none) == is_wider
}

test "two tapers side by side don't overlap, even if their far sides are over the tolerance apart" {
  ours = "0,0 0.027,-0.169 0.356,-2.247 313.26,-1975.315 348.655,-1969.376 0.004,-0.022"
  theirs = "0,0 0.038,-0.214 348.655,-1969.376 370.449,-1965.393 7.002,-37.147 0.018,-0.096"
  expect find(tract(ours), tract(theirs), 1) is none
}
