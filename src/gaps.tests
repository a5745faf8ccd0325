import random
import ./borders { Border }
import ./shapes { drifting, meter, tract }

const field = "0,0 10,0 10,10 0,10"

// Measures from both sides, which have to agree.
fn missed(a: Tract, b: Tract, tolerance: Tolerance = 2) -> Micrometers? {
  length = missed_length(a, b, tolerance)
  expect missed_length(b, a, tolerance) == length
  length
}

test "only a narrow gap is a missed border" {
  expect missed_length(tract(field), tract("10.1,0 20,0 20,10 10.1,10"), 2) == 10 * meter
  other = each("10.2,0 20,0 20,10 10.2,10", "10,0 20,0 20,10 10,10", "10,10 20,10 20,20")
  expect missed_length(tract(field), tract(other), 2) is none
}

test "only the part along a gap is missed, and only if that's a meter or more" {
  stepped = "10,0 20,0 20,10 10.05,10 10.05,STEP 10,STEP"
  expect missed_length(tract(field), tract(stepped.replace("STEP", "9")), 2) == meter
  expect missed_length(tract(field), tract(stepped.replace("STEP", "9.001")), 2) is none
}

test "a gap is missed as far as it's narrow and no border, wherever the corners are" (
  seed: u32,
  tolerance: Tolerance,
) {
  var rng = random.new(seed)
  for within in [2, 20, tolerance] {
    (length, angle) = (40.0 + 400.0 * rng.float(), 6.3 * rng.float())
    first = [0.0, 0.09 * rng.float(), -0.0005 * F64(within - 1)][rng.below(3)]
    last = 0.1 + F64(10.0).pow(-2.0 * rng.float())
    (ours, theirs) = drifting((-first, -last), length, angle, edit rng)
    border = F64(Int(Border.between(ours, theirs, within)?.length else 0)) / 1.0e6

    // The 10 cm are measured along the axes, from sides that drift and are rounded.
    narrow = 0.1 * (angle.cos().abs() + angle.sin().abs())
    slack = 0.002 + 0.2 * (last - first) / length
    [least, most] = [narrow - slack, narrow + slack].map(width => {
      length * min((width - first) / (last - first), 1.0) - border
    }) else panic("there are two")

    match missed(ours, theirs, within) {
      some(found) => expect max(least - 0.1, 1.0) <= F64(Int(found)) / 1.0e6 <= most + 0.1
      none => expect least < 1.1
    }
  }
}

// The gap widens by a millimeter in each meter.
test "a spare corner doesn't change a gap's length, unless it makes a border" {
  (tolerance, at) = (each(2, 20, 100, 1000), each(1, 50, 99, 100, 101, 1200))
  ours = tract("0,0 9,0 9,2000 0,2000")
  theirs = tract("9,0 20,0 20,2000 11,2000 {9.0 + F64(at) / 1000.0},{at}")
  is_border = at <= tolerance and at * 1000 >= 5 * tolerance
  expected = 100 - if is_border { at } else { 0 }
  match missed(ours, theirs, tolerance) {
    some(found) => expect (found - expected * meter).abs() <= 1000
    none => expect expected < 1
  }
}

test "a border across a wide gap doesn't make up for a narrow one" {
  ours = tract("0,0 400,0 400,400 0,400")
  theirs = tract("400.5,0 800,0 800,800 0,800 0,402 200,400 200,410 400.5,410")
  expect missed(ours, theirs, 1000) is some(found) and (found - 10 * meter).abs() <= 1000
}

test "the far sides of two tapers that are side by side have no gap between them" (
  tolerance: Tolerance,
) {
  expect missed(tract("0,0 900,0 900,9"), tract("0,0 900,-9 900,0"), tolerance) is none
}

test "a contact that a wide tolerance takes for a corner isn't a gap" {
  other = each("10,7 20,7 20,20 10,20", "10,7 12,4 20,4 20,20 10,20")
  expect missed(tract(field), tract(other), 1000) is none
}
