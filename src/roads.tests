import math
import random
import ./shapes { Frame, edges_of, polygon, tract }

const field = "0,0 100,0 100,100 0,100"
const east = "110,0 200,0 200,100 110,100"

// How many millimeters of each outline face the other, if they're neighbors across a 20 m road.
fn sides(a: Str, b: Str, others: [Str] = [], tolerance: Tolerance = 2) -> (Int, Int)? {
  polygons = [polygon(a), polygon(b)] + others.map(other => polygon(other))
  roads = Roads(20, :meters, Obstacles(polygons, :meters))
  found = roads.crossing(tract(a), tract(b), tolerance)
  expect roads.crossing(tract(b), tract(a), tolerance)
    == found.map(each => Crossing { ours: each.theirs, theirs: each.ours })
  found.map(each => (Int((each.ours.length + 500) / 1000), Int((each.theirs.length + 500) / 1000)))
}

fn both(meters: Int) -> (Int, Int)? { (1000 * meters, 1000 * meters) }

test "a road is more than 10 cm wide, and at most the width plus the tolerance" {
  found =
    ["100.1", "100.101", "120.002", "120.003"].map(x => sides(field, "{x},0 200,0 200,100 {x},100"))
  expect found == [none, both(100), both(100), none]
}

test "each side has to face the other along the width" {
  expect sides(field, "110,80 200,80 200,200 110,200") == both(20)
  expect sides(field, "110,80.001 200,80.001 200,200 110,200") is none

  // The strip faces each point along 30 m, but the sharper one faces it along only 17 m.
  expect sides("0,35 100,35 100,65 0,65", "101,50 116,-50 200,50 116,150") == (30_000, 29_371)
  expect sides("0,35 100,35 100,65 0,65", "101,50 120,35 120,65") is none
}

test "a length of just the width in feet counts, however it's rounded" {
  (a, b) = (field, "110,79.884 200,79.884 200,200 110,200")
  roads = Roads(66, :survey_feet, Obstacles([polygon(a), polygon(b)], :meters))
  expect roads.crossing(tract(a), tract(b), 2)?.length() == 20_116_000
}

test "any parcel that's between is in the way" {
  other = each(
    "104,0 104.01,0 104.01,40 104,40",  // It's in the road,
    "100,0 110,0 110,40 100,40",        // fills it,
    "90,-10 105,-10 105,40 90,40",      // overlaps one side,
    "-50,-50 250,-50 250,40 -50,40",    // covers both,
    "102,0 108,40 108,0 102,40",        // crosses itself,
    "105,0 105,40",                     // or is only a line.
  )
  expect sides(field, east, [other]) == both(60)
}

test "a strip along either side is in the way just if it's wider than the tolerance" {
  (tolerance, is_wider) = (each(1, 2, 20, 1000), each(false, true))
  width = F64(tolerance + if is_wider { 1 } else { 0 }) / 1000.0
  (from, to) = each((100.0, 100.0 + width), (110.0 - width, 110.0))
  expect sides(field, east, ["{from},0 {to},0 {to},40 {from},40"], tolerance)
    == both(if is_wider { 60 } else { 100 })
}

test "a parcel that fills a road is in the way, even if all of it is on the two roadsides" {
  (beyond, filler) = ("101.5,0 200,0 200,100 101.5,100", "100,0 101.5,0 101.5,90 100,10")
  expect sides(field, beyond, [filler], tolerance: 1000) == both(50)
}

test "a parcel that's all around is in the way, except in its hole" {
  around = "-50,-50 250,-50 250,250 -50,250"
  expect sides(field, east, [around]) is none
  expect sides(field, east, ["{around} / 100,30 110,30 110,60 100,60"]) == both(30)
}

test "a piece is in its own way" {
  hook = "0,0 100,0 100,90 104,90 104,50 106,50 106,100 0,100"
  expect sides(hook, east) == both(100)
}

test "a copy of one side doesn't hide it, even after rounding" {
  expect sides(field, east, [each(east, "109.999,0 150,0 150,50 110,50")]) == both(100)
}

// A rectangle that's `back` meters behind a roadside, and reaches `half` meters each way along it.
// The roadside is the x axis.
fn behind_roadside(half: F64, back: F64) -> List<(F64, F64)> {
  [(-half, back), (half, back), (half, 90.0), (-half, 90.0)]
}

// An easement, and then the tax parcel that it's drawn on. The tolerance is measured along the
// axes, and rounding may move the two roadsides by another millimeter.
fn easement(
  frame: Frame,
  half: F64,
  is_within: Bool,
  tolerance: Tolerance,
  edit rng: random.Rng,
) -> (Text, Text) {
  share = if rng.chance(0.5) { 1.0 } else { rng.float() }
  steps = if is_within { F64(tolerance - 1) * share } else { F64(tolerance + 2) / max(share, 0.5) }
  back = steps / 1000.0 * (frame.cos.abs() + frame.sin.abs())
  (frame.outline(behind_roadside(half, back)), frame.outline(behind_roadside(half + 1.0, 0.0)))
}

test "land is on a roadside just if it's within the tolerance of it, on either side of any road" (
  seed: u32,
  tolerance: Tolerance,
  are_within: [Bool; 2],
) {
  var rng = random.new(seed)
  (angle, taper) = (6.3 * rng.float(), rng.float() - 0.5)
  (ours, our_parcel) = easement(Frame(angle), 10.0, are_within[0], tolerance, edit rng)
  across = (12.0 * angle.sin(), -12.0 * angle.cos())
  (theirs, their_parcel) =
    easement(Frame(angle + math.pi + taper, across), 16.0, are_within[1], tolerance, edit rng)

  polygons = [ours, our_parcel, theirs, their_parcel].map(outline => polygon(outline))
  roads = Roads(30, :meters, Obstacles(polygons, :meters))
  length = roads.facing_outline(tract(ours), tract(theirs), tolerance).length
  expect if are_within == [true, true] { (length - 20_000_000).abs() <= 1500 } else { length == 0 }
}

test "a piece may face the rim of a hole" {
  expect sides("{field} / 20,20 80,20 80,80 20,80", "30,30 70,30 70,70 30,70") == both(160)
}

test "pieces that touch or overlap with no border aren't neighbors" {
  wedge = each(
    "100,0 200,0 200,100 110,100",
    "100.002,1 200,0 200,100 110,100",
    "99,1 200,0 200,100 110,100",
    "110,0 200,0 200,100 110,100 110,51 100,50 110,49",
  )
  expect sides(field, wedge) is none
  expect sides(field, "100.003,1 200,0 200,100 110,100") is not none
}

test "outline that's on a shared border faces nothing" {
  stepped = "100.5,0 200,0 200,100 110,100 110,30 100.5,30"
  expect sides(field, stepped) == both(100)
  expect sides(field, stepped, tolerance: 1000) == both(70)
}

// The model follows one line at a time, in meters, through outlines that may be at any angle.
type Place = (F64, F64)

fn sides_of(ring: [Place]) -> List<(Place, Place)> {
  List.filled_by(ring.size, at => (ring[at], ring[(at + 1) % ring.size]))
}

// The line crosses an edge after `distance`, and is within the tolerance of it for `leeway` before.
data Hit { distance: F64, leeway: F64 }

// Moves from an edge's line until a square of the tolerance around the point is clear of it.
fn leeway(a: Place, b: Place, step: Place, tolerance: Tolerance) -> F64 {
  (x, y) = (b.0 - a.0, b.1 - a.1)
  F64(tolerance) / 1000.0 * max((x - y).abs(), (x + y).abs()) / (x * step.1 - y * step.0).abs()
}

// Each time that the line crosses the ring.
fn hits(from: Place, step: Place, ring: [Place], tolerance: Tolerance) -> List<Hit> {
  sides_of(ring).filter_map(((a, b)) => {
    (first, second) = (
      step.0 * (a.1 - from.1) - step.1 * (a.0 - from.0),
      step.0 * (b.1 - from.1) - step.1 * (b.0 - from.0),
    )
    if (first > 0.0) == (second > 0.0) { return none }
    share = first / (first - second)
    (x, y) = (a.0 + share * (b.0 - a.0) - from.0, a.1 + share * (b.1 - a.1) - from.1)
    some(Hit { distance: step.0 * x + step.1 * y, leeway: leeway(a, b, step, tolerance) })
  })
}

fn model_faces(
  edge: Edge,
  meters: F64,
  target: [Place],
  rings: [List<Place>],
  tolerance: Tolerance,
) -> Bool {
  length = F64(Int(edge.length())) / 1000.0
  (x, y) = (F64(edge.to.x - edge.from.x) / length, F64(edge.to.y - edge.from.y) / length)
  from = (F64(edge.from.x) / 1000.0 + meters * x, F64(edge.from.y) / 1000.0 + meters * y)
  step = (y, -x)
  roadside = leeway((0.0, 0.0), (x, y), step, tolerance)

  // The line enters the target at every other hit, counting back from the last.
  ends = hits(from, step, target, tolerance).sorted_by(hit => -hit.distance)
  ends.chunks(2).map(pair => pair[1]).any(end => {
    0.1 < end.distance <= 30.0 + F64(tolerance) / 1000.0 and rings.all(ring => {
      ahead = hits(from, step, ring, tolerance)
      ahead.count(hit => hit.distance > end.distance / 2.0) % 2 == 0 and ahead.all(hit => {
        hit.distance <= roadside or end.distance - hit.distance <= min(hit.leeway, end.leeway)
      })
    })
  })
}

fn random_ring(corners: Size, size: Int, edit rng: random.Rng) -> List<Place> {
  (x, y) = (rng.below(40_000), rng.below(40_000))
  var ring = List<Place>()
  for _ in 0..corners {
    ring.push((F64(x + rng.below(size)) / 1000.0, F64(y + rng.below(size)) / 1000.0))
  }

  ring
}

// Returns how many of the points that were tried face the other triangle.
fn check_lines(seed: u32, tolerance: Tolerance) -> Int {
  var rng = random.new(seed)
  var rings: List<List<Place>> = [
    random_ring(3, 40_000, edit rng),
    random_ring(3, 40_000, edit rng),
  ]
  for _ in 0..rng.below(5) {
    rings.push(random_ring(4, rng.between(500, 50_000), edit rng))
  }

  outlines = rings.map(ring => ring.map(((x, y)) => "{x},{y}").join(" "))
  roads = Roads(30, :meters, Obstacles(outlines.map(outline => polygon(outline)), :meters))
  (ours, theirs) = (tract(outlines[0]), tract(outlines[1]))
  facings = roads.facing_outline(ours, theirs, tolerance).facings

  var count = 0
  for edge in edges_of(ours) {
    found = facings.filter(facing => facing.edge == edge).flat_map(facing => facing.spans)
    bordered = borders.stretches_along(edge, theirs, tolerance)
      .map(stretch => Span.along(edge, stretch.line))
    for at in 5000..Int(edge.length()) - 5000 by 200_000 {
      is_bordered = bordered.any(span => span.from <= at < span.to)

      // The grid can't say which side of a shadow a point is on, if it's within 2 mm.
      answers = [-0.002, 0.0, 0.002].map(
        shift => not is_bordered
          and model_faces(edge, F64(at) / 1.0e6 + shift, rings[1], rings, tolerance)
      )
      expect answers.has(found.any(span => span.from <= at < span.to))
      if answers[1] { count += 1 }
    }
  }

  count
}

test "a point faces a piece just if a line straight out gets there over open ground" (
  seed: u32,
  tolerance: Tolerance,
) {
  _ = check_lines(seed, each(borders.default_tolerance, tolerance))
}

test "many of the triangles face each other" {
  var facing = 0
  for seed in 0..60 {
    if check_lines(u32(seed), borders.default_tolerance) > 0 { facing += 1 }
  }

  expect facing >= 20
}
