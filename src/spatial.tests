import random

fn random_bounds(edit rng: random.Rng) -> Bounds {
  (left, bottom) = (rng.below(100), rng.below(100))
  Bounds { left, bottom, right: left + rng.below(20), top: bottom + rng.below(20) }
}

test "a search finds what a scan finds" (seed: u32, count: u8) {
  var rng = random.new(seed), items = List<Bounds>()
  for _ in 0..Int(count) { items.push(random_bounds(edit rng)) }
  target = random_bounds(edit rng)

  var expected = List<Size>()
  for position, bounds in items {
    if bounds.meets(target) { expected.push(position) }
  }

  expect Index(items).meeting(target).sorted() == expected
}

test "many copies of one rectangle are all found" {
  same = Bounds { left: 1, bottom: 1, right: 1, top: 1 }
  expect Index(List.filled(1000, same)).meeting(same).size == 1000
}
