part of edges

proof fn stays_between(a: Int, b: Int, c: Int, d: Int, first: Int, second: Int, whole: Int) {
  require whole > 0, 0 <= first <= whole, 0 <= second <= whole
  require (whole - first) * a + first * b == (whole - second) * c + second * d
  claim min(a, b) <= max(c, d)
}

proof fn ends_are_on_both_sides(a: Edge, b: Edge, on_a: Int, on_b: Int, whole: Int) {
  require whole > 0, 0 <= on_a <= whole, 0 <= on_b <= whole
  require a.scaled_point(on_a, whole) == b.scaled_point(on_b, whole)
  claim a.has(b.from)
    or a.has(b.to)
    or a.separates_ends_of(b)
    or (a.turn(b.from) == 0 and a.turn(b.to) == 0)
  claim if a.separates_ends_of(b) { b.turn(a.from) != b.turn(a.to) }

  prove (whole - on_b) * a.turn(b.from) + on_b * a.turn(b.to) == 0

  if on_b == 0 or on_b == whole {
    end = if on_b == 0 { b.from } else { b.to }
    stays_between(a.from.x, a.to.x, end.x, end.x, on_a, 0, whole)
    stays_between(a.from.y, a.to.y, end.y, end.y, on_a, 0, whole)
    prove a.has(end)
  }
}

proof fn in_line_edges_meet(a: Edge, b: Edge) {
  require a.turn(b.from) == 0, a.turn(b.to) == 0, b.turn(a.from) == 0, b.turn(a.to) == 0
  require a.bounds().meets(b.bounds())
  claim a.has(b.from) or a.has(b.to) or b.has(a.from) or b.has(a.to)
}
