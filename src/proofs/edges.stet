part of edges

proof fn stays_between(a: Int, b: Int, c: Int, d: Int, first: Int, second: Int, whole: Int) {
  require whole > 0, 0 <= first <= whole, 0 <= second <= whole
  require (whole - first) * a + first * b == (whole - second) * c + second * d
  claim min(a, b) <= max(c, d)

  mul_monotonic(min(a, b), a, whole - first)
  mul_monotonic(min(a, b), b, first)
  mul_monotonic(c, max(c, d), whole - second)
  mul_monotonic(d, max(c, d), second)
}

proof fn ends_are_on_both_sides(a: Edge, b: Edge, on_a: Int, on_b: Int, whole: Int) {
  require whole > 0, 0 <= on_a <= whole, 0 <= on_b <= whole
  require a.scaled_point(on_a, whole) == b.scaled_point(on_b, whole)
  claim a.has(b.from)
    or a.has(b.to)
    or a.separates_ends_of(b)
    or (a.turn(b.from) == 0 and a.turn(b.to) == 0)
  claim if a.separates_ends_of(b) { b.turn(a.from) != b.turn(a.to) }

  prove (whole - on_b) * a.turn(b.from) + on_b * a.turn(b.to) == 0
  prove a.turn(b.from) - a.turn(b.to) == b.turn(a.to) - b.turn(a.from)

  if on_b == 0 or on_b == whole {
    end = if on_b == 0 { b.from } else { b.to }
    stays_between(a.from.x, a.to.x, end.x, end.x, on_a, 0, whole)
    stays_between(a.from.y, a.to.y, end.y, end.y, on_a, 0, whole)
    stays_between(end.x, end.x, a.from.x, a.to.x, 0, on_a, whole)
    stays_between(end.y, end.y, a.from.y, a.to.y, 0, on_a, whole)
    prove a.has(end)
  }
}

// A point in line with an edge is on it if it's within its range on either axis that it moves
// along.
proof fn one_axis_is_enough(edge: Edge, point: Point) {
  require edge.turn(point) == 0
  claim if edge.from.x != edge.to.x and edge.bounds().left <= point.x <= edge.bounds().right {
    edge.has(point)
  }

  claim if edge.from.y != edge.to.y and edge.bounds().bottom <= point.y <= edge.bounds().top {
    edge.has(point)
  }
}

proof fn in_line_edges_meet(a: Edge, b: Edge) {
  require a.turn(b.from) == 0, a.turn(b.to) == 0, b.turn(a.from) == 0, b.turn(a.to) == 0
  require a.bounds().meets(b.bounds())
  claim a.has(b.from) or a.has(b.to) or b.has(a.from) or b.has(a.to)

  one_axis_is_enough(a, b.from)
  one_axis_is_enough(a, b.to)
  one_axis_is_enough(b, a.from)
  one_axis_is_enough(b, a.to)
}
