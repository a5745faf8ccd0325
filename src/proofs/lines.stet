// The geometry of points that are exactly in line.
part of borders

spec data Step { x: Int, y: Int }

spec fn step(from: Point, to: Point) -> Step { Step { x: to.x - from.x, y: to.y - from.y } }
spec fn is_still(a: Step) -> Bool { a.x == 0 and a.y == 0 }
spec fn are_parallel(a: Step, b: Step) -> Bool { a.x * b.y == a.y * b.x }
spec fn gain(a: Step, across: Int, up: Int) -> Int { across * a.x + up * a.y }

spec fn have_one_sign(a: Int, b: Int) -> Bool { (a < 0) == (b < 0) and (a > 0) == (b > 0) }

spec fn point_one_way(a: Step, b: Step) -> Bool {
  have_one_sign(a.x, b.x) and have_one_sign(a.y, b.y)
}

spec fn backward(a: Step) -> Step { Step { x: -a.x, y: -a.y } }

proof fn parallel_to_a_third(a: Step, b: Step, third: Step) {
  require are_parallel(a, third), are_parallel(b, third), not is_still(third)
  claim are_parallel(a, b)
}

proof fn gains_agree(a: Step, b: Step, across: Int, up: Int) {
  require are_parallel(a, b), point_one_way(a, b)
  claim have_one_sign(gain(a, across, up), gain(b, across, up))

  prove gain(a, across, up) * b.x == gain(b, across, up) * a.x
}

// A step along an edge gains whenever the whole edge does, or if it's backward, loses.
proof fn follows_the_edge(a: Step, whole: Step, across: Int, up: Int) {
  require are_parallel(a, whole), not is_still(whole)
  claim is_still(a)
    or (point_one_way(a, whole) and have_one_sign(gain(a, across, up), gain(whole, across, up)))
    or (point_one_way(backward(a), whole)
      and have_one_sign(-gain(a, across, up), gain(whole, across, up)))

  if point_one_way(a, whole) { gains_agree(a, whole, across, up) }
}

// A point that's in line with an edge is on it just if it's between the ends.
proof fn on_edge_if_between(edge: Edge, point: Point, heading: Heading) {
  require edge.turn(point) == 0, comes_before(edge.from, edge.to, heading)
  claim edge.has(point)
    == not (comes_before(point, edge.from, heading) or comes_before(edge.to, point, heading))

  whole = step(edge.from, edge.to)

  // The step from the edge's start to the point is in line with the edge.
  follows_the_edge(step(edge.from, point), whole, heading.across, heading.up)

  // The step on to the far end is in line too.
  follows_the_edge(step(point, edge.to), whole, heading.across, heading.up)
}

// Edges that have two points in common are on one line.
proof fn are_in_line(a: Edge, b: Edge, piece: Edge, point: Point) {
  require piece.from != piece.to, a.from != a.to, b.from != b.to
  require a.turn(piece.from) == 0,
    a.turn(piece.to) == 0,
    b.turn(piece.from) == 0,
    b.turn(piece.to) == 0
  require b.turn(point) == 0
  claim a.turn(point) == 0

  (common, onward) = (step(piece.from, piece.to), step(piece.from, point))
  parallel_to_a_third(onward, common, step(b.from, b.to))
  parallel_to_a_third(onward, step(a.from, a.to), common)
}

proof fn order_keeps_points(edge: Edge, heading: Heading, point: Point) {
  claim in_order(edge, heading).has(point) == edge.has(point)
}

proof fn on_is_near(edge: Edge, point: Point, tolerance: Tolerance) {
  require edge.has(point)
  claim edge.is_near(point, tolerance)
}

// An end of `b` that's in order within `a` is on it.
proof fn end_is_on(a: Edge, b: Edge, piece: Edge, end: Point, heading: Heading) {
  require piece.from != piece.to,
    is_part_of(piece, a),
    is_part_of(piece, b),
    end == b.from or end == b.to
  require comes_before(a.from, a.to, heading)
  claim b.has(end)
  claim a.has(end) == not (comes_before(end, a.from, heading) or comes_before(a.to, end, heading))

  are_in_line(a, b, piece, end)
  on_edge_if_between(a, end, heading)
}

proof fn common_line_has(a: Edge, b: Edge, piece: Edge, tolerance: Tolerance) {
  require piece.from != piece.to, is_part_of(piece, a), is_part_of(piece, b)
  claim common_line(a, b, tolerance) is some(line) and is_part_of(piece, line)

  heading = Heading.of(a, b)
  (first, second) = (in_order(a, heading), in_order(b, heading))
  prove every point: Point {
    first.has(point) == a.has(point) and second.has(point) == b.has(point)
  } by {
    order_keeps_points(a, heading, point)
    order_keeps_points(b, heading, point)
  }

  line = overlap_of(first, second, heading)
  overlap_has(first, second, piece, heading)
  on_is_near(a, line.from, tolerance)
  on_is_near(a, line.to, tolerance)
  on_is_near(b, line.from, tolerance)
  on_is_near(b, line.to, tolerance)  // Both ends are on both edges.
}

proof fn overlap_has(a: Edge, b: Edge, piece: Edge, heading: Heading) {
  require piece.from != piece.to, is_part_of(piece, a), is_part_of(piece, b)
  require comes_before(a.from, a.to, heading), comes_before(b.from, b.to, heading)

  spec line = overlap_of(a, b, heading)
  claim comes_before(line.from, line.to, heading)
  claim is_part_of(line, a) and is_part_of(line, b) and is_part_of(piece, line)

  on_edge_if_between(a, piece.from, heading)
  on_edge_if_between(a, piece.to, heading)
  on_edge_if_between(b, piece.from, heading)
  on_edge_if_between(b, piece.to, heading)
  end_is_on(a, b, piece, b.from, heading)
  end_is_on(a, b, piece, b.to, heading)
  end_is_on(b, a, piece, a.from, heading)
  end_is_on(b, a, piece, a.to, heading)
  prove comes_before(line.from, line.to, heading) and is_part_of(line, a) and is_part_of(line, b)
  are_in_line(line, a, line, piece.from)
  are_in_line(line, a, line, piece.to)
  on_edge_if_between(line, piece.from, heading)
  on_edge_if_between(line, piece.to, heading)
}

proof fn offset_is_between(edge: Edge, line: Edge, point: Point) {
  require line.has(point), line.from != line.to
  claim Span.along(edge, line).from <= spans.offset_along(edge, point) <= Span.along(edge, line).to

  spans.offsets_keep_order(edge, line.from, point)
  spans.offsets_keep_order(edge, point, line.from)
  spans.offsets_keep_order(edge, line.to, point)
  spans.offsets_keep_order(edge, point, line.to)
}
