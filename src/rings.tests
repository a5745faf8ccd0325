import ./shapes { closed, point, points }

test "a ring's area has the sign of its direction" {
  expect Ring.of(closed("0,0 4,0 4,3")).signed_area == 12_000_000
  expect Ring.of(closed("0,0 4,3 4,0")).signed_area == -12_000_000
}

test "area is exact far from the origin" {
  ring = Ring.of(closed("99999999,-99999999 99999999.001,-99999999 99999999,-99999998.999"))
  expect ring.signed_area == 1
}

test "repeated points, and corners on a straight line, are allowed" {
  expect Ring.of(closed("0,0 0,0 2,0 4,0 4.0001,0 4,4 0,4 0,0")).edges.size == 5
}

test "a ring that crosses itself is refused, with the place" {
  expect Ring.of(closed("0,0 4,4 4,0 0,4")) fails Defect {
    flaw: :crosses_itself,
    near: point("2,2"),
  }
}

test "a ring that passes through one of its own corners, or has a spike, is refused" {
  corners = each(
    "0,0 2,2 4,4 4,0 2,2 0,4",
    "0,0 4,0 4,4 2,0 0,4",
    "0,0 4,0 6,0 4,0 4,4",
    "0,0 6,0 4,0 4,4",
    "0,0 1,1 2,2",
  )
  expect Ring.of(closed(corners)) fails Defect { flaw: :touches_itself, .. }
}

test "an open ring, or one with too few corners, is refused" {
  expect Ring.of(points("0,0 4,0 4,4 0,4")) fails Defect { flaw: :not_closed, .. }
  expect Ring.of(closed(each("0,0", "0,0 1,1", "0,0 1,0 1,0.0001"))) fails Defect {
    flaw: :too_few_corners,
    ..,
  }

  expect Ring.of([]) fails Defect { flaw: :too_few_corners, .. }
}

test "a point is placed, even when it's level with a corner" {
  ring = Ring.of(closed(each("0,0 6,0 6,4 3,2 0,4", "0,4 3,2 6,4 6,0 0,0")))
  expect points("1,2 5,2 3,1").all(each => ring.side_of(each) == :inside)
  expect points("-1,0 -1,2 -1,4 3,3 3,4 7,2").all(each => ring.side_of(each) == :outside)
  expect points("0,0 3,0 3,2 4.5,3").all(each => ring.side_of(each) == :on_line)
}

type Cell = Int where 0 <= it < 25

// Pick's theorem holds for any simple ring, and relates its area to the points inside it and on it.
test "the area agrees with a count of the grid's points" (first: [Cell; 3], more: List<Cell>) {
  var corners =
    (copy first[..] + more.first_items(4)).map(cell => Point { x: cell % 5, y: cell / 5 })
  corners.push(corners[0])
  ring = Ring.of(corners) catch _ { return }

  sides = List.filled_by(25, cell => ring.side_of(Point { x: cell % 5, y: cell / 5 }))
  expect ring.signed_area.abs()
    == 2 * sides.count(side => side == :inside) + sides.count(side => side == :on_line) - 2
}
