fn edge(x1: Int, y1: Int, x2: Int, y2: Int) -> Edge {
  Edge { from: Point { x: x1, y: y1 }, to: Point { x: x2, y: y2 } }
}

fn small_edges() -> List<Edge> {
  var all = List<Edge>()
  for from in 0..12 {
    for to in 0..12 {
      if from != to { all.push(edge(from % 4, from / 4, to % 4, to / 4)) }
    }
  }

  all
}

// Finds a common point by solving for how far along each edge it is.
fn model_meets(a: Edge, b: Edge) -> Bool {
  (ax, ay) = (a.to.x - a.from.x, a.to.y - a.from.y)
  (bx, by) = (b.to.x - b.from.x, b.to.y - b.from.y)
  (gap_x, gap_y) = (b.from.x - a.from.x, b.from.y - a.from.y)
  divisor = ax * by - ay * bx
  along_a = gap_x * by - gap_y * bx
  along_b = gap_x * ay - gap_y * ax
  if divisor != 0 {
    return [along_a, along_b].all(along => 0 <= along * divisor.sign() <= divisor.abs())
  }

  start = gap_x * ax + gap_y * ay
  end = start + bx * ax + by * ay
  along_a == 0 and max(start, end) >= 0 and min(start, end) <= ax * ax + ay * ay
}

test "every pair of small edges meets just when the model says so" {
  all = small_edges()
  for a in all {
    for b in all {
      expect a.meets(b) == model_meets(a, b)
      expect a.crosses(b) == (model_meets(a, b) and a.contacts(b).is_empty())
    }
  }
}

test "edges that touch have one contact, and edges that run together have two" {
  expect edge(0, 0, 4, 4).contacts(edge(2, 2, 9, 0)) == [Point { x: 2, y: 2 }]
  expect edge(0, 0, 4, 4).contacts(edge(4, 4, 6, 6)).size == 1
  expect edge(0, 0, 4, 4).contacts(edge(6, 6, 2, 2)).size == 2
}

test "a crossing is located, even between the grid's far corners" {
  expect edge(0, 0, 90, 30).meeting_point(edge(30, -5, 30, 50)) == Point { x: 30, y: 10 }

  far = grid.max_coordinate
  expect edge(-far, -far, far, far).meeting_point(edge(-far, far, far, -far))
    == Point { x: 0, y: 0 }
}

test "a point is near an edge just when the square around it meets the edge" {
  margin = each(1, 2)
  for x in -3..=6 {
    for y in -3..=5 {
      (left, bottom, right, top) = (x - margin, y - margin, x + margin, y + margin)
      sides = [
        edge(left, bottom, right, bottom),
        edge(right, bottom, right, top),
        edge(right, top, left, top),
        edge(left, top, left, bottom),
      ]
      for line in small_edges() {
        starts_inside = left <= line.from.x <= right and bottom <= line.from.y <= top
        expect line.is_near(Point { x, y }, margin)
          == (starts_inside or sides.any(side => model_meets(line, side)))
      }
    }
  }
}
