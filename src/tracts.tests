import ./shapes { edges_of, point, points, square_meter, tract }

const field = "0,0 10,0 10,10 0,10"

test "holes are left out of the area, in either direction" {
  outer = each(field, "0,0 0,10 10,10 10,0")
  hole = each("1,1 3,1 3,3 1,3", "1,1 1,3 3,3 3,1")
  expect tract("{outer} / {hole} / 5,5 8,5 8,7").area() == 93 * square_meter
}

test "the land is on the left of every edge" {
  outer = each(field, "0,0 0,10 10,10 10,0")
  hole = each("1,1 3,1 3,3", "1,1 3,3 3,1")
  edges = edges_of(tract("{outer} / {hole}"))
  expect edges.size == 7
  expect edges.has(Edge { from: point("0,0"), to: point("10,0") })
  expect edges.has(Edge { from: point("3,1"), to: point("1,1") })
}

test "a hole isn't the tract's land" {
  holed = tract("{field} / 1,1 3,1 3,3 1,3")
  expect points("5,5 2,2 11,2").map(each => holed.surrounds(each)) == [true, false, false]
}

test "the edges at a point are those within the margin, on any ring" {
  holed = tract("{field} / 5,0.004 6,2 4,2")
  (margin, count) = each((1, 0), (2, 3))
  found = holed.edges_at(point("5,0.002"), margin)
  expect found.size == count and found.all(edge => edges_of(holed).has(edge))
  expect holed.has_edge_at(point("5,0.002"), margin) == (count > 0)

  // This is within the bounds of one of the hole's edges, but isn't near it.
  expect holed.edges_at(point("5.9,0.5"), margin).is_empty()
  expect not holed.has_edge_at(point("5.9,0.5"), margin)
}

type Cell = Int where 0 <= it < 49

test "whatever holes are accepted, some land is left" (holes: List<[Cell; 3]>) {
  triangles = holes.first_items(3).map(hole => hole.map(cell => " {cell % 7},{cell / 7}").join(""))
  holed = tract("0,0 6,0 6,6 0,6" + triangles.map(corners => " /{corners}").join("")) catch _ {
    return
  }

  expect holed.area() > 0
}
