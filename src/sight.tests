import ./shapes { meter, point, points }

fn edge(ends: Str) -> Edge { Edge { from: points(ends)[0], to: points(ends)[1] } }
fn meters(from: Size, to: Size) -> Span { Span { from: from * meter, to: to * meter } }

// Our edge runs east, and so it looks south.
fn seen(ends: Str) -> Profile {
  Profile.of(edge(ends), edge("0,0 100,0"), 2) else panic("it's abreast")
}

test "an edge is in range past 10 cm, and up to the reach" {
  lengths = ["5", "-0.1", "-0.101", "-20", "-20.001"].map(y => {
    part = seen("-50,{y} 70,{y}").part_in_range(20 * meter)
    (part.to - part.from) / meter
  })

  expect lengths == [0, 0, 70, 70, 0]
  expect seen("0,-60 50,-10").part_in_range(20 * meter) == meters(40, 50)
  expect Profile.of(edge("101,-5 200,-5"), edge("0,0 100,0"), 2) is none
}

test "depth is measured at right angles, on any slant" {
  ours = edge("0,0 40,30")
  target = Profile.of(edge("6,-8 86,52"), ours, 2) else panic("it's abreast")
  expect target == Profile { ..Profile.level(meters(0, 50), 10 * meter), leeway: 2800 }
  expect target.point(ours, 25 * meter) == point("26,7")
  expect target.halfway(ours, 25 * meter) == point("23,11")
}

test "only an edge that's between hides another" {
  others = ["10,-5 30,-9", "0,0 100,0", "0,3 100,3", "-50,-9.999 150,-10", "0,-11 100,-11"]
  parts = seen("0,-10 100,-10").parts_in_view(meters(0, 100), others.map(ends => seen(ends)), 2000)
  expect parts == [meters(0, 10), meters(30, 100)]
}

test "an edge that's seen end on divides the view, and hides none of it" {
  parts = seen("0,-10 100,-10").parts_in_view(meters(0, 100), [seen("40,5 40,-50")], 2000)
  expect parts == [meters(0, 40), meters(40, 100)]
}
