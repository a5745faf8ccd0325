import ./gml { Feature }
import ./house_lots { LotArea }
import ./setup { review_of }
import ./shapes { feature, meter, square_meter }

const field = "0,0 10,0 10,10 0,10"
const east = "10,0 20,0 20,10 10,10"
const bow_tie = "0,0 10,0 0,10 10,10"

test "one bad parcel sends back its whole application, and no other" {
  review = review_of(
    [feature("1", bow_tie), feature("2", east), feature("3", "50,0 60,0 60,10")],
    "1,applicant,Oak\n2,applicant,Oak\n3,applicant,Elm\n",
  )
  expect review.sheets.map(sheet => sheet.application.farm) == ["Elm"]
  expect review.sent_back.flat_map(sheet => sheet.corrections).map(each => each.parcel) == ["1"]
}

test "a farm whose parcels overlap is sent back" {
  review =
    review_of([feature("1", field), feature("2", field)], "1,applicant,Oak\n2,applicant,Oak\n")
  expect review.sheets.is_empty() and review.sent_back[0].corrections[0].problem is :overlap(_)
}

test "a bad protected parcel gives no frontage" {
  review = review_of(
    [feature("1", "0,0 10,10 10,0 0,10"), feature("2", east)],
    "1,protected,\n2,applicant,\n",
  )
  expect review.left_out.size == 1 and review.sheets[0].neighbors.is_empty()
}

test "an overlap with protected land is noted" {
  review = review_of(
    [feature("1", "0,0 11,0 11,10 0,10"), feature("2", east)],
    "1,protected,\n2,applicant,\n",
  )
  expect review.sheets[0].mismatches is [:overlap(overlap)]
    and (overlap.first, overlap.second) == ("2", "1")
}

test "two farms that claim the same land are both warned" {
  review =
    review_of([feature("1", field), feature("2", field)], "1,applicant,Oak\n2,applicant,Elm\n")
  expect review.sheets.map(sheet => sheet.mismatches.size) == [1, 1] and review.needs_corrections()
}

test "the best score is first, then the largest block, then the name" {
  features = [
    feature("d", "50,0 51,0 51,1"),
    feature("c", "60,0 61,0 61,1"),
    feature("e", "70,0 99,0 99,99"),
    feature("f", east),
    feature("p", field),
  ]
  review =
    review_of(features, "d,applicant,\nc,applicant,\ne,applicant,\nf,applicant,\np,protected,\n")
  expect review.sheets.map(sheet => sheet.application.farm) == ["f", "e", "c", "d"]
}

test "a tie goes to the larger block, and not to the larger farm" {
  features = [
    feature("large", east),
    feature("p", field),
    feature("small", "50,0 51,0 51,1 50,1"),
    feature("q", "51,0 99,0 99,99 51,99"),
  ]
  review = review_of(features, "large,applicant,\nsmall,applicant,\np,protected,\nq,protected,\n")
  expect review.sheets.map(sheet => "{sheet.application.farm} {sheet.frontage.score()}")
    == ["small 25.0", "large 25.0"]
}

test "each kind of fault calls for corrections by itself" {
  features = [feature("1", field), feature("2", field), feature("3", east), feature("4", bow_tie)]
  expect not review_of(features, "1,protected,\n3,applicant,\n").needs_corrections()

  rows = each(
    "4,applicant,\n",
    "4,protected,\n",
    "1,protected,\n2,applicant,\n",
    "1,protected,\n2,protected,\n",
  )
  expect review_of(features, rows).needs_corrections()
}

// The model is a checkerboard of one-meter cells, in which areas and borders are just counted.
type Owner = nobody | protected | oak | elm
const width = 5

fn cells_beside(cell: Int) -> List<Int> {
  List
    .filled_by(width * width, other => other)
    .filter(
      other => (other % width - cell % width).abs() + (other / width - cell / width).abs() == 1
    )
}

// The sizes of the groups of protected cells and the farm's that have some of the farm's, largest
// first.
fn model_blocks(owners: [Owner], farm: Owner) -> List<Int> {
  var seen = Set<Int>(), sizes = List<Int>()
  for start, owner in owners {
    if owner != farm or not seen.add(start) { continue }
    var waiting: List<Int> = [start], size = 0
    while waiting.pop() is some(cell) {
      size += 1
      for next in cells_beside(cell) {
        if [farm, :protected].has(owners[next]) and seen.add(next) { waiting.push(next) }
      }
    }

    sizes.push(size)
  }

  sizes.sorted().reversed()
}

test "every sheet agrees with a count of cells" (owners: [Owner; 25]) {
  var features = List<Feature>(), rows = ""
  for cell, owner in owners {
    (x, y) = (cell % width, cell / width)
    features.push(feature("{cell}", "{x},{y} {x + 1},{y} {x + 1},{y + 1} {x},{y + 1}"))
    if owner == :protected { rows.add("{cell},protected,\n") }
    if owner is :oak | :elm { rows.add("{cell},applicant,{owner.name}\n") }
  }

  review = review_of(features, rows)
  expect review.sent_back.is_empty()
  for sheet in review.sheets {
    farm = Owner.from_name(sheet.application.farm) else panic("the roll names only these farms")
    cells = List.filled_by(owners.size, cell => cell).filter(cell => owners[cell] == farm)
    beside = cells.flat_map(cells_beside)
    expect sheet.area == cells.size * square_meter
    expect sheet.frontage.boundary
      == (4 * cells.size - beside.count(cell => owners[cell] == farm)) * meter
    expect sheet.frontage.protected == beside.count(cell => owners[cell] == :protected) * meter
    expect sheet.neighbors.sum(neighbor => neighbor.length) == sheet.frontage.protected
    expect Set.of(sheet.neighbors.map(neighbor => neighbor.parcel))
      == Set.of(beside.filter(cell => owners[cell] == :protected).map(cell => "{cell}"))
    expect sheet.blocks.map(block => Int(block.area / square_meter)) == model_blocks(owners, farm)
    expect sheet.mismatches.is_empty()
  }
}

type Offset = Int where 0 <= it < 6

// The parcels are 2 m squares, so two overlap just if they're under 2 m apart both ways.
test "a farm is sent back or warned for each overlap with a parcel on the roll" (
  parcels: [(Owner, Offset, Offset); 6],
) {
  var features = List<Feature>(), rows = ""
  for id, (owner, x, y) in parcels {
    features.push(feature("{id}", "{x},{y} {x + 2},{y} {x + 2},{y + 2} {x},{y + 2}"))
    if owner == :protected { rows.add("{id},protected,\n") }
    if owner is :oak | :elm { rows.add("{id},applicant,{owner.name}\n") }
  }

  farm = each(Owner.oak, Owner.elm)
  var expected = List<(Text, Text)>(), overlaps_itself = false
  for ours, (owner, x, y) in parcels {
    for theirs, (other, other_x, other_y) in parcels {
      if owner != farm or other == :nobody or ours == theirs { continue }
      if (x - other_x).abs() >= 2 or (y - other_y).abs() >= 2 { continue }
      if other == farm { overlaps_itself = true }
      expected.push(("{ours}", "{theirs}"))
    }
  }

  review = review_of(features, rows)
  expect review.sent_back.any(sheet => sheet.application.farm == farm.name) == overlaps_itself
  for sheet in review.sheets {
    if sheet.application.farm != farm.name { continue }
    found = sheet.mismatches.map(mismatch => {
      :overlap(overlap) = mismatch else panic("there are no narrow gaps")
      (overlap.first, overlap.second)
    })

    expect found.sorted() == expected
  }
}

const across = "14,0 24,0 24,10 14,10"

test "a road joins protected land, and adds no area" {
  review = review_of(
    [feature("1", field), feature("2", across)],
    "1,protected,\n2,protected,\n",
    road_width: 5,
  )
  expect review.preserve.blocks.map(block => block.area) == [200 * square_meter]
}

test "a road between a farm's own pieces is left out of its boundary" {
  sheet = review_of(
    [feature("1", field), feature("1", across)],
    "1,applicant,\n",
    road_width: 5,
  ).sheets[0]
  expect sheet.frontage.boundary == 60 * meter and sheet.blocks.size == 1
}

test "outline that faces two copies of a protected parcel is frontage once" {
  features = [feature("1", field), feature("2", across), feature("3", across)]
  sheet = review_of(features, "1,applicant,\n2,protected,\n3,protected,\n", road_width: 5).sheets[0]
  expect sheet.frontage.protected == 10 * meter and sheet.neighbors.size == 2
}

test "a neighbor has a row for a border and one for a road" {
  features = [
    feature("1", field),
    feature("2", "-14,0 -4,0 -4,5 -14,5"),
    feature("3", "10,0 20,0 20,10 14,10 14,5 10,5"),
  ]
  sheet = review_of(features, "1,applicant,\n2,protected,\n3,protected,\n", road_width: 5).sheets[0]
  expect sheet.neighbors.map(row => (row.parcel, row.is_across_road)).sorted()
    == [("2", true), ("3", false), ("3", true)]
  expect sheet.frontage.protected == 15 * meter
}

test "a faulty protected parcel is in the way, and is no neighbor" {
  features = [feature("1", field), feature("2", across), feature("3", "11,0 13,10 13,0 11,10")]
  review = review_of(features, "1,applicant,\n2,protected,\n3,protected,\n", road_width: 5)
  expect review.sheets[0].neighbors.is_empty() and review.left_out.size == 1
}

test "one piece at a farm's corner doesn't rule out another that's across the road" {
  features = [feature("1", field), feature("2", "-10,-10 0,-10 0,0 -10,0"), feature("2", across)]
  sheet = review_of(features, "1,applicant,\n2,protected,\n", road_width: 5).sheets[0]
  expect sheet.neighbors.map(row => (row.parcel, row.is_across_road)) == [("2", true)]
}

test "a house lot's rim that faces land across a road counts as it does on a border" {
  // Only 8 m of each side of the lot faces the island.
  features = [
    feature("1", "0,0 30,0 30,30 0,30 / 5,5 15,5 15,15 5,15"),
    feature("2", "6,6 14,6 14,14 6,14"),
  ]
  lots = HouseLots { largest: LotArea { amount: 0.01 }, unit: :meters }
  (island, boundary, protected) = each(("2,protected,\n", 152, 32), ("2,applicant,Oak\n", 120, 0))
  frontage =
    review_of(features, "1,applicant,Oak\n{island}", road_width: 5, lots: lots).sheets[0].frontage
  expect frontage.boundary == boundary * meter and frontage.protected == protected * meter
  expect frontage.lot_rims == 8 * meter
}
