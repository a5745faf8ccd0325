import ./accepted { NewBlock }
import ./land { Plot }
import ./shapes { square_meter, tract }

const by_borders = Adjacency { tolerance: 2 }

// One-meter squares, each given by its parcel and its lower left corner.
fn squares(corners: [(Str, Int, Int)]) -> Land {
  Land(corners.map(((parcel, x, y)) => Plot {
    parcel,
    tract: tract("{x},{y} {x + 1},{y} {x + 1},{y + 1} {x},{y + 1}"),
  }))
}

fn created(preserve: Preserve, farm: Land) -> List<NewBlock> {
  accepted.blocks_with(
    farm,
    preserve,
    links_within(farm, by_borders),
    links_between(farm, preserve.land, by_borders),
  )
}

test "borders make blocks, and corners don't" {
  preserve = Preserve(squares([("a", 0, 0), ("b", 3, 1), ("c", 2, 0), ("d", 1, 0)]), by_borders)
  expect preserve.blocks == [
    Block { parcels: ["a", "c", "d"], area: 3 * square_meter, mismatches: [] },
    Block { parcels: ["b"], area: square_meter, mismatches: [] },
  ]
}

test "a farm joins the blocks that it borders, and counts each once" {
  preserve = Preserve(
    squares([("a", 0, 0), ("b", 0, 1), ("c", 1, 1), ("d", 2, 0), ("e", 2, -2)]),
    by_borders,
  )
  expect created(preserve, squares([("farm", 1, 0)]))
    == [NewBlock { area: 5 * square_meter, plots: [0], absorbed: [0, 1] }]
}

test "the separate pieces of a farm don't join blocks" {
  preserve = Preserve(squares([("a", 0, 0), ("b", 9, 0), ("c", 10, 0)]), by_borders)
  expect created(preserve, squares([("farm", 1, 0), ("farm", 8, 0)])) == [
    NewBlock { area: 3 * square_meter, plots: [1], absorbed: [1] },
    NewBlock { area: 2 * square_meter, plots: [0], absorbed: [0] },
  ]
}

test "with nothing protected, a farm is a block by itself" {
  expect created(Preserve(squares([]), by_borders), squares([("farm", 0, 0), ("farm", 1, 0)]))
    == [NewBlock { area: 2 * square_meter, plots: [0, 1], absorbed: [] }]
}

test "an overlap is noted in each block that it affects" {
  preserve = Preserve(squares([("a", 0, 0), ("b", 0, 0), ("c", 5, 5)]), by_borders)
  expect preserve.blocks.map(block => block.mismatches.size) == [1, 1, 0]
}
