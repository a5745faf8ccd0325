import ./adjacency { Adjacency }
import ./land { Plot }
import ./shapes { tract }

const field = "0,0 10,0 10,10 0,10"
const east = "10,0 20,0 20,10 10,10"
const meter = 1_000_000
const by_borders = Adjacency { tolerance: 2 }

fn land_of(outlines: [Str]) -> Land {
  Land(outlines.map(outline => Plot { parcel: outline, tract: tract(outline) }))
}

fn measure(own: [Str], protected: [Str]) -> Frontage {
  farm = land_of(own)
  Frontage.of(
    farm,
    blocks.links_within(farm, by_borders),
    blocks.links_between(farm, land_of(protected), by_borders),
  )
}

test "the score is the share of the boundary that borders protected land" {
  frontage = measure([field], [east, "2,10 5,10 5,20"])
  expect frontage == Frontage { boundary: 40 * meter, protected: 13 * meter }
  expect frontage.score() == 32.5
  expect measure([field], []).score() == 0
}

test "a farm that fills a hole in protected land scores 100" {
  slanted = "0,0 7,1 6,9.5"
  expect measure([slanted], ["-9,-9 19,-9 19,19 -9,19 / {slanted}"]).score() == 100
}

test "a hole's rim is part of the boundary" {
  hole = "2,2 4,2 4,4 2,4"
  expect measure(["{field} / {hole}"], [hole])
    == Frontage { boundary: 48 * meter, protected: 8 * meter }
}

test "a line between the farm's own parcels isn't boundary" {
  expect measure([field, "10,5 20,5 20,15 10,15"], []).boundary == 70 * meter
}

test "protected parcels that overlap don't count twice" {
  expect measure([field], [east, east, "10,2 15,2 15,4 10,4"]).protected == 10 * meter
}

test "a line between the farm's own parcels isn't frontage, even if protected land lies over it" {
  expect measure([field, "10,0 20,0 20,5 10,5"], ["10,0 15,0 15,4 10,4"]).protected == 0
}
