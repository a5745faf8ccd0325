import ./adjacency { Adjacency }
import ./house_lots { LotArea }
import ./land { Plot }
import ./shapes { meter, tract }

const field = "0,0 10,0 10,10 0,10"
const east = "10,0 20,0 20,10 10,10"
const by_borders = Adjacency { tolerance: 2 }

fn land_of(outlines: [Str]) -> Land {
  Land(outlines.map(outline => Plot { parcel: outline, tract: tract(outline) }))
}

fn measure(own: [Str], protected: [Str], lots: HouseLots? = none) -> Frontage {
  farm = land_of(own)
  Frontage.of(
    farm,
    blocks.links_within(farm, by_borders),
    blocks.links_between(farm, land_of(protected), by_borders),
    lots,
  )
}

test "the score is the share of the boundary that borders protected land" {
  frontage = measure([field], [east, "2,10 5,10 5,20"])
  expect frontage == Frontage { boundary: 40 * meter, protected: 13 * meter }
  expect frontage.score() == 32.5
  expect measure([field], []).score() == 0
}

test "a farm that fills a hole in protected land scores 100" {
  slanted = "0,0 7,1 6,9.5"
  expect measure([slanted], ["-9,-9 19,-9 19,19 -9,19 / {slanted}"]).score() == 100
}

test "a hole's rim is part of the boundary" {
  hole = "2,2 4,2 4,4 2,4"
  expect measure(["{field} / {hole}"], [hole])
    == Frontage { boundary: 48 * meter, protected: 8 * meter }
}

test "a line between the farm's own parcels isn't boundary" {
  expect measure([field, "10,5 20,5 20,15 10,15"], []).boundary == 70 * meter
}

test "protected parcels that overlap don't count twice" {
  expect measure([field], [east, east, "10,2 15,2 15,4 10,4"]).protected == 10 * meter
}

test "a line between the farm's own parcels isn't frontage, even if protected land lies over it" {
  expect measure([field, "10,0 20,0 20,5 10,5"], ["10,0 15,0 15,4 10,4"]).protected == 0
}

// A house lot is under 15 square meters.
const small_lots = HouseLots { largest: LotArea { amount: 0.001 }, unit: :meters }
const lot = "2,2 4,2 4,4 2,4"

test "a house lot's rim is left out, and a larger hole's isn't" {
  expect measure(["{field} / {lot} / 5,5 9,5 9,9 5,9"], [east], small_lots)
    == Frontage { boundary: 56 * meter, protected: 10 * meter, lot_rims: 8 * meter }
}

test "a rim that's a line between the farm's own parcels isn't left out again" {
  expect measure(["{field} / {lot}", lot], [], small_lots)
    == Frontage { boundary: 40 * meter, protected: 0 }

  // The side of the smaller parcel that's in the lot isn't the lot's rim.
  expect measure(["{field} / {lot}", "2,2 3,2 3,4 2,4"], [], small_lots)
    == Frontage { boundary: 42 * meter, protected: 0, lot_rims: 4 * meter }
}

test "a hole is judged by all that it goes around, even if the farm has most of it" {
  own = ["{field} / 2,2 8,2 8,8 2,8", "2,2 8,2 8,7 2,7"]
  expect measure(own, [], small_lots) == measure(own, [])
}

test "a house lot's rim stays where it's protected frontage" {
  expect measure(["{field} / {lot}"], [lot], small_lots)
    == Frontage { boundary: 48 * meter, protected: 8 * meter }
  expect measure(["{field} / {lot}"], ["2,2 3,2 3,4 2,4"], small_lots)
    == Frontage { boundary: 44 * meter, protected: 4 * meter, lot_rims: 4 * meter }
}

test "a farm with protected land all around it and in its house lot scores 100" {
  around = "-9,-9 19,-9 19,19 -9,19 / {field}"
  expect measure(["{field} / {lot}"], [around, each(lot, "2,2 3,2 3,4 2,4")], small_lots).score()
    == 100
}
