import ./gml { Feature }
import ./house_lots { HouseLots, LotArea }
import ./setup { review_of }
import ./shapes { feature }

const field = "0,0 100,0 100,100 0,100"
const east = "100,0 200,0 200,100 100,100"

fn report_of(features: [Feature], rows: Str) -> Text { write(review_of(features, rows), :meters) }

test "a sheet has the farm's area, frontage and block" {
  expect report_of([feature("1", field), feature("2", east)], "1,protected,\n2,applicant,Oak\n")
    == """
      == Applications ==
      Farm  Score      Area  Frontage     Block  If accepted
      Oak    25.0  1.000 ha  100.00 m  2.000 ha  enlarges B1

      == Sheet: Oak ==
      Parcels             2
      Area                1.000 ha
      Boundary            400.00 m
      Protected frontage  100.00 m
                          100.00 m with 1 in B1
      Block if accepted   2.000 ha, enlarges B1 (now 1.000 ha)
      Score               25.0

      == Protected blocks today ==
      Block      Area  Parcels
      B1     1.000 ha  1

      """
}

test "a sheet that's sent back has the reasons, and no figures" {
  text = report_of([feature("1", "0,0 4,4 4,0 0,4")], "1,applicant,Oak\n2,applicant,Oak\n")
  expect text.contains("""
    Oak       -     -         -      -  sent back

    == Sheet: Oak ==
    Parcels                   1, 2
    Sent back for correction  The outline of parcel 1 crosses itself near (2.00, 2.00).
    Sent back for correction  Parcel 2 isn't on the map.

    == Protected
    """)
}

test "faults in protected land are listed once, and the sheet warns of them" {
  features = [feature("1", field), feature("2", field), feature("4", east)]
  text = report_of(features, "1,protected,\n2,protected,\n3,protected,\n4,applicant,\n")
  expect text.count("Parcels 1 and 2 overlap") == 1
    and text.count("Parcel 3 isn't on the map.") == 1
  expect text.contains("B2 has parcels that overlap")
    and text.contains("1 protected parcel is left out")
}

test "a name can't put escapes or lines in the report" {
  text = report_of([], "\"a\x1b[2J\nScore\",protected,\nb,applicant,\"c\x1b\nScore\"\n")
  expect not text.has(0x1b) and not text.contains("\nScore")
}

test "a narrow gap gives no frontage, but is pointed out" {
  features = [feature("1", "0,0 99.95,0 99.95,100 0,100"), feature("2", east)]
  text = report_of(features, "1,protected,\n2,applicant,\n")
  expect text.contains("stands alone")
    and text.contains("Parcels 2 and 1 just miss each other along 100.00 m")
  expect report_of(features, "1,protected,\n2,protected,\n").count("just miss each other") == 1
  expect report_of(features, "1,applicant,Oak\n2,applicant,Oak\n").count("just miss each other")
    == 1
}

test "the summary has the largest of a farm's blocks, and its sheet has them all" {
  features = [feature("1", field), feature("2", "500,0 800,0 800,50 500,50"), feature("2", east)]
  text = report_of(features, "1,protected,\n2,applicant,Oak\n")
  expect text.contains("2.500 ha  100.00 m  2.000 ha  enlarges B1; stands alone\n")
  expect text.contains("2.000 ha, enlarges B1") and text.contains("1.500 ha, stands alone")
}

test "rows are longest first, and in a tie a shared border goes before a road" {
  outlines = [
    field,
    "0,110 50.001,110 50,200 0,200",
    "100,0 200,0 200,50 100,50",
    "-90,0 -9,0 -9,60 -90,60",
  ]
  features = List.filled_by(4, id => feature("{id}", outlines[id]))
  rows = "0,applicant,\n1,protected,\n2,protected,\n3,protected,\n"
  expect write(review_of(features, rows, road_width: 20), :meters).contains("""
    Protected frontage  160.00 m
                        60.00 m with 3 in B3, across a road
                        50.00 m with 2 in B2
                        50.00 m with 1 in B1, across a road
    """)
}

test "there's no row for house lots if what's left of their rims would be printed as nothing" {
  (top, micrometers, has_row) =
    each(("20", 0, false), ("19.999", 2000, false), ("19.99", 10_020_000, true))
  features = [
    feature("1", "{field} / 10,10 20,10 20,20 10,20"),
    feature("2", "10,10 20,10 20,{top} 10,{top}"),
  ]
  lots = HouseLots { largest: LotArea { amount: 1 }, unit: :meters }
  review = review_of(features, "1,applicant,Oak\n2,applicant,Oak\n", lots: lots)
  expect review.sheets[0].frontage.lot_rims == micrometers
  expect write(review, :meters).contains("House lot rims") == has_row
}
