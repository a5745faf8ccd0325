// The blocks and the ranking that the whole command reports.
import server/scenarios { CommandResult, run_command, write_file }
import /src/main { check_report, with_tool }

test "farms that are printed alike are in order of name" with scenarios {
  parcels = [
    "A 2350000 260000 2351320 260000 2351320 261320 2350000 261320 2350000 260000",
    "P 2351320 260000 2352000 260000 2352000 261320 2351320 261320 2351320 260000",
    "B 2352000 260000 2353320 260000 2353320 261320 2352000 261320 2352000 260000",
  ]
  rows = "A,applicant,\nP,protected,\nB,applicant,\n"
  options = "--units survey-feet"
  check_report(parcels, rows, options, exit_code: 0, report: """
    == Applications ==
    Farm  Score          Area     Frontage         Block  If accepted
    A      25.0  40.000 acres  1,320.00 ft  60.606 acres  enlarges B1
    B      25.0  40.000 acres  1,320.00 ft  60.606 acres  enlarges B1

    == Sheet: A ==
    Parcels             A
    Area                40.000 acres
    Boundary            5,280.00 ft
    Protected frontage  1,320.00 ft
                        1,320.00 ft with P in B1
    Block if accepted   60.606 acres, enlarges B1 (now 20.606 acres)
    Score               25.0

    == Sheet: B ==
    Parcels             B
    Area                40.000 acres
    Boundary            5,280.00 ft
    Protected frontage  1,320.00 ft
                        1,320.00 ft with P in B1
    Block if accepted   60.606 acres, enlarges B1 (now 20.606 acres)
    Score               25.0

    == Protected blocks today ==
    Block          Area  Parcels
    B1     20.606 acres  P
    """)
}

// Each parcel is its PIN and its coordinates.
fn gml_2_map(parcels: [(Str, Str)]) -> Text {
  members = parcels.map(((pin, coordinates)) => {
    ring = "<gml:LinearRing><gml:coordinates>{coordinates}</gml:coordinates></gml:LinearRing>"
    shape = "<gml:Polygon><gml:outerBoundaryIs>{ring}</gml:outerBoundaryIs></gml:Polygon>"
    "<gml:featureMember><Parcel><PIN>{pin}</PIN><shape>{shape}</shape></Parcel></gml:featureMember>"
  })

  "<FeatureCollection xmlns:gml='http://www.opengis.net/gml'>{members.join("")}</FeatureCollection>"
}

test "a farm in two pieces creates two blocks, and one at a corner stands alone" with scenarios {
  parcels = [
    ("101", "0,0 400,0 400,400 0,400 0,0"),
    ("102", "600,0 900,0 900,300 600,300 600,0"),
    ("103", "2000,0 2200,0 2200,200 2000,200 2000,0"),
    ("201", "400,100 600,100 600,500 400,500 400,100"),
    ("201", "2200,50 2300,50 2300,150 2200,150 2200,50"),
    ("202", "-200,-200 0,-200 0,0 -200,0 -200,-200"),
  ]
  rows = "parcel,status,farm\n101,protected,\n102,protected,\n103,protected,\n201,applicant,Miller\n202,applicant,Corner\n"
  report = """
    == Applications ==
    Farm    Score      Area  Frontage      Block  If accepted
    Miller   37.5  9.000 ha  600.00 m  33.000 ha  joins B1 + B2; enlarges B3
    Corner    0.0  4.000 ha    0.00 m   4.000 ha  stands alone

    == Sheet: Miller ==
    Parcels             201
    Area                9.000 ha
    Boundary            1,600.00 m
    Protected frontage  600.00 m
                        300.00 m with 101 in B1
                        200.00 m with 102 in B2
                        100.00 m with 103 in B3
    Block if accepted   33.000 ha, joins B1 + B2 (now 16.000 ha + 9.000 ha)
    Block if accepted   5.000 ha, enlarges B3 (now 4.000 ha)
    Score               37.5

    == Sheet: Corner ==
    Parcels             202
    Area                4.000 ha
    Boundary            800.00 m
    Protected frontage  0.00 m
    Block if accepted   4.000 ha, stands alone
    Score               0.0

    == Protected blocks today ==
    Block       Area  Parcels
    B1     16.000 ha  101
    B2      9.000 ha  102
    B3      4.000 ha  103

    """
  with_tool(() => {
    write_file("map", gml_2_map(parcels))
    write_file("roll", rows)
    expect run_command("map roll --units meters --id-field PIN")
      == CommandResult { exit_code: 0, stdout: report }
  })
}
