// Which parcels the whole command finds to be in the way of a road.
import server/scenarios { run_command, write_file }
import /src/main { check_report, map_of, with_tool }

test "a road on the roll is open ground, and any other parcel is in the way" with scenarios {
  parcels = [
    "101 500000 4000000 500400 4000000 500400 4000400 500000 4000400 500000 4000000",
    "201 500418 4000000 500718 4000000 500718 4000400 500418 4000400 500418 4000000",
    "301 500400 4000000 500408 4000000 500408 4000400 500400 4000400 500400 4000000",
    "302 500408 4000000 500418 4000000 500418 4000150 500408 4000150 500408 4000000",
    "202 500000 4000416 500400 4000416 500400 4000616 500000 4000616 500000 4000416",
    "203 500000 4000400 500400 4000400 500400 4000406 500000 4000406 500000 4000400",
  ]
  rows = "101,protected,\n201,applicant,East\n202,applicant,North\n203,applicant,Strip\n301,road,\n999,road,\n"
  check_report(parcels, rows, "--units meters --road-width 20", exit_code: 0, report: """
    == Applications ==
    Farm   Score       Area  Frontage      Block  If accepted
    Strip   49.3   0.240 ha  400.00 m  16.240 ha  enlarges B1
    East    17.9  12.000 ha  250.00 m  28.000 ha  enlarges B1
    North    0.0   8.000 ha    0.00 m   8.000 ha  stands alone

    == Sheet: Strip ==
    Parcels             203
    Area                0.240 ha
    Boundary            812.00 m
    Protected frontage  400.00 m
                        400.00 m with 101 in B1
    Block if accepted   16.240 ha, enlarges B1 (now 16.000 ha)
    Score               49.3

    == Sheet: East ==
    Parcels             201
    Area                12.000 ha
    Boundary            1,400.00 m
    Protected frontage  250.00 m
                        250.00 m with 101 in B1, across a road
    Block if accepted   28.000 ha, enlarges B1 (now 16.000 ha)
    Score               17.9

    == Sheet: North ==
    Parcels             202
    Area                8.000 ha
    Boundary            1,200.00 m
    Protected frontage  0.00 m
    Block if accepted   8.000 ha, stands alone
    Score               0.0

    == Protected blocks today ==
    Block       Area  Parcels
    B1     16.000 ha  101
    """)
}

test "a township's outline hides its roads, unless it's listed as a road" with scenarios {
  parcels = [
    "1 0 0 90 0 90 90 0 90 0 0",
    "2 99 0 190 0 190 90 99 90 99 0",
    "township -500 -500 500 -500 500 500 -500 500 -500 -500",
  ]
  (road, effect) = each(("", "stands alone"), ("township,road\n", "enlarges B1"))
  with_tool(() => {
    write_file("map", map_of(parcels))
    write_file("roll", "parcel,status\n1,protected\n2,applicant\n{road}")
    run = run_command("map roll --units meters --road-width 20")
    expect run.exit_code == 0 and run.stdout.contains(effect)
  })
}

test "an easement isn't hidden by the tax parcel that it's drawn on" with scenarios {
  parcels = [
    "F 0 -420 300 -420 300 80 0 -20 0 -420",
    "P 50 16.67 200 66.67 160 186.67 10 136.67 50 16.67",
    "T 0 0 300 100 300 400 0 400 0 0",
  ]
  rows = "F,applicant,\nP,protected,\n"
  options = "--units meters --road-width 30 --tolerance 20"
  check_report(parcels, rows, options, exit_code: 0, report: """
    == Applications ==
    Farm  Score       Area  Frontage      Block  If accepted
    F      10.4  13.500 ha  158.11 m  15.500 ha  enlarges B1

    == Sheet: F ==
    Parcels             F
    Area                13.500 ha
    Boundary            1,516.23 m
    Protected frontage  158.11 m
                        158.11 m with P in B1, across a road
    Block if accepted   15.500 ha, enlarges B1 (now 2.000 ha)
    Score               10.4

    == Protected blocks today ==
    Block      Area  Parcels
    B1     2.000 ha  P
    """)
}

test "an easement that's more than the tolerance behind the roadside is hidden" with scenarios {
  parcels = [
    "F 0 -420 300 -420 300 80 0 -20 0 -420",
    "P 50 16.72 200 66.72 160 186.72 10 136.72 50 16.72",
    "T 0 0 300 100 300 400 0 400 0 0",
  ]
  rows = "F,applicant,\nP,protected,\n"
  options = "--units meters --road-width 30 --tolerance 20"
  check_report(parcels, rows, options, exit_code: 0, report: """
    == Applications ==
    Farm  Score       Area  Frontage      Block  If accepted
    F       0.0  13.500 ha    0.00 m  13.500 ha  stands alone

    == Sheet: F ==
    Parcels             F
    Area                13.500 ha
    Boundary            1,516.23 m
    Protected frontage  0.00 m
    Block if accepted   13.500 ha, stands alone
    Score               0.0

    == Protected blocks today ==
    Block      Area  Parcels
    B1     2.000 ha  P
    """)
}

test "a faulty parcel off the roll is in the way unreported, unless it's a road" with scenarios {
  parcels = [
    "1 0 0 90 0 90 90 0 90 0 0",
    "2 99 0 190 0 190 90 99 90 99 0",
    "3 92 0 95 0 95 x 95 30",
  ]
  map = map_of(parcels).replace("fid='3'", "fid='3' srsName='EPSG:4326'")
  (road, frontage) = each(("", "60.00"), ("3,road\n", "90.00"))
  with_tool(() => {
    write_file("map", map)
    write_file("roll", "parcel,status\n1,protected\n2,applicant\n{road}")
    run = run_command("map roll --units meters --road-width 20")
    expect run.exit_code == 0 and run.stdout.contains("{frontage} m with 1 in B1, across a road")
  })
}

test "a parcel that lacks its last number is in the way" with scenarios {
  parcels = [
    "F 0 0 400 0 400 400 0 400 0 0",
    "X 400 0 420 0 420 400 400 400 400",
    "P 420 0 820 0 820 400 420 400 420 0",
  ]
  rows = "F,applicant,\nP,protected,\n"
  options = "--units meters --road-width 30"
  check_report(parcels, rows, options, exit_code: 0, report: """
    == Applications ==
    Farm  Score       Area  Frontage      Block  If accepted
    F       0.0  16.000 ha    0.00 m  16.000 ha  stands alone

    == Sheet: F ==
    Parcels             F
    Area                16.000 ha
    Boundary            1,600.00 m
    Protected frontage  0.00 m
    Block if accepted   16.000 ha, stands alone
    Score               0.0

    == Protected blocks today ==
    Block       Area  Parcels
    B1     16.000 ha  P
    """)
}

test "an applicant that lacks its last number is in the way, and is sent back" with scenarios {
  parcels = [
    "F 0 0 400 0 400 400 0 400 0 0",
    "X 400 0 420 0 420 400 400 400 400",
    "P 420 0 820 0 820 400 420 400 420 0",
  ]
  with_tool(() => {
    write_file("map", map_of(parcels))
    write_file("roll", "parcel,status\nF,applicant\nX,applicant\nP,protected\n")
    run = run_command("map roll --units meters --road-width 30")
    expect run.exit_code == 1 and not run.stdout.contains("across a road")
    expect run.stdout.contains("The outline of parcel X has a position with a coordinate missing.")
  })
}
