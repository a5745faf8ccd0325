// These tests run the real main, and the real Python, on a simulated machine.
import server/scenarios { CommandResult, run_command, write_file }

const sample_map: Str = embed "../sample/county.gml"
const sample_roll: Str = embed "../sample/roll.csv"
const sample_report: Str = embed "../sample/report.txt"
const usual = "map roll --units survey-feet --id-field PIN"

fn with_tool(scene: fn()) {
  scenarios.run(main, autostart: false, files: [("map", sample_map), ("roll", sample_roll)], scene)
}

fn refusal(message: Str) -> CommandResult {
  CommandResult { exit_code: 2, stderr: "farmland: {message}\n" }
}

test "the sample is reported, and exits with 1 for the farm that's sent back" with scenarios {
  with_tool(() => {
    expect run_command(usual) == CommandResult { exit_code: 1, stdout: sample_report }
  })
}

test "with nothing to correct it exits with 0, whatever is wrong off the roll" with scenarios {
  with_tool(() => {
    write_file("roll", "parcel,status\nparcel.101,protected\nparcel.203,applicant\n")
    run = run_command("map roll --units meters")
    expect run.exit_code == 0 and run.stdout.contains("660.00 m with parcel.101 in B1")
  })
}

test "an empty roll gives an empty report" with scenarios {
  with_tool(() => {
    write_file("roll", "parcel,status\n")
    run = run_command(usual)
    expect run.exit_code == 0 and not run.stdout.contains("Sheet")
  })
}

test "a wrong command line is refused" with scenarios {
  with_tool(() => {
    expect run_command("map roll").stderr.contains("--units")
    expect run_command("{usual} --tolerance 0").exit_code == 2
    expect run_command("x roll --units feet") == refusal("x: no such file or folder")
    expect run_command("map x --units feet") == refusal("x: no such file or folder")
    expect run_command("map roll --units feet")
      == refusal("map: none of the roll's parcels is on the map. Check --id-field")
  })
}

test "a file that can't be used gives no report at all" with scenarios {
  with_tool(() => {
    write_file("map", sample_map.replace("</FeatureCollection>\n", ""))
    expect run_command(usual)
      == refusal("map: can't read the XML: no element found: line 31, column 0")

    write_file("map", sample_map.replace("2272", "4326"))
    expect run_command(usual) == refusal(
      "map: the map is in degrees. Export it in a local flat system, such as State Plane or UTM"
    )

    write_file("roll", "{sample_roll}101,applicant,\n")
    expect run_command(usual) == refusal("roll: parcel 101 is listed twice")
  })
}

test "a wider tolerance finds the border on a coarse map" with scenarios {
  with_tool(() => {
    write_file("map", sample_map.replace("2352992.9412", "2352992.9"))
    expect run_command(usual).stdout.contains("Parcels 201 and 103 just miss each other")
    expect run_command("{usual} --tolerance 20").stdout.contains("joins B1 + B2")
  })
}

test "a map in Mercator is refused, wherever and however it says so" with scenarios {
  (named, renamed) = each(
    ("EPSG:2272", "urn:ogc:def:crs,crs:EPSG::3857,crs:EPSG::5703"),
    ("<gml:posList>", "<gml:posList srsName='EPSG:3857'>"),
  )
  with_tool(() => {
    write_file("map", sample_map.replace(named, renamed))
    expect run_command(usual).stderr.contains("the map is in Mercator")
  })
}

fn ring_of(kind: Str, positions: Str) -> Text {
  "<{kind}><LinearRing><posList>{positions}</posList></LinearRing></{kind}>"
}

// Each parcel is its id and then its positions, with a slash before those of each hole.
fn map_of(parcels: [Str]) -> Text {
  members = parcels.map(parcel => {
    (id, some(positions)) = parcel.cut(' ') else panic("expected an id and positions")
    parts = positions.split('/').list()
    rings =
      ring_of("exterior", parts[0]) + parts[1..].map(hole => ring_of("interior", hole)).join("")
    "<featureMember><Parcel fid='{id}'><Polygon>{rings}</Polygon></Parcel></featureMember>"
  })

  "<FeatureCollection>{members.join("")}</FeatureCollection>"
}

fn check_report(parcels: [Str], rows: Str, options: Str, exit_code: u8, report: Str) {
  with_tool(() => {
    write_file("map", map_of(parcels))
    write_file("roll", "parcel,status,farm\n{rows}")
    expect run_command("map roll {options}") == CommandResult { exit_code, stdout: "{report}\n" }
  })
}

test "a road may be as wide as the option says, and no wider" with scenarios {
  parcels = [
    "101 500000 4000000 501320 4000000 501320 4001320 500000 4001320 500000 4000000",
    "102 500000 4001320 501320 4001320 501320 4002640 500000 4002640 500000 4001320",
    "201 501386 4000330 502706 4000330 502706 4001980 501386 4001980 501386 4000330",
    "202 498613 4000000 499933 4000000 499933 4001320 498613 4001320 498613 4000000",
    "203 500000 4002640 500700 4002640 500700 4002673 501320 4002673 501320 4003300 500000 4003300 500000 4002640",
  ]
  rows = "101,protected,\n102,protected,\n201,applicant,Miller\n202,applicant,Stoltz\n203,applicant,Yoder\n"
  check_report(parcels, rows, "--units survey-feet --road-width 66", exit_code: 0, report: """
    == Applications ==
    Farm    Score          Area     Frontage          Block  If accepted
    Yoder    33.3  19.530 acres  1,320.00 ft   99.530 acres  enlarges B1
    Miller   27.8  50.000 acres  1,650.00 ft  130.000 acres  enlarges B1
    Stoltz    0.0  40.000 acres      0.00 ft   40.000 acres  stands alone

    == Sheet: Yoder ==
    Parcels             203
    Area                19.530 acres
    Boundary            3,960.00 ft
    Protected frontage  1,320.00 ft
                        700.00 ft with 102 in B1
                        620.00 ft with 102 in B1, across a road
    Block if accepted   99.530 acres, enlarges B1 (now 80.000 acres)
    Score               33.3

    == Sheet: Miller ==
    Parcels             201
    Area                50.000 acres
    Boundary            5,940.00 ft
    Protected frontage  1,650.00 ft
                        990.00 ft with 101 in B1, across a road
                        660.00 ft with 102 in B1, across a road
    Block if accepted   130.000 acres, enlarges B1 (now 80.000 acres)
    Score               27.8

    == Sheet: Stoltz ==
    Parcels             202
    Area                40.000 acres
    Boundary            5,280.00 ft
    Protected frontage  0.00 ft
    Block if accepted   40.000 acres, stands alone
    Score               0.0

    == Protected blocks today ==
    Block          Area  Parcels
    B1     80.000 acres  101, 102
    """)
}

test "parcels at a crossroads are neighbors only if they face along the width" with scenarios {
  parcels = [
    "101 499600 3999600 500000 3999600 500000 3999996 499996 4000000 499600 4000000 499600 3999600",
    "201 500010 4000014 500014 4000010 500410 4000010 500410 4000410 500010 4000410 500010 4000014",
    "202 499390 3999420 499590 3999420 499590 3999620 499390 3999620 499390 3999420",
    "203 499981 3999390 500181 3999390 500181 3999590 499981 3999590 499981 3999390",
  ]
  rows = "101,protected,\n201,applicant,Diagonal\n202,applicant,Twenty\n203,applicant,Nineteen\n"
  check_report(parcels, rows, "--units meters --road-width 20", exit_code: 0, report: """
    == Applications ==
    Farm      Score       Area  Frontage      Block  If accepted
    Twenty      2.5   4.000 ha   20.00 m  19.999 ha  enlarges B1
    Diagonal    0.0  15.999 ha    0.00 m  15.999 ha  stands alone
    Nineteen    0.0   4.000 ha    0.00 m   4.000 ha  stands alone

    == Sheet: Twenty ==
    Parcels             202
    Area                4.000 ha
    Boundary            800.00 m
    Protected frontage  20.00 m
                        20.00 m with 101 in B1, across a road
    Block if accepted   19.999 ha, enlarges B1 (now 15.999 ha)
    Score               2.5

    == Sheet: Diagonal ==
    Parcels             201
    Area                15.999 ha
    Boundary            1,597.66 m
    Protected frontage  0.00 m
    Block if accepted   15.999 ha, stands alone
    Score               0.0

    == Sheet: Nineteen ==
    Parcels             203
    Area                4.000 ha
    Boundary            800.00 m
    Protected frontage  0.00 m
    Block if accepted   4.000 ha, stands alone
    Score               0.0

    == Protected blocks today ==
    Block       Area  Parcels
    B1     15.999 ha  101
    """)
}

test "a road on the roll is open ground, and any other parcel is in the way" with scenarios {
  parcels = [
    "101 500000 4000000 500400 4000000 500400 4000400 500000 4000400 500000 4000000",
    "201 500418 4000000 500718 4000000 500718 4000400 500418 4000400 500418 4000000",
    "301 500400 4000000 500408 4000000 500408 4000400 500400 4000400 500400 4000000",
    "302 500408 4000000 500418 4000000 500418 4000150 500408 4000150 500408 4000000",
    "202 500000 4000416 500400 4000416 500400 4000616 500000 4000616 500000 4000416",
    "203 500000 4000400 500400 4000400 500400 4000406 500000 4000406 500000 4000400",
  ]
  rows = "101,protected,\n201,applicant,East\n202,applicant,North\n203,applicant,Strip\n301,road,\n999,road,\n"
  check_report(parcels, rows, "--units meters --road-width 20", exit_code: 0, report: """
    == Applications ==
    Farm   Score       Area  Frontage      Block  If accepted
    Strip   49.3   0.240 ha  400.00 m  16.240 ha  enlarges B1
    East    17.9  12.000 ha  250.00 m  28.000 ha  enlarges B1
    North    0.0   8.000 ha    0.00 m   8.000 ha  stands alone

    == Sheet: Strip ==
    Parcels             203
    Area                0.240 ha
    Boundary            812.00 m
    Protected frontage  400.00 m
                        400.00 m with 101 in B1
    Block if accepted   16.240 ha, enlarges B1 (now 16.000 ha)
    Score               49.3

    == Sheet: East ==
    Parcels             201
    Area                12.000 ha
    Boundary            1,400.00 m
    Protected frontage  250.00 m
                        250.00 m with 101 in B1, across a road
    Block if accepted   28.000 ha, enlarges B1 (now 16.000 ha)
    Score               17.9

    == Sheet: North ==
    Parcels             202
    Area                8.000 ha
    Boundary            1,200.00 m
    Protected frontage  0.00 m
    Block if accepted   8.000 ha, stands alone
    Score               0.0

    == Protected blocks today ==
    Block       Area  Parcels
    B1     16.000 ha  101
    """)
}

test "without the option, nothing counts across a road" with scenarios {
  parcels = [
    "101 500000 4000000 500400 4000000 500400 4000400 500000 4000400 500000 4000000",
    "201 500418 4000000 500718 4000000 500718 4000400 500418 4000400 500418 4000000",
    "301 500400 4000000 500408 4000000 500408 4000400 500400 4000400 500400 4000000",
    "302 500408 4000000 500418 4000000 500418 4000150 500408 4000150 500408 4000000",
    "202 500000 4000416 500400 4000416 500400 4000616 500000 4000616 500000 4000416",
    "203 500000 4000400 500400 4000400 500400 4000406 500000 4000406 500000 4000400",
  ]
  rows = "101,protected,\n201,applicant,East\n202,applicant,North\n203,applicant,Strip\n301,road,\n999,road,\n"
  check_report(parcels, rows, "--units meters", exit_code: 0, report: """
    == Applications ==
    Farm   Score       Area  Frontage      Block  If accepted
    Strip   49.3   0.240 ha  400.00 m  16.240 ha  enlarges B1
    East     0.0  12.000 ha    0.00 m  12.000 ha  stands alone
    North    0.0   8.000 ha    0.00 m   8.000 ha  stands alone

    == Sheet: Strip ==
    Parcels             203
    Area                0.240 ha
    Boundary            812.00 m
    Protected frontage  400.00 m
                        400.00 m with 101 in B1
    Block if accepted   16.240 ha, enlarges B1 (now 16.000 ha)
    Score               49.3

    == Sheet: East ==
    Parcels             201
    Area                12.000 ha
    Boundary            1,400.00 m
    Protected frontage  0.00 m
    Block if accepted   12.000 ha, stands alone
    Score               0.0

    == Sheet: North ==
    Parcels             202
    Area                8.000 ha
    Boundary            1,200.00 m
    Protected frontage  0.00 m
    Block if accepted   8.000 ha, stands alone
    Score               0.0

    == Protected blocks today ==
    Block       Area  Parcels
    B1     16.000 ha  101
    """)
}

test "roads join blocks and a farm's own parcels, but not through another applicant"
    with scenarios {
  parcels = [
    "101 500000 4000000 500200 4000000 500200 4000400 500000 4000400 500000 4000000",
    "102 500210 4000000 500410 4000000 500410 4000400 500210 4000400 500210 4000000",
    "201 500410 4000000 500510 4000000 500510 4000400 500410 4000400 500410 4000000",
    "202 500520 4000000 500670 4000000 500670 4000400 500520 4000400 500520 4000000",
    "103 500685 4000000 500985 4000000 500985 4000400 500685 4000400 500685 4000000",
    "203 500995 4000000 501095 4000000 501095 4000400 500995 4000400 500995 4000000",
    "204 501105 4000000 501205 4000000 501205 4000400 501105 4000400 501105 4000000",
  ]
  rows = "101,protected,\n102,protected,\n103,protected,\n201,applicant,Lane Farm\n202,applicant,Lane Farm\n203,applicant,Near\n204,applicant,Far\n"
  check_report(parcels, rows, "--units meters --road-width 20", exit_code: 0, report: """
    == Applications ==
    Farm       Score       Area  Frontage      Block  If accepted
    Lane Farm   61.5  10.000 ha  800.00 m  38.000 ha  joins B1 + B2
    Near        40.0   4.000 ha  400.00 m  16.000 ha  enlarges B2
    Far          0.0   4.000 ha    0.00 m   4.000 ha  stands alone

    == Sheet: Lane Farm ==
    Parcels             201, 202
    Area                10.000 ha
    Boundary            1,300.00 m
    Protected frontage  800.00 m
                        400.00 m with 102 in B1
                        400.00 m with 103 in B2, across a road
    Block if accepted   38.000 ha, joins B1 + B2 (now 16.000 ha + 12.000 ha)
    Score               61.5

    == Sheet: Near ==
    Parcels             203
    Area                4.000 ha
    Boundary            1,000.00 m
    Protected frontage  400.00 m
                        400.00 m with 103 in B2, across a road
    Block if accepted   16.000 ha, enlarges B2 (now 12.000 ha)
    Score               40.0

    == Sheet: Far ==
    Parcels             204
    Area                4.000 ha
    Boundary            1,000.00 m
    Protected frontage  0.00 m
    Block if accepted   4.000 ha, stands alone
    Score               0.0

    == Protected blocks today ==
    Block       Area  Parcels
    B1     16.000 ha  101, 102
    B2     12.000 ha  103
    """)
}

test "frontage is on the farm's side of a road, and a row has the shorter side" with scenarios {
  parcels = [
    "101 500000 3999700 500400 3999700 500400 4000000 500000 4000000 500000 3999700",
    "201 500000 4000005 500120 4000055 500120 4000255 500000 4000255 500000 4000005",
  ]
  rows = "101,protected,\n201,applicant,Taper\n"
  check_report(parcels, rows, "--units meters --road-width 60", exit_code: 0, report: """
    == Applications ==
    Farm   Score      Area  Frontage      Block  If accepted
    Taper   18.6  2.700 ha  130.00 m  14.700 ha  enlarges B1

    == Sheet: Taper ==
    Parcels             201
    Area                2.700 ha
    Boundary            700.00 m
    Protected frontage  130.00 m
                        120.00 m with 101 in B1, across a road
    Block if accepted   14.700 ha, enlarges B1 (now 12.000 ha)
    Score               18.6

    == Protected blocks today ==
    Block       Area  Parcels
    B1     12.000 ha  101
    """)
}

test "neither a wedge nor a narrow gap is a road" with scenarios {
  parcels = [
    "101 500000 4000000 500400 4000000 500400 4000400 500000 4000400 500000 4000000",
    "201 500000 4000400 500400 4000415 500400 4000700 500000 4000700 500000 4000400",
    "202 500400.05 4000000 500600.05 4000000 500600.05 4000300 500400.05 4000300 500400.05 4000000",
  ]
  rows = "101,protected,\n201,applicant,Wedge\n202,applicant,Sliver\n"
  check_report(parcels, rows, "--units meters --road-width 20", exit_code: 1, report: """
    == Applications ==
    Farm    Score       Area  Frontage      Block  If accepted
    Wedge     0.0  11.700 ha    0.00 m  11.700 ha  stands alone
    Sliver    0.0   6.000 ha    0.00 m   6.000 ha  stands alone

    == Sheet: Wedge ==
    Parcels             201
    Area                11.700 ha
    Boundary            1,385.28 m
    Protected frontage  0.00 m
    Block if accepted   11.700 ha, stands alone
    Score               0.0
    Warning             Parcels 201 and 101 just miss each other along 2.67 m (see --tolerance). The figures above may be wrong.

    == Sheet: Sliver ==
    Parcels             202
    Area                6.000 ha
    Boundary            1,000.00 m
    Protected frontage  0.00 m
    Block if accepted   6.000 ha, stands alone
    Score               0.0
    Warning             Parcels 202 and 101 just miss each other along 300.00 m (see --tolerance). The figures above may be wrong.

    == Protected blocks today ==
    Block       Area  Parcels
    B1     16.000 ha  101
    """)
}

test "a road's width is a whole number from 1 to 150" with scenarios {
  with_tool(() => {
    for width in ["0", "151", "-5", "20.5", "wide"] {
      run = run_command("{usual} --road-width {width}")
      expect run.exit_code == 2 and run.stdout == "" and run.stderr.contains("--road-width")
    }

    for width in [1, 150] {
      expect run_command("{usual} --road-width {width}").exit_code == 1
    }
  })
}

test "a faulty parcel off the roll is in the way unreported, unless it's a road" with scenarios {
  parcels = [
    "1 0 0 90 0 90 90 0 90 0 0",
    "2 99 0 190 0 190 90 99 90 99 0",
    "3 92 0 95 0 95 x 95 30",
  ]
  map = map_of(parcels).replace("fid='3'", "fid='3' srsName='EPSG:4326'")
  (road, frontage) = each(("", "60.00"), ("3,road\n", "90.00"))
  with_tool(() => {
    write_file("map", map)
    write_file("roll", "parcel,status\n1,protected\n2,applicant\n{road}")
    run = run_command("map roll --units meters --road-width 20")
    expect run.exit_code == 0 and run.stdout.contains("{frontage} m with 1 in B1, across a road")
  })
}

test "a township's outline hides its roads, unless it's listed as a road" with scenarios {
  parcels = [
    "1 0 0 90 0 90 90 0 90 0 0",
    "2 99 0 190 0 190 90 99 90 99 0",
    "township -500 -500 500 -500 500 500 -500 500 -500 -500",
  ]
  (road, effect) = each(("", "stands alone"), ("township,road\n", "enlarges B1"))
  with_tool(() => {
    write_file("map", map_of(parcels))
    write_file("roll", "parcel,status\n1,protected\n2,applicant\n{road}")
    run = run_command("map roll --units meters --road-width 20")
    expect run.exit_code == 0 and run.stdout.contains(effect)
  })
}

// A 40-acre square with protected land all around it, and a 2-acre lot inside.
const miller_farm: List<Str> = [
  "101 500000 4001320 501320 4001320 501320 4000000 501980 4000000 501980 4001980 499340 4001980 499340 4000660 500000 4000660 500000 4001320",
  "102 499340 4000660 499340 3999340 501980 3999340 501980 4000000 500000 4000000 500000 4000660 499340 4000660",
  "201 500000 4000000 501320 4000000 501320 4001320 500000 4001320 500000 4000000 / 500400 4000400 500664 4000400 500664 4000730 500400 4000730 500400 4000400",
  "301 500400 4000400 500664 4000400 500664 4000730 500400 4000730 500400 4000400",
]

test "a house lot doesn't lower a farm's score" with scenarios {
  rows = "101,protected,\n102,protected,\n201,applicant,Miller Farm\n"
  options = "--units survey-feet --house-lot 2"
  check_report(miller_farm, rows, options, exit_code: 0, report: """
    == Applications ==
    Farm         Score          Area     Frontage          Block  If accepted
    Miller Farm  100.0  38.000 acres  5,280.00 ft  158.000 acres  enlarges B1

    == Sheet: Miller Farm ==
    Parcels             201
    Area                38.000 acres
    Boundary            5,280.00 ft
    House lot rims      1,188.00 ft left out
    Protected frontage  5,280.00 ft
                        3,300.00 ft with 101 in B1
                        1,980.00 ft with 102 in B1
    Block if accepted   158.000 acres, enlarges B1 (now 120.000 acres)
    Score               100.0

    == Protected blocks today ==
    Block           Area  Parcels
    B1     120.000 acres  101, 102
    """)
}

test "a hole that's larger than a house lot counts as before" with scenarios {
  rows = "101,protected,\n102,protected,\n201,applicant,Miller Farm\n"
  options = "--units survey-feet --house-lot 1.999"
  check_report(miller_farm, rows, options, exit_code: 0, report: """
    == Applications ==
    Farm         Score          Area     Frontage          Block  If accepted
    Miller Farm   81.6  38.000 acres  5,280.00 ft  158.000 acres  enlarges B1

    == Sheet: Miller Farm ==
    Parcels             201
    Area                38.000 acres
    Boundary            6,468.00 ft
    Protected frontage  5,280.00 ft
                        3,300.00 ft with 101 in B1
                        1,980.00 ft with 102 in B1
    Block if accepted   158.000 acres, enlarges B1 (now 120.000 acres)
    Score               81.6

    == Protected blocks today ==
    Block           Area  Parcels
    B1     120.000 acres  101, 102
    """)
}

test "each hole is judged by itself, and the ranking follows the new scores" with scenarios {
  parcels = [
    "101 500000 4000000 500900 4000000 500900 4000300 500000 4000300 500000 4000000",
    "201 500000 4000300 500500 4000300 500500 4000700 500000 4000700 500000 4000300 / 500050 4000350 500150 4000350 500150 4000400 500050 4000400 500050 4000350 / 500200 4000350 500320 4000350 500200 4000440 500200 4000350 / 500050 4000500 500200 4000500 500200 4000600 500050 4000600 500050 4000500 / 500400 4000600 500410 4000600 500410 4000610 500400 4000610 500400 4000600",
    "202 500500 4000300 500900 4000300 500900 4000900 500500 4000900 500500 4000300",
  ]
  rows = "101,protected,\n201,applicant,Hill Farm\n202,applicant,Brook Farm\n"
  options = "--units meters --house-lot 0.75"
  check_report(parcels, rows, options, exit_code: 0, report: """
    == Applications ==
    Farm        Score       Area  Frontage      Block  If accepted
    Hill Farm    21.7  17.450 ha  500.00 m  44.450 ha  enlarges B1
    Brook Farm   20.0  24.000 ha  400.00 m  51.000 ha  enlarges B1

    == Sheet: Hill Farm ==
    Parcels             201
    Area                17.450 ha
    Boundary            2,300.00 m
    House lot rims      700.00 m left out
    Protected frontage  500.00 m
                        500.00 m with 101 in B1
    Block if accepted   44.450 ha, enlarges B1 (now 27.000 ha)
    Score               21.7

    == Sheet: Brook Farm ==
    Parcels             202
    Area                24.000 ha
    Boundary            2,000.00 m
    Protected frontage  400.00 m
                        400.00 m with 101 in B1
    Block if accepted   51.000 ha, enlarges B1 (now 27.000 ha)
    Score               20.0

    == Protected blocks today ==
    Block       Area  Parcels
    B1     27.000 ha  101
    """)
}

test "a hole is judged by its area as the report rounds it" with scenarios {
  parcels = [
    "101 500000 4000000 500800 4000000 500800 4000200 500000 4000200 500000 4000000",
    "201 500000 4000200 500400 4000200 500400 4000500 500000 4000500 500000 4000200 / 500100 4000300 500239 4000300 500239 4000336 500100 4000336 500100 4000300",
    "202 500400 4000200 500800 4000200 500800 4000500 500400 4000500 500400 4000200 / 500500 4000300 500591 4000300 500591 4000355 500500 4000355 500500 4000300",
  ]
  rows = "101,protected,\n201,applicant,\n202,applicant,\n"
  options = "--units meters --house-lot 0.5"
  check_report(parcels, rows, options, exit_code: 0, report: """
    == Applications ==
    Farm  Score       Area  Frontage      Block  If accepted
    201    28.6  11.500 ha  400.00 m  27.500 ha  enlarges B1
    202    23.6  11.500 ha  400.00 m  27.500 ha  enlarges B1

    == Sheet: 201 ==
    Parcels             201
    Area                11.500 ha
    Boundary            1,400.00 m
    House lot rims      350.00 m left out
    Protected frontage  400.00 m
                        400.00 m with 101 in B1
    Block if accepted   27.500 ha, enlarges B1 (now 16.000 ha)
    Score               28.6

    == Sheet: 202 ==
    Parcels             202
    Area                11.500 ha
    Boundary            1,692.00 m
    Protected frontage  400.00 m
                        400.00 m with 101 in B1
    Block if accepted   27.500 ha, enlarges B1 (now 16.000 ha)
    Score               23.6

    == Protected blocks today ==
    Block       Area  Parcels
    B1     16.000 ha  101
    """)
}

test "a lot that's cut from an edge, or lies between two pieces, isn't a hole" with scenarios {
  parcels = [
    "101 500000 4000000 500600 4000000 500600 4000200 500000 4000200 500000 4000000",
    "201 500000 4000200 500300 4000200 500300 4000300 500270 4000300 500270 4000350 500300 4000350 500300 4000500 500150 4000500 500150 4000460 500100 4000460 500100 4000500 500000 4000500 500000 4000200",
    "202 500300 4000200 500600 4000200 500600 4000500 500300 4000500 500300 4000350 500330 4000350 500330 4000300 500300 4000300 500300 4000200",
  ]
  rows = "101,protected,\n201,applicant,Twin Oaks\n202,applicant,Twin Oaks\n"
  options = "--units meters --house-lot 100"
  check_report(parcels, rows, options, exit_code: 0, report: """
    == Applications ==
    Farm       Score       Area  Frontage      Block  If accepted
    Twin Oaks   28.6  17.500 ha  600.00 m  29.500 ha  enlarges B1

    == Sheet: Twin Oaks ==
    Parcels             201, 202
    Area                17.500 ha
    Boundary            2,100.00 m
    Protected frontage  600.00 m
                        600.00 m with 101 in B1
    Block if accepted   29.500 ha, enlarges B1 (now 12.000 ha)
    Score               28.6

    == Protected blocks today ==
    Block       Area  Parcels
    B1     12.000 ha  101
    """)
}

test "a line between the farm's own parcels isn't among the rims left out" with scenarios {
  parcels = [
    "101 500000 4000000 500900 4000000 500900 4000200 500000 4000200 500000 4000000",
    "201 500000 4000200 500500 4000200 500500 4000500 500000 4000500 500000 4000200 / 500100 4000300 500200 4000300 500200 4000360 500100 4000360 500100 4000300",
    "202 500100 4000300 500140 4000300 500140 4000360 500100 4000360 500100 4000300",
    "203 500500 4000200 500900 4000200 500900 4000500 500500 4000500 500500 4000200 / 500600 4000300 500650 4000300 500650 4000350 500600 4000350 500600 4000300",
    "204 500600 4000300 500650 4000300 500650 4000350 500600 4000350 500600 4000300",
  ]
  rows = "101,protected,\n201,applicant,East View\n202,applicant,East View\n203,applicant,Long Acre\n204,applicant,Long Acre\n"
  options = "--units meters --house-lot 1"
  check_report(parcels, rows, options, exit_code: 0, report: """
    == Applications ==
    Farm       Score       Area  Frontage      Block  If accepted
    East View   30.1  14.640 ha  500.00 m  32.640 ha  enlarges B1
    Long Acre   28.6  12.000 ha  400.00 m  30.000 ha  enlarges B1

    == Sheet: East View ==
    Parcels             201, 202
    Area                14.640 ha
    Boundary            1,660.00 m
    House lot rims      180.00 m left out
    Protected frontage  500.00 m
                        500.00 m with 101 in B1
    Block if accepted   32.640 ha, enlarges B1 (now 18.000 ha)
    Score               30.1

    == Sheet: Long Acre ==
    Parcels             203, 204
    Area                12.000 ha
    Boundary            1,400.00 m
    Protected frontage  400.00 m
                        400.00 m with 101 in B1
    Block if accepted   30.000 ha, enlarges B1 (now 18.000 ha)
    Score               28.6

    == Protected blocks today ==
    Block       Area  Parcels
    B1     18.000 ha  101
    """)
}

test "house lots work with roads, and leave other parcels' figures alone" with scenarios {
  parcels = [
    "101 500000 4000000 501320 4000000 501320 4000660 500000 4000660 500000 4000000 / 500200 4000200 500300 4000200 500300 4000300 500200 4000300 500200 4000200",
    "201 500000 4000726 501320 4000726 501320 4001716 500000 4001716 500000 4000726 / 500500 4001000 500698 4001000 500698 4001220 500500 4001220 500500 4001000",
    "202 500500 4001000 500698 4001000 500698 4001220 500500 4001220 500500 4001000",
  ]
  rows = "101,protected,\n201,applicant,Stoltz Dairy\n202,applicant,Garden Lot\n"
  options = "--units feet --road-width 66 --house-lot 1.5"
  check_report(parcels, rows, options, exit_code: 0, report: """
    == Applications ==
    Farm          Score          Area     Frontage         Block  If accepted
    Stoltz Dairy   28.6  29.000 acres  1,320.00 ft  48.770 acres  enlarges B1
    Garden Lot      0.0   1.000 acres      0.00 ft   1.000 acres  stands alone

    == Sheet: Stoltz Dairy ==
    Parcels             201
    Area                29.000 acres
    Boundary            4,620.00 ft
    House lot rims      836.00 ft left out
    Protected frontage  1,320.00 ft
                        1,320.00 ft with 101 in B1, across a road
    Block if accepted   48.770 acres, enlarges B1 (now 19.770 acres)
    Score               28.6

    == Sheet: Garden Lot ==
    Parcels             202
    Area                1.000 acres
    Boundary            836.00 ft
    Protected frontage  0.00 ft
    Block if accepted   1.000 acres, stands alone
    Score               0.0

    == Protected blocks today ==
    Block          Area  Parcels
    B1     19.770 acres  101
    """)
}

test "a house lot's area is from 0.001 to 100, with at most three decimal places" with scenarios {
  with_tool(() => {
    for area in ["0", "100.001", "-1", "0.0005", "1.2345", "2.0000", "1e1", "small"] {
      run = run_command("{usual} --house-lot {area}")
      expect run.exit_code == 2 and run.stdout == "" and run.stderr.contains("--house-lot")
    }

    for area in ["0.001", "100"] {
      expect run_command("{usual} --house-lot {area}").exit_code == 1
    }
  })
}

test "an easement isn't hidden by the tax parcel that it's drawn on" with scenarios {
  parcels = [
    "F 0 -420 300 -420 300 80 0 -20 0 -420",
    "P 50 16.67 200 66.67 160 186.67 10 136.67 50 16.67",
    "T 0 0 300 100 300 400 0 400 0 0",
  ]
  rows = "F,applicant,\nP,protected,\n"
  options = "--units meters --road-width 30 --tolerance 20"
  check_report(parcels, rows, options, exit_code: 0, report: """
    == Applications ==
    Farm  Score       Area  Frontage      Block  If accepted
    F      10.4  13.500 ha  158.11 m  15.500 ha  enlarges B1

    == Sheet: F ==
    Parcels             F
    Area                13.500 ha
    Boundary            1,516.23 m
    Protected frontage  158.11 m
                        158.11 m with P in B1, across a road
    Block if accepted   15.500 ha, enlarges B1 (now 2.000 ha)
    Score               10.4

    == Protected blocks today ==
    Block      Area  Parcels
    B1     2.000 ha  P
    """)
}

test "an easement that's more than the tolerance behind the roadside is hidden" with scenarios {
  parcels = [
    "F 0 -420 300 -420 300 80 0 -20 0 -420",
    "P 50 16.72 200 66.72 160 186.72 10 136.72 50 16.72",
    "T 0 0 300 100 300 400 0 400 0 0",
  ]
  rows = "F,applicant,\nP,protected,\n"
  options = "--units meters --road-width 30 --tolerance 20"
  check_report(parcels, rows, options, exit_code: 0, report: """
    == Applications ==
    Farm  Score       Area  Frontage      Block  If accepted
    F       0.0  13.500 ha    0.00 m  13.500 ha  stands alone

    == Sheet: F ==
    Parcels             F
    Area                13.500 ha
    Boundary            1,516.23 m
    Protected frontage  0.00 m
    Block if accepted   13.500 ha, stands alone
    Score               0.0

    == Protected blocks today ==
    Block      Area  Parcels
    B1     2.000 ha  P
    """)
}

test "a tapering overlap gets a warning at a wide tolerance" with scenarios {
  parcels = ["F 0 0 400 0 400 400 0 400 0 0", "P 400 0 800 0 800 400 399.81 400 400 0"]
  rows = "F,applicant,\nP,protected,\n"
  options = "--units meters --tolerance 100"
  check_report(parcels, rows, options, exit_code: 1, report: """
    == Applications ==
    Farm  Score       Area  Frontage      Block  If accepted
    F       0.0  16.000 ha    0.00 m  16.000 ha  stands alone

    == Sheet: F ==
    Parcels             F
    Area                16.000 ha
    Boundary            1,600.00 m
    Protected frontage  0.00 m
    Block if accepted   16.000 ha, stands alone
    Score               0.0
    Warning             Parcels F and P overlap near (400.00, 200.00). The figures above may be wrong.

    == Protected blocks today ==
    Block       Area  Parcels
    B1     16.004 ha  P
    """)
}

test "a farm whose parcels overlap in a taper is sent back" with scenarios {
  parcels = [
    "F 0 0 400 0 400 400 0 400 0 0",
    "G 400 0 800 0 800 400 399.96 400 400 0",
    "P -400 0 0 0 0 400 -400 400 -400 0",
  ]
  rows = "F,applicant,Miller\nG,applicant,Miller\nP,protected,\n"
  options = "--units meters --tolerance 20"
  check_report(parcels, rows, options, exit_code: 1, report: """
    == Applications ==
    Farm    Score  Area  Frontage  Block  If accepted
    Miller      -     -         -      -  sent back

    == Sheet: Miller ==
    Parcels                   F, G
    Sent back for correction  Parcels F and G overlap near (400.00, 200.00).

    == Protected blocks today ==
    Block       Area  Parcels
    B1     16.000 ha  P
    """)
}

test "a tapering gap gets a warning" with scenarios {
  parcels = ["F 0 0 400 0 400 400 0 400 0 0", "P 400 0 800 0 800 400 400.12 400 400 0"]
  rows = "F,applicant,\nP,protected,\n"
  options = "--units meters"
  check_report(parcels, rows, options, exit_code: 1, report: """
    == Applications ==
    Farm  Score       Area  Frontage      Block  If accepted
    F       0.0  16.000 ha    0.00 m  16.000 ha  stands alone

    == Sheet: F ==
    Parcels             F
    Area                16.000 ha
    Boundary            1,600.00 m
    Protected frontage  0.00 m
    Block if accepted   16.000 ha, stands alone
    Score               0.0
    Warning             Parcels F and P just miss each other along 333.33 m (see --tolerance). The figures above may be wrong.

    == Protected blocks today ==
    Block       Area  Parcels
    B1     15.998 ha  P
    """)
}

test "a parcel that lacks its last number is in the way" with scenarios {
  parcels = [
    "F 0 0 400 0 400 400 0 400 0 0",
    "X 400 0 420 0 420 400 400 400 400",
    "P 420 0 820 0 820 400 420 400 420 0",
  ]
  rows = "F,applicant,\nP,protected,\n"
  options = "--units meters --road-width 30"
  check_report(parcels, rows, options, exit_code: 0, report: """
    == Applications ==
    Farm  Score       Area  Frontage      Block  If accepted
    F       0.0  16.000 ha    0.00 m  16.000 ha  stands alone

    == Sheet: F ==
    Parcels             F
    Area                16.000 ha
    Boundary            1,600.00 m
    Protected frontage  0.00 m
    Block if accepted   16.000 ha, stands alone
    Score               0.0

    == Protected blocks today ==
    Block       Area  Parcels
    B1     16.000 ha  P
    """)
}

test "an applicant that lacks its last number is in the way, and is sent back" with scenarios {
  parcels = [
    "F 0 0 400 0 400 400 0 400 0 0",
    "X 400 0 420 0 420 400 400 400 400",
    "P 420 0 820 0 820 400 420 400 420 0",
  ]
  with_tool(() => {
    write_file("map", map_of(parcels))
    write_file("roll", "parcel,status\nF,applicant\nX,applicant\nP,protected\n")
    run = run_command("map roll --units meters --road-width 30")
    expect run.exit_code == 1 and not run.stdout.contains("across a road")
    expect run.stdout.contains("The outline of parcel X has a position with a coordinate missing.")
  })
}

test "farms that are printed alike are in order of name" with scenarios {
  parcels = [
    "A 2350000 260000 2351320 260000 2351320 261320 2350000 261320 2350000 260000",
    "P 2351320 260000 2352000 260000 2352000 261320 2351320 261320 2351320 260000",
    "B 2352000 260000 2353320 260000 2353320 261320 2352000 261320 2352000 260000",
  ]
  rows = "A,applicant,\nP,protected,\nB,applicant,\n"
  options = "--units survey-feet"
  check_report(parcels, rows, options, exit_code: 0, report: """
    == Applications ==
    Farm  Score          Area     Frontage         Block  If accepted
    A      25.0  40.000 acres  1,320.00 ft  60.606 acres  enlarges B1
    B      25.0  40.000 acres  1,320.00 ft  60.606 acres  enlarges B1

    == Sheet: A ==
    Parcels             A
    Area                40.000 acres
    Boundary            5,280.00 ft
    Protected frontage  1,320.00 ft
                        1,320.00 ft with P in B1
    Block if accepted   60.606 acres, enlarges B1 (now 20.606 acres)
    Score               25.0

    == Sheet: B ==
    Parcels             B
    Area                40.000 acres
    Boundary            5,280.00 ft
    Protected frontage  1,320.00 ft
                        1,320.00 ft with P in B1
    Block if accepted   60.606 acres, enlarges B1 (now 20.606 acres)
    Score               25.0

    == Protected blocks today ==
    Block          Area  Parcels
    B1     20.606 acres  P
    """)
}

test "a hole may touch a slanted boundary on a map in feet" with scenarios {
  parcels = [
    "F 0 0 1320 0 1320 1320 0 990 0 0 / 440 1100 340 800 540 800 440 1100",
    "P 1320 0 1980 0 1980 1320 1320 1320 1320 0",
  ]
  rows = "F,applicant,\nP,protected,\n"
  options = "--units survey-feet"
  check_report(parcels, rows, options, exit_code: 0, report: """
    == Applications ==
    Farm  Score          Area     Frontage         Block  If accepted
    F      22.7  34.311 acres  1,320.00 ft  54.311 acres  enlarges B1

    == Sheet: F ==
    Parcels             F
    Area                34.311 acres
    Boundary            5,823.08 ft
    Protected frontage  1,320.00 ft
                        1,320.00 ft with P in B1
    Block if accepted   54.311 acres, enlarges B1 (now 20.000 acres)
    Score               22.7

    == Protected blocks today ==
    Block          Area  Parcels
    B1     20.000 acres  P
    """)
}
