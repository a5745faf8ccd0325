// What the whole command reports with --road-width.
import server/scenarios { run_command }
import /src/main { check_report, usual, with_tool }

test "a road's width is a whole number from 1 to 150" with scenarios {
  with_tool(() => {
    for width in ["0", "151", "-5", "20.5", "wide"] {
      run = run_command("{usual} --road-width {width}")
      expect run.exit_code == 2 and run.stdout == "" and run.stderr.contains("--road-width")
    }

    for width in [1, 150] {
      expect run_command("{usual} --road-width {width}").exit_code == 1
    }
  })
}

test "without the option, nothing counts across a road" with scenarios {
  parcels = [
    "101 500000 4000000 500400 4000000 500400 4000400 500000 4000400 500000 4000000",
    "201 500418 4000000 500718 4000000 500718 4000400 500418 4000400 500418 4000000",
    "301 500400 4000000 500408 4000000 500408 4000400 500400 4000400 500400 4000000",
    "302 500408 4000000 500418 4000000 500418 4000150 500408 4000150 500408 4000000",
    "202 500000 4000416 500400 4000416 500400 4000616 500000 4000616 500000 4000416",
    "203 500000 4000400 500400 4000400 500400 4000406 500000 4000406 500000 4000400",
  ]
  rows = "101,protected,\n201,applicant,East\n202,applicant,North\n203,applicant,Strip\n301,road,\n999,road,\n"
  check_report(parcels, rows, "--units meters", exit_code: 0, report: """
    == Applications ==
    Farm   Score       Area  Frontage      Block  If accepted
    Strip   49.3   0.240 ha  400.00 m  16.240 ha  enlarges B1
    East     0.0  12.000 ha    0.00 m  12.000 ha  stands alone
    North    0.0   8.000 ha    0.00 m   8.000 ha  stands alone

    == Sheet: Strip ==
    Parcels             203
    Area                0.240 ha
    Boundary            812.00 m
    Protected frontage  400.00 m
                        400.00 m with 101 in B1
    Block if accepted   16.240 ha, enlarges B1 (now 16.000 ha)
    Score               49.3

    == Sheet: East ==
    Parcels             201
    Area                12.000 ha
    Boundary            1,400.00 m
    Protected frontage  0.00 m
    Block if accepted   12.000 ha, stands alone
    Score               0.0

    == Sheet: North ==
    Parcels             202
    Area                8.000 ha
    Boundary            1,200.00 m
    Protected frontage  0.00 m
    Block if accepted   8.000 ha, stands alone
    Score               0.0

    == Protected blocks today ==
    Block       Area  Parcels
    B1     16.000 ha  101
    """)
}

test "a road may be as wide as the option says, and no wider" with scenarios {
  parcels = [
    "101 500000 4000000 501320 4000000 501320 4001320 500000 4001320 500000 4000000",
    "102 500000 4001320 501320 4001320 501320 4002640 500000 4002640 500000 4001320",
    "201 501386 4000330 502706 4000330 502706 4001980 501386 4001980 501386 4000330",
    "202 498613 4000000 499933 4000000 499933 4001320 498613 4001320 498613 4000000",
    "203 500000 4002640 500700 4002640 500700 4002673 501320 4002673 501320 4003300 500000 4003300 500000 4002640",
  ]
  rows = "101,protected,\n102,protected,\n201,applicant,Miller\n202,applicant,Stoltz\n203,applicant,Yoder\n"
  check_report(parcels, rows, "--units survey-feet --road-width 66", exit_code: 0, report: """
    == Applications ==
    Farm    Score          Area     Frontage          Block  If accepted
    Yoder    33.3  19.530 acres  1,320.00 ft   99.530 acres  enlarges B1
    Miller   27.8  50.000 acres  1,650.00 ft  130.000 acres  enlarges B1
    Stoltz    0.0  40.000 acres      0.00 ft   40.000 acres  stands alone

    == Sheet: Yoder ==
    Parcels             203
    Area                19.530 acres
    Boundary            3,960.00 ft
    Protected frontage  1,320.00 ft
                        700.00 ft with 102 in B1
                        620.00 ft with 102 in B1, across a road
    Block if accepted   99.530 acres, enlarges B1 (now 80.000 acres)
    Score               33.3

    == Sheet: Miller ==
    Parcels             201
    Area                50.000 acres
    Boundary            5,940.00 ft
    Protected frontage  1,650.00 ft
                        990.00 ft with 101 in B1, across a road
                        660.00 ft with 102 in B1, across a road
    Block if accepted   130.000 acres, enlarges B1 (now 80.000 acres)
    Score               27.8

    == Sheet: Stoltz ==
    Parcels             202
    Area                40.000 acres
    Boundary            5,280.00 ft
    Protected frontage  0.00 ft
    Block if accepted   40.000 acres, stands alone
    Score               0.0

    == Protected blocks today ==
    Block          Area  Parcels
    B1     80.000 acres  101, 102
    """)
}

test "parcels at a crossroads are neighbors only if they face along the width" with scenarios {
  parcels = [
    "101 499600 3999600 500000 3999600 500000 3999996 499996 4000000 499600 4000000 499600 3999600",
    "201 500010 4000014 500014 4000010 500410 4000010 500410 4000410 500010 4000410 500010 4000014",
    "202 499390 3999420 499590 3999420 499590 3999620 499390 3999620 499390 3999420",
    "203 499981 3999390 500181 3999390 500181 3999590 499981 3999590 499981 3999390",
  ]
  rows = "101,protected,\n201,applicant,Diagonal\n202,applicant,Twenty\n203,applicant,Nineteen\n"
  check_report(parcels, rows, "--units meters --road-width 20", exit_code: 0, report: """
    == Applications ==
    Farm      Score       Area  Frontage      Block  If accepted
    Twenty      2.5   4.000 ha   20.00 m  19.999 ha  enlarges B1
    Diagonal    0.0  15.999 ha    0.00 m  15.999 ha  stands alone
    Nineteen    0.0   4.000 ha    0.00 m   4.000 ha  stands alone

    == Sheet: Twenty ==
    Parcels             202
    Area                4.000 ha
    Boundary            800.00 m
    Protected frontage  20.00 m
                        20.00 m with 101 in B1, across a road
    Block if accepted   19.999 ha, enlarges B1 (now 15.999 ha)
    Score               2.5

    == Sheet: Diagonal ==
    Parcels             201
    Area                15.999 ha
    Boundary            1,597.66 m
    Protected frontage  0.00 m
    Block if accepted   15.999 ha, stands alone
    Score               0.0

    == Sheet: Nineteen ==
    Parcels             203
    Area                4.000 ha
    Boundary            800.00 m
    Protected frontage  0.00 m
    Block if accepted   4.000 ha, stands alone
    Score               0.0

    == Protected blocks today ==
    Block       Area  Parcels
    B1     15.999 ha  101
    """)
}

test "neither a wedge nor a narrow gap is a road" with scenarios {
  parcels = [
    "101 500000 4000000 500400 4000000 500400 4000400 500000 4000400 500000 4000000",
    "201 500000 4000400 500400 4000415 500400 4000700 500000 4000700 500000 4000400",
    "202 500400.05 4000000 500600.05 4000000 500600.05 4000300 500400.05 4000300 500400.05 4000000",
  ]
  rows = "101,protected,\n201,applicant,Wedge\n202,applicant,Sliver\n"
  check_report(parcels, rows, "--units meters --road-width 20", exit_code: 1, report: """
    == Applications ==
    Farm    Score       Area  Frontage      Block  If accepted
    Wedge     0.0  11.700 ha    0.00 m  11.700 ha  stands alone
    Sliver    0.0   6.000 ha    0.00 m   6.000 ha  stands alone

    == Sheet: Wedge ==
    Parcels             201
    Area                11.700 ha
    Boundary            1,385.28 m
    Protected frontage  0.00 m
    Block if accepted   11.700 ha, stands alone
    Score               0.0
    Warning             Parcels 201 and 101 just miss each other along 2.67 m (see --tolerance). The figures above may be wrong.

    == Sheet: Sliver ==
    Parcels             202
    Area                6.000 ha
    Boundary            1,000.00 m
    Protected frontage  0.00 m
    Block if accepted   6.000 ha, stands alone
    Score               0.0
    Warning             Parcels 202 and 101 just miss each other along 300.00 m (see --tolerance). The figures above may be wrong.

    == Protected blocks today ==
    Block       Area  Parcels
    B1     16.000 ha  101
    """)
}

test "roads join blocks and a farm's own parcels, but not through another applicant"
    with scenarios {
  parcels = [
    "101 500000 4000000 500200 4000000 500200 4000400 500000 4000400 500000 4000000",
    "102 500210 4000000 500410 4000000 500410 4000400 500210 4000400 500210 4000000",
    "201 500410 4000000 500510 4000000 500510 4000400 500410 4000400 500410 4000000",
    "202 500520 4000000 500670 4000000 500670 4000400 500520 4000400 500520 4000000",
    "103 500685 4000000 500985 4000000 500985 4000400 500685 4000400 500685 4000000",
    "203 500995 4000000 501095 4000000 501095 4000400 500995 4000400 500995 4000000",
    "204 501105 4000000 501205 4000000 501205 4000400 501105 4000400 501105 4000000",
  ]
  rows = "101,protected,\n102,protected,\n103,protected,\n201,applicant,Lane Farm\n202,applicant,Lane Farm\n203,applicant,Near\n204,applicant,Far\n"
  check_report(parcels, rows, "--units meters --road-width 20", exit_code: 0, report: """
    == Applications ==
    Farm       Score       Area  Frontage      Block  If accepted
    Lane Farm   61.5  10.000 ha  800.00 m  38.000 ha  joins B1 + B2
    Near        40.0   4.000 ha  400.00 m  16.000 ha  enlarges B2
    Far          0.0   4.000 ha    0.00 m   4.000 ha  stands alone

    == Sheet: Lane Farm ==
    Parcels             201, 202
    Area                10.000 ha
    Boundary            1,300.00 m
    Protected frontage  800.00 m
                        400.00 m with 102 in B1
                        400.00 m with 103 in B2, across a road
    Block if accepted   38.000 ha, joins B1 + B2 (now 16.000 ha + 12.000 ha)
    Score               61.5

    == Sheet: Near ==
    Parcels             203
    Area                4.000 ha
    Boundary            1,000.00 m
    Protected frontage  400.00 m
                        400.00 m with 103 in B2, across a road
    Block if accepted   16.000 ha, enlarges B2 (now 12.000 ha)
    Score               40.0

    == Sheet: Far ==
    Parcels             204
    Area                4.000 ha
    Boundary            1,000.00 m
    Protected frontage  0.00 m
    Block if accepted   4.000 ha, stands alone
    Score               0.0

    == Protected blocks today ==
    Block       Area  Parcels
    B1     16.000 ha  101, 102
    B2     12.000 ha  103
    """)
}

test "frontage is on the farm's side of a road, and a row has the shorter side" with scenarios {
  parcels = [
    "101 500000 3999700 500400 3999700 500400 4000000 500000 4000000 500000 3999700",
    "201 500000 4000005 500120 4000055 500120 4000255 500000 4000255 500000 4000005",
  ]
  rows = "101,protected,\n201,applicant,Taper\n"
  check_report(parcels, rows, "--units meters --road-width 60", exit_code: 0, report: """
    == Applications ==
    Farm   Score      Area  Frontage      Block  If accepted
    Taper   18.6  2.700 ha  130.00 m  14.700 ha  enlarges B1

    == Sheet: Taper ==
    Parcels             201
    Area                2.700 ha
    Boundary            700.00 m
    Protected frontage  130.00 m
                        120.00 m with 101 in B1, across a road
    Block if accepted   14.700 ha, enlarges B1 (now 12.000 ha)
    Score               18.6

    == Protected blocks today ==
    Block       Area  Parcels
    B1     12.000 ha  101
    """)
}

// The road between West and P is R1 on the map, and R7 on the roll.
test "the width is the least length that counts, and a mistyped road stays in the way"
    with scenarios {
  parcels = [
    "P 0 0 400 0 400 400 0 400 0 0",
    "Long 420 0 620 0 620 101 420 101 420 0",
    "Short 420 200 620 200 620 300 420 300 420 200",
    "R1 -20 0 0 0 0 400 -20 400 -20 0",
    "West -220 0 -20 0 -20 400 -220 400 -220 0",
  ]
  rows = "P,protected,\nLong,applicant,\nShort,applicant,\nWest,applicant,\nR7,road,\n"
  options = "--units meters --road-width 101"
  check_report(parcels, rows, options, exit_code: 0, report: """
    == Applications ==
    Farm   Score      Area  Frontage      Block  If accepted
    Long    16.8  2.020 ha  101.00 m  18.020 ha  enlarges B1
    West     0.0  8.000 ha    0.00 m   8.000 ha  stands alone
    Short    0.0  2.000 ha    0.00 m   2.000 ha  stands alone

    == Sheet: Long ==
    Parcels             Long
    Area                2.020 ha
    Boundary            602.00 m
    Protected frontage  101.00 m
                        101.00 m with P in B1, across a road
    Block if accepted   18.020 ha, enlarges B1 (now 16.000 ha)
    Score               16.8

    == Sheet: West ==
    Parcels             West
    Area                8.000 ha
    Boundary            1,200.00 m
    Protected frontage  0.00 m
    Block if accepted   8.000 ha, stands alone
    Score               0.0

    == Sheet: Short ==
    Parcels             Short
    Area                2.000 ha
    Boundary            600.00 m
    Protected frontage  0.00 m
    Block if accepted   2.000 ha, stands alone
    Score               0.0

    == Protected blocks today ==
    Block       Area  Parcels
    B1     16.000 ha  P
    """)
}
