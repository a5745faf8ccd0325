// What the whole command reports with --house-lot.
import server/scenarios { run_command }
import /src/main { check_report, usual, with_tool }

test "a house lot's area is from 0.001 to 100, with at most three decimal places" with scenarios {
  with_tool(() => {
    for area in ["0", "100.001", "-1", "0.0005", "1.2345", "2.0000", "1e1", "small"] {
      run = run_command("{usual} --house-lot {area}")
      expect run.exit_code == 2 and run.stdout == "" and run.stderr.contains("--house-lot")
    }

    for area in ["0.001", "100"] {
      expect run_command("{usual} --house-lot {area}").exit_code == 1
    }
  })
}

// A 40-acre square with protected land all around it, and a 2-acre lot inside.
const miller_farm: List<Str> = [
  "101 500000 4001320 501320 4001320 501320 4000000 501980 4000000 501980 4001980 499340 4001980 499340 4000660 500000 4000660 500000 4001320",
  "102 499340 4000660 499340 3999340 501980 3999340 501980 4000000 500000 4000000 500000 4000660 499340 4000660",
  "201 500000 4000000 501320 4000000 501320 4001320 500000 4001320 500000 4000000 / 500400 4000400 500664 4000400 500664 4000730 500400 4000730 500400 4000400",
  "301 500400 4000400 500664 4000400 500664 4000730 500400 4000730 500400 4000400",
]

test "a house lot doesn't lower a farm's score" with scenarios {
  rows = "101,protected,\n102,protected,\n201,applicant,Miller Farm\n"
  options = "--units survey-feet --house-lot 2"
  check_report(miller_farm, rows, options, exit_code: 0, report: """
    == Applications ==
    Farm         Score          Area     Frontage          Block  If accepted
    Miller Farm  100.0  38.000 acres  5,280.00 ft  158.000 acres  enlarges B1

    == Sheet: Miller Farm ==
    Parcels             201
    Area                38.000 acres
    Boundary            5,280.00 ft
    House lot rims      1,188.00 ft left out
    Protected frontage  5,280.00 ft
                        3,300.00 ft with 101 in B1
                        1,980.00 ft with 102 in B1
    Block if accepted   158.000 acres, enlarges B1 (now 120.000 acres)
    Score               100.0

    == Protected blocks today ==
    Block           Area  Parcels
    B1     120.000 acres  101, 102
    """)
}

test "a hole that's larger than a house lot counts as before" with scenarios {
  rows = "101,protected,\n102,protected,\n201,applicant,Miller Farm\n"
  options = "--units survey-feet --house-lot 1.999"
  check_report(miller_farm, rows, options, exit_code: 0, report: """
    == Applications ==
    Farm         Score          Area     Frontage          Block  If accepted
    Miller Farm   81.6  38.000 acres  5,280.00 ft  158.000 acres  enlarges B1

    == Sheet: Miller Farm ==
    Parcels             201
    Area                38.000 acres
    Boundary            6,468.00 ft
    Protected frontage  5,280.00 ft
                        3,300.00 ft with 101 in B1
                        1,980.00 ft with 102 in B1
    Block if accepted   158.000 acres, enlarges B1 (now 120.000 acres)
    Score               81.6

    == Protected blocks today ==
    Block           Area  Parcels
    B1     120.000 acres  101, 102
    """)
}

test "each hole is judged by itself, and the ranking follows the new scores" with scenarios {
  parcels = [
    "101 500000 4000000 500900 4000000 500900 4000300 500000 4000300 500000 4000000",
    "201 500000 4000300 500500 4000300 500500 4000700 500000 4000700 500000 4000300 / 500050 4000350 500150 4000350 500150 4000400 500050 4000400 500050 4000350 / 500200 4000350 500320 4000350 500200 4000440 500200 4000350 / 500050 4000500 500200 4000500 500200 4000600 500050 4000600 500050 4000500 / 500400 4000600 500410 4000600 500410 4000610 500400 4000610 500400 4000600",
    "202 500500 4000300 500900 4000300 500900 4000900 500500 4000900 500500 4000300",
  ]
  rows = "101,protected,\n201,applicant,Hill Farm\n202,applicant,Brook Farm\n"
  options = "--units meters --house-lot 0.75"
  check_report(parcels, rows, options, exit_code: 0, report: """
    == Applications ==
    Farm        Score       Area  Frontage      Block  If accepted
    Hill Farm    21.7  17.450 ha  500.00 m  44.450 ha  enlarges B1
    Brook Farm   20.0  24.000 ha  400.00 m  51.000 ha  enlarges B1

    == Sheet: Hill Farm ==
    Parcels             201
    Area                17.450 ha
    Boundary            2,300.00 m
    House lot rims      700.00 m left out
    Protected frontage  500.00 m
                        500.00 m with 101 in B1
    Block if accepted   44.450 ha, enlarges B1 (now 27.000 ha)
    Score               21.7

    == Sheet: Brook Farm ==
    Parcels             202
    Area                24.000 ha
    Boundary            2,000.00 m
    Protected frontage  400.00 m
                        400.00 m with 101 in B1
    Block if accepted   51.000 ha, enlarges B1 (now 27.000 ha)
    Score               20.0

    == Protected blocks today ==
    Block       Area  Parcels
    B1     27.000 ha  101
    """)
}

test "a hole is judged by its area as the report rounds it" with scenarios {
  parcels = [
    "101 500000 4000000 500800 4000000 500800 4000200 500000 4000200 500000 4000000",
    "201 500000 4000200 500400 4000200 500400 4000500 500000 4000500 500000 4000200 / 500100 4000300 500239 4000300 500239 4000336 500100 4000336 500100 4000300",
    "202 500400 4000200 500800 4000200 500800 4000500 500400 4000500 500400 4000200 / 500500 4000300 500591 4000300 500591 4000355 500500 4000355 500500 4000300",
  ]
  rows = "101,protected,\n201,applicant,\n202,applicant,\n"
  options = "--units meters --house-lot 0.5"
  check_report(parcels, rows, options, exit_code: 0, report: """
    == Applications ==
    Farm  Score       Area  Frontage      Block  If accepted
    201    28.6  11.500 ha  400.00 m  27.500 ha  enlarges B1
    202    23.6  11.500 ha  400.00 m  27.500 ha  enlarges B1

    == Sheet: 201 ==
    Parcels             201
    Area                11.500 ha
    Boundary            1,400.00 m
    House lot rims      350.00 m left out
    Protected frontage  400.00 m
                        400.00 m with 101 in B1
    Block if accepted   27.500 ha, enlarges B1 (now 16.000 ha)
    Score               28.6

    == Sheet: 202 ==
    Parcels             202
    Area                11.500 ha
    Boundary            1,692.00 m
    Protected frontage  400.00 m
                        400.00 m with 101 in B1
    Block if accepted   27.500 ha, enlarges B1 (now 16.000 ha)
    Score               23.6

    == Protected blocks today ==
    Block       Area  Parcels
    B1     16.000 ha  101
    """)
}

test "a lot that's cut from an edge, or lies between two pieces, isn't a hole" with scenarios {
  parcels = [
    "101 500000 4000000 500600 4000000 500600 4000200 500000 4000200 500000 4000000",
    "201 500000 4000200 500300 4000200 500300 4000300 500270 4000300 500270 4000350 500300 4000350 500300 4000500 500150 4000500 500150 4000460 500100 4000460 500100 4000500 500000 4000500 500000 4000200",
    "202 500300 4000200 500600 4000200 500600 4000500 500300 4000500 500300 4000350 500330 4000350 500330 4000300 500300 4000300 500300 4000200",
  ]
  rows = "101,protected,\n201,applicant,Twin Oaks\n202,applicant,Twin Oaks\n"
  options = "--units meters --house-lot 100"
  check_report(parcels, rows, options, exit_code: 0, report: """
    == Applications ==
    Farm       Score       Area  Frontage      Block  If accepted
    Twin Oaks   28.6  17.500 ha  600.00 m  29.500 ha  enlarges B1

    == Sheet: Twin Oaks ==
    Parcels             201, 202
    Area                17.500 ha
    Boundary            2,100.00 m
    Protected frontage  600.00 m
                        600.00 m with 101 in B1
    Block if accepted   29.500 ha, enlarges B1 (now 12.000 ha)
    Score               28.6

    == Protected blocks today ==
    Block       Area  Parcels
    B1     12.000 ha  101
    """)
}

test "a line between the farm's own parcels isn't among the rims left out" with scenarios {
  parcels = [
    "101 500000 4000000 500900 4000000 500900 4000200 500000 4000200 500000 4000000",
    "201 500000 4000200 500500 4000200 500500 4000500 500000 4000500 500000 4000200 / 500100 4000300 500200 4000300 500200 4000360 500100 4000360 500100 4000300",
    "202 500100 4000300 500140 4000300 500140 4000360 500100 4000360 500100 4000300",
    "203 500500 4000200 500900 4000200 500900 4000500 500500 4000500 500500 4000200 / 500600 4000300 500650 4000300 500650 4000350 500600 4000350 500600 4000300",
    "204 500600 4000300 500650 4000300 500650 4000350 500600 4000350 500600 4000300",
  ]
  rows = "101,protected,\n201,applicant,East View\n202,applicant,East View\n203,applicant,Long Acre\n204,applicant,Long Acre\n"
  options = "--units meters --house-lot 1"
  check_report(parcels, rows, options, exit_code: 0, report: """
    == Applications ==
    Farm       Score       Area  Frontage      Block  If accepted
    East View   30.1  14.640 ha  500.00 m  32.640 ha  enlarges B1
    Long Acre   28.6  12.000 ha  400.00 m  30.000 ha  enlarges B1

    == Sheet: East View ==
    Parcels             201, 202
    Area                14.640 ha
    Boundary            1,660.00 m
    House lot rims      180.00 m left out
    Protected frontage  500.00 m
                        500.00 m with 101 in B1
    Block if accepted   32.640 ha, enlarges B1 (now 18.000 ha)
    Score               30.1

    == Sheet: Long Acre ==
    Parcels             203, 204
    Area                12.000 ha
    Boundary            1,400.00 m
    Protected frontage  400.00 m
                        400.00 m with 101 in B1
    Block if accepted   30.000 ha, enlarges B1 (now 18.000 ha)
    Score               28.6

    == Protected blocks today ==
    Block       Area  Parcels
    B1     18.000 ha  101
    """)
}

test "house lots work with roads, and leave other parcels' figures alone" with scenarios {
  parcels = [
    "101 500000 4000000 501320 4000000 501320 4000660 500000 4000660 500000 4000000 / 500200 4000200 500300 4000200 500300 4000300 500200 4000300 500200 4000200",
    "201 500000 4000726 501320 4000726 501320 4001716 500000 4001716 500000 4000726 / 500500 4001000 500698 4001000 500698 4001220 500500 4001220 500500 4001000",
    "202 500500 4001000 500698 4001000 500698 4001220 500500 4001220 500500 4001000",
  ]
  rows = "101,protected,\n201,applicant,Stoltz Dairy\n202,applicant,Garden Lot\n"
  options = "--units feet --road-width 66 --house-lot 1.5"
  check_report(parcels, rows, options, exit_code: 0, report: """
    == Applications ==
    Farm          Score          Area     Frontage         Block  If accepted
    Stoltz Dairy   28.6  29.000 acres  1,320.00 ft  48.770 acres  enlarges B1
    Garden Lot      0.0   1.000 acres      0.00 ft   1.000 acres  stands alone

    == Sheet: Stoltz Dairy ==
    Parcels             201
    Area                29.000 acres
    Boundary            4,620.00 ft
    House lot rims      836.00 ft left out
    Protected frontage  1,320.00 ft
                        1,320.00 ft with 101 in B1, across a road
    Block if accepted   48.770 acres, enlarges B1 (now 19.770 acres)
    Score               28.6

    == Sheet: Garden Lot ==
    Parcels             202
    Area                1.000 acres
    Boundary            836.00 ft
    Protected frontage  0.00 ft
    Block if accepted   1.000 acres, stands alone
    Score               0.0

    == Protected blocks today ==
    Block          Area  Parcels
    B1     19.770 acres  101
    """)
}
