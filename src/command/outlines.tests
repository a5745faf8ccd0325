// Which outlines the whole command scores, and which it sends back.
import server/scenarios
import /src/main { check_report }

test "a hole may touch a slanted boundary on a map in feet" with scenarios {
  parcels = [
    "F 0 0 1320 0 1320 1320 0 990 0 0 / 440 1100 340 800 540 800 440 1100",
    "P 1320 0 1980 0 1980 1320 1320 1320 1320 0",
  ]
  rows = "F,applicant,\nP,protected,\n"
  options = "--units survey-feet"
  check_report(parcels, rows, options, exit_code: 0, report: """
    == Applications ==
    Farm  Score          Area     Frontage         Block  If accepted
    F      22.7  34.311 acres  1,320.00 ft  54.311 acres  enlarges B1

    == Sheet: F ==
    Parcels             F
    Area                34.311 acres
    Boundary            5,823.08 ft
    Protected frontage  1,320.00 ft
                        1,320.00 ft with P in B1
    Block if accepted   54.311 acres, enlarges B1 (now 20.000 acres)
    Score               22.7

    == Protected blocks today ==
    Block          Area  Parcels
    B1     20.000 acres  P
    """)
}

test "a hole may leave a neck of 1 mm, but not cross by 3 mm or cut the land apart" with scenarios {
  parcels = [
    "P 0 0 400 0 400 400 0 400 0 0",
    "Neck 400 0 800 0 800 400 400 400 400 0 / 600 -0.001 650 200 600 399.999 550 200 600 -0.001",
    "Over 1000 0 1400 0 1400 400 1000 400 1000 0 / 1200 -0.003 1250 100 1150 100 1200 -0.003",
    "Split 2000 0 2400 0 2400 400 2000 400 2000 0 / 2200 0 2250 200 2200 400 2150 200 2200 0",
  ]
  rows = "P,protected,\nNeck,applicant,\nOver,applicant,\nSplit,applicant,\n"
  options = "--units meters"
  check_report(parcels, rows, options, exit_code: 1, report: """
    == Applications ==
    Farm   Score       Area  Frontage      Block  If accepted
    Neck    16.5  14.000 ha  400.00 m  30.000 ha  enlarges B1
    Over       -          -         -          -  sent back
    Split      -          -         -          -  sent back

    == Sheet: Neck ==
    Parcels             Neck
    Area                14.000 ha
    Boundary            2,424.62 m
    Protected frontage  400.00 m
                        400.00 m with P in B1
    Block if accepted   30.000 ha, enlarges B1 (now 16.000 ha)
    Score               16.5

    == Sheet: Over ==
    Parcels                   Over
    Sent back for correction  The outline of parcel Over has a hole that crosses or runs along another of its lines near (1200.00, 0.00).

    == Sheet: Split ==
    Parcels                   Split
    Sent back for correction  The outline of parcel Split has holes that cut it apart near (2200.00, 400.00).

    == Protected blocks today ==
    Block       Area  Parcels
    B1     16.000 ha  P
    """)
}

test "a faulty or missing parcel sends back its farm, and a protected one is left out"
    with scenarios {
  parcels = [
    "P 0 0 400 0 400 400 0 400 0 0",
    "F 400 0 800 0 800 400 400 400 400 0",
    "Q 800 0 1200 400 1200 0 800 400 800 0",
    "1 0 400 400 400 400 600 0 600 0 400",
    "2 -200 0 0 200 0 0 -200 200 -200 0",
  ]
  rows = "P,protected,\nQ,protected,\nF,applicant,\n1,applicant,Twin\n2,applicant,Twin\n9,applicant,Lost\n"
  options = "--units meters"
  check_report(parcels, rows, options, exit_code: 1, report: """
    == Applications ==
    Farm  Score       Area  Frontage      Block  If accepted
    F      25.0  16.000 ha  400.00 m  32.000 ha  enlarges B1
    Twin      -          -         -          -  sent back
    Lost      -          -         -          -  sent back

    == Sheet: F ==
    Parcels             F
    Area                16.000 ha
    Boundary            1,600.00 m
    Protected frontage  400.00 m
                        400.00 m with P in B1
    Block if accepted   32.000 ha, enlarges B1 (now 16.000 ha)
    Score               25.0
    Warning             1 protected parcel is left out until corrected, so frontage and blocks may be too small.

    == Sheet: Twin ==
    Parcels                   1, 2
    Sent back for correction  The outline of parcel 2 crosses itself near (-100.00, 100.00).

    == Sheet: Lost ==
    Parcels                   9
    Sent back for correction  Parcel 9 isn't on the map.

    == Protected blocks today ==
    Block       Area  Parcels
    B1     16.000 ha  P

    == Protected parcels to correct ==
    The outline of parcel Q crosses itself near (1000.00, 200.00).
    """)
}
