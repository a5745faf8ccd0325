// Which outlines the whole command scores, and which it sends back.
import server/scenarios
import /src/main { check_report }

test "a hole may touch a slanted boundary on a map in feet" with scenarios {
  parcels = [
    "F 0 0 1320 0 1320 1320 0 990 0 0 / 440 1100 340 800 540 800 440 1100",
    "P 1320 0 1980 0 1980 1320 1320 1320 1320 0",
  ]
  rows = "F,applicant,\nP,protected,\n"
  options = "--units survey-feet"
  check_report(parcels, rows, options, exit_code: 0, report: """
    == Applications ==
    Farm  Score          Area     Frontage         Block  If accepted
    F      22.7  34.311 acres  1,320.00 ft  54.311 acres  enlarges B1

    == Sheet: F ==
    Parcels             F
    Area                34.311 acres
    Boundary            5,823.08 ft
    Protected frontage  1,320.00 ft
                        1,320.00 ft with P in B1
    Block if accepted   54.311 acres, enlarges B1 (now 20.000 acres)
    Score               22.7

    == Protected blocks today ==
    Block          Area  Parcels
    B1     20.000 acres  P
    """)
}
