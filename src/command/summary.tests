// The blocks and the ranking that the whole command reports.
import server/scenarios
import /src/main { check_report }

test "farms that are printed alike are in order of name" with scenarios {
  parcels = [
    "A 2350000 260000 2351320 260000 2351320 261320 2350000 261320 2350000 260000",
    "P 2351320 260000 2352000 260000 2352000 261320 2351320 261320 2351320 260000",
    "B 2352000 260000 2353320 260000 2353320 261320 2352000 261320 2352000 260000",
  ]
  rows = "A,applicant,\nP,protected,\nB,applicant,\n"
  options = "--units survey-feet"
  check_report(parcels, rows, options, exit_code: 0, report: """
    == Applications ==
    Farm  Score          Area     Frontage         Block  If accepted
    A      25.0  40.000 acres  1,320.00 ft  60.606 acres  enlarges B1
    B      25.0  40.000 acres  1,320.00 ft  60.606 acres  enlarges B1

    == Sheet: A ==
    Parcels             A
    Area                40.000 acres
    Boundary            5,280.00 ft
    Protected frontage  1,320.00 ft
                        1,320.00 ft with P in B1
    Block if accepted   60.606 acres, enlarges B1 (now 20.606 acres)
    Score               25.0

    == Sheet: B ==
    Parcels             B
    Area                40.000 acres
    Boundary            5,280.00 ft
    Protected frontage  1,320.00 ft
                        1,320.00 ft with P in B1
    Block if accepted   60.606 acres, enlarges B1 (now 20.606 acres)
    Score               25.0

    == Protected blocks today ==
    Block          Area  Parcels
    B1     20.606 acres  P
    """)
}
