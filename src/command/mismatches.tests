// What the whole command reports of parcels that overlap or just miss each other.
import server/scenarios { run_command, write_file }
import /src/main { check_report, sample_map, usual, with_tool }

test "a tapering overlap gets a warning at a wide tolerance" with scenarios {
  parcels = ["F 0 0 400 0 400 400 0 400 0 0", "P 400 0 800 0 800 400 399.81 400 400 0"]
  rows = "F,applicant,\nP,protected,\n"
  options = "--units meters --tolerance 100"
  check_report(parcels, rows, options, exit_code: 1, report: """
    == Applications ==
    Farm  Score       Area  Frontage      Block  If accepted
    F       0.0  16.000 ha    0.00 m  16.000 ha  stands alone

    == Sheet: F ==
    Parcels             F
    Area                16.000 ha
    Boundary            1,600.00 m
    Protected frontage  0.00 m
    Block if accepted   16.000 ha, stands alone
    Score               0.0
    Warning             Parcels F and P overlap near (400.00, 200.00). The figures above may be wrong.

    == Protected blocks today ==
    Block       Area  Parcels
    B1     16.004 ha  P
    """)
}

test "a farm whose parcels overlap in a taper is sent back" with scenarios {
  parcels = [
    "F 0 0 400 0 400 400 0 400 0 0",
    "G 400 0 800 0 800 400 399.96 400 400 0",
    "P -400 0 0 0 0 400 -400 400 -400 0",
  ]
  rows = "F,applicant,Miller\nG,applicant,Miller\nP,protected,\n"
  options = "--units meters --tolerance 20"
  check_report(parcels, rows, options, exit_code: 1, report: """
    == Applications ==
    Farm    Score  Area  Frontage  Block  If accepted
    Miller      -     -         -      -  sent back

    == Sheet: Miller ==
    Parcels                   F, G
    Sent back for correction  Parcels F and G overlap near (400.00, 200.00).

    == Protected blocks today ==
    Block       Area  Parcels
    B1     16.000 ha  P
    """)
}

test "a tapering gap gets a warning" with scenarios {
  parcels = ["F 0 0 400 0 400 400 0 400 0 0", "P 400 0 800 0 800 400 400.12 400 400 0"]
  rows = "F,applicant,\nP,protected,\n"
  options = "--units meters"
  check_report(parcels, rows, options, exit_code: 1, report: """
    == Applications ==
    Farm  Score       Area  Frontage      Block  If accepted
    F       0.0  16.000 ha    0.00 m  16.000 ha  stands alone

    == Sheet: F ==
    Parcels             F
    Area                16.000 ha
    Boundary            1,600.00 m
    Protected frontage  0.00 m
    Block if accepted   16.000 ha, stands alone
    Score               0.0
    Warning             Parcels F and P just miss each other along 333.33 m (see --tolerance). The figures above may be wrong.

    == Protected blocks today ==
    Block       Area  Parcels
    B1     15.998 ha  P
    """)
}

test "a wider tolerance finds the border on a coarse map" with scenarios {
  with_tool(() => {
    write_file("map", sample_map.replace("2352992.9412", "2352992.9"))
    expect run_command(usual).stdout.contains("Parcels 201 and 103 just miss each other")
    expect run_command("{usual} --tolerance 20").stdout.contains("joins B1 + B2")
  })
}

test "a sharp wedge gets the warning for a gap, even if another parcel fills it" with scenarios {
  parcels = [
    "F 0 0 400 0 400 400 0 400 0 0",
    "W 400 0 420 400 400 400 400 0",
    "P 400 0 800 0 800 400 420 400 400 0",
  ]
  rows = "F,applicant,\nP,protected,\n"
  options = "--units meters"
  check_report(parcels, rows, options, exit_code: 1, report: """
    == Applications ==
    Farm  Score       Area  Frontage      Block  If accepted
    F       0.0  16.000 ha    0.00 m  16.000 ha  stands alone

    == Sheet: F ==
    Parcels             F
    Area                16.000 ha
    Boundary            1,600.00 m
    Protected frontage  0.00 m
    Block if accepted   16.000 ha, stands alone
    Score               0.0
    Warning             Parcels F and P just miss each other along 2.00 m (see --tolerance). The figures above may be wrong.

    == Protected blocks today ==
    Block       Area  Parcels
    B1     15.600 ha  P
    """)
}

test "farms that overlap are both warned, and so is one whose block has an overlap" with scenarios {
  parcels = [
    "P 0 0 400 0 400 400 0 400 0 0",
    "Q -300 300 100 300 100 700 -300 700 -300 300",
    "A 400 0 800 0 800 400 400 400 400 0",
    "B 700 300 1000 300 1000 600 700 600 700 300",
  ]
  rows = "P,protected,\nQ,protected,\nA,applicant,\nB,applicant,\n"
  options = "--units meters"
  check_report(parcels, rows, options, exit_code: 1, report: """
    == Applications ==
    Farm  Score       Area  Frontage      Block  If accepted
    A      25.0  16.000 ha  400.00 m  32.000 ha  enlarges B1
    B       0.0   9.000 ha    0.00 m   9.000 ha  stands alone

    == Sheet: A ==
    Parcels             A
    Area                16.000 ha
    Boundary            1,600.00 m
    Protected frontage  400.00 m
                        400.00 m with P in B1
    Block if accepted   32.000 ha, enlarges B1 (now 16.000 ha)
    Score               25.0
    Warning             Parcels A and B overlap near (800.00, 300.00). The figures above may be wrong.
    Warning             B1 has parcels that overlap or just miss others, so its area may be wrong.

    == Sheet: B ==
    Parcels             B
    Area                9.000 ha
    Boundary            1,200.00 m
    Protected frontage  0.00 m
    Block if accepted   9.000 ha, stands alone
    Score               0.0
    Warning             Parcels B and A overlap near (800.00, 300.00). The figures above may be wrong.

    == Protected blocks today ==
    Block       Area  Parcels
    B1     16.000 ha  P
    B2     16.000 ha  Q

    == Protected parcels to correct ==
    Parcels P and Q overlap near (100.00, 400.00).
    """)
}
