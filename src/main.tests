// These tests run the real main, and the real Python, on a simulated machine.
import server/scenarios { CommandResult, run_command, write_file }

const sample_map: Str = embed "../sample/county.gml"
const sample_roll: Str = embed "../sample/roll.csv"
const sample_report: Str = embed "../sample/report.txt"
const usual = "map roll --units survey-feet --id-field PIN"

fn with_tool(scene: fn()) {
  scenarios.run(main, autostart: false, files: [("map", sample_map), ("roll", sample_roll)], scene)
}

fn refusal(message: Str) -> CommandResult {
  CommandResult { exit_code: 2, stderr: "farmland: {message}\n" }
}

test "the sample is reported, and exits with 1 for the farm that's sent back" with scenarios {
  with_tool(() => {
    expect run_command(usual) == CommandResult { exit_code: 1, stdout: sample_report }
  })
}

test "with nothing to correct it exits with 0, whatever is wrong off the roll" with scenarios {
  with_tool(() => {
    write_file("roll", "parcel,status\nparcel.101,protected\nparcel.203,applicant\n")
    run = run_command("map roll --units meters")
    expect run.exit_code == 0 and run.stdout.contains("660.00 m with parcel.101 in B1")
  })
}

test "an empty roll gives an empty report" with scenarios {
  with_tool(() => {
    write_file("roll", "parcel,status\n")
    run = run_command(usual)
    expect run.exit_code == 0 and not run.stdout.contains("Sheet")
  })
}

test "a wrong command line is refused" with scenarios {
  with_tool(() => {
    expect run_command("map roll").stderr.contains("--units")
    expect run_command("{usual} --tolerance 0").exit_code == 2
    expect run_command("x roll --units feet") == refusal("x: no such file or folder")
    expect run_command("map x --units feet") == refusal("x: no such file or folder")
    expect run_command("map roll --units feet")
      == refusal("map: none of the roll's parcels is on the map. Check --id-field")
  })
}

test "a file that can't be used gives no report at all" with scenarios {
  with_tool(() => {
    write_file("map", sample_map.replace("</FeatureCollection>\n", ""))
    expect run_command(usual)
      == refusal("map: can't read the XML: no element found: line 31, column 0")

    write_file("map", sample_map.replace("2272", "4326"))
    expect run_command(usual) == refusal(
      "map: the map is in degrees. Export it in a local flat system, such as State Plane or UTM"
    )

    write_file("roll", "{sample_roll}101,applicant,\n")
    expect run_command(usual) == refusal("roll: parcel 101 is listed twice")
  })
}

test "a wider tolerance finds the border on a coarse map" with scenarios {
  with_tool(() => {
    write_file("map", sample_map.replace("2352992.9412", "2352992.9"))
    expect run_command(usual).stdout.contains("Parcels 201 and 103 just miss each other")
    expect run_command("{usual} --tolerance 20").stdout.contains("joins B1 + B2")
  })
}

test "a map in Mercator is refused, wherever and however it says so" with scenarios {
  (named, renamed) = each(
    ("EPSG:2272", "urn:ogc:def:crs,crs:EPSG::3857,crs:EPSG::5703"),
    ("<gml:posList>", "<gml:posList srsName='EPSG:3857'>"),
  )
  with_tool(() => {
    write_file("map", sample_map.replace(named, renamed))
    expect run_command(usual).stderr.contains("the map is in Mercator")
  })
}
