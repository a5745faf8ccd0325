// These tests run the real main, and the real Python, on a simulated machine. This file has the
// command line and the input that's refused. The files in command/ have the reports, by subject.
import server/scenarios { CommandResult, run_command, write_file }

pub const sample_map: Str = embed "../sample/county.gml"
const sample_roll: Str = embed "../sample/roll.csv"
const sample_report: Str = embed "../sample/report.txt"
pub const usual = "map roll --units survey-feet --id-field PIN"

pub fn with_tool(scene: fn()) {
  scenarios.run(main, autostart: false, files: [("map", sample_map), ("roll", sample_roll)], scene)
}

fn ring_of(kind: Str, positions: Str) -> Text {
  "<{kind}><LinearRing><posList>{positions}</posList></LinearRing></{kind}>"
}

// Each parcel is its id and then its positions, with a slash before those of each hole.
pub fn map_of(parcels: [Str]) -> Text {
  members = parcels.map(parcel => {
    (id, some(positions)) = parcel.cut(' ') else panic("expected an id and positions")
    parts = positions.split('/').list()
    rings =
      ring_of("exterior", parts[0]) + parts[1..].map(hole => ring_of("interior", hole)).join("")
    "<featureMember><Parcel fid='{id}'><Polygon>{rings}</Polygon></Parcel></featureMember>"
  })

  "<FeatureCollection>{members.join("")}</FeatureCollection>"
}

pub fn check_report(parcels: [Str], rows: Str, options: Str, exit_code: u8, report: Str) {
  with_tool(() => {
    write_file("map", map_of(parcels))
    write_file("roll", "parcel,status,farm\n{rows}")
    expect run_command("map roll {options}") == CommandResult { exit_code, stdout: "{report}\n" }
  })
}

fn refusal(message: Str) -> CommandResult {
  CommandResult { exit_code: 2, stderr: "farmland: {message}\n" }
}

test "the sample is reported, and exits with 1 for the farm that's sent back" with scenarios {
  with_tool(() => {
    expect run_command(usual) == CommandResult { exit_code: 1, stdout: sample_report }
  })
}

test "with nothing to correct it exits with 0, whatever is wrong off the roll" with scenarios {
  with_tool(() => {
    write_file("roll", "parcel,status\nparcel.101,protected\nparcel.203,applicant\n")
    run = run_command("map roll --units meters")
    expect run.exit_code == 0 and run.stdout.contains("660.00 m with parcel.101 in B1")
  })
}

test "an empty roll gives an empty report" with scenarios {
  with_tool(() => {
    write_file("roll", "parcel,status\n")
    run = run_command(usual)
    expect run.exit_code == 0 and not run.stdout.contains("Sheet")
  })
}

test "a wrong command line is refused" with scenarios {
  with_tool(() => {
    expect run_command("map roll").stderr.contains("--units")
    expect run_command("{usual} --tolerance 0").exit_code == 2
    expect run_command("x roll --units feet") == refusal("x: no such file or folder")
    expect run_command("map x --units feet") == refusal("x: no such file or folder")
    expect run_command("map roll --units feet")
      == refusal("map: none of the roll's parcels is on the map. Check --id-field")
  })
}

test "a file that can't be used gives no report at all" with scenarios {
  with_tool(() => {
    write_file("map", sample_map.replace("</FeatureCollection>\n", ""))
    expect run_command(usual)
      == refusal("map: can't read the XML: no element found: line 31, column 0")

    write_file("map", sample_map.replace("2272", "4326"))
    expect run_command(usual) == refusal(
      "map: the map is in degrees. Export it in a local flat system, such as State Plane or UTM"
    )

    write_file("roll", "{sample_roll}101,applicant,\n")
    expect run_command(usual) == refusal("roll: parcel 101 is listed twice")
  })
}

test "a map in Mercator is refused, wherever and however it says so" with scenarios {
  (named, renamed) = each(
    ("EPSG:2272", "urn:ogc:def:crs,crs:EPSG::3857,crs:EPSG::5703"),
    ("<gml:posList>", "<gml:posList srsName='EPSG:3857'>"),
  )
  with_tool(() => {
    write_file("map", sample_map.replace(named, renamed))
    expect run_command(usual).stderr.contains("the map is in Mercator")
  })
}

test "a map whose polygons are in Web Mercator gives no report" with scenarios {
  parcels = [
    "P -8400000 4870000 -8399600 4870000 -8399600 4870400 -8400000 4870400 -8400000 4870000",
    "F -8399600 4870000 -8399200 4870000 -8399200 4870400 -8399600 4870400 -8399600 4870000",
  ]
  with_tool(() => {
    write_file("map", map_of(parcels).replace("<Polygon>", "<Polygon srsName='EPSG:3857'>"))
    write_file("roll", "parcel,status,farm\nP,protected,\nF,applicant,\n")
    expect run_command("map roll --units meters") == refusal(
      "map: the map is in Mercator, which stretches areas. Export it in a local flat system, such as State Plane or UTM"
    )
  })
}
