// farmland MAP ROLL --units UNITS
//
// Reads a county's map and the board's roll, and prints a sheet for each application.
import cli
import io
import system
import ./borders { Tolerance }
import ./county { County }
import ./gml { Contents }
import ./grid { Unit }
import ./holes
import ./house_lots { HouseLots, LotArea }
import ./obstacles { Obstacles }
import ./report
import ./review { Review }
import ./roads { RoadWidth, Roads }
import ./roll { Roll }
import ./systems

// Shows which applicant farms would join or enlarge blocks of protected land.
data Options {
  map: cli.File,  // the county's parcels, in GML
  roll: cli.File,  // a CSV file with the columns parcel, status and, if you like, farm
  units: Unit,  // what the map's coordinates are in
  id_field: Text?,  // the property that has a parcel's id, if that isn't its gml:id or fid
  tolerance: Tolerance = borders.default_tolerance,  // how far a corner may be from a line it's on
  road_width: RoadWidth?,  // the widest road to look across, in the map's units
  house_lot: LotArea?,  // the largest hole to treat as a house lot, in hectares or acres
}

Options is cli.Cli {
  map as "MAP",
  roll as "ROLL",
  units as "--units",
  id_field as "--id-field NAME",
  tolerance as "--tolerance MM",
  road_width as "--road-width W",
  house_lot as "--house-lot AREA"
}

// Nothing can be reported, and the message says why.
type BadInput { message: Text }

fn read_roll(file: cli.File) -> Roll {
  text = io.read_text(file.path()) catch e { fail BadInput { message: e.unquoted() } }
  Roll.read(text) catch e { fail BadInput { message: "{file}: {e.message}" } }
}

fn read_contents(options: Options, board: Roll) -> Contents {
  road_ids = options.road_width.map(_ => board.roads)
  var parser = gml.Reader.open(options.id_field, board.parcels(), road_ids)
  var input = io.reader(options.map.path())
  while input.next() is some(chunk) { parser.feed(chunk) }
  parser.finish()
}

fn explain(reason: systems.Unsuitable) -> Text {
  advice = "Export it in a local flat system, such as State Plane or UTM"
  match reason {
    :degrees => "the map is in degrees. {advice}"
    :mercator => "the map is in Mercator, which stretches areas. {advice}"
    :mixed(first, second) => "the map mixes the coordinate systems {first} and {second}"
  }
}

fn read_map(options: Options, board: Roll) -> (County, Roads?) {
  Contents { features, obstacles } = read_contents(options, board) catch e {
    fail match e {
      io.Error(error) => BadInput { message: error.unquoted() }
      gml.BadXml(error) => BadInput {
        message: "{options.map}: can't read the XML: {error.message}",
      }
    }
  }

  if features.is_empty() and not board.parcels().is_empty() {
    fail BadInput {
      message: "{options.map}: none of the roll's parcels is on the map. Check --id-field",
    }
  }

  systems.check(features) catch reason {
    fail BadInput { message: "{options.map}: {explain(reason)}" }
  }

  roads = options.road_width.map(
    width => Roads(width, options.units, Obstacles(obstacles, options.units))
  )
  rounded = holes.round_inward(features, options.units, options.tolerance)
  (County(rounded, options.units), roads)
}

fn read_review(options: Options) -> Review {
  board = read_roll(options.roll)
  (drawn, roads) = read_map(options, board)
  lots = options.house_lot.map(largest => HouseLots { largest, unit: options.units })
  Review.of(drawn, board, options.tolerance, roads, lots)
}

fn report_error(exit_code: u8, message: Str) -> u8 {
  io.report(exit_code, "farmland: {system.unquoted_line(message)}")
}

fn main() -> u8 {
  options = cli.read<Options>("farmland") catch e { return cli.report(e) }
  findings = read_review(options) catch e { return report_error(2, e.message) }
  io.with_stdout(print => print(report.write(findings, options.units))) catch e {
    return report_error(3, "the report is incomplete: {e.text()}")
  }

  if findings.needs_corrections() { 1 } else { 0 }
}
