// The board's roll: a CSV file that says which parcels are protected, which have applied, and
// which are roads.
import csv
import unicode

pub data Application { farm: Text, parcels: List<Text> }
pub data Roll { protected: List<Text>, applications: List<Application>, roads: List<Text> = [] }

pub data BadRoll { message: Text }

data Row { parcel: Text, status: Text, farm: Text = "" }
Row is csv.Csv

type Status = protected | applicant | road

// A parcel that names no farm applies alone, even if some farm's name is the same as its id.
type Applicant = farm(Text) | parcel(Text)

// The board's other columns keep their headings, which may differ only in case.
fn column_name(heading: Str) -> Text {
  name = unicode.name_key(heading)
  if name is "parcel" | "status" | "farm" { name } else { heading }
}

fn read_rows(text: Str) -> List<Row> {
  options = csv.RecordOptions { allow_missing: ["farm"], trim_cells: true }
  var reader = csv.named_reader(text, ','), rows = List<Row>()
  reader.rename_columns(column_name)
  for name in ["parcel", "status"] {
    if not reader.names.has(name) { fail BadRoll { message: "there's no column named {name}" } }
  }

  while reader.next() { rows.push(reader.decode<Row>(options)) }
  rows
}

// Applicants' rows that name the same farm are one application.
pub fn Roll.read(text: Str) -> Roll {
  rows = read_rows(text) catch e {
    fail match e {
      BadRoll(problem) => problem
      else => BadRoll { message: "{e}" }
    }
  }

  var seen = Set<Text>(), protected = List<Text>(), applications = Map<Applicant, Application>()
  var roads = List<Text>()
  for row in rows {
    if row == Row { parcel: "", status: "" } { continue }  // A spreadsheet's blank row.
    parcel = unicode.trim(row.parcel)
    if parcel.is_empty() { fail BadRoll { message: "a row has no parcel" } }
    if not seen.add(parcel) { fail BadRoll { message: "parcel {parcel} is listed twice" } }

    status = Status.from_name(unicode.trim(row.status).lower_ascii()) else fail BadRoll {
      message: "the status of parcel {parcel} must be protected, applicant or road",
    }

    match status {
      :protected => protected.push(parcel)
      :road => roads.push(parcel)
      :applicant => {
        name = unicode.trim(row.farm)
        (applicant, farm) = if name.is_empty() {
          (Applicant.parcel(parcel), parcel)
        } else {
          (Applicant.farm(unicode.name_key(name)), name)
        }

        applications.get_or_insert(applicant, Application { farm, parcels: [] }).parcels
          .push(parcel)
      }
    }
  }

  Roll { protected, applications: applications.values(), roads }
}

pub fn Roll.applicants(self) -> List<Text> {
  @applications.flat_map(application => application.parcels)
}

// The parcels that are measured and checked, which a road never is.
pub fn Roll.parcels(self) -> List<Text> { @protected + @applicants() }
