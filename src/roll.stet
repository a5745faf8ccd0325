// The board's roll: a CSV file that says which parcels are protected, and which have applied.
import csv
import unicode

pub data Application { farm: Text, parcels: List<Text> }
pub data Roll { protected: List<Text>, applications: List<Application> }

pub data BadRoll { message: Text }

data Row { parcel: Text, status: Text, farm: Text = "" }
Row is csv.Csv

type Status = protected | applicant

// Applicants' rows that name the same farm are one application.
pub fn Roll.read(text: Str) -> Roll {
  options = csv.RecordOptions { allow_missing: ["farm"], trim_cells: true }
  rows = csv.decode<Row>(text, ',', options) catch e { fail BadRoll { message: "{e}" } }
  var seen = Set<Text>(), protected = List<Text>(), farms = Map<Text, List<Text>>()
  for row in rows {
    if row == Row { parcel: "", status: "" } { continue }  // A spreadsheet's blank row.
    parcel = unicode.trim(row.parcel)
    if parcel.is_empty() { fail BadRoll { message: "a row has no parcel" } }
    if not seen.add(parcel) { fail BadRoll { message: "parcel {parcel} is listed twice" } }

    status = Status.from_name(unicode.trim(row.status).lower_ascii())
      else fail BadRoll { message: "the status of parcel {parcel} must be protected or applicant" }
    farm = unicode.trim(row.farm)
    match status {
      :protected => protected.push(parcel)
      :applicant =>
        farms.get_or_insert(if farm.is_empty() { parcel } else { farm }, []).push(parcel)
    }
  }

  Roll { protected, applications: farms.map((farm, parcels) => Application { farm, parcels }) }
}

pub fn Roll.parcels(self) -> List<Text> {
  @protected + @applications.flat_map(application => application.parcels)
}
