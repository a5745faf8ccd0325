// Refuses a map whose coordinates can't be measured as if they were on flat ground.
import ./gml { Feature, Positions }

pub type Unsuitable = degrees | mercator | mixed(Text, Text)

// The common ones. `looks_like_degrees` catches the rest.
const geographic_codes: List<Text> = [
  "4326", "4979", "4269", "4267", "4152", "4759", "6318", "4617", "4258", "4283", "7844", "CRS84",
  "CRS83", "CRS27",
]

// These are in meters, but they stretch areas by 70% at the latitude of Philadelphia.
const mercator_codes: List<Text> = ["3857", "3785", "3395", "900913", "102100", "102113"]

const path_marks = ascii_set(":/#")
const punctuation = ascii_set(":/#,+.&")

// EPSG:2272, urn:ogc:def:crs:EPSG::2272 and a URL that ends in 2272 all name one system.
fn code_of(name: Str) -> Text {
  upper = name.trim().upper_ascii()
  epsg_code(upper) else (upper.split_in(path_marks).last() else upper).trim()
}

// A version may come before the code, in shorter numbers, and a system for heights after it.
fn epsg_code(name: Str) -> Str? {
  rest = try name.cut_text("EPSG").1
  rest.split_in(punctuation)
    .first_where(word => word.size >= 4 and word.bytes.all(c => c.is_digit()))
}

// In meters or feet, this would be a ring at the very origin of the map, and too small to stand in.
fn looks_like_degrees(ring: Positions) -> Bool {
  every at in 0..ring.size {
    ring[at].abs() <= 360.0 and (ring[at] - ring[at % 2]).abs() < 0.5
  }
}

fn outer_rings(feature: Feature) -> List<Positions> {
  :drawn(polygons) = feature.shape else return []
  polygons.filter_map(polygon => polygon.rings.first()).filter(ring => ring.size >= 8)
}

pub fn check(features: [Feature]) {
  codes = Set.of(features.flat_map(feature => feature.systems.map(name => code_of(name)))).keys()
  if codes.any(code => geographic_codes.has(code)) { fail Unsuitable.degrees }
  if codes.any(code => mercator_codes.has(code)) { fail Unsuitable.mercator }
  if codes is [first, second, ..] { fail Unsuitable.mixed(first, second) }

  // A ring with a stray corner doesn't look like degrees, so most of them are enough.
  rings = features.flat_map(outer_rings)
  if 2 * rings.count(looks_like_degrees) > rings.size { fail Unsuitable.degrees }
}
