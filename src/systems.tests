import ./shapes { feature }

fn field_in(system: Str) -> Feature { Feature { ..feature("a", "0,0 1,0 1,1"), systems: [system] } }

test "one system may be spelled in several ways, or not named at all" {
  names = [
    "EPSG:2272", "urn:ogc:def:crs:EPSG::2272", "http://www.opengis.net/gml/srs/epsg.xml#2272",
  ]
  check(names.map(name => field_in(name)) + [feature("b", "0,0 1,0 1,1")])
  check([])
}

test "a map in two systems is refused" {
  expect check([field_in("EPSG:2272"), field_in("EPSG:26918")]) fails Unsuitable.mixed(
    "2272",
    "26918",
  )
}

test "degrees and Mercator are refused" {
  expect check([field_in(each("EPSG:4326", "urn:ogc:def:crs:OGC:1.3:CRS84"))]) fails :degrees
  expect check([field_in("http://www.opengis.net/def/crs/EPSG/0/3857")]) fails :mercator
}

test "degrees are recognized without a name" {
  expect check([feature("a", "-76.3,40.1 -76.29,40.1 -76.29,40.11")]) fails :degrees
}

test "one stray corner doesn't hide that a map is in degrees" {
  field = feature("a", "-76.3,40.1 -76.29,40.1 -76.29,40.11")
  expect check([field, field, feature("b", "-76.3,40.1 -76.29,40.1 0,0")]) fails :degrees
}

const spellings: List<Text> = [
  "CODE",
  "epsg:CODE",
  "EPSG:CODE+5703",
  "urn:ogc:def:crs:EPSG:6.18.3:CODE",
  "urn:ogc:def:crs,crs:EPSG::CODE,crs:EPSG::5703",
  "http://www.opengis.net/gml/srs/epsg.xml#CODE",
  "http://localhost:8080/def/crs/EPSG/0/CODE/",
  "http://www.opengis.net/def/crs-compound?1=/def/crs/EPSG/0/CODE&2=/def/crs/EPSG/0/5703",
  "https://epsg.io/CODE.gml",
]

fn field_spelled(code: Str) -> Feature { field_in(each(spellings).replace("CODE", code)) }

test "how a system is spelled never changes the answer" {
  match each("flat", "mixed", "mercator", "degrees") {
    "flat" => check([field_spelled("2272"), field_spelled("2272")])
    "mixed" =>
      expect check([field_spelled("2272"), field_spelled("26918")]) fails :mixed("2272", "26918")
    "mercator" => expect check([field_spelled("3857")]) fails :mercator
    else => expect check([field_spelled("4326")]) fails :degrees
  }
}

test "a map with no name for its system is in whatever most of its rings are" (
  in_degrees: List<Bool>,
) {
  features = in_degrees.map(is_small => {
    feature("a", if is_small { "8.5,47.3 8.51,47.3 8.51,47.31" } else { "8.5,47.3 8.51,47.3 0,0" })
  })

  if in_degrees.count(is_small => is_small) > in_degrees.count(is_small => not is_small) {
    expect check(features) fails :degrees
  } else {
    check(features)
  }
}
