import ./shapes { feature }

fn field_in(system: Str) -> Feature { Feature { ..feature("a", "0,0 1,0 1,1"), systems: [system] } }

test "one system may be spelled in several ways, or not named at all" {
  names = [
    "EPSG:2272", "urn:ogc:def:crs:EPSG::2272", "http://www.opengis.net/gml/srs/epsg.xml#2272",
  ]
  check(names.map(name => field_in(name)) + [feature("b", "0,0 1,0 1,1")])
  check([])
}

test "a map in two systems is refused" {
  expect check([field_in("EPSG:2272"), field_in("EPSG:26918")]) fails Unsuitable.mixed(
    "2272",
    "26918",
  )
}

test "degrees and Mercator are refused" {
  expect check([field_in(each("EPSG:4326", "urn:ogc:def:crs:OGC:1.3:CRS84"))]) fails :degrees
  expect check([field_in("http://www.opengis.net/def/crs/EPSG/0/3857")]) fails :mercator
}

test "degrees are recognized without a name" {
  expect check([feature("a", "-76.3,40.1 -76.29,40.1 -76.29,40.11")]) fails :degrees
}

test "one stray corner doesn't hide that a map is in degrees" {
  field = feature("a", "-76.3,40.1 -76.29,40.1 -76.29,40.11")
  expect check([field, field, feature("b", "-76.3,40.1 -76.29,40.1 0,0")]) fails :degrees
}
