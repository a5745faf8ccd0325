// These tests call the real Python, in its sandbox.

const triangle: List<F64> = [0.0, 0.0, 4.0, 0.0, 4.0, 3.5, 0.0, 0.0]
const triangle_ring = "<g:LinearRing><g:posList>0 0 4 0 4 3.5 0 0</g:posList></g:LinearRing>"

// Feeds a few bytes at a time, so that tags and numbers are split between pieces.
fn read_contents(xml: Str, id_field: Text?, roads: List<Text>?) -> Contents {
  var reader = Reader.open(id_field, ["a", "é"], roads)
  for chunk in xml.bytes.chunks(61) { reader.feed(chunk) }
  reader.finish()
}

// Every test of a feature also checks that its polygons are obstacles, just as they're drawn.
fn read_xml(xml: Str, id_field: Text? = none) -> List<Feature> {
  contents = read_contents(xml, id_field, some([]))
  expect read_contents(xml, id_field, none) == Contents { ..contents, obstacles: [] }
  if contents.features is [only] and only.shape is :drawn(polygons) {
    expect contents.obstacles == polygons
  }

  contents.features
}

fn collection(members: Str, version: Str = "/3.2") -> Text {
  names = `xmlns="urn:county" xmlns:xlink="http://www.w3.org/1999/xlink"`
  "<Parcels {names} xmlns:g='http://www.opengis.net/gml{version}'>{members}</Parcels>"
}

fn member(geometry: Str) -> Text {
  "<featureMember><Parcel g:id='a'><shape>{geometry}</shape></Parcel></featureMember>"
}

fn polygon(ring: Str, attributes: Str = "") -> Text {
  "<g:Polygon {attributes}><g:exterior>{ring}</g:exterior></g:Polygon>"
}

fn shape_of(geometry: Str) -> Shape { read_xml(collection(member(geometry)))[0].shape }

fn line(positions: Str) -> Text {
  "<g:curveMember><g:LineString><g:posList>{positions}</g:posList></g:LineString></g:curveMember>"
}

test "each way of writing positions is read" {
  positions = each(
    "<g:posList>\n 0 0 4. 0\t+4 .35e1 0 0 </g:posList>",
    "<g:posList srsDimension='3'>0 0 9 4 0 9 4 3.5 9 0 0 9</g:posList>",
    "<g:pos>0 0</g:pos><g:pos>4 0 9</g:pos><g:pos>4 3.5</g:pos><g:pos>0 0</g:pos>",
    "<g:coordinates>0,0 4,0,9\n4,3.5 0,0</g:coordinates>",
    "<g:coordinates cs=' ' ts=';' decimal=','>0 0; 4 0; 4 3,5; 0 0</g:coordinates>",
    "<g:coord><g:X>0</g:X><g:Y>0</g:Y></g:coord><g:posList>4 0 4 3.5 0 0</g:posList>",
  )
  expect shape_of(polygon("<g:LinearRing>{positions}</g:LinearRing>"))
    == :drawn([Polygon { rings: [triangle] }])
}

test "a dimension is inherited" {
  ring = "<g:LinearRing><g:posList>0 0 9 4 0 9 4 3.5 9 0 0 9</g:posList></g:LinearRing>"
  expect shape_of(polygon(ring, "srsDimension='3'")) == :drawn([Polygon { rings: [triangle] }])
}

test "GML 2's boundaries are read, with the outer one first" {
  hole = "<g:LinearRing><g:coordinates>1,2 3,4</g:coordinates></g:LinearRing>"
  geometry = "<g:Polygon><g:innerBoundaryIs>{hole}</g:innerBoundaryIs>"
    + "<g:outerBoundaryIs>{triangle_ring}</g:outerBoundaryIs></g:Polygon>"
  expect read_xml(collection(member(geometry), version: ""))[0].shape
    == :drawn([Polygon { rings: [triangle, [1.0, 2.0, 3.0, 4.0]] }])
}

test "a surface may have several pieces, and a ring several lines" {
  ring = "<g:Ring>" + line("0 0 4 0") + line("4 0 4 3.5 0 0") + "</g:Ring>"
  patch = "<g:PolygonPatch><g:exterior>{ring}</g:exterior></g:PolygonPatch>"
  members = "{polygon(triangle_ring)}<g:Surface><g:patches>{patch}</g:patches></g:Surface>"
  :drawn([first, second]) = shape_of(
    "<g:MultiSurface><g:surfaceMembers>{members}</g:surfaceMembers></g:MultiSurface>"
  ) else panic("expected two polygons")
  expect first.rings == [triangle] and second.rings[0].size == 10
}

table Fault | geometry: Text                           | reason: Str {
  word      | polygon(line("0 0 4 nan"))               | "isn't a number"
  odd       | polygon(line("0 0 4"))                   | "a coordinate missing"
  dimension | polygon(line("0 0"), "srsDimension='0'") | "other than 2 or 3"
  gap       | polygon("<g:Ring>" + line("0 0") + line("1 1") + "</g:Ring>") | "a gap"
  arc       | polygon("<g:Ring><g:Arc/></g:Ring>")     | "uses Arc"
  no_ring   | polygon("")                              | "exactly one outer ring"
  link      | "<g:surfaceMember xlink:href='#b'/>"     | "links to geometry"
  deep      | "<x>".repeat(2000) + "</x>".repeat(2000) | "nested too deeply"
}

test "an outline that can't be read says why" {
  fault = each(Fault.all)
  expect shape_of(fault.geometry) is :unreadable(reason) and reason.contains(fault.reason)
}

test "features are chosen by their ids, or by a field" {
  xml = collection(
    "<g:featureMembers><P fid='a'><PIN> é </PIN></P><P g:id='b'><PIN>c</PIN></P></g:featureMembers>"
      + "<member><FeatureCollection><member><P g:id='é' PIN='a'/></member></FeatureCollection></member>"
  )
  expect read_xml(xml).map(feature => feature.id) == ["a", "é"]
  expect read_xml(xml, id_field: "PIN").map(feature => feature.id) == ["é", "a"]
}

test "a coordinate system comes from the geometry, or else from the collection" {
  envelope = "<g:boundedBy><g:Envelope srsName='outer'/></g:boundedBy>"
  members = member(polygon(triangle_ring)) + member(polygon(triangle_ring, "srsName='own'"))
  expect read_xml(collection(envelope + members)).flat_map(feature => feature.systems)
    == ["outer", "own"]
}

test "broken XML is refused, and so is an entity from another file" {
  xml = each(
    "",
    "<a><b></a>",
    "<a>",
    "<?xml version='1.0' encoding='runes'?><a/>",
    "<!DOCTYPE a [<!ENTITY e SYSTEM 'other.xml'>]><a>&e;</a>",
  )
  expect read_xml(xml) fails BadXml { .. }
}

test "damaged input is read or refused, and never panics" (position: u16, new_byte: u8) {
  var xml = copy collection(member(polygon(triangle_ring))).bytes
  xml[Int(position) % xml.size] = new_byte
  var reader = Reader.open(none, ["a"], each(none, some(List<Text>())))
  reader.feed(xml) catch _ { return }
  contents = reader.finish() catch _ { return }
  expect contents.features.size <= 1
}

test "a piece that's inside something called a collection isn't lost" {
  piece = polygon(triangle_ring)
  group =
    "<g:GeometryCollection><g:geometryMember>{piece}</g:geometryMember></g:GeometryCollection>"
  expect shape_of(piece + group) is :drawn([_, _])
}

// A county names its own elements, and may use any word that GML does.
test "every feature is read with all of its pieces, whatever the elements around them are called" {
  names = ["Parcel", "TaxCollection", "FeatureCollection"]
  (kind, property, inner) = (each(names), each(names), each("part", "member", "featureMember"))
  piece = polygon(triangle_ring)
  shapes = "<{property}><{inner}>{piece}</{inner}></{property}><shape>{piece}</shape>"
  members = "<member><{kind} g:id='a'><PIN>é</PIN>{shapes}</{kind}></member>".repeat(2)
  xml = collection(
    each(
      members,
      "<member><ParcelCollection>{members}</ParcelCollection></member>",
      "<additionalObjects><SimpleFeatureCollection>{members}</SimpleFeatureCollection></additionalObjects>",
    )
  )

  both: Shape = :drawn(List.filled(2, Polygon { rings: [triangle] }))
  expect read_xml(xml).map(feature => feature.shape) == [both, both]
  expect read_xml(xml, id_field: "PIN").map(feature => feature.shape) == [both, both]
}

test "a piece that can't be read isn't passed over" {
  corners = "<g:posList>9 0 12 0 12 3</g:posList>"
  compact =
    "<ce:SimplePolygon xmlns:ce='http://www.opengis.net/gml/3.3/ce'>{corners}</ce:SimplePolygon>"
  pieces = "<g:surfaceMembers>{polygon(triangle_ring)}{compact}</g:surfaceMembers>"
  expect shape_of("<g:MultiSurface>{pieces}</g:MultiSurface>") is :unreadable(_)

  linked = "<member><Parcel g:id='a'><shape xlink:href='#b'/></Parcel></member>"
  expect read_xml(collection(linked))[0].shape is :unreadable(_)
}

test "a link to a deed isn't taken for a link to geometry" {
  details =
    "<g:descriptionReference xlink:href='deed.html'/><shape>{polygon(triangle_ring)}</shape>"
  expect read_xml(collection("<member><Parcel g:id='a'>{details}</Parcel></member>"))[0].shape
    == :drawn([Polygon { rings: [triangle] }])
}

const corner_list = "<g:posList>9 0 12 0 12 3 9 0</g:posList>"

// The shape of a feature with these properties, in a county that has a namespace or hasn't.
fn shape_with(properties: Str) -> Shape {
  xml = collection("<member><Parcel g:id='a'>{properties}</Parcel></member>")
  read_xml(each(xml, xml.replace(`xmlns="urn:county"`, "")))[0].shape
}

fn property(name: Str, content: Str) -> Text { "<{name}>{content}</{name}>" }

test "whatever may be land is either read or sent back" {
  known = polygon(triangle_ring)
  piece = each(
    "<ce:SimplePolygon xmlns:ce='http://www.opengis.net/gml/3.3/ce'>{corner_list}</ce:SimplePolygon>",
    "<x:Patch xmlns:x='urn:other'><g:exterior>{triangle_ring}</g:exterior></x:Patch>",
    "<g:Surface><g:patches><g:Cone><g:rows><g:Row>{corner_list}</g:Row></g:rows></g:Cone></g:patches></g:Surface>",
    "<g:OrientableSurface><g:baseSurface xlink:href='#b'/></g:OrientableSurface>",
    "<g:MultiPolygon><g:polygonMember xlink:href='#b'/></g:MultiPolygon>",
    "<MultiSurface xmlns=''><surfaceMember xlink:href='#b'/></MultiSurface>",
    known.replace("</g:Polygon>", "<g:interior xlink:href='#b'/></g:Polygon>"),
    polygon("<g:Ring><g:curveMember xlink:href='#b'/></g:Ring>"),
  )
  properties = each(
    property("shape", piece),
    property("shape", known) + property("annex", piece),
    property("shape", property("g:MultiGeometry", property("g:geometryMembers", known + piece))),
    "<shape xlink:href='#b'/><label><g:Point><g:pos>1 1</g:pos></g:Point></label>",
    "<g:extentOf xlink:href='#b'/>" + property("shape", known),
  )
  expect shape_with(properties) is :unreadable(_)
}

test "whatever isn't land changes nothing" {
  label = each(
    "<g:description xlink:href='deed.html'/>",
    "<g:descriptionReference xlink:href='deed.html'/>",
    "<g:metaDataProperty xlink:href='survey.xml'/>",
    "<g:metaDataProperty><survey><by xlink:href='#b'/></survey></g:metaDataProperty>",
    "<g:name>Oak</g:name>",
  )
  other = each(
    "<owner xlink:href='#b'/>",
    "<coordinates>40.1,-76.3</coordinates>",
    "<g:boundedBy><g:Envelope><g:pos>0 0</g:pos><g:pos>4 4</g:pos></g:Envelope></g:boundedBy>",
    "<label><g:Point><g:pos>1 1</g:pos></g:Point></label>",
    "<lane><g:LineString>{corner_list}</g:LineString></lane>",
    "<lane><g:Curve><g:segments><g:Arc>{corner_list}</g:Arc></g:segments></g:Curve></lane>",
    "<wells><g:MultiPoint><g:pointMember xlink:href='#b'/></g:MultiPoint></wells>",
  )
  labeled = polygon(triangle_ring).replace("<g:exterior>", "{label}<g:exterior>")
  expect shape_with(label + other + property("shape", labeled))
    == :drawn([Polygon { rings: [triangle] }])
}

test "a county's own id attribute isn't taken for the gml:id" {
  xml = collection("<member><P id='é' g:id='a'/></member>")
  expect read_xml(xml).map(feature => feature.id) == ["a"]
}

// The order of attributes means nothing in XML.
test "a feature's id doesn't depend on the order of its attributes" {
  (field, right, wrong) = each(
    ("", "g:id", each("fid", "id", "xml:id")),
    ("", "fid", each("id", "xml:id")),
    ("id", "id", each("g:id", "fid")),
  )
  attributes = each("{right}='a' {wrong}='é'", "{wrong}='é' {right}='a'")
  xml = collection("<member><P {attributes}/></member>", version: each("", "/3.2"))
  expect read_xml(xml, if field == "" { none } else { field }).map(feature => feature.id) == ["a"]
}

// From the outside in: two collections, the feature, its surface, polygon, ring and positions.
test "a polygon is in the nearest coordinate system that's named" (is_named: [Bool; 7]) {
  names = List.filled_by(7, level => if is_named[level] { "srsName='{level}'" } else { "" })
  bounds = names.map(
    name => property("g:boundedBy", if name == "" { "<g:Null/>" } else { "<g:Envelope {name}/>" })
  )
  ring = "<g:LinearRing {names[5]}><g:posList {names[6]}>0 0 4 0 4 3 0 0</g:posList></g:LinearRing>"
  surface = "<g:MultiSurface {names[3]}>{property("g:surfaceMember", polygon(ring, names[4]))}</g:MultiSurface>"
  parcel = "<member><Parcel g:id='a'>{bounds[2]}<shape>{surface}</shape></Parcel></member>"

  // Another collection comes first, and its system is no concern of this one's.
  members = ["<g:boundedBy><g:Envelope srsName='other'/></g:boundedBy>", bounds[1] + parcel].map(
    content => property("member", property("FeatureCollection", content))
  )
  systems = read_xml(collection(bounds[0] + members.join("")))[0].systems
  expect systems.last() == is_named.find_last_where(named => named).map(level => "{level}")
  expect not systems.has("other")
}

test "every feature but a road is an obstacle, even one that isn't wanted or has no id" {
  members = ["g:id='a'", "g:id='other'", "", "g:id='lane'"].map(
    id => "<member><Parcel {id}>{polygon(triangle_ring)}</Parcel></member>"
  )
  contents = read_contents(collection(members.join("")), none, some(["lane"]))
  expect contents.features.size == 1
  expect contents.obstacles == List.filled(3, Polygon { rings: [triangle] })
}

test "a faulty feature is an obstacle as far as it can be read" {
  known = polygon(triangle_ring)
  arc = "<g:curveMember><g:Arc><g:posList>4 0 4 3.5 0 0</g:posList></g:Arc></g:curveMember>"
  geometry = each(
    known + "<g:surfaceMember xlink:href='#b'/>",
    polygon(line("4")) + known,
    polygon(line("0 0 4 0 4 3.5 0 0 4")),
    polygon("<g:Ring>{line("0 0")}{arc}</g:Ring>"),
    polygon(line("0 0 4 0 4 nan 4 3.5 0 0")),
    polygon("<g:Ring>{line("0 0 4 0")}{line("4 3.5 0 0")}</g:Ring>"),
    known.replace("</g:Polygon>", "<g:interior>{line("2 1 3 1 3 2 x y")}</g:interior></g:Polygon>"),
    "<x:Patch xmlns:x='urn:other'><g:posList>0 0 4 0 4 3.5 0 0</g:posList></x:Patch>",
    "<x>".repeat(2000) + known + "</x>".repeat(2000),
  )
  contents = read_contents(collection(member(geometry)), none, some([]))
  expect contents.features[0].shape is :unreadable(_)
  expect contents.obstacles.flat_map(each => each.rings).filter(ring => ring.size > 0) == [triangle]
}

// Writes the numbers in one of GML's ways, with this many to a position.
fn written(numbers: [Int], size: Size, way: Str) -> Text {
  positions = numbers.chunks(size).map(position => position.map(number => "{number}"))
  match way {
    "posList" => {
      "<g:posList srsDimension='{size}'>{positions.map(each => each.join(" ")).join(" ")}</g:posList>"
    }
    "coordinates" => property("g:coordinates", positions.map(each => each.join(",")).join(" "))
    else => positions.map(each => property("g:pos", each.join(" "))).join("")
  }
}

test "a ring that's cut short anywhere is an obstacle as far as it has whole positions" {
  (way, size) = (each("posList", "coordinates", "pos"), each(2, 3))
  count = each(0..=15)
  ring = written(List.filled_by(count, number => number), size, way)
  geometry = polygon(property("g:LinearRing", ring))
  contents = read_contents(collection(member(geometry)), none, some([]))

  // A position that's written by itself needs no height.
  whole = if way == "posList" { count / size } else { (count + size - 2) / size }
  expected = List.filled_by(2 * whole, at => F64(at / 2 * size + at % 2))
  expect contents.obstacles == [Polygon { rings: [expected] }]
}
