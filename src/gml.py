"""The Python side of gml.stet, for GML 2, 3.1 and 3.2.

Outlines are read in two ways:
- The read_ functions are strict. They're for the parcels that are measured, and any fault sends one back.
- The sketch_ functions are for obstacles. A parcel is in the way of a road even if it's faulty, so they
  keep as much of it as they can, and never fail.

Reader, at the end, finds each feature in the file and hands it to one or both.
"""
import re
from xml.etree import ElementTree

from stet import BadXml, Contents, Feature, Polygon, Shape

GML_NAMESPACES = ("{http://www.opengis.net/gml}", "{http://www.opengis.net/gml/3.2}")
MEMBER_NAMES = {"featureMember", "featureMembers", "member"}
POLYGON_NAMES = {"Polygon", "PolygonPatch", "Rectangle", "Triangle"}
LINE_NAMES = {"LinearRing", "LineString", "LineStringSegment"}
LINE_GROUP_NAMES = {"Ring", "curveMember", "Curve", "CompositeCurve", "segments"}
LABEL_NAMES = {"name", "description", "descriptionReference", "identifier", "metaDataProperty"}
PIECE_NAMES = {"surfaceMember", "polygonMember", "geometryMember", "baseSurface"}
OUTER_NAMES = {"exterior", "outerBoundaryIs"}
HOLE_NAMES = {"interior", "innerBoundaryIs"}
POSITION_NAMES = {"posList", "pos", "coordinates", "coord"}
OUTLINE_NAMES = OUTER_NAMES | POSITION_NAMES
LANDLESS_NAMES = LINE_NAMES | LINE_GROUP_NAMES | LABEL_NAMES | {
    "Point", "MultiPoint", "MultiCurve", "MultiLineString", "boundedBy", "Envelope", "Box",
}
ID_NAMES = [namespace + "id" for namespace in GML_NAMESPACES] + ["fid"]
LINK = "{http://www.w3.org/1999/xlink}href"

# Python's float also takes "nan", "1_0" and other scripts' digits.
NUMBER = re.compile(r"[-+]?([0-9]+(\.[0-9]*)?|\.[0-9]+)([eE][-+]?[0-9]+)?")


class Unreadable(Exception):
    """A fault in one feature's outline."""


def local_name(name):
    return name.rpartition("}")[2]


def gml_name(element):
    """The element's name, or None if it belongs to some other vocabulary."""
    is_gml = element.tag.startswith(GML_NAMESPACES) or not element.tag.startswith("{")
    return local_name(element.tag) if is_gml else None


def contents(element):
    return [child for child in element if gml_name(child) not in LABEL_NAMES]


def parse_position(words):
    """Returns x and y, and drops any height."""
    if len(words) not in (2, 3):
        raise Unreadable("has a position that isn't two or three numbers")
    if not all(NUMBER.fullmatch(word) for word in words):
        raise Unreadable("has a coordinate that isn't a number")
    return float(words[0]), float(words[1])


def split_positions(element, dimension):
    """Returns the words of each position, and how many words are left over at the end of a posList."""
    name, text = gml_name(element), element.text or ""
    if name == "pos":
        return [text.split()], 0
    if name == "coord":
        return [[(axis.text or "").strip() for axis in element]], 0
    if name == "posList":
        dimension = element.get("srsDimension", element.get("dimension", dimension))
        if dimension not in ("2", "3"):
            raise Unreadable("has a dimension other than 2 or 3")
        words, size = text.split(), int(dimension)
        return zip(*[iter(words)] * size), len(words) % size  # That takes `size` words at a time.
    if name == "coordinates":
        between_tuples, between_axes = element.get("ts", " "), element.get("cs") or ","
        decimal = element.get("decimal") or "."
        tuples = text.split(between_tuples if between_tuples.strip() else None)
        positions = [each.strip().split(between_axes) for each in tuples if each.strip()]
        return ([word.strip().replace(decimal, ".") for word in words] for words in positions), 0
    raise Unreadable(f"uses {local_name(element.tag)}, which isn't supported")


def flatten(positions):
    """Returns x, y, x, y and so on."""
    return [axis for position in positions for axis in position]


# Reading a parcel strictly.


def refuse_link(element):
    """Passing over a link would silently lose a hole, or a piece of the parcel."""
    if LINK in element.attrib and len(element) == 0:
        raise Unreadable("links to geometry elsewhere, which isn't supported")


def read_positions(element, dimension):
    positions, left_over = split_positions(element, dimension)
    if left_over:
        raise Unreadable("has a position with a coordinate missing")
    return [parse_position(words) for words in positions]


def read_line(element, dimension):
    """Returns the positions along a ring, or along one of the lines that make one up."""
    refuse_link(element)
    name, dimension = gml_name(element), element.get("srsDimension", dimension)
    if name in LINE_NAMES:
        return [position for child in contents(element) for position in read_positions(child, dimension)]
    if name not in LINE_GROUP_NAMES:
        raise Unreadable(f"uses {local_name(element.tag)}, but only straight lines are supported")

    positions = []
    for child in contents(element):
        line = read_line(child, dimension)
        if positions and line and positions[-1] != line[0]:
            raise Unreadable("has a gap between two of its lines")
        positions += line
    return positions


def read_polygon(element, dimension):
    outer, holes = [], []
    for boundary in contents(element):
        refuse_link(boundary)
        name = gml_name(boundary)
        if name not in OUTER_NAMES and name not in HOLE_NAMES:
            raise Unreadable(f"uses {local_name(boundary.tag)}, which isn't supported")
        rings = outer if name in OUTER_NAMES else holes
        rings += [flatten(read_line(ring, dimension)) for ring in boundary]
    if len(outer) != 1:
        raise Unreadable("has a polygon without exactly one outer ring")
    return Polygon(outer + holes)


def find_polygons(element, dimension="2", system=None):
    """Yields each polygon at or below the element, with the names of its coordinate system."""
    dimension, system = element.get("srsDimension", dimension), element.get("srsName", system)
    if gml_name(element) in POLYGON_NAMES:
        # Its rings and their positions may each name one too.
        names = [each.get("srsName") for each in element.iter() if each.get("srsName")]
        yield read_polygon(element, dimension), names or [system]
        return

    for child in element:
        # A name with no namespace may be the county's own, such as a link to an owner.
        name, is_surely_gml = gml_name(child), child.tag.startswith(GML_NAMESPACES)
        if name in LANDLESS_NAMES:
            continue
        if is_surely_gml or name in PIECE_NAMES:
            refuse_link(child)
        if is_surely_gml and name in OUTLINE_NAMES:
            raise Unreadable(f"uses {local_name(element.tag)}, which isn't supported")
        yield from find_polygons(child, dimension, system)


def envelope_system(element):
    """The coordinate system that a feature's or a collection's boundedBy gives to all that's in it."""
    envelope = element.find("{*}boundedBy/*")
    return None if envelope is None else envelope.get("srsName")


def read_feature(element, feature_id, default_system):
    try:
        found = list(find_polygons(element, system=envelope_system(element) or default_system))
        if not found:
            # Any of the county's own properties may be the one that has its outline.
            for each in element.iter():
                refuse_link(each)
    except Unreadable as reason:
        return Feature(feature_id, [], Shape.unreadable(str(reason)))
    except RecursionError:
        return Feature(feature_id, [], Shape.unreadable("is nested too deeply"))

    systems = [name for _, names in found for name in names if name]
    return Feature(feature_id, systems, Shape.drawn([polygon for polygon, _ in found]))


# Sketching an obstacle.


def walk(element, dimension, skipped):
    """Yields the element and those below it, each with its dimension, however deeply they're nested."""
    waiting = [(element, dimension)]
    while waiting:
        element, dimension = waiting.pop()
        dimension = element.get("srsDimension", dimension)
        yield element, dimension
        waiting += [(child, dimension) for child in reversed(element) if gml_name(child) not in skipped]


def sketch_positions(element, dimension):
    """Passes over each position that can't be read, and any words that are left over."""
    try:
        positions, _ = split_positions(element, dimension)
    except Unreadable:
        return []  # With no dimension, nothing says where one position ends.

    readable = []
    for words in positions:
        try:
            readable.append(parse_position(words))
        except Unreadable:
            continue
    return readable


def sketch_outer_ring(ring, dimension):
    """Goes through every position that can be read, even those of an arc."""
    positions = []
    for element, dimension in walk(ring, dimension, LABEL_NAMES):
        if gml_name(element) in POSITION_NAMES:
            positions += sketch_positions(element, dimension)
    return flatten(positions)


def sketch_holes(rings, dimension):
    """A hole is open ground, so it's kept only if all of it can be read. Any other is left as land."""
    holes = []
    for ring in rings:
        try:
            holes.append(flatten(read_line(ring, dimension)))
        except (Unreadable, RecursionError):
            continue
    return holes


def rings_in(surface, boundary_names):
    return [ring for boundary in surface if gml_name(boundary) in boundary_names for ring in boundary]


def is_surface(element):
    """Whether it's a polygon, or is some other kind of surface that has an outline."""
    return gml_name(element) in POLYGON_NAMES or any(
        child.tag.startswith(GML_NAMESPACES) and gml_name(child) in OUTLINE_NAMES for child in element
    )


def sketch_polygons(feature):
    """Yields the feature's polygons as far as they can be read."""
    for surface, dimension in walk(feature, "2", LANDLESS_NAMES):
        if is_surface(surface):
            holes = sketch_holes(rings_in(surface, HOLE_NAMES), dimension)
            for ring in rings_in(surface, OUTER_NAMES) or [surface]:
                yield Polygon([sketch_outer_ring(ring, dimension)] + holes)


# Finding the features in a file.


def id_of(element, field):
    if field is not None:
        for child in element:
            if local_name(child.tag) == field:
                return (child.text or "").strip()
    for name in ID_NAMES if field is None else (field,):
        if name in element.attrib:
            return element.get(name).strip()

    # Failing that, the attribute may be in any namespace.
    for name, value in element.attrib.items():
        if local_name(name) in (("id", "fid") if field is None else (field,)):
            return value.strip()
    return None


# Where an element is. A member holds features, and a detail is anywhere below a feature or a boundedBy.
OUTSIDE, MEMBER, FEATURE, DETAIL = "outside", "member", "feature", "detail"


class Reader:
    def __init__(self, id_field, wanted, roads):
        self.id_field = id_field
        self.wanted = set(wanted)
        self.roads = None if roads is None else set(roads)
        self.parser = ElementTree.XMLPullParser(["start", "end"])
        self.open_elements = []
        self.roles = []
        self.envelope_systems = {}  # For each open collection that has an envelope.
        self.features = []
        self.obstacles = []

    @staticmethod
    def open(id_field, wanted, roads):
        return Reader(id_field, wanted, roads)

    def feed(self, chunk):
        self.advance(lambda: self.parser.feed(bytes(chunk)))

    def finish(self):
        self.advance(self.parser.close)
        return Contents(self.features, self.obstacles)

    def advance(self, step):
        try:
            step()
            events = list(self.parser.read_events())
        except (ElementTree.ParseError, LookupError, ValueError) as error:  # The last two are for encodings.
            raise BadXml(str(error)) from None

        for event, element in events:
            if event == "start":
                self.roles.append(self.role_of(element) if self.roles else OUTSIDE)
                self.open_elements.append(element)
            else:
                self.open_elements.pop()
                self.end_element(element, self.roles.pop())

    def is_in_collection(self):
        """Whether the innermost open element may have members. A feature may itself be a collection."""
        if self.roles[-1] == DETAIL:
            return False
        return len(self.roles) == 1 or self.open_elements[-1].tag.endswith("Collection")

    def role_of(self, element):
        outer_role = self.roles[-1]
        if outer_role == MEMBER:
            return FEATURE
        if self.is_in_collection() and local_name(element.tag) in MEMBER_NAMES:
            return MEMBER
        return OUTSIDE if outer_role == OUTSIDE and local_name(element.tag) != "boundedBy" else DETAIL

    def default_system(self):
        """That of the innermost open collection that names one."""
        return next(filter(None, map(self.envelope_systems.get, reversed(self.open_elements))), None)

    def end_element(self, element, role):
        if role == FEATURE:
            feature_id = id_of(element, self.id_field)
            if feature_id in self.wanted:
                self.features.append(read_feature(element, feature_id, self.default_system()))
            if self.roads is not None and feature_id not in self.roads:
                self.obstacles += sketch_polygons(element)

        if role == DETAIL:
            if self.is_in_collection() and local_name(element.tag) == "boundedBy":
                self.envelope_systems[self.open_elements[-1]] = envelope_system(self.open_elements[-1])
        elif self.open_elements:
            # Forget the XML that has been read, so that it doesn't pile up in memory.
            self.envelope_systems.pop(element, None)
            self.open_elements[-1].remove(element)
