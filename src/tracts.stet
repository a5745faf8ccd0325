// A tract is one connected piece of land: an outer ring, less its holes.
import graph
import ./defects { Defect }
import ./edges { Edge }
import ./grid { Bounds, Point, TwiceArea }
import ./rings { Ring, shoelace }
import ./spatial { Index }

// The first ring is the outer one, and the rest are holes.
pub type Tract { pub readonly rings: List<Ring>, index: Index }
  claim @rings.size >= 1 and @index.items.size == @rings.size

// Rings may touch at single points, but a loop of such touches would fence off part of the land.
// That also rules out a hole that crosses another ring at their corners, since it has to cross
// back.
fn check_contacts(rings: [Ring], index: Index) {
  // Rings and touching points are the nodes of a graph, which mustn't have a cycle.
  var nodes = Map<Point, Size>(), links = Set<(Size, Point)>(), connected = graph.UnionFind()
  for hole in 1..rings.size {
    for other in index.meeting(index.items[hole]).filter(position => position < hole) {
      for point in touching_points(rings[hole], rings[other]) {
        node = nodes.get_or_insert(point, rings.size + nodes.size)
        for ring in [hole, other] {
          if links.add((ring, point)) and not connected.union(ring, node) {
            fail Defect { flaw: :hole_divides, near: point }
          }
        }
      }
    }
  }
}

// Fails if the rings do more than touch.
fn touching_points(hole: Ring, other: Ring) -> List<Point> {
  var points = List<Point>()
  for edge in hole.edges {
    for nearby in other.edges_near(edge.bounds()) {
      if edge.crosses(nearby) or edge.runs_along(nearby) {
        fail Defect { flaw: :hole_crosses, near: edge.meeting_point(nearby) }
      }

      points.append(edge.contacts(nearby))
    }
  }

  points
}

// The rings that have the point strictly inside them.
fn rings_around(rings: [Ring], index: Index, point: Point) -> List<Size> {
  index.meeting(Bounds.between(point, point)).filter(ring => rings[ring].side_of(point) == :inside)
}

// Each hole has to be inside the outer ring and no other. Two rings touch once at most, so one end
// or the other of any edge shows which side a hole is on.
fn check_nesting(rings: [Ring], index: Index) {
  for hole in rings[1..] {
    edge = hole.edges[0]
    around = rings_around(rings, index, edge.from) + rings_around(rings, index, edge.to)
    if around.max() != 0 { fail Defect { flaw: :hole_outside, near: edge.from } }
  }
}

pub fn Tract.of(take outer: Ring, take holes: List<Ring>) -> Tract {
  claim if succeeds {
    result.rings.map(ring => ring.edges) == [old outer.edges] + (old holes).map(hole => hole.edges)
  }

  var rings = holes
  rings.insert(0, outer)
  index = Index(rings.map(ring => ring.bounds()))
  check_contacts(rings, index)
  check_nesting(rings, index)
  Tract { rings, index }
}

pub fn Tract.area(self) -> TwiceArea {
  // Every hole is taken away, whichever direction the rings were drawn in.
  claim result
    == shoelace(@rings[0].edges).abs() - @rings[1..].sum(hole => shoelace(hole.edges).abs())

  // A hole never adds land.
  claim result <= shoelace(@rings[0].edges).abs()

  var area = @rings[0].signed_area.abs()
  for hole in @rings[1..] { area -= hole.signed_area.abs() }
  area
}

pub fn Tract.bounds(self) -> Bounds { @index.items[0] }

// The edges whose bounds meet the target, each turned so that the tract's land is on its left.
pub fn Tract.edges_near(self, target: Bounds) -> List<Edge> {
  @index.meeting(target).flat_map(position => {
    ring = @rings[position]
    has_land_on_left = (position == 0) == (ring.signed_area > 0)
    ring.edges_near(target).map(edge => if has_land_on_left { edge } else { edge.reversed() })
  })
}

pub fn Tract.edges(self) -> List<Edge> { @edges_near(@bounds()) }

// Whether the point is in the tract's land. One that's on the line of a hole counts.
pub fn Tract.surrounds(self, point: Point) -> Bool { rings_around(@rings, @index, point) == [0] }
