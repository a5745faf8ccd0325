// A tract is one connected piece of land: an outer ring, less its holes.
import graph
import ./borders { Tolerance }
import ./defects { Defect }
import ./edges { Edge }
import ./grid { Bounds, Point, TwiceArea, covers }
import ./rings { Ring, Side, edges_meeting, shoelace }
import ./spatial { Index }
import ./touches { Pairing }

part proofs/tracts

// The first ring is the outer one, and the rest are holes. `has_corner_across` says whether any two
// of them only touch thanks to the tolerance.
pub type Tract {
  pub readonly rings: List<Ring>,
  pub readonly has_corner_across: Bool,
  index: Index,
  whole: Bounds,
}
  claim @rings.size >= 1 and @index.items.size == @rings.size
  claim every at, ring in @rings {
    every edge in ring.edges { covers(@index.items[at], edge.bounds()) }
  }
  claim every item in @index.items { covers(@whole, item) }

// Rings may touch at single points, but a loop of such touches would fence off part of the land.
// That also rules out a hole that crosses another ring at their corners, since it has to cross
// back. Returns the pairs of rings, both ways around, that touch where a corner is a little across.
fn check_contacts(
  rings: [Ring],
  index: Index,
  tolerance: Tolerance,
  with_near_misses: Bool,
) -> Set<(Size, Size)> {
  // Rings and touching points are the nodes of a graph, which mustn't have a cycle.
  var nodes = Map<Point, Size>(), links = Set<(Size, Point)>(), connected = graph.UnionFind()
  var across = Set<(Size, Size)>()
  for hole in 1..rings.size {
    for other in index.meeting(index.items[hole]).filter(position => position < hole) {
      wrong_side: Side = if other == 0 { :outside } else { :inside }
      pairing = Pairing { hole: rings[hole], other: rings[other], wrong_side, tolerance }
      var found = pairing.touches()
      if found.is_across { across.extend([(hole, other), (other, hole)]) }
      if with_near_misses { pairing.add_near_misses(edit found.points) }

      for point in found.points {
        node = nodes.get_or_insert(point, rings.size + nodes.size)
        for ring in [hole, other] {
          if links.add((ring, point)) and not connected.union(ring, node) {
            fail Defect { flaw: :hole_divides, near: point }
          }
        }
      }
    }
  }

  across
}

// The rings that have the point strictly inside them.
fn rings_around(rings: [Ring], index: Index, point: Point) -> List<Size> {
  index.meeting(Bounds.between(point, point)).filter(ring => rings[ring].side_of(point) == :inside)
}

// Each hole has to be inside the outer ring and no other. Two rings touch once at most, so one end
// or the other of any edge shows which side a hole is on. If a corner of one is across the other,
// all the rest have been checked already.
fn check_nesting(rings: [Ring], index: Index, across: Set<(Size, Size)>) {
  var land = rings[0].signed_area.abs()
  for hole in 1..rings.size {
    edge = rings[hole].edges[0]
    var around = rings_around(rings, index, edge.from) + rings_around(rings, index, edge.to)
    around.retain(ring => not across.has((hole, ring)))
    if across.has((hole, 0)) { around.push(0) }

    // A wide tolerance could let holes cover all of a tiny tract.
    land -= rings[hole].signed_area.abs()
    if around.max() != 0 or land <= 0 { fail Defect { flaw: :hole_outside, near: edge.from } }
  }
}

pub fn Tract.of(take outer: Ring, take holes: List<Ring>, tolerance: Tolerance) -> Tract {
  claim if succeeds {
    result.rings.map(ring => ring.edges) == [old outer.edges] + (old holes).map(hole => hole.edges)
  }

  claim if (old holes).is_empty() { succeeds }

  var rings = holes
  rings.insert(0, outer)
  index = Index(rings.map(ring => ring.bounds()))
  across = check_contacts(rings, index, tolerance, with_near_misses: false)

  // If holes were drawn to cut the land apart, rounding may have put one corner across and left
  // another short. A tract with no corner across is judged exactly.
  if not across.is_empty() {
    _ = check_contacts(rings, index, tolerance, with_near_misses: true)
  }

  check_nesting(rings, index, across)

  var whole = index.items[0]
  for item in index.items { whole = whole.joined(item) }
  Tract { rings, has_corner_across: not across.is_empty(), index, whole }
}

// The outer ring's area less every hole's, whichever direction the rings were drawn in.
pub spec fn Tract.net_area(self) -> Int {
  shoelace(@rings[0].edges).abs() - @rings[1..].sum(hole => shoelace(hole.edges).abs())
}

pub fn Tract.area(self) -> TwiceArea {
  claim result == @net_area()

  // A hole never adds land.
  claim result <= shoelace(@rings[0].edges).abs()

  var area = @rings[0].signed_area.abs()
  for hole in @rings[1..] { area -= hole.signed_area.abs() }
  area
}

// Turns an edge of the ring at this position so that the tract's land is on its left.
fn turned(edge: Edge, position: Int, ring: Ring) -> Edge {
  if (position == 0) == (ring.signed_area > 0) { edge } else { edge.reversed() }
}

// Every edge of every ring, with the land on its left.
pub spec fn Tract.outline(self) -> List<Edge> {
  range_list(0, @rings.size).flat_map(position => turned_ring(@rings, position))
}

pub spec fn turned_ring(rings: [Ring], position: Int) -> List<Edge> {
  at = Size.of(position) else return []
  ring = rings.get(at) else return []
  ring.edges.map(edge => turned(edge, at, ring))
}

// The edges of the ring at this position, with the land on their left.
pub fn Tract.ring_edges(self, position: Size) -> List<Edge> {
  claim result == turned_ring(@rings, position)

  ring = @rings[position]
  ring.edges.map(edge => turned(edge, position, ring))
}

pub fn Tract.bounds(self) -> Bounds {
  claim every edge in @outline() { covers(result, edge.bounds()) }

  @whole
}

fn Tract.ring_near(self, position: Size, target: Bounds) -> List<Edge> {
  claim is_permutation(result, edges_meeting(turned_ring(@rings, position), target))

  ring = @rings[position]
  near = ring.edges_near(target)
  near.map(edge => turned(edge, position, ring))
}

// The edges whose bounds meet the target, each turned so that the tract's land is on its left.
pub fn Tract.edges_near(self, target: Bounds) -> List<Edge> {
  // It finds each one, once.
  claim is_permutation(result, edges_meeting(@outline(), target))

  found = @index.meeting(target)
  var near = List<Edge>()
  for done, position in found {
    invariant every edge: Edge {
      near.count_of(edge) == found[..done].sum(at => copies_near(@rings, at, target, edge))
    }

    near.append(@ring_near(position, target))
  }

  prove every edge: Edge {
    near.count_of(edge) == edges_meeting(@outline(), target).count_of(edge)
  } by {
    permutation_sum(
      found,
      spatial.scan(@index.items, target),
      at => copies_near(@rings, at, target, edge),
    )
    other_rings_have_none(self, target, edge, @rings.size)
  }

  near
}

pub fn Tract.edges(self) -> List<Edge> {
  claim is_permutation(result, @outline())

  @edges_near(@bounds())
}

// The edges that pass within the margin of the point, with the land on their left.
pub fn Tract.edges_at(self, point: Point, margin: Int) -> List<Edge> {
  @index.meeting(Bounds.around(point, margin)).flat_map(position => {
    ring = @rings[position]
    ring.edges_at(point, margin).map(edge => turned(edge, position, ring))
  })
}

pub fn Tract.has_edge_at(self, point: Point, margin: Int) -> Bool {
  @index.meeting(Bounds.around(point, margin)).any(at => @rings[at].has_edge_at(point, margin))
}

// Whether the point is in the tract's land. One that's on the line of a hole counts.
pub fn Tract.surrounds(self, point: Point) -> Bool { rings_around(@rings, @index, point) == [0] }

// Whether a corner of this hole would be across another ring, if it were at the point.
pub fn Tract.is_across(self, hole: Size, point: Point) -> Bool {
  @rings[0].side_of(point) == :outside
    or rings_around(@rings, @index, point).any(ring => ring != 0 and ring != hole)
}
