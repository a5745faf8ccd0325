// A tract is one connected piece of land: an outer ring, less its holes.
import ./borders { Tolerance }
import ./edges { Edge }
import ./grid { Bounds, Point, TwiceArea, covers }
import ./holes { Layout }
import ./rings { Ring, edges_meeting, rings_around, shoelace }
import ./spatial { Index }

part proofs/tracts

// The first ring is the outer one, and the rest are holes.
pub type Tract { pub readonly rings: List<Ring>, index: Index, whole: Bounds }
  claim @rings.size >= 1 and @index.items.size == @rings.size
  claim every at, ring in @rings {
    every edge in ring.edges { covers(@index.items[at], edge.bounds()) }
  }
  claim every item in @index.items { covers(@whole, item) }

// Fails with a Defect unless the holes follow the rules in holes.stet.
pub fn Tract.of(take outer: Ring, take holes: List<Ring>, tolerance: Tolerance) -> Tract {
  claim if succeeds {
    result.rings.map(ring => ring.edges) == [old outer.edges] + (old holes).map(hole => hole.edges)
  }

  claim if (old holes).is_empty() { succeeds }

  var rings = holes
  rings.insert(0, outer)
  index = Index(rings.map(ring => ring.bounds()))
  _ = Layout { rings, index, tolerance }.check()

  var whole = index.items[0]
  for item in index.items { whole = whole.joined(item) }
  Tract { rings, index, whole }
}

// The outer ring's area less every hole's, whichever direction the rings were drawn in.
pub spec fn Tract.net_area(self) -> Int {
  shoelace(@rings[0].edges).abs() - @rings[1..].sum(hole => shoelace(hole.edges).abs())
}

pub fn Tract.area(self) -> TwiceArea {
  claim result == @net_area()

  // A hole never adds land.
  claim result <= shoelace(@rings[0].edges).abs()

  var area = @rings[0].signed_area.abs()
  for hole in @rings[1..] { area -= hole.signed_area.abs() }
  area
}

// Turns an edge of the ring at this position so that the tract's land is on its left.
fn turned(edge: Edge, position: Int, ring: Ring) -> Edge {
  if (position == 0) == (ring.signed_area > 0) { edge } else { edge.reversed() }
}

// Every edge of every ring, with the land on its left.
pub spec fn Tract.outline(self) -> List<Edge> {
  range_list(0, @rings.size).flat_map(position => turned_ring(@rings, position))
}

pub spec fn turned_ring(rings: [Ring], position: Int) -> List<Edge> {
  at = Size.of(position) else return []
  ring = rings.get(at) else return []
  ring.edges.map(edge => turned(edge, at, ring))
}

// The edges of the ring at this position, with the land on their left.
pub fn Tract.ring_edges(self, position: Size) -> List<Edge> {
  claim result == turned_ring(@rings, position)

  ring = @rings[position]
  ring.edges.map(edge => turned(edge, position, ring))
}

pub fn Tract.bounds(self) -> Bounds {
  claim every edge in @outline() { covers(result, edge.bounds()) }

  @whole
}

fn Tract.ring_near(self, position: Size, target: Bounds) -> List<Edge> {
  claim is_permutation(result, edges_meeting(turned_ring(@rings, position), target))

  ring = @rings[position]
  near = ring.edges_near(target)
  near.map(edge => turned(edge, position, ring))
}

// The edges whose bounds meet the target, each turned so that the tract's land is on its left.
pub fn Tract.edges_near(self, target: Bounds) -> List<Edge> {
  // It finds each one, once.
  claim is_permutation(result, edges_meeting(@outline(), target))

  found = @index.meeting(target)
  var near = List<Edge>()
  for done, position in found {
    invariant every edge: Edge {
      near.count_of(edge) == found[..done].sum(at => copies_near(@rings, at, target, edge))
    }

    near.append(@ring_near(position, target))
  }

  prove every edge: Edge {
    near.count_of(edge) == edges_meeting(@outline(), target).count_of(edge)
  } by {
    permutation_sum(
      found,
      spatial.scan(@index.items, target),
      at => copies_near(@rings, at, target, edge),
    )
    other_rings_have_none(self, target, edge, @rings.size)
  }

  near
}

// The edges that pass within the margin of the point, with the land on their left.
pub fn Tract.edges_at(self, point: Point, margin: Int) -> List<Edge> {
  @index.meeting(Bounds.around(point, margin)).flat_map(position => {
    ring = @rings[position]
    ring.edges_at(point, margin).map(edge => turned(edge, position, ring))
  })
}

pub fn Tract.has_edge_at(self, point: Point, margin: Int) -> Bool {
  @index.meeting(Bounds.around(point, margin)).any(at => @rings[at].has_edge_at(point, margin))
}

// Whether the point is in the tract's land. One that's on the line of a hole counts.
pub fn Tract.surrounds(self, point: Point) -> Bool { rings_around(@rings, @index, point) == [0] }
