// How much of a farm's boundary borders protected land, or faces it across a road. Adding up its
// borders would count some of the boundary twice wherever two protected parcels overlap, so this
// marks them off along each edge.
import ./blocks { Link }
import ./edges { Edge }
import ./grid { Micrometers }
import ./house_lots { HouseLots }
import ./land { Land }
import ./roads { FacingOutline }
import ./spans { Span, count_covered, covered_length }
import ./tracts { Tract, turned_ring }

// `boundary` leaves out the borders and roads between the farm's own plots. It also leaves out
// `lot_rims`, which is the rest of its house lots' rims, other than protected frontage.
pub type Frontage {
  pub readonly boundary: Micrometers,
  pub readonly protected: Micrometers,
  pub readonly lot_rims: Micrometers = 0,
}
  // A farm never has more protected frontage than it has boundary.
  claim 0 <= @protected <= @boundary
  claim @lot_rims >= 0

fn Frontage.add_edge(edit self, length: Size, internal: [Span], fronted: [Span], is_lot_rim: Bool) {
  // However often a part of the edge is marked, it counts once.
  claim @boundary + @lot_rims
    == old @boundary + old @lot_rims + length - count_covered(internal, length)
  claim @protected - old @protected
    == count_covered(copy internal + fronted, length) - count_covered(internal, length)
  claim @lot_rims - old @lot_rims
    == if is_lot_rim { length - count_covered(copy internal + fronted, length) } else { 0 }

  both = copy internal + fronted
  hidden = covered_length(internal, length)
  marked = covered_length(both, length)

  // Frontage on a house lot's rim stays, since it counts for the farm and not against it.
  left_out = if is_lot_rim { length - marked } else { 0 }
  @protected += marked - hidden
  @boundary += length - hidden - left_out
  @lot_rims += left_out
}

fn mark(edit marks: Map<Edge, List<Span>>, edge: Edge, line: Edge) {
  marks.get_or_insert(edge, []).push(Span.along(edge, line))
}

fn mark_facing(edit marks: Map<Edge, List<Span>>, outline: FacingOutline) {
  for facing in outline.facings { marks.get_or_insert(facing.edge, []).extend(facing.spans) }
}

// The parts of a farm's edges that are beside its own land, and those beside protected land.
data Marks { internal: Map<Edge, List<Span>>, fronted: Map<Edge, List<Span>> }

fn Marks.of(inner: [Link], outer: [Link]) -> Marks {
  var internal = Map<Edge, List<Span>>(), fronted = Map<Edge, List<Span>>()
  for stretch in inner.flat_map(link => link.border?.stretches else []) {
    mark(edit internal, stretch.ours, stretch.line)
    mark(edit internal, stretch.theirs, stretch.line)
  }

  for stretch in outer.flat_map(link => link.border?.stretches else []) {
    mark(edit fronted, stretch.ours, stretch.line)
  }

  for crossing in inner.filter_map(link => link.crossing) {
    mark_facing(edit internal, crossing.ours)
    mark_facing(edit internal, crossing.theirs)
  }

  for crossing in outer.filter_map(link => link.crossing) {
    mark_facing(edit fronted, crossing.ours)
  }

  Marks { internal, fronted }
}

// How much of the edge isn't beside the farm's own land.
spec fn Marks.exposed(self, edge: Edge) -> Int {
  edge.length() - count_covered(@internal.get(edge) else [], edge.length())
}

// How much of it isn't beside protected land either.
spec fn Marks.unmarked(self, edge: Edge) -> Int {
  both = (@internal.get(edge) else []) + (@fronted.get(edge) else [])
  edge.length() - count_covered(both, edge.length())
}

// The boundary as it would be if no house lot were left out.
spec fn Frontage.whole(self) -> Int { @boundary + @lot_rims }

fn Frontage.add_ring(edit self, ring: [Edge], marks: Marks, is_lot_rim: Bool) {
  spec unmarked = ring.sum(edge => marks.unmarked(edge))
  claim @whole() == old @whole() + ring.sum(edge => marks.exposed(edge))
  claim @whole() - @protected == old @whole() - old @protected + unmarked
  claim @lot_rims == old @lot_rims + if is_lot_rim { unmarked } else { 0 }

  for edge in ring {
    (internal, fronted) = (marks.internal.get(edge) else [], marks.fronted.get(edge) else [])
    @add_edge(Size(edge.length()), internal, fronted, is_lot_rim)
  }
}

spec fn Marks.exposed_around(self, tract: Tract) -> Int {
  range_list(0, tract.rings.size)
    .sum(at => turned_ring(tract.rings, at).sum(edge => @exposed(edge)))
}

spec fn Marks.unmarked_around(self, tract: Tract) -> Int {
  range_list(0, tract.rings.size)
    .sum(at => turned_ring(tract.rings, at).sum(edge => @unmarked(edge)))
}

// All that's unmarked of the rims of the tract's house lots, and nothing of any other ring.
spec fn Marks.left_out_of(self, tract: Tract, lots: HouseLots?) -> Int {
  range_list(0, tract.rings.size).sum(at => {
    if lots is some(small) and small.is_small_hole(tract, at) {
      turned_ring(tract.rings, at).sum(edge => @unmarked(edge))
    } else {
      0
    }
  })
}

fn Frontage.add_tract(edit self, tract: Tract, marks: Marks, lots: HouseLots?) {
  claim @whole() == old @whole() + marks.exposed_around(tract)
  claim @whole() - @protected == old @whole() - old @protected + marks.unmarked_around(tract)
  claim @lot_rims == old @lot_rims + marks.left_out_of(tract, lots)

  for position in 0..tract.rings.size {
    is_lot_rim = lots is some(small) and small.has(tract, position)
    @add_ring(tract.ring_edges(position), marks, is_lot_rim)
  }
}

// `inner` are the links between the farm's plots, and `outer` are their links to protected ones.
pub fn Frontage.of(farm: Land, inner: [Link], outer: [Link], lots: HouseLots?) -> Frontage {
  // House lots only move length from the boundary to the rims.
  claim result.whole() == farm.plots.sum(plot => Marks.of(inner, outer).exposed_around(plot.tract))
  claim result.whole() - result.protected
    == farm.plots.sum(plot => Marks.of(inner, outer).unmarked_around(plot.tract))
  claim result.lot_rims
    == farm.plots.sum(plot => Marks.of(inner, outer).left_out_of(plot.tract, lots))
  claim if lots is none { result.lot_rims == 0 }

  marks = Marks.of(inner, outer)
  var frontage = Frontage { boundary: 0, protected: 0 }
  for plot in farm.plots { frontage.add_tract(plot.tract, marks, lots) }
  frontage
}

pub type Score = Decimal(1)

// The percentage of the boundary that's protected frontage.
pub fn Frontage.score(self) -> Score {
  claim 0 <= result <= 100
  claim if @protected == 0 { result == 0 }

  // It's the nearest tenth of a percent.
  claim 2 * (result.units * @boundary - 1000 * @protected).abs() <= @boundary

  if @protected == 0 { return 0 }
  Score.units(Int((2000 * @protected + @boundary) / (2 * @boundary)))
}

// Leaving out house lots loses no length and no frontage, and never lowers a score.
pub proof fn house_lots_do_no_harm(farm: Land, inner: [Link], outer: [Link], lots: HouseLots) {
  claim if Frontage.of(farm, inner, outer, none) returns before {
    if Frontage.of(farm, inner, outer, lots) returns after {
      after.boundary + after.lot_rims == before.boundary
        and after.protected == before.protected
        and after.score() >= before.score()
    }
  }
}
