// How much of a farm's boundary borders protected land, or faces it across a road. Adding up its
// borders would count some of the boundary twice wherever two protected parcels overlap, so this
// marks them off along each edge.
import ./blocks { Link }
import ./edges { Edge }
import ./grid { Micrometers }
import ./house_lots { HouseLots }
import ./land { Land }
import ./roads { Side }
import ./spans { Span, count_covered, covered_length }

// `boundary` leaves out the borders and roads between the farm's own plots. It also leaves out
// `lot_rims`, which is the rest of its house lots' rims, other than protected frontage.
pub type Frontage {
  pub readonly boundary: Micrometers,
  pub readonly protected: Micrometers,
  pub readonly lot_rims: Micrometers = 0,
}
  // A farm never has more protected frontage than it has boundary.
  claim 0 <= @protected <= @boundary

fn Frontage.add_edge(
  edit self,
  length: Size,
  internal: [Span],
  bordered: [Span],
  is_lot_rim: Bool,
) {
  // However often a part of the edge is marked, it counts once.
  claim @boundary + @lot_rims
    == old @boundary + old @lot_rims + length - count_covered(internal, length)
  claim @protected - old @protected
    == count_covered(copy internal + bordered, length) - count_covered(internal, length)

  both = copy internal + bordered
  hidden = covered_length(internal, length)
  marked = covered_length(both, length)

  // Frontage on a house lot's rim stays, since it counts for the farm and not against it.
  left_out = if is_lot_rim { length - marked } else { 0 }
  @protected += marked - hidden
  @boundary += length - hidden - left_out
  @lot_rims += left_out
}

fn mark(edit marks: Map<Edge, List<Span>>, edge: Edge, line: Edge) {
  marks.get_or_insert(edge, []).push(Span.along(edge, line))
}

fn mark_side(edit marks: Map<Edge, List<Span>>, side: Side) {
  for facing in side.facings { marks.get_or_insert(facing.edge, []).extend(facing.spans) }
}

// `inner` are the links between the farm's plots, and `outer` are their links to protected ones.
pub fn Frontage.of(farm: Land, inner: [Link], outer: [Link], lots: HouseLots?) -> Frontage {
  var internal = Map<Edge, List<Span>>(), bordered = Map<Edge, List<Span>>()
  for stretch in inner.flat_map(link => link.border?.stretches else []) {
    mark(edit internal, stretch.ours, stretch.line)
    mark(edit internal, stretch.theirs, stretch.line)
  }

  for stretch in outer.flat_map(link => link.border?.stretches else []) {
    mark(edit bordered, stretch.ours, stretch.line)
  }

  for crossing in inner.filter_map(link => link.crossing) {
    mark_side(edit internal, crossing.ours)
    mark_side(edit internal, crossing.theirs)
  }

  for crossing in outer.filter_map(link => link.crossing) {
    mark_side(edit bordered, crossing.ours)
  }

  var frontage = Frontage { boundary: 0, protected: 0 }
  for plot in farm.plots {
    for position in 0..plot.tract.rings.size {
      is_lot_rim = lots is some(small) and small.has(plot.tract, position)
      for edge in plot.tract.ring_edges(position) {
        frontage.add_edge(
          Size(edge.length()),
          internal.get(edge) else [],
          bordered.get(edge) else [],
          is_lot_rim,
        )
      }
    }
  }

  frontage
}

pub type Score = Decimal(1)

// The percentage of the boundary that borders protected land.
pub fn Frontage.score(self) -> Score {
  claim 0 <= result <= 100
  claim if @protected == 0 { result == 0 }

  // It's the nearest tenth of a percent.
  claim 2 * (result.units * @boundary - 1000 * @protected).abs() <= @boundary

  if @protected == 0 { return 0 }
  Score.units(Int((2000 * @protected + @boundary) / (2 * @boundary)))
}
