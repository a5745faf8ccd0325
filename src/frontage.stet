// How much of a farm's boundary borders protected land. Adding up its borders would count some of
// the boundary twice wherever two protected parcels overlap, so this marks them off along each
// edge.
import ./blocks { Link }
import ./edges { Edge }
import ./grid { Micrometers, Point }
import ./land { Land }

// A part of an edge, in micrometers from its start.
data Span { from: Size, to: Size }

spec fn is_covered(spans: [Span], at: Int) -> Bool {
  any span in spans { span.from <= at < span.to }
}

// How many of the micrometers before `end` are in at least one span.
spec fn count_covered(spans: [Span], end: Int) -> Int {
  claim 0 <= result <= max(end, 0)

  if end <= 0 { return 0 }
  count_covered(spans, end - 1) + if is_covered(spans, end - 1) { 1 } else { 0 }
}

proof fn count_run(spans: [Span], from: Int, to: Int, covered: Bool) {
  require 0 <= from <= to, every at in from..to { is_covered(spans, at) == covered }
  claim count_covered(spans, to) == count_covered(spans, from) + if covered { to - from } else { 0 }
  decreases to - from

  if from < to { count_run(spans, from, to - 1, covered) }
}

// How much of an edge the spans cover, with each part counted once.
fn covered_length(spans: [Span], length: Size) -> Int {
  claim result == count_covered(spans, length)

  ordered = spans.sorted_by(span => span.from)
  var total = 0, reached = 0
  for done, span in ordered {
    invariant 0 <= reached <= length and total == count_covered(spans, reached)
    invariant every earlier in ordered[..done] { min(earlier.to, length) <= reached }

    from = max(min(span.from, length), reached)
    to = max(min(span.to, length), from)
    proof count_run(spans, reached, from, false)
    proof count_run(spans, from, to, true)
    total += to - from
    reached = to
  }

  proof count_run(spans, reached, length, false)
  total
}

// `boundary` leaves out the borders between the farm's own plots.
pub type Frontage { pub readonly boundary: Micrometers, pub readonly protected: Micrometers }
  // A farm never has more protected frontage than it has boundary.
  claim 0 <= @protected <= @boundary

fn Frontage.add_edge(edit self, length: Size, internal: [Span], bordered: [Span]) {
  both = copy internal + bordered
  hidden = covered_length(internal, length)
  @protected += covered_length(both, length) - hidden
  @boundary += length - hidden
}

// How far along the edge the point is. The tolerance may put it just past an end, which counts as
// that end.
fn offset_along(edge: Edge, point: Point) -> Size {
  whole = edge.dot(edge)
  part = edge.dot(Edge { from: edge.from, to: point }).clamp(0, whole)
  Size(edge.length() * part / whole)
}

fn mark(edit spans: Map<Edge, List<Span>>, edge: Edge, line: Edge) {
  (first, second) = (offset_along(edge, line.from), offset_along(edge, line.to))
  spans.get_or_insert(edge, []).push(Span { from: min(first, second), to: max(first, second) })
}

// `inner` are the links between the farm's plots, and `outer` are their links to protected ones.
pub fn Frontage.of(farm: Land, inner: [Link], outer: [Link]) -> Frontage {
  var internal = Map<Edge, List<Span>>(), bordered = Map<Edge, List<Span>>()
  for stretch in inner.flat_map(link => link.border.stretches) {
    mark(edit internal, stretch.ours, stretch.line)
    mark(edit internal, stretch.theirs, stretch.line)
  }

  for stretch in outer.flat_map(link => link.border.stretches) {
    mark(edit bordered, stretch.ours, stretch.line)
  }

  var frontage = Frontage { boundary: 0, protected: 0 }
  for edge in farm.plots.flat_map(plot => plot.tract.edges()) {
    frontage.add_edge(Size(edge.length()), internal.get(edge) else [], bordered.get(edge) else [])
  }

  frontage
}

pub type Score = Decimal(1)

// The percentage of the boundary that borders protected land.
pub fn Frontage.score(self) -> Score {
  claim 0 <= result <= 100
  claim if @protected == 0 { result == 0 }

  // It's the nearest tenth of a percent.
  claim 2 * (result.units * @boundary - 1000 * @protected).abs() <= @boundary

  if @protected == 0 { return 0 }
  Score.units(Int((2000 * @protected + @boundary) / (2 * @boundary)))
}
