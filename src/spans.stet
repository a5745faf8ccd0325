// Marks off parts of an edge, and measures them so that no part counts twice.
import ./edges { Edge }
import ./grid { Point }

// A part of an edge, in micrometers from its start.
pub data Span { from: Size, to: Size }

pub spec fn is_covered(spans: [Span], at: Int) -> Bool {
  any span in spans { span.from <= at < span.to }
}

// How many of the micrometers before `end` are in at least one span.
pub spec fn count_covered(spans: [Span], end: Int) -> Int {
  claim 0 <= result <= max(end, 0)

  if end <= 0 { return 0 }
  count_covered(spans, end - 1) + if is_covered(spans, end - 1) { 1 } else { 0 }
}

pub proof fn count_run(spans: [Span], from: Int, to: Int, covered: Bool) {
  require 0 <= from <= to, every at in from..to { is_covered(spans, at) == covered }
  claim count_covered(spans, to) == count_covered(spans, from) + if covered { to - from } else { 0 }
  decreases to - from

  if from < to { count_run(spans, from, to - 1, covered) }
}

pub proof fn same_cover_same_count(a: [Span], b: [Span], end: Int) {
  require every span: Span { a.has(span) == b.has(span) }
  claim count_covered(a, end) == count_covered(b, end)
  decreases max(end, 0)

  if end > 0 { same_cover_same_count(a, b, end - 1) }
}

// How much of an edge the spans cover, with each part counted once.
pub fn covered_length(spans: [Span], length: Size) -> Int {
  claim result == count_covered(spans, length)

  ordered = spans.sorted_by(span => span.from)
  var total = 0, reached = 0
  for done, span in ordered {
    invariant 0 <= reached <= length and total == count_covered(spans, reached)
    invariant every earlier in ordered[..done] { min(earlier.to, length) <= reached }

    from = max(min(span.from, length), reached)
    to = max(min(span.to, length), from)
    proof count_run(spans, reached, from, false)
    proof count_run(spans, from, to, true)
    total += to - from
    reached = to
  }

  proof count_run(spans, reached, length, false)
  total
}

// The parts of the whole that are in none of the spans. Even an empty span divides two of them.
pub fn uncovered(whole: Span, spans: [Span]) -> List<Span> {
  claim every at: Int {
    is_covered(result, at) == (whole.from <= at < whole.to and not is_covered(spans, at))
  }

  ordered = spans.sorted_by(span => span.from)
  var parts = List<Span>(), reached = whole.from
  for done, span in ordered {
    invariant whole.from <= reached and every earlier in ordered[..done] { earlier.to <= reached }
    invariant every at: Int {
      is_covered(parts, at)
        == (whole.from <= at < min(reached, whole.to) and not is_covered(spans, at))
    }

    stop = min(span.from, whole.to)
    if reached < stop { parts.push(Span { from: reached, to: stop }) }
    reached = max(reached, max(span.from, span.to))
  }

  if reached < whole.to { parts.push(Span { from: reached, to: whole.to }) }
  parts
}

// The parts of the whole that are in one of the spans, and in none of the others.
pub fn difference(whole: Span, spans: [Span], others: [Span]) -> List<Span> {
  claim every at: Int {
    is_covered(result, at)
      == (whole.from <= at < whole.to and is_covered(spans, at) and not is_covered(others, at))
  }

  // What's outside the spans is left out along with the others, and the rest is what's wanted.
  left_out = uncovered(whole, spans) + others
  uncovered(whole, left_out)
}

// How far along the edge the point is. The tolerance may put it just past an end, which counts as
// that end.
pub fn offset_along(edge: Edge, point: Point) -> Size {
  claim never panics
  claim result <= edge.length()
  claim if point == edge.from { result == 0 } else if point == edge.to { result == edge.length() }

  whole = edge.dot(edge)
  if whole == 0 { return 0 }
  part = edge.dot(Edge { from: edge.from, to: point }).clamp(0, whole)
  Size(edge.length() * part / whole)
}

// The part of the edge that's beside the line.
pub fn Span.along(edge: Edge, line: Edge) -> Span {
  claim never panics

  (first, second) = (offset_along(edge, line.from), offset_along(edge, line.to))
  Span { from: min(first, second), to: max(first, second) }
}

pub proof fn offsets_keep_order(edge: Edge, first: Point, second: Point) {
  claim if edge.dot(Edge { from: first, to: second }) >= 0 {
    offset_along(edge, first) <= offset_along(edge, second)
  }
}
