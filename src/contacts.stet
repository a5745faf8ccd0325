// Tells a border from a corner. Where two tracts meet at a corner, the tolerance lets a few
// millimeters of their edges seem to run together. But a real border may be drawn in pieces that
// are as short as that, so what counts is how far an unbroken run of them reaches.
import ./borders { Tolerance }
import ./edges { Edge }
import ./grid { Bounds, are_within }
import ./groups { Groups, Pair, all_pairs, are_connected }
import ./spatial { Index }

part proofs/contacts

// Whether the rectangle is too large to be a corner.
pub fn is_long(bounds: Bounds, tolerance: Tolerance) -> Bool {
  max(bounds.right - bounds.left, bounds.top - bounds.bottom) >= 5 * tolerance
}

// How far the two reach together, across or up.
spec fn span_of(a: Bounds, b: Bounds) -> Int {
  max(max(a.right, b.right) - min(a.left, b.left), max(a.top, b.top) - min(a.bottom, b.bottom))
}

// Whether the lines at these positions come within the tolerance of each other.
spec fn adjoin(lines: [Edge], pair: Pair, tolerance: Tolerance) -> Bool {
  lines.get(pair.first) is some(first)
    and lines.get(pair.second) is some(second)
    and are_within(first.bounds(), second.bounds(), tolerance)
}

spec fn adjoining(lines: [Edge], tolerance: Tolerance) -> List<Pair> {
  claim if lines.size <= 1 << 56 {
    every pair: Pair { result.has(pair) == adjoin(lines, pair, tolerance) }
  }

  all_pairs(Size.of(lines.size) else 0).filter(pair => adjoin(lines, pair, tolerance))
}

// Whether two lines, which may be the same one, are in one run and reach five tolerances.
spec fn reaches_far(lines: [Edge], i: Int, j: Int, tolerance: Tolerance) -> Bool {
  lines.get(i) is some(first)
    and lines.get(j) is some(last)
    and are_connected(adjoining(lines, tolerance), i, j)
    and span_of(first.bounds(), last.bounds()) >= 5 * tolerance
}

pub spec fn has_long_run(lines: [Edge], tolerance: Tolerance) -> Bool {
  any i in 0..lines.size {
    any j in 0..lines.size { reaches_far(lines, i, j, tolerance) }
  }
}

pub fn is_more_than_a_corner(lines: [Edge], tolerance: Tolerance) -> Bool {
  claim result == has_long_run(lines, tolerance)

  if lines.is_empty() { return false }
  if lines.find_where(line => is_long(line.bounds(), tolerance)) is some(at) {
    prove reaches_far(lines, at, at, tolerance)
    return true
  }

  runs = runs_of(lines, tolerance)
  for done, run in runs.members {
    invariant every i in 0..lines.size {
      every j in 0..lines.size {
        if runs.group_of[i] < done { not reaches_far(lines, i, j, tolerance) }
      }
    }

    prove every i in 0..lines.size { run.has(i) == (runs.group_of[i] == done) }
    if is_long(bounds_of(lines, run), tolerance) { return true }
  }

  false
}

fn runs_of(lines: [Edge], tolerance: Tolerance) -> Groups {
  claim result.group_of.size == lines.size
  claim every i in 0..lines.size {
    every j in 0..lines.size {
      (result.group_of[i] == result.group_of[j]) == are_connected(adjoining(lines, tolerance), i, j)
    }
  }

  index = Index(lines.map(line => line.bounds()))
  var pairs = List<Pair>()
  for first, line in lines {
    invariant every pair: Pair {
      pairs.has(pair) == (pair.first < first and adjoin(lines, pair, tolerance))
    }

    near = index.meeting(line.bounds().grown(tolerance))
    pairs.append(near.map(second => Pair { first, second }))
  }

  prove every i in 0..lines.size {
    every j in 0..lines.size {
      are_connected(pairs, i, j) == are_connected(adjoining(lines, tolerance), i, j)
    }
  } by {
    groups.order_is_ignored(pairs, adjoining(lines, tolerance), i, j)
  }

  Groups.of(lines.size, pairs)
}

fn bounds_of(lines: [Edge], run: [Size]) -> Bounds {
  proved require run.size > 0 and every at in run { at < lines.size }
  claim every at in run { grid.covers(result, lines[at].bounds()) }
  claim any at in run { lines[at].bounds().left == result.left }
  claim any at in run { lines[at].bounds().bottom == result.bottom }
  claim any at in run { lines[at].bounds().right == result.right }
  claim any at in run { lines[at].bounds().top == result.top }

  var bounds = lines[run[0]].bounds()
  for at in run { bounds = bounds.joined(lines[at].bounds()) }
  bounds
}
