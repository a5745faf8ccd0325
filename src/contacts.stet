// Tells a border from a corner. Where two tracts meet at a corner, the tolerance lets a few
// millimeters of their edges seem to run together. But a real border may be drawn in pieces that
// are as short as that, so what counts is how far an unbroken run of them reaches.
import ./borders { Tolerance }
import ./edges { Edge }
import ./grid { Bounds }
import ./groups { Groups, Pair, all_pairs, are_connected }
import ./spatial { Index }

part proofs/contacts

// Whether the rectangle is too large to be a corner.
pub fn is_long(bounds: Bounds, tolerance: Tolerance) -> Bool {
  max(bounds.right - bounds.left, bounds.top - bounds.bottom) >= 5 * tolerance
}

// The positions of each two lines that come within the tolerance of each other.
pub spec fn adjoining(lines: [Edge], tolerance: Tolerance) -> List<Pair> {
  all_pairs(lines.size).filter(pair => {
    lines.get(pair.first) is some(first)
      and lines.get(pair.second) is some(second)
      and first.bounds().grown(tolerance).meets(second.bounds())
  })
}

// Whether some two of the lines, or one by itself, are in one run and reach five tolerances.
pub spec fn has_long_run(lines: [Edge], tolerance: Tolerance) -> Bool {
  any i in 0..lines.size {
    any j in 0..lines.size {
      are_connected(adjoining(lines, tolerance), i, j)
        and is_long(lines[i].bounds().joined(lines[j].bounds()), tolerance)
    }
  }
}

pub fn is_more_than_a_corner(lines: [Edge], tolerance: Tolerance) -> Bool {
  if lines.is_empty() { return false }
  if lines.any(line => is_long(line.bounds(), tolerance)) { return true }

  runs_of(lines, tolerance).members.any(run => is_long(bounds_of(lines, run), tolerance))
}

fn runs_of(lines: [Edge], tolerance: Tolerance) -> Groups {
  index = Index(lines.map(line => line.bounds()))
  var pairs = List<Pair>()
  for first, line in lines {
    for second in index.meeting(line.bounds().grown(tolerance)) {
      pairs.push(Pair { first, second })
    }
  }

  Groups.of(lines.size, pairs)
}

fn bounds_of(lines: [Edge], run: [Size]) -> Bounds {
  var bounds = lines[run[0]].bounds()
  for at in run { bounds = bounds.joined(lines[at].bounds()) }
  bounds
}
