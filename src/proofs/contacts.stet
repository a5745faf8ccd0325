part of contacts

// Only which lines there are matters, and not their order.
pub proof fn order_is_ignored(lines: [Edge], others: [Edge], tolerance: Tolerance) {
  require lines.size <= 1 << 48, others.size <= 1 << 48
  require every line in lines { others.has(line) }
  claim if has_long_run(lines, tolerance) { has_long_run(others, tolerance) }

  prove every pair in adjoining(lines, tolerance) {
    are_connected(
      adjoining(others, tolerance),
      moved(lines, others, pair.first),
      moved(lines, others, pair.second),
    )
  } by {
    groups.pairs_are_connected(adjoining(others, tolerance), Pair {
      first: moved(lines, others, pair.first),
      second: moved(lines, others, pair.second),
    })
  }

  prove every i in 0..lines.size {
    every j in 0..lines.size {
      if reaches_far(lines, i, j, tolerance) {
        reaches_far(others, moved(lines, others, i), moved(lines, others, j), tolerance)
      }
    }
  } by {
    groups.chains_carry_over(
      adjoining(lines, tolerance),
      adjoining(others, tolerance),
      i,
      j,
      at => moved(lines, others, at),
    )
  }
}

spec fn moved(lines: [Edge], others: [Edge], at: Int) -> Int {
  line = lines.get(at) else return 0
  others.find_where(other => other == line) else 0
}

pub proof fn one_line_is_a_run(lines: [Edge], tolerance: Tolerance) {
  require lines.size > 0, max(lines[0].width(), lines[0].height()) >= 5 * tolerance
  claim has_long_run(lines, tolerance)
}
