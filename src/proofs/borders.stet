part of borders

proof fn decided_by_all_stretches(
  stretches: [Stretch],
  tract: Tract,
  other: Tract,
  tolerance: Tolerance,
) {
  require stretches.size <= 1 << 48
  require every stretch: Stretch {
    stretches.has(stretch) == is_stretch_of(stretch, tract, other, tolerance)
  }

  claim contacts.has_long_run(stretches.map(stretch => stretch.line), tolerance)
    == share_a_border(tract, other, tolerance)

  found = stretches.map(stretch => stretch.line)
  prove every line in found { is_line_of(line, tract, other, tolerance) }
  prove every ours in tract.outline() {
    every theirs in other.outline() {
      if shared_line(ours, theirs, tolerance) is some(line) {
        stretches.has(Stretch { line, ours, theirs }) and found.has(line)
      }
    }
  }

  prove every lines: List<Edge> {
    if contacts.has_long_run(lines, tolerance)
        and every line in lines { is_line_of(line, tract, other, tolerance) } {
      contacts.has_long_run(found, tolerance)
    }
  } by {
    contacts.order_is_ignored(lines, found, tolerance)
  }
}

proof fn one_long_line(a: Tract, b: Tract, line: Edge, tolerance: Tolerance) {
  require is_line_of(line, a, b, tolerance), max(line.width(), line.height()) >= 5 * tolerance
  claim share_a_border(a, b, tolerance)

  lines: List<Edge> = [line]
  contacts.one_line_is_a_run(lines, tolerance)
}
