part of groups

spec fn row_of_pairs(first: Size, count: Size) -> List<Pair> {
  claim every pair: Pair {
    result.has(pair) == (pair.first == first and 0 <= pair.second < count)
  }

  if count == 0 {
    []
  } else {
    row_of_pairs(first, count - 1) + [Pair { first, second: count - 1 }]
  }
}

spec fn rows_of_pairs(rows: Size, count: Size) -> List<Pair> {
  claim every pair: Pair {
    result.has(pair) == (0 <= pair.first < rows and 0 <= pair.second < count)
  }

  if rows == 0 {
    []
  } else {
    rows_of_pairs(rows - 1, count) + row_of_pairs(rows - 1, count)
  }
}

proof fn shortcut_keeps_root(before: [Size], after: [Size], at: Size, node: Int) {
  require is_forest(before), at < before.size, after == before.with_item_at(at, before[before[at]])
  require 0 <= node < before.size
  claim root(after, node) == root(before, node)
  decreases node

  if after[node] < node { shortcut_keeps_root(before, after, at, after[node]) }
}

proof fn graft_moves_root(before: [Size], after: [Size], from: Size, to: Size, node: Int) {
  require is_forest(before), to <= from < before.size, before[from] == from, before[to] == to
  require after == before.with_item_at(from, to), 0 <= node < before.size
  claim root(after, node) == if root(before, node) == from { to } else { root(before, node) }
  decreases node

  if after[node] < node { graft_moves_root(before, after, from, to, after[node]) }
}

proof fn one_more_node(group_of: [Size], added: Size, group: Int) {
  claim nodes_in(group_of + [added], group)
    == nodes_in(group_of, group) + if group == added { [group_of.size] } else { [] }

  longer = group_of + [added]
  filter_same(
    range_list(0, group_of.size),
    node => longer.get(node) == group,
    node => group_of.get(node) == group,
  )
  filter_join(range_list(0, group_of.size), [group_of.size], node => longer.get(node) == group)
}

pub proof fn pairs_are_connected(pairs: [Pair], pair: Pair) {
  require pairs.has(pair)
  claim are_connected(pairs, pair.first, pair.second)
  decreases pairs.size

  if pairs[pairs.size - 1] != pair { pairs_are_connected(pairs[..pairs.size - 1], pair) }
}

pub proof fn connects_both_ways(pairs: [Pair], a: Int, b: Int) {
  claim are_connected(pairs, a, b) == are_connected(pairs, b, a)
  decreases pairs.size

  if pairs.last() is some(last) {
    others = pairs[..pairs.size - 1]
    connects_both_ways(others, a, b)
    connects_both_ways(others, a, last.first)
    connects_both_ways(others, a, last.second)
    connects_both_ways(others, b, last.first)
    connects_both_ways(others, b, last.second)
  }
}

// Whatever is the same at both ends of every pair is the same at both ends of a chain. So nothing
// is connected that doesn't have to be.
pub proof fn spreads_along_chains(pairs: [Pair], a: Int, b: Int, holds: fn(Int) -> Bool) {
  require are_connected(pairs, a, b),
    every pair in pairs { holds(pair.first) == holds(pair.second) }
  claim holds(a) == holds(b)
  decreases pairs.size

  if pairs.last() is some(last) {
    others = pairs[..pairs.size - 1]
    if are_connected(others, a, b) { spreads_along_chains(others, a, b, holds) }
    if are_connected(others, a, last.first) { spreads_along_chains(others, a, last.first, holds) }
    if are_connected(others, a, last.second) { spreads_along_chains(others, a, last.second, holds) }
    if are_connected(others, last.first, b) { spreads_along_chains(others, last.first, b, holds) }
    if are_connected(others, last.second, b) { spreads_along_chains(others, last.second, b, holds) }
  }
}

pub proof fn chains_join(pairs: [Pair], a: Int, b: Int, c: Int) {
  require are_connected(pairs, b, c)
  claim are_connected(pairs, a, b) == are_connected(pairs, a, c)
  decreases pairs.size

  if pairs.last() is some(last) {
    others = pairs[..pairs.size - 1]
    if are_connected(others, b, c) {
      chains_join(others, a, b, c)
      chains_join(others, last.first, b, c)
      chains_join(others, last.second, b, c)
    }

    if are_connected(others, b, last.first) {
      chains_join(others, a, b, last.first)
      chains_join(others, last.first, b, last.first)
      chains_join(others, last.second, b, last.first)
    }

    if are_connected(others, b, last.second) {
      chains_join(others, a, b, last.second)
      chains_join(others, last.first, b, last.second)
      chains_join(others, last.second, b, last.second)
    }

    if are_connected(others, last.first, c) {
      chains_join(others, a, last.first, c)
      chains_join(others, last.first, last.first, c)
      chains_join(others, last.second, last.first, c)
    }

    if are_connected(others, last.second, c) {
      chains_join(others, a, last.second, c)
      chains_join(others, last.first, last.second, c)
      chains_join(others, last.second, last.second, c)
    }
  }
}

// If renaming the nodes takes every pair into one chain of the others, it takes every chain too.
pub proof fn chains_carry_over(
  pairs: [Pair],
  others: [Pair],
  a: Int,
  b: Int,
  rename: fn(Int) -> Int,
) {
  require are_connected(pairs, a, b)
  require every pair in pairs {
    are_connected(others, rename(pair.first), rename(pair.second))
  }

  claim are_connected(others, rename(a), rename(b))

  prove every pair in pairs {
    are_connected(others, rename(a), rename(pair.first))
      == are_connected(others, rename(a), rename(pair.second))
  } by {
    chains_join(others, rename(a), rename(pair.first), rename(pair.second))
  }

  spreads_along_chains(pairs, a, b, node => are_connected(others, rename(a), rename(node)))
}

pub proof fn order_is_ignored(pairs: [Pair], others: [Pair], a: Int, b: Int) {
  require every pair: Pair { pairs.has(pair) == others.has(pair) }
  claim are_connected(pairs, a, b) == are_connected(others, a, b)

  prove every pair in pairs { are_connected(others, pair.first, pair.second) } by {
    pairs_are_connected(others, pair)
  }

  // And the same the other way.
  prove every pair in others { are_connected(pairs, pair.first, pair.second) }

  if are_connected(pairs, a, b) { chains_carry_over(pairs, others, a, b, node => node) }

  // Both ways again.
  if are_connected(others, a, b) { chains_carry_over(others, pairs, a, b, node => node) }
}
