part of blocks

// Neighbors that are listed only from their earlier plots connect all that neighbors do.
proof fn one_way_is_enough(joined: [Pair], plots: [Plot], adjacency: Adjacency, a: Int, b: Int) {
  require plots.size <= 1 << 56
  require every pair: Pair {
    joined.has(pair) == (pair.first < pair.second and is_neighbor_pair(plots, pair, adjacency))
  }

  claim are_connected(joined, a, b) == are_connected(neighbor_pairs(plots, adjacency), a, b)

  all = neighbor_pairs(plots, adjacency)

  // Each list's pairs are chains of the other's.
  prove every pair in joined { are_connected(all, pair.first, pair.second) }

  prove every pair in all { are_connected(joined, pair.first, pair.second) } by {
    adjacency.neighbors_either_way(plots[pair.first].tract, plots[pair.second].tract)
    groups.connects_both_ways(joined, pair.first, pair.second)
    if pair.first != pair.second {
      groups.pairs_are_connected(joined, Pair {
        first: min(pair.first, pair.second),
        second: max(pair.first, pair.second),
      })
    }
  }

  if are_connected(joined, a, b) { groups.chains_carry_over(joined, all, a, b, node => node) }

  // And the same the other way.
  if are_connected(all, a, b) { groups.chains_carry_over(all, joined, a, b, node => node) }
}
