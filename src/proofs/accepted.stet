// blocks_with groups a small graph, in which each present block that the farm adjoins is one node.
// These show that it stands for the graph of all the plots and their neighbors.
part of accepted

spec fn is_ascending(numbers: [Size]) -> Bool {
  every i in 0..numbers.size {
    every j in i + 1..numbers.size { numbers[i] < numbers[j] }
  }
}

// The node that stands for a present block. Those that the farm doesn't adjoin are below zero.
spec fn block_node(own: Int, adjoined: [Size], block: Size) -> Int {
  if adjoined.find(block) is some(position) { own + position } else { -1 - block }
}

// The node that stands for a plot.
spec fn node_of(preserve: Preserve, own: Int, adjoined: [Size], plot: Int) -> Int {
  if preserve.block_of.get(plot - own) is some(block) {
    block_node(own, adjoined, block)
  } else {
    plot
  }
}

// One of the plots that a node stands for.
spec fn plot_of(preserve: Preserve, own: Int, adjoined: [Size], node: Int) -> Int {
  if 0 <= node < own { return node }
  block = if adjoined.get(node - own) is some(found) { found } else { -1 - node }
  own + (preserve.block_of.find_where(each => each == block) else 0)
}

spec fn outer_pair(preserve: Preserve, own: Size, adjoined: [Size], link: Link) -> Pair {
  node = node_of(preserve, own, adjoined, own + link.theirs)
  Pair { first: link.ours, second: if 0 <= node <= 1 << 60 { node } else { 0 } }
}

spec fn present_area(preserve: Preserve, block: Size) -> Int {
  area_at(preserve.land.plots, nodes_in(preserve.block_of, block))
}

spec fn is_made_of(
  block: NewBlock,
  nodes: [Size],
  farm: Land,
  preserve: Preserve,
  adjoined: [Size],
) -> Bool {
  own = farm.plots.size
  block.area
      == area_at(farm.plots, block.plots) + block.absorbed.sum(each => present_area(preserve, each))
    and is_ascending(block.plots)
    and is_ascending(block.absorbed)
    and every at: Size { block.plots.has(at) == (at < own and nodes.has(at)) }
    and every present: Size {
      block.absorbed.has(present) == any node in nodes { adjoined.get(node - own) == present }
    }
}

// Whether the pairs connect the same plots as neighbors do, and each adjoined block to the farm.
spec fn is_faithful(pairs: [Pair], farm: Land, preserve: Preserve, adjoined: [Size]) -> Bool {
  own = farm.plots.size
  every a in 0..own {
    every b in 0..own + preserve.block_of.size {
      node = node_of(preserve, own, adjoined, b)
      are_joined(farm, preserve, a, b) == (node >= 0 and are_connected(pairs, a, node))
    }
  }
    and every node in own..own + adjoined.size {
      any a in 0..own { are_connected(pairs, node, a) }
    }
}

spec fn is_setting(
  farm: Land,
  preserve: Preserve,
  adjoined: [Size],
  inner: [Link],
  outer: [Link],
  pairs: [Pair],
) -> Bool {
  farm.plots.size <= 1 << 48
    and preserve.block_of.size <= 1 << 48
    and adjoined.size <= 1 << 48
    and are_links_within(inner, farm, preserve.adjacency)
    and are_links_between(outer, farm, preserve.land, preserve.adjacency)
    and every link in outer {
      blocks.is_neighbor_pair_between(farm, preserve.land, link.pair(), preserve.adjacency)
    }
    and every link in inner {
      is_neighbor_pair(farm.plots, link.pair(), preserve.adjacency)
    }
    and is_ascending(adjoined)
    and every block: Size {
      adjoined.has(block) == any link in outer { preserve.block_of.get(link.theirs) == block }
    }
    and pairs
      == inner.map(link => link.pair())
        + outer.map(link => outer_pair(preserve, farm.plots.size, adjoined, link))
}

proof fn one_block_is_joined(farm: Land, preserve: Preserve, a: Int, b: Int) {
  require 0 <= a < preserve.block_of.size, 0 <= b < preserve.block_of.size
  require preserve.block_of[a] == preserve.block_of[b]
  claim are_joined(farm, preserve, farm.plots.size + a, farm.plots.size + b)

  own = farm.plots.size
  present = neighbor_pairs(preserve.land.plots, preserve.adjacency)
  all = neighbor_pairs(farm.plots + preserve.land.plots, preserve.adjacency)
  prove every pair in present { are_connected(all, own + pair.first, own + pair.second) } by {
    groups.pairs_are_connected(all, Pair { first: own + pair.first, second: own + pair.second })
  }

  groups.chains_carry_over(present, all, a, b, at => own + at)
}

// A plot is joined to the one that its node stands for.
proof fn there_and_back(farm: Land, preserve: Preserve, adjoined: [Size], plot: Int, back: Int) {
  require 0 <= plot < farm.plots.size + preserve.block_of.size
  require back == plot_of(
    preserve,
    farm.plots.size,
    adjoined,
    node_of(preserve, farm.plots.size, adjoined, plot),
  )
  claim are_joined(farm, preserve, plot, back)

  own = farm.plots.size
  if plot >= own { one_block_is_joined(farm, preserve, plot - own, back - own) }
}

proof fn neighbors_are_a_pair(
  farm: Land,
  preserve: Preserve,
  adjoined: [Size],
  inner: [Link],
  outer: [Link],
  pairs: [Pair],
  a: Int,
  b: Int,
) {
  require is_setting(farm, preserve, adjoined, inner, outer, pairs), 0 <= a < b <= 1 << 50
  require is_neighbor_pair(
    farm.plots + preserve.land.plots,
    Pair { first: a, second: b },
    preserve.adjacency,
  )
  claim are_connected(
    pairs,
    node_of(preserve, farm.plots.size, adjoined, a),
    node_of(preserve, farm.plots.size, adjoined, b),
  )

  own = farm.plots.size
  if b < own {
    groups.pairs_are_connected(pairs, Pair { first: a, second: b })
  } else if a < own {
    prove blocks.is_neighbor_pair_between(
      farm,
      preserve.land,
      Pair { first: a, second: b - own },
      preserve.adjacency,
    )
    if outer.first_where(link => link.ours == a and link.theirs == b - own) is some(link) {
      groups.pairs_are_connected(pairs, outer_pair(preserve, own, adjoined, link))
    }
  } else {
    present = neighbor_pairs(preserve.land.plots, preserve.adjacency)
    groups.pairs_are_connected(present, Pair { first: a - own, second: b - own })
  }
}

proof fn pair_is_a_chain(
  farm: Land,
  preserve: Preserve,
  adjoined: [Size],
  inner: [Link],
  outer: [Link],
  pairs: [Pair],
  pair: Pair,
) {
  require is_setting(farm, preserve, adjoined, inner, outer, pairs), pairs.has(pair)
  claim pair.first >= 0 and pair.second >= 0
  claim are_joined(
    farm,
    preserve,
    plot_of(preserve, farm.plots.size, adjoined, pair.first),
    plot_of(preserve, farm.plots.size, adjoined, pair.second),
  )

  own = farm.plots.size
  all = neighbor_pairs(farm.plots + preserve.land.plots, preserve.adjacency)
  if outer.first_where(link => outer_pair(preserve, own, adjoined, link) == pair) is some(link) {
    back = plot_of(preserve, own, adjoined, pair.second)
    groups.pairs_are_connected(all, Pair { first: link.ours, second: own + link.theirs })
    there_and_back(farm, preserve, adjoined, own + link.theirs, back)
    groups.chains_join(all, link.ours, own + link.theirs, back)
  } else {
    prove is_neighbor_pair(farm.plots, pair, preserve.adjacency)
  }
}

proof fn stands_for_neighbors(
  farm: Land,
  preserve: Preserve,
  adjoined: [Size],
  inner: [Link],
  outer: [Link],
  pairs: [Pair],
) {
  require is_setting(farm, preserve, adjoined, inner, outer, pairs)
  claim is_faithful(pairs, farm, preserve, adjoined)

  own = farm.plots.size
  plots = farm.plots + preserve.land.plots
  all = neighbor_pairs(plots, preserve.adjacency)
  prove every pair in all {
    are_connected(
      pairs,
      node_of(preserve, own, adjoined, pair.first),
      node_of(preserve, own, adjoined, pair.second),
    )
  } by {
    preserve.adjacency.neighbors_either_way(plots[pair.first].tract, plots[pair.second].tract)
    groups.connects_both_ways(
      pairs,
      node_of(preserve, own, adjoined, pair.first),
      node_of(preserve, own, adjoined, pair.second),
    )
    if pair.first != pair.second {
      neighbors_are_a_pair(
        farm,
        preserve,
        adjoined,
        inner,
        outer,
        pairs,
        min(pair.first, pair.second),
        max(pair.first, pair.second),
      )
    }
  }

  prove every pair in pairs {
    pair.first >= 0
      and pair.second >= 0
      and are_connected(
        all,
        plot_of(preserve, own, adjoined, pair.first),
        plot_of(preserve, own, adjoined, pair.second),
      )
  } by {
    pair_is_a_chain(farm, preserve, adjoined, inner, outer, pairs, pair)
  }

  prove every a in 0..own {
    every b in 0..own + preserve.block_of.size {
      are_joined(farm, preserve, a, b)
        == (node_of(preserve, own, adjoined, b) >= 0
          and are_connected(pairs, a, node_of(preserve, own, adjoined, b)))
    }
  } by {
    node = node_of(preserve, own, adjoined, b)
    if are_connected(all, a, b) {
      groups.chains_carry_over(all, pairs, a, b, plot => node_of(preserve, own, adjoined, plot))
    }

    if are_connected(pairs, a, node) {
      groups.spreads_along_chains(pairs, a, node, each => each >= 0)
      groups.chains_carry_over(pairs, all, a, node, each => plot_of(preserve, own, adjoined, each))
      there_and_back(farm, preserve, adjoined, b, plot_of(preserve, own, adjoined, node))
      groups.chains_join(all, a, b, plot_of(preserve, own, adjoined, node))
    }
  }

  prove every node in own..own + adjoined.size {
    any a in 0..own { are_connected(pairs, node, a) }
  } by {
    block_leads_to_the_farm(farm, preserve, adjoined, inner, outer, pairs, node)
  }
}

proof fn block_leads_to_the_farm(
  farm: Land,
  preserve: Preserve,
  adjoined: [Size],
  inner: [Link],
  outer: [Link],
  pairs: [Pair],
  node: Int,
) {
  require is_setting(farm, preserve, adjoined, inner, outer, pairs),
    farm.plots.size <= node < farm.plots.size + adjoined.size
  claim any a in 0..farm.plots.size { are_connected(pairs, node, a) }

  block = adjoined[node - farm.plots.size]
  if outer.first_where(link => preserve.block_of.get(link.theirs) == block) is some(link) {
    pair = outer_pair(preserve, farm.plots.size, adjoined, link)
    groups.pairs_are_connected(pairs, pair)
    groups.connects_both_ways(pairs, node, link.ours)
  }
}

proof fn one_more_plot(plots: [Plot], count: Int, keep: fn(Int) -> Bool) {
  require count > 0
  claim area_at(plots, range_list(0, count).filter(keep))
    == area_at(plots, range_list(0, count - 1).filter(keep))
      + if keep(count - 1) and plots.get(count - 1) is some(plot) {
        plot.tract.net_area()
      } else {
        0
      }

  filter_join(range_list(0, count - 1), [count - 1], keep)
  prove range_list(0, count).filter(keep)
    == range_list(0, count - 1).filter(keep) + if keep(count - 1) { [count - 1] } else { [] }
}

proof fn areas_add(
  plots: [Plot],
  count: Int,
  either: fn(Int) -> Bool,
  first: fn(Int) -> Bool,
  second: fn(Int) -> Bool,
) {
  require count >= 0
  require every at in 0..count {
    either(at) == (first(at) or second(at)) and not (first(at) and second(at))
  }

  claim area_at(plots, range_list(0, count).filter(either))
    == area_at(plots, range_list(0, count).filter(first))
      + area_at(plots, range_list(0, count).filter(second))
  decreases count

  if count > 0 {
    areas_add(plots, count - 1, either, first, second)
    one_more_plot(plots, count, either)
    one_more_plot(plots, count, first)
    one_more_plot(plots, count, second)
  }
}

spec fn is_in(preserve: Preserve, absorbed: [Size], at: Int) -> Bool {
  preserve.block_of.get(at) is some(block) and absorbed.has(block)
}

// Adding up some blocks adds up each plot that's in one of them, once.
proof fn area_by_blocks(preserve: Preserve, absorbed: [Size]) {
  require is_ascending(absorbed)
  claim absorbed.sum(each => present_area(preserve, each)) == area_at(
    preserve.land.plots,
    range_list(0, preserve.block_of.size).filter(at => is_in(preserve, absorbed, at)),
  )
  decreases absorbed.size

  if absorbed.last() is some(last) {
    others = absorbed[..absorbed.size - 1]
    area_by_blocks(preserve, others)
    areas_add(
      preserve.land.plots,
      preserve.block_of.size,
      at => is_in(preserve, absorbed, at),
      at => is_in(preserve, others, at),
      at => preserve.block_of.get(at) == last,
    )
  } else {
    filter_none(range_list(0, preserve.block_of.size), at => is_in(preserve, absorbed, at))
  }
}

proof fn area_of_own(
  own: [Plot],
  others: [Plot],
  positions: [Size],
  count: Int,
  keep: fn(Int) -> Bool,
) {
  require 0 <= count <= own.size, is_ascending(positions), every at in positions { at < count }
  require every at in 0..count { positions.has(at) == keep(at) }
  claim area_at(own + others, range_list(0, count).filter(keep)) == area_at(own, positions)
  decreases count

  if count > 0 {
    rest = if keep(count - 1) { positions[..positions.size - 1] } else { positions }
    prove if keep(count - 1) { positions.last() == count - 1 }
    area_of_own(own, others, rest, count - 1, keep)
    one_more_plot(own + others, count, keep)
    prove (own + others).get(count - 1) is some(plot) and identical(plot, own[count - 1])
    prove area_at(own, positions)
        == area_at(own, rest)
          + if keep(count - 1) { own[count - 1].tract.net_area() } else { 0 } by {
      prove if keep(count - 1) { positions == rest + [count - 1] }
    }
  }
}

proof fn area_of_both(
  own: [Plot],
  others: [Plot],
  count: Int,
  keep: fn(Int) -> Bool,
  keep_other: fn(Int) -> Bool,
) {
  require 0 <= count <= others.size, every at in 0..count { keep_other(at) == keep(own.size + at) }
  claim area_at(own + others, range_list(0, own.size + count).filter(keep))
    == area_at(own + others, range_list(0, own.size).filter(keep))
      + area_at(others, range_list(0, count).filter(keep_other))
  decreases count

  if count > 0 {
    area_of_both(own, others, count - 1, keep, keep_other)
    one_more_plot(own + others, own.size + count, keep)
    one_more_plot(others, count, keep_other)
  }
}

proof fn group_is_a_block(
  block: NewBlock,
  nodes: [Size],
  farm: Land,
  preserve: Preserve,
  adjoined: [Size],
  pairs: [Pair],
) {
  require is_faithful(pairs, farm, preserve, adjoined),
    is_made_of(block, nodes, farm, preserve, adjoined)
  require nodes.size > 0,
    is_ascending(nodes),
    is_ascending(adjoined),
    every node in nodes { node < farm.plots.size + adjoined.size }
  require every node in 0..farm.plots.size + adjoined.size {
    nodes.has(node) == are_connected(pairs, nodes[0], node)
  }

  claim block.plots.first() is some(start)
    and start < farm.plots.size
    and is_block_around(block, start, farm, preserve)

  own = farm.plots.size
  start = nodes[0]
  prove start < own
  prove block.plots.first() == start
  prove every at, present in preserve.block_of {
    block.absorbed.has(present) == are_joined(farm, preserve, start, own + at)
  }

  area_by_blocks(preserve, block.absorbed)
  protected = preserve.land.plots
  area_of_own(farm.plots, protected, block.plots, own, at => are_joined(farm, preserve, start, at))
  area_of_both(
    farm.plots,
    protected,
    protected.size,
    at => are_joined(farm, preserve, start, at),
    at => is_in(preserve, block.absorbed, at),
  )
}
