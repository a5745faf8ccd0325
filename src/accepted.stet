// The blocks that a farm would create if it were accepted.
import ./blocks { Link, Preserve, are_links_between, are_links_within }
import ./grid { TwiceArea }
import ./groups { Groups, Pair, are_connected, nodes_in }
import ./land { Land, Plot, neighbor_pairs, area_at, is_neighbor_pair }

part proofs/accepted

// A block as it would be with a farm in it. `plots` has the positions of the farm's plots that
// would be part of it, and `absorbed` those of the present blocks.
pub data NewBlock { area: TwiceArea, plots: List<Size>, absorbed: List<Size> }

// Whether a chain of neighbors connects two plots. The farm's are numbered first, and then the
// protected ones. No other land is part of any chain.
spec fn are_joined(farm: Land, preserve: Preserve, a: Int, b: Int) -> Bool {
  are_connected(neighbor_pairs(farm.plots + preserve.land.plots, preserve.adjacency), a, b)
}

// Whether the block is exactly the land that's connected to this plot of the farm.
spec fn is_block_around(block: NewBlock, start: Int, farm: Land, preserve: Preserve) -> Bool {
  all = farm.plots + preserve.land.plots
  block.area
      == area_at(all, range_list(0, all.size).filter(at => are_joined(farm, preserve, start, at)))
    and every at in 0..farm.plots.size {
      block.plots.has(at) == are_joined(farm, preserve, start, at)
    }
    and every at, present in preserve.block_of {
      block.absorbed.has(present) == are_joined(farm, preserve, start, farm.plots.size + at)
    }
}

// Each of the farm's plots is in just one of the blocks, and each block is exactly the land that's
// connected to some plot of the farm.
pub spec fn are_blocks_of(created: [NewBlock], farm: Land, preserve: Preserve) -> Bool {
  every at in 0..farm.plots.size { created.count(block => block.plots.has(at)) == 1 }
    and every block in created {
      block.plots.first() is some(start)
        and start < farm.plots.size
        and is_block_around(block, start, farm, preserve)
    }
}

// The present blocks that the links lead to, in order.
fn blocks_adjoined(preserve: Preserve, outer: [Link]) -> List<Size> {
  claim is_ascending(result)
  claim every block in result { block < preserve.blocks.size }
  claim every block: Size {
    result.has(block) == any link in outer { preserve.block_of.get(link.theirs) == block }
  }

  var adjoined = outer.map(link => preserve.block_of[link.theirs])
  adjoined.sort()
  adjoined.dedup()
  adjoined
}

// The farm's plots are the first nodes, and the blocks that it adjoins are the rest.
fn pairs_of_nodes(
  preserve: Preserve,
  own: Size,
  adjoined: [Size],
  inner: [Link],
  outer: [Link],
) -> List<Pair> {
  proved require is_ascending(adjoined)
  proved require every link in outer {
    link.theirs < preserve.block_of.size and adjoined.has(preserve.block_of[link.theirs])
  }

  claim result
    == inner.map(link => link.pair()) + outer.map(link => outer_pair(preserve, own, adjoined, link))

  var pairs = inner.map(link => link.pair())
  for done, link in outer {
    invariant pairs
      == inner.map(each => each.pair())
        + outer[..done].map(each => outer_pair(preserve, own, adjoined, each))

    position = adjoined.partition_point(block => block < preserve.block_of[link.theirs])
    prove position < adjoined.size and adjoined[position] == preserve.block_of[link.theirs]
    pairs.push(Pair { first: link.ours, second: own + position })
  }

  pairs
}

fn block_from(nodes: [Size], farm: Land, preserve: Preserve, adjoined: [Size]) -> NewBlock {
  proved require is_ascending(nodes) and is_ascending(adjoined)
  proved require every node in nodes { node < farm.plots.size + adjoined.size }
  claim is_made_of(result, nodes, farm, preserve, adjoined)

  own = farm.plots.size
  var block = NewBlock { area: 0, plots: [], absorbed: [] }
  for done, node in nodes {
    invariant is_made_of(block, nodes[..done], farm, preserve, adjoined)

    if node < own {
      block.plots.push(node)
      block.area += farm.plots[node].tract.area()
    } else {
      block.absorbed.push(adjoined[node - own])
      block.area += preserve.blocks[adjoined[node - own]].area
    }
  }

  block
}

// The blocks that the farm's plots would be in, largest first. `inner` are the links between those
// plots, and `outer` are their links to protected ones.
pub fn blocks_with(farm: Land, preserve: Preserve, inner: [Link], outer: [Link]) -> List<NewBlock> {
  proved require are_links_within(inner, farm, preserve.adjacency)
  proved require are_links_between(outer, farm, preserve.land, preserve.adjacency)
  claim are_blocks_of(result, farm, preserve)
  claim every i in 1..result.size { result[i - 1].area >= result[i].area }

  prove every link in outer {
    blocks.is_neighbor_pair_between(farm, preserve.land, link.pair(), preserve.adjacency)
  }

  prove every link in inner {
    is_neighbor_pair(farm.plots, link.pair(), preserve.adjacency)
  }

  adjoined = blocks_adjoined(preserve, outer)
  pairs = pairs_of_nodes(preserve, farm.plots.size, adjoined, inner, outer)
  grouped = Groups.of(farm.plots.size + adjoined.size, pairs)
  proof stands_for_neighbors(farm, preserve, adjoined, inner, outer, pairs)
  var created = List<NewBlock>()
  for group, nodes in grouped.members {
    invariant every at in 0..farm.plots.size {
      created.count(block => block.plots.has(at))
        == if grouped.group_of[at] < group { 1 } else { 0 }
    }

    invariant every block in created {
      block.plots.first() is some(start)
        and start < farm.plots.size
        and is_block_around(block, start, farm, preserve)
    }

    prove every node in 0..grouped.group_of.size {
      nodes.has(node) == (grouped.group_of[node] == group)
    }

    prove is_ascending(nodes) and every node in nodes { node < grouped.group_of.size }
    block = block_from(nodes, farm, preserve, adjoined)
    prove every node in 0..grouped.group_of.size {
      nodes.has(node) == are_connected(pairs, nodes[0], node)
    }

    proof group_is_a_block(block, nodes, farm, preserve, adjoined, pairs)
    created.push(block)
  }

  created.sorted_by(block => -block.area)
}
