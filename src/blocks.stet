// Blocks of protected land, and the blocks that a farm would create if it were accepted.
import ./borders { Border, Tolerance, are_neighbors }
import ./grid { TwiceArea }
import ./groups { Groups, Pair, are_connected, nodes_in }
import ./land { Land, Mismatch, Plot, all_borders, area_at, is_border }

part proofs/blocks

// Its plots are connected by shared borders. `mismatches` are those of its plots with other
// protected ones.
pub data Block { parcels: List<Text>, area: TwiceArea, mismatches: List<Mismatch> }

// All the protected land. `block_of` has the position in `blocks` for each of the land's plots.
pub type Preserve {
  pub readonly land: Land,
  pub readonly blocks: List<Block>,
  pub readonly block_of: List<Size>,
  pub readonly tolerance: Tolerance,
}
  claim @block_of.size == @land.plots.size and every block in @block_of { block < @blocks.size }
  // Two plots are in one block just if a chain of shared borders connects them.
  claim follows_borders(@block_of, @land.plots, @tolerance)
  claim every at, block in @blocks { block.area == area_at(@land.plots, nodes_in(@block_of, at)) }

spec fn follows_borders(block_of: [Size], plots: [Plot], tolerance: Tolerance) -> Bool {
  every a in 0..block_of.size {
    every b in 0..block_of.size {
      (block_of[a] == block_of[b]) == are_connected(all_borders(plots, tolerance), a, b)
    }
  }
}

// A border between two plots, which are given by their positions.
pub data Link { ours: Size, theirs: Size, border: Border }

// The borders between one land's own plots, each once.
pub fn links_within(land: Land, tolerance: Tolerance) -> List<Link> {
  land.close_pairs(tolerance).filter_map(pair => {
    (ours, theirs) = (pair.first, pair.second)
    border = try Border.between(land.plots[ours].tract, land.plots[theirs].tract, tolerance)
    Link { ours, theirs, border }
  })
}

pub fn links_between(land: Land, other: Land, tolerance: Tolerance) -> List<Link> {
  var links = List<Link>()
  for ours, plot in land.plots {
    for theirs in other.close_to(plot.tract, tolerance) {
      border = Border.between(plot.tract, other.plots[theirs].tract, tolerance) else continue
      links.push(Link { ours, theirs, border })
    }
  }

  links
}

fn Link.pair(self) -> Pair { Pair { first: @ours, second: @theirs } }

fn group_plots(land: Land, tolerance: Tolerance) -> Groups {
  claim result.group_of.size == land.plots.size
  claim follows_borders(result.group_of, land.plots, tolerance)

  close = land.close_pairs(tolerance)
  var joined = List<Pair>()
  for done, pair in close {
    invariant every each: Pair {
      joined.has(each) == (close[..done].has(each) and is_border(land.plots, each, tolerance))
    }

    (first, second) = (land.plots[pair.first].tract, land.plots[pair.second].tract)
    if borders.have_a_border(first, second, tolerance) { joined.push(pair) }
  }

  prove every a in 0..land.plots.size {
    every b in 0..land.plots.size {
      are_connected(joined, a, b) == are_connected(all_borders(land.plots, tolerance), a, b)
    }
  } by {
    one_way_is_enough(joined, land.plots, tolerance, a, b)
  }

  Groups.of(land.plots.size, joined)
}

fn total_area(plots: [Plot], positions: [Size]) -> TwiceArea {
  claim result == area_at(plots, positions)

  var area: TwiceArea = 0
  for at in positions { area += plots[at].tract.area() }
  area
}

// The mismatches that each block's plots have with any protected ones.
fn mismatches_by_block(land: Land, grouped: Groups, tolerance: Tolerance) -> List<List<Mismatch>> {
  var found = List.filled(grouped.members.size, List<Mismatch>())
  for pair in land.close_pairs(tolerance) {
    mismatch = land.plots[pair.first].mismatch(land.plots[pair.second], tolerance) else continue
    (first, second) = (grouped.group_of[pair.first], grouped.group_of[pair.second])
    found[first].push(mismatch)
    if second != first { found[second].push(mismatch) }
  }

  found
}

// Blocks are in the order of their first plots.
pub fn Preserve.new(take land: Land, tolerance: Tolerance) -> Preserve {
  claim identical(result.land, old land) and result.tolerance == tolerance

  grouped = group_plots(land, tolerance)
  mismatches = mismatches_by_block(land, grouped, tolerance)
  var blocks = List<Block>()
  for at, members in grouped.members {
    invariant blocks.size == at
    invariant every each, block in blocks {
      block.area == area_at(land.plots, nodes_in(grouped.group_of, each))
    }

    blocks.push(Block {
      parcels: Set.of(members.map(member => land.plots[member].parcel)).keys(),
      area: total_area(land.plots, members),
      mismatches: mismatches[at],
    })
  }

  Preserve { land, blocks, block_of: grouped.group_of, tolerance }
}

// A block as it would be with a farm in it. `absorbed` has the positions of the present blocks that
// would be part of it.
pub data NewBlock { area: TwiceArea, absorbed: List<Size> }

// The blocks that the farm's plots would be in, largest first. `inner` are the links between those
// plots, and `outer` are their links to protected ones.
pub fn Preserve.blocks_with(self, farm: Land, inner: [Link], outer: [Link]) -> List<NewBlock> {
  // The farm's plots are the first nodes, and the blocks that it borders are the rest.
  own = farm.plots.size
  bordered = Set.of(outer.map(link => @block_of[link.theirs])).keys().sorted()
  var pairs = inner.map(link => link.pair())
  for link in outer {
    position = bordered.partition_point(block => block < @block_of[link.theirs])
    pairs.push(Pair { first: link.ours, second: own + position })
  }

  created = Groups.of(own + bordered.size, pairs).members.map(nodes => {
    farm_area = nodes.filter(node => node < own).sum(node => farm.plots[node].tract.area())
    absorbed = nodes.filter(node => node >= own).map(node => bordered[node - own])
    NewBlock { area: farm_area + absorbed.sum(block => @blocks[block].area), absorbed }
  })

  created.sorted_by(block => -block.area)
}
