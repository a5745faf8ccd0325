// Blocks of protected land, and the borders that link plots.
import ./borders { Border, Tolerance, are_neighbors }
import ./grid { TwiceArea }
import ./groups { Groups, Pair, are_connected, nodes_in }
import ./land { Land, Mismatch, Plot, all_borders, area_at, is_border }

part proofs/blocks

// Its plots are connected by shared borders. `mismatches` are those of its plots with other
// protected ones.
pub data Block { parcels: List<Text>, area: TwiceArea, mismatches: List<Mismatch> }

// All the protected land. `block_of` has the position in `blocks` for each of the land's plots.
pub type Preserve {
  pub readonly land: Land,
  pub readonly blocks: List<Block>,
  pub readonly block_of: List<Size>,
  pub readonly tolerance: Tolerance,
}
  claim @block_of.size == @land.plots.size and every block in @block_of { block < @blocks.size }
  // Two plots are in one block just if a chain of shared borders connects them.
  claim follows_borders(@block_of, @land.plots, @tolerance)
  claim every at, block in @blocks { block.area == area_at(@land.plots, nodes_in(@block_of, at)) }

spec fn follows_borders(block_of: [Size], plots: [Plot], tolerance: Tolerance) -> Bool {
  every a in 0..block_of.size {
    every b in 0..block_of.size {
      (block_of[a] == block_of[b]) == are_connected(all_borders(plots, tolerance), a, b)
    }
  }
}

// A border between two plots, which are given by their positions.
pub data Link { ours: Size, theirs: Size, border: Border }

pub fn Link.pair(self) -> Pair { Pair { first: @ours, second: @theirs } }

// Whether a plot of the land and a plot of the other, at these positions, are neighbors.
pub spec fn is_border_across(land: Land, other: Land, pair: Pair, tolerance: Tolerance) -> Bool {
  land.plots.get(pair.first) is some(ours)
    and other.plots.get(pair.second) is some(theirs)
    and are_neighbors(ours.tract, theirs.tract, tolerance)
}

spec fn pairs_of(links: [Link]) -> List<Pair> { links.map(link => link.pair()) }

pub spec fn are_links_within(links: [Link], land: Land, tolerance: Tolerance) -> Bool {
  every pair: Pair {
    pairs_of(links).has(pair)
      == (pair.first < pair.second and is_border(land.plots, pair, tolerance))
  }
}

pub spec fn are_links_between(
  links: [Link],
  land: Land,
  other: Land,
  tolerance: Tolerance,
) -> Bool {
  every pair: Pair {
    pairs_of(links).has(pair) == is_border_across(land, other, pair, tolerance)
  }
}

// The borders between one land's own plots, each once.
pub fn links_within(land: Land, tolerance: Tolerance) -> List<Link> {
  claim are_links_within(result, land, tolerance)

  close = land.close_pairs(tolerance)
  var links = List<Link>()
  for done, pair in close {
    invariant every each: Pair {
      pairs_of(links).has(each)
        == (close[..done].has(each) and is_border(land.plots, each, tolerance))
    }

    (ours, theirs) = (pair.first, pair.second)
    border =
      Border.between(land.plots[ours].tract, land.plots[theirs].tract, tolerance) else continue
    links.push(Link { ours, theirs, border })
  }

  links
}

pub fn links_between(land: Land, other: Land, tolerance: Tolerance) -> List<Link> {
  claim are_links_between(result, land, other, tolerance)

  var links = List<Link>()
  for ours, plot in land.plots {
    invariant every pair: Pair {
      pairs_of(links).has(pair)
        == (pair.first < ours and is_border_across(land, other, pair, tolerance))
    }

    close = other.close_to(plot.tract, tolerance)
    for done, theirs in close {
      invariant every pair: Pair {
        pairs_of(links).has(pair)
          == (is_border_across(land, other, pair, tolerance)
            and (pair.first < ours
              or (pair.first == ours and any at in close[..done] { at == pair.second })))
      }

      border = Border.between(plot.tract, other.plots[theirs].tract, tolerance) else continue
      links.push(Link { ours, theirs, border })
    }
  }

  links
}

fn group_plots(land: Land, tolerance: Tolerance) -> Groups {
  claim result.group_of.size == land.plots.size
  claim follows_borders(result.group_of, land.plots, tolerance)

  close = land.close_pairs(tolerance)
  var joined = List<Pair>()
  for done, pair in close {
    invariant every each: Pair {
      joined.has(each) == (close[..done].has(each) and is_border(land.plots, each, tolerance))
    }

    (first, second) = (land.plots[pair.first].tract, land.plots[pair.second].tract)
    if borders.have_a_border(first, second, tolerance) { joined.push(pair) }
  }

  prove every a in 0..land.plots.size {
    every b in 0..land.plots.size {
      are_connected(joined, a, b) == are_connected(all_borders(land.plots, tolerance), a, b)
    }
  } by {
    one_way_is_enough(joined, land.plots, tolerance, a, b)
  }

  Groups.of(land.plots.size, joined)
}

fn total_area(plots: [Plot], positions: [Size]) -> TwiceArea {
  claim result == area_at(plots, positions)

  var area: TwiceArea = 0
  for at in positions { area += plots[at].tract.area() }
  area
}

// The mismatches that each block's plots have with any protected ones.
fn mismatches_by_block(land: Land, grouped: Groups, tolerance: Tolerance) -> List<List<Mismatch>> {
  var found = List.filled(grouped.members.size, List<Mismatch>())
  for pair in land.close_pairs(tolerance) {
    mismatch = land.plots[pair.first].mismatch(land.plots[pair.second], tolerance) else continue
    (first, second) = (grouped.group_of[pair.first], grouped.group_of[pair.second])
    found[first].push(mismatch)
    if second != first { found[second].push(mismatch) }
  }

  found
}

// Blocks are in the order of their first plots.
pub fn Preserve.new(take land: Land, tolerance: Tolerance) -> Preserve {
  claim identical(result.land, old land) and result.tolerance == tolerance

  grouped = group_plots(land, tolerance)
  mismatches = mismatches_by_block(land, grouped, tolerance)
  var blocks = List<Block>()
  for at, members in grouped.members {
    invariant blocks.size == at

    blocks.push(Block {
      parcels: Set.of(members.map(member => land.plots[member].parcel)).keys(),
      area: total_area(land.plots, members),
      mismatches: mismatches[at],
    })
  }

  Preserve { land, blocks, block_of: grouped.group_of, tolerance }
}
