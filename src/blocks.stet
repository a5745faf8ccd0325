// Blocks of protected land, and the borders and roads that link plots.
import ./adjacency { Adjacency }
import ./borders { Border, Tolerance }
import ./grid { TwiceArea }
import ./groups { Groups, Pair, are_connected, nodes_in }
import ./land { Land, Mismatch, Plot, neighbor_pairs, area_at, is_neighbor_pair }
import ./roads { Crossing }
import ./tracts { Tract }

part proofs/blocks

// Its plots are connected as neighbors. `mismatches` are those of its plots with other
// protected ones.
pub data Block { parcels: List<Text>, area: TwiceArea, mismatches: List<Mismatch> }

// All the protected land. `block_of` has the position in `blocks` for each of the land's plots.
pub type Preserve {
  pub readonly land: Land,
  pub readonly blocks: List<Block>,
  pub readonly block_of: List<Size>,
  pub readonly adjacency: Adjacency,
}
  claim @block_of.size == @land.plots.size and every block in @block_of { block < @blocks.size }
  // Two plots are in one block just if a chain of neighbors connects them.
  claim follows_neighbors(@block_of, @land.plots, @adjacency)
  claim every at, block in @blocks { block.area == area_at(@land.plots, nodes_in(@block_of, at)) }

spec fn follows_neighbors(block_of: [Size], plots: [Plot], adjacency: Adjacency) -> Bool {
  every a in 0..block_of.size {
    every b in 0..block_of.size {
      (block_of[a] == block_of[b]) == are_connected(neighbor_pairs(plots, adjacency), a, b)
    }
  }
}

// How two neighbors, which are given by their positions, are joined. They may be in both ways.
pub data Link { ours: Size, theirs: Size, border: Border?, crossing: Crossing? }
  where border is not none or crossing is not none

fn Link.of(ours: Size, tract: Tract, theirs: Size, other: Tract, adjacency: Adjacency) -> Link? {
  claim (result is not none) == adjacency.are_neighbors(tract, other)
  claim if result is some(link) { link.ours == ours and link.theirs == theirs }

  border = Border.between(tract, other, adjacency.tolerance)
  crossing = adjacency.crossing(tract, other)
  if border is none and crossing is none { none } else { Link { ours, theirs, border, crossing } }
}

pub fn Link.pair(self) -> Pair { Pair { first: @ours, second: @theirs } }

// Whether a plot of the land and a plot of the other, at these positions, are neighbors.
pub spec fn is_neighbor_pair_between(
  land: Land,
  other: Land,
  pair: Pair,
  adjacency: Adjacency,
) -> Bool {
  land.plots.get(pair.first) is some(ours)
    and other.plots.get(pair.second) is some(theirs)
    and adjacency.are_neighbors(ours.tract, theirs.tract)
}

spec fn pairs_of(links: [Link]) -> List<Pair> { links.map(link => link.pair()) }

pub spec fn are_links_within(links: [Link], land: Land, adjacency: Adjacency) -> Bool {
  every pair: Pair {
    pairs_of(links).has(pair)
      == (pair.first < pair.second and is_neighbor_pair(land.plots, pair, adjacency))
  }
}

pub spec fn are_links_between(
  links: [Link],
  land: Land,
  other: Land,
  adjacency: Adjacency,
) -> Bool {
  every pair: Pair {
    pairs_of(links).has(pair) == is_neighbor_pair_between(land, other, pair, adjacency)
  }
}

// The links between one land's own plots, each once.
pub fn links_within(land: Land, adjacency: Adjacency) -> List<Link> {
  claim are_links_within(result, land, adjacency)

  close = land.close_pairs(adjacency)
  var links = List<Link>()
  for done, pair in close {
    invariant every each: Pair {
      pairs_of(links).has(each)
        == (close[..done].has(each) and is_neighbor_pair(land.plots, each, adjacency))
    }

    (ours, theirs) = (pair.first, pair.second)
    link = Link.of(ours, land.plots[ours].tract, theirs, land.plots[theirs].tract, adjacency)
      else continue
    links.push(link)
  }

  links
}

pub fn links_between(land: Land, other: Land, adjacency: Adjacency) -> List<Link> {
  claim are_links_between(result, land, other, adjacency)

  var links = List<Link>()
  for ours, plot in land.plots {
    invariant every pair: Pair {
      pairs_of(links).has(pair)
        == (pair.first < ours and is_neighbor_pair_between(land, other, pair, adjacency))
    }

    close = other.close_to(plot.tract, adjacency)
    for done, theirs in close {
      invariant every pair: Pair {
        pairs_of(links).has(pair)
          == (is_neighbor_pair_between(land, other, pair, adjacency)
            and (pair.first < ours
              or (pair.first == ours and any at in close[..done] { at == pair.second })))
      }

      link = Link.of(ours, plot.tract, theirs, other.plots[theirs].tract, adjacency) else continue
      links.push(link)
    }
  }

  links
}

fn group_plots(land: Land, adjacency: Adjacency) -> Groups {
  claim result.group_of.size == land.plots.size
  claim follows_neighbors(result.group_of, land.plots, adjacency)

  close = land.close_pairs(adjacency)
  var joined = List<Pair>()
  for done, pair in close {
    invariant every each: Pair {
      joined.has(each)
        == (close[..done].has(each) and is_neighbor_pair(land.plots, each, adjacency))
    }

    (first, second) = (land.plots[pair.first].tract, land.plots[pair.second].tract)
    if adjacency.has_link(first, second) { joined.push(pair) }
  }

  prove every a in 0..land.plots.size {
    every b in 0..land.plots.size {
      are_connected(joined, a, b) == are_connected(neighbor_pairs(land.plots, adjacency), a, b)
    }
  } by {
    one_way_is_enough(joined, land.plots, adjacency, a, b)
  }

  Groups.of(land.plots.size, joined)
}

fn total_area(plots: [Plot], positions: [Size]) -> TwiceArea {
  claim result == area_at(plots, positions)

  var area: TwiceArea = 0
  for at in positions { area += plots[at].tract.area() }
  area
}

// The mismatches that each block's plots have with any protected ones.
fn mismatches_by_block(land: Land, grouped: Groups, tolerance: Tolerance) -> List<List<Mismatch>> {
  var found = List.filled(grouped.members.size, List<Mismatch>())
  for pair in land.close_pairs(Adjacency { tolerance }) {
    mismatch = land.plots[pair.first].mismatch(land.plots[pair.second], tolerance) else continue
    (first, second) = (grouped.group_of[pair.first], grouped.group_of[pair.second])
    found[first].push(mismatch)
    if second != first { found[second].push(mismatch) }
  }

  found
}

// Blocks are in the order of their first plots.
pub fn Preserve.new(take land: Land, take adjacency: Adjacency) -> Preserve {
  claim identical(result.land, old land) and identical(result.adjacency, old adjacency)

  grouped = group_plots(land, adjacency)
  mismatches = mismatches_by_block(land, grouped, adjacency.tolerance)
  var blocks = List<Block>()
  for at, members in grouped.members {
    invariant blocks.size == at

    blocks.push(Block {
      parcels: Set.of(members.map(member => land.plots[member].parcel)).keys(),
      area: total_area(land.plots, members),
      mismatches: mismatches[at],
    })
  }

  Preserve { land, blocks, block_of: grouped.group_of, adjacency }
}
