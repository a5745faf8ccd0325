// Blocks of protected land, and the blocks that a farm would create if it were accepted.
import ./borders { Border, Tolerance }
import ./grid { TwiceArea }
import ./groups { Groups, Pair }
import ./land { Land, Mismatch }

// Its plots are connected by shared borders. `mismatches` are those of its plots with other
// protected ones.
pub data Block { parcels: List<Text>, area: TwiceArea, mismatches: List<Mismatch> }

// All the protected land. `block_of` has the position in `blocks` for each of the land's plots.
pub type Preserve {
  pub readonly land: Land,
  pub readonly blocks: List<Block>,
  pub readonly block_of: List<Size>,
}

// A border between two plots, which are given by their positions.
pub data Link { ours: Size, theirs: Size, border: Border }

// The borders between one land's own plots, each once.
pub fn links_within(land: Land, tolerance: Tolerance) -> List<Link> {
  land.close_pairs(tolerance).filter_map(pair => {
    (ours, theirs) = (pair.first, pair.second)
    border = try Border.between(land.plots[ours].tract, land.plots[theirs].tract, tolerance)
    Link { ours, theirs, border }
  })
}

pub fn links_between(land: Land, other: Land, tolerance: Tolerance) -> List<Link> {
  var links = List<Link>()
  for ours, plot in land.plots {
    for theirs in other.close_to(plot.tract, tolerance) {
      border = Border.between(plot.tract, other.plots[theirs].tract, tolerance) else continue
      links.push(Link { ours, theirs, border })
    }
  }

  links
}

fn Link.pair(self) -> Pair { Pair { first: @ours, second: @theirs } }

// Blocks are in the order of their first plots.
pub fn Preserve.new(take land: Land, tolerance: Tolerance) -> Preserve {
  close = land.close_pairs(tolerance)
  joined = close.filter(pair => {
    borders.have_a_border(land.plots[pair.first].tract, land.plots[pair.second].tract, tolerance)
  })

  grouped = Groups.of(land.plots.size, joined)
  block_of = grouped.group_of
  var blocks = grouped.members.map(members => Block {
    parcels: Set.of(members.map(member => land.plots[member].parcel)).keys(),
    area: members.sum(member => land.plots[member].tract.area()),
    mismatches: [],
  })

  for pair in close {
    (first, second) = (pair.first, pair.second)
    mismatch = land.plots[first].mismatch(land.plots[second], tolerance) else continue
    blocks[block_of[first]].mismatches.push(mismatch)
    if block_of[second] != block_of[first] { blocks[block_of[second]].mismatches.push(mismatch) }
  }

  Preserve { land, blocks, block_of }
}

// A block as it would be with a farm in it. `absorbed` has the positions of the present blocks that
// would be part of it.
pub data NewBlock { area: TwiceArea, absorbed: List<Size> }

// The blocks that the farm's plots would be in, largest first. `inner` are the links between those
// plots, and `outer` are their links to protected ones.
pub fn Preserve.blocks_with(self, farm: Land, inner: [Link], outer: [Link]) -> List<NewBlock> {
  // The farm's plots are the first nodes, and the blocks that it borders are the rest.
  own = farm.plots.size
  bordered = Set.of(outer.map(link => @block_of[link.theirs])).keys().sorted()
  var pairs = inner.map(link => link.pair())
  for link in outer {
    position = bordered.partition_point(block => block < @block_of[link.theirs])
    pairs.push(Pair { first: link.ours, second: own + position })
  }

  created = Groups.of(own + bordered.size, pairs).members.map(nodes => {
    farm_area = nodes.filter(node => node < own).sum(node => farm.plots[node].tract.area())
    absorbed = nodes.filter(node => node >= own).map(node => bordered[node - own])
    NewBlock { area: farm_area + absorbed.sum(block => @blocks[block].area), absorbed }
  })

  created.sorted_by(block => -block.area)
}
