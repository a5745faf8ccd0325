// Sorts numbered things into groups, given which pairs of them are joined. The graph library can do
// that too, but its answer isn't proved.
part proofs/groups

pub data Pair { first: Int, second: Int }

// Whether a chain of the pairs, each taken either way around, leads from a to b. A chain either
// does without the last pair, or crosses it once.
pub spec fn are_connected(pairs: [Pair], a: Int, b: Int) -> Bool {
  claim if a == b { result }

  last = pairs.last() else return a == b
  others = pairs[..pairs.size - 1]
  are_connected(others, a, b)
    or (are_connected(others, a, last.first) and are_connected(others, last.second, b))
    or (are_connected(others, a, last.second) and are_connected(others, last.first, b))
}

// Every pair of nodes in 0..count, for a claim to choose from.
pub spec fn all_pairs(count: Size) -> List<Pair> {
  claim every pair: Pair {
    result.has(pair) == (0 <= pair.first < count and 0 <= pair.second < count)
  }

  rows_of_pairs(count, count)
}

// Each node's parent is an earlier node of its group, except that the group's first is its own.
spec fn is_forest(parents: [Size]) -> Bool {
  every node, parent in parents { parent <= node }
}

spec fn root(parents: [Size], node: Int) -> Int {
  claim result <= node
  decreases max(node, 0)

  if 0 <= node < parents.size and parents[node] < node {
    root(parents, parents[node])
  } else {
    node
  }
}

// Shortens the way to the root as it goes, for the next search.
fn find_root(edit parents: List<Size>, start: Size) -> Size {
  proved require is_forest(parents) and start < parents.size
  claim is_forest(parents) and parents.size == (old parents).size
  claim every node in 0..parents.size { root(parents, node) == root(old parents, node) }
  claim result == root(old parents, start) and result <= start and parents[result] == result

  var at = start
  while parents[at] != at {
    // A shortcut changes no node's root.
    invariant every node in 0..parents.size { root(parents, node) == root(old parents, node) }

    spec before = parents
    parents[at] = parents[parents[at]]
    prove every node in 0..parents.size { root(parents, node) == root(before, node) } by {
      shortcut_keeps_root(before, parents, at, node)
    }

    at = parents[at]
  }

  at
}

fn forest_of(count: Size, pairs: [Pair]) -> List<Size> {
  proved require are_within(pairs, count)
  claim is_forest(result) and result.size == count
  claim has_roots_for(result, pairs)

  var parents = List.filled_by(count, node => Size(node))
  for done, pair in pairs {
    invariant has_roots_for(parents, pairs[..done])

    spec first = parents
    (a, b) = (find_root(edit parents, pair.first), find_root(edit parents, pair.second))
    spec before = parents
    parents[max(a, b)] = min(a, b)
    prove every node in 0..count {
      root(parents, node)
        == if root(first, node) == max(a, b) { min(a, b) } else { root(first, node) }
    } by {
      graft_moves_root(before, parents, max(a, b), min(a, b), node)
    }
  }

  parents
}

spec fn are_within(pairs: [Pair], count: Int) -> Bool {
  every pair in pairs { 0 <= pair.first < count and 0 <= pair.second < count }
}

spec fn has_roots_for(parents: [Size], pairs: [Pair]) -> Bool {
  every a in 0..parents.size {
    every b in 0..parents.size {
      (root(parents, a) == root(parents, b)) == are_connected(pairs, a, b)
    }
  }
}

// `group_of` has each node's position in `members`. Groups are in the order of their first nodes.
pub type Groups { pub readonly group_of: List<Size>, pub readonly members: List<List<Size>> }
  claim every group in @group_of { group < @members.size }
  claim every group, nodes in @members { nodes.size > 0 and nodes == nodes_in(@group_of, group) }

pub spec fn nodes_in(group_of: [Size], group: Int) -> List<Int> {
  range_list(0, group_of.size).filter(node => group_of.get(node) == group)
}

// Groups the nodes in 0..count.
pub fn Groups.of(count: Size, pairs: [Pair]) -> Groups {
  require pairs.all(pair => 0 <= pair.first < count and 0 <= pair.second < count)
  claim result.group_of.size == count
  claim every a in 0..count {
    every b in 0..count {
      (result.group_of[a] == result.group_of[b]) == are_connected(pairs, a, b)
    }
  }

  parents = forest_of(count, pairs)
  var group_of = List<Size>(), members = List<List<Size>>()
  for node, parent in parents {
    invariant group_of.size == node and every group in group_of { group < members.size }
    invariant every a in 0..node {
      every b in 0..node {
        (group_of[a] == group_of[b]) == (root(parents, a) == root(parents, b))
      }
    }

    invariant every group, nodes in members {
      nodes.size > 0 and nodes == nodes_in(group_of, group)
    }

    group = if parent == node { members.size } else { group_of[parent] }
    if parent == node { members.push([]) }
    members[group].push(node)
    spec before = group_of
    group_of.push(group)
    prove every each in 0..members.size {
      nodes_in(group_of, each) == nodes_in(before, each) + if each == group { [node] } else { [] }
    } by {
      one_more_node(before, group, each)
    }
  }

  Groups { group_of, members }
}
