part of groups

proof fn shortcut_keeps_root(before: [Size], after: [Size], at: Size, node: Int) {
  require is_forest(before), at < before.size, after == before.with_item_at(at, before[before[at]])
  require 0 <= node < before.size
  claim root(after, node) == root(before, node)
  decreases node

  if after[node] < node { shortcut_keeps_root(before, after, at, after[node]) }
}

proof fn graft_moves_root(before: [Size], after: [Size], from: Size, to: Size, node: Int) {
  require is_forest(before), to <= from < before.size, before[from] == from, before[to] == to
  require after == before.with_item_at(from, to), 0 <= node < before.size
  claim root(after, node) == if root(before, node) == from { to } else { root(before, node) }
  decreases node

  if after[node] < node { graft_moves_root(before, after, from, to, after[node]) }
}

proof fn one_more_node(group_of: [Size], added: Size, group: Int) {
  claim nodes_in(group_of + [added], group)
    == nodes_in(group_of, group) + if group == added { [group_of.size] } else { [] }

  longer = group_of + [added]
  filter_same(
    range_list(0, group_of.size),
    node => longer.get(node) == group,
    node => group_of.get(node) == group,
  )
  filter_join(range_list(0, group_of.size), [group_of.size], node => longer.get(node) == group)
}
