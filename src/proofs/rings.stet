part of rings

proof fn picks_the_same_edges(edges: [Edge], items: [Bounds], found: [Size], target: Bounds) {
  require edges.size > 0, items == edges.map(edge => edge.bounds())
  require is_permutation(found, spatial.scan(items, target))
  claim is_permutation(found.map(i => edges.get(i) else edges[0]), edges_meeting(edges, target))

  picks_from_a_prefix(edges, items, target, edges.size)
}

proof fn picks_from_a_prefix(edges: [Edge], items: [Bounds], target: Bounds, count: Int) {
  require edges.size > 0, items == edges.map(edge => edge.bounds()), 0 <= count <= edges.size
  claim range_list(0, count)
      .filter(at => items.get(at) is some(bounds) and bounds.meets(target))
      .map(i => edges.get(i) else edges[0])
    == edges_meeting(edges[..count], target)
  decreases count

  if count > 0 { picks_from_a_prefix(edges, items, target, count - 1) }
}
