part of tracts

spec fn copies_near(rings: [Ring], position: Int, target: Bounds, edge: Edge) -> Int {
  edges_meeting(turned_ring(rings, position), target).count_of(edge)
}

// A ring whose bounds miss the target has no edge that meets it.
proof fn other_rings_have_none(tract: Tract, target: Bounds, edge: Edge, count: Int) {
  require 0 <= count <= tract.rings.size
  claim range_list(0, count)
      .filter(at => tract.index.items.get(at) is some(bounds) and bounds.meets(target))
      .sum(at => copies_near(tract.rings, at, target, edge))
    == edges_meeting(range_list(0, count).flat_map(at => turned_ring(tract.rings, at)), target)
      .count_of(edge)
  decreases count

  if count > 0 {
    other_rings_have_none(tract, target, edge, count - 1)
    flat_map_join(range_list(0, count - 1), [count - 1], at => turned_ring(tract.rings, at))
    prove if not tract.index.items[count - 1].meets(target) {
      copies_near(tract.rings, count - 1, target, edge) == 0
    }
  }
}
