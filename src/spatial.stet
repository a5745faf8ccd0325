// Finds which of many rectangles meet a given one, without looking at them all.
import ./grid { Bounds }

data Entry { bounds: Bounds, position: Size }

// A branch's bounds cover everything below it.
type Node = leaf(List<Entry>) | branch(Bounds, Node, Node)

const max_leaf_size = 8

spec fn covers(outer: Bounds, inner: Bounds) -> Bool {
  outer.left <= inner.left
    and inner.right <= outer.right
    and outer.bottom <= inner.bottom
    and inner.top <= outer.top
}

// Whether a search can reach the entry.
spec fn holds(node: Node, entry: Entry) -> Bool {
  match node {
    :leaf(entries) => entries.has(entry)
    :branch(bounds, low, high) =>
      covers(bounds, entry.bounds) and (holds(low, entry) or holds(high, entry))
  }
}

fn bounds_of(entries: [Entry]) -> Bounds {
  require entries.size > 0
  claim every entry in entries { covers(result, entry.bounds) }

  var bounds = entries[0].bounds
  for entry in entries { bounds = bounds.joined(entry.bounds) }
  bounds
}

fn build(take entries: List<Entry>) -> Node {
  claim every entry: Entry { holds(result, entry) == (old entries).has(entry) }

  if entries.size <= max_leaf_size { return :leaf(entries) }

  bounds = bounds_of(entries)
  is_wide = bounds.right - bounds.left >= bounds.top - bounds.bottom
  entries.sort_by_int(entry => {
    if is_wide {
      entry.bounds.left + entry.bounds.right
    } else {
      entry.bounds.bottom + entry.bounds.top
    }
  })

  high = entries.split_off(entries.size / 2)
  :branch(bounds, build(entries), build(high))
}

fn search(node: Node, target: Bounds, edit found: List<Size>) {
  claim every position in old found { found.has(position) }
  claim every entry: Entry {
    if holds(node, entry) and entry.bounds.meets(target) { found.has(entry.position) }
  }

  match node {
    :leaf(entries) => for entry in entries {
      if entry.bounds.meets(target) { found.push(entry.position) }
    }
    :branch(bounds, low, high) => if bounds.meets(target) {
      search(low, target, edit found)
      search(high, target, edit found)
    }
  }
}

pub type Index { pub readonly items: List<Bounds>, root: Node }
  claim every position, bounds in @items { holds(@root, Entry { bounds, position }) }

pub fn Index.new(take items: List<Bounds>) -> Index {
  claim result.items == old items

  root = build(List.filled_by(items.size, position => Entry { bounds: items[position], position }))
  Index { items, root }
}

// The positions of the items that meet the target, each once and in no particular order.
pub fn Index.meeting(self, target: Bounds) -> List<Size> {
  // A search never misses an item.
  claim every position, bounds in @items {
    if bounds.meets(target) { result.has(position) }
  }

  var found = List<Size>()
  search(@root, target, edit found)
  found
}
