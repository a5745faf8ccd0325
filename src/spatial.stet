// Finds which of many rectangles meet a given one, without looking at them all.
import ./grid { Bounds, covers }

part proofs/spatial

data Entry { bounds: Bounds, position: Size }

// A branch's bounds cover everything below it.
type Node = leaf(List<Entry>) | branch(Bounds, Node, Node)

const max_leaf_size = 8

spec fn entries_in(node: Node) -> List<Entry> {
  match node {
    :leaf(entries) => entries
    :branch(_, low, high) => entries_in(low) + entries_in(high)
  }
}

spec fn is_covered(node: Node) -> Bool {
  :branch(bounds, low, high) = node else return true
  is_covered(low)
    and is_covered(high)
    and every entry in entries_in(node) { covers(bounds, entry.bounds) }
}

spec fn positions_meeting(entries: [Entry], target: Bounds) -> List<Size> {
  entries.filter(entry => entry.bounds.meets(target)).map(entry => entry.position)
}

fn bounds_of(entries: [Entry]) -> Bounds {
  require entries.size > 0
  claim every entry in entries { covers(result, entry.bounds) }

  var bounds = entries[0].bounds
  for entry in entries { bounds = bounds.joined(entry.bounds) }
  bounds
}

fn build(take entries: List<Entry>) -> Node {
  claim is_covered(result) and is_permutation(entries_in(result), old entries)

  if entries.size <= max_leaf_size { return :leaf(entries) }

  bounds = bounds_of(entries)
  is_wide = bounds.right - bounds.left >= bounds.top - bounds.bottom
  entries.sort_by_int(entry => {
    if is_wide {
      entry.bounds.left + entry.bounds.right
    } else {
      entry.bounds.bottom + entry.bounds.top
    }
  })

  high = entries.split_off(entries.size / 2)
  :branch(bounds, build(entries), build(high))
}

fn search(node: Node, target: Bounds, edit found: List<Size>) {
  proved require is_covered(node)
  claim found == old found + positions_meeting(entries_in(node), target)

  match node {
    :leaf(entries) => for entry in entries {
      if entry.bounds.meets(target) { found.push(entry.position) }
    }
    :branch(bounds, low, high) => if bounds.meets(target) {
      search(low, target, edit found)
      search(high, target, edit found)
    }
  }
}

pub type Index { pub readonly items: List<Bounds>, root: Node }
  claim is_covered(@root) and is_permutation(entries_in(@root), numbered(@items))

spec fn numbered(items: [Bounds]) -> List<Entry> {
  claim result.size == items.size
  claim if items.size <= 1 << 48 {
    every at, entry in result { entry.position == at and entry.bounds == items[at] }
  }

  last = items.last() else return []
  position = Size.of(items.size - 1) else 0
  numbered(items[..items.size - 1]) + [Entry { bounds: last, position }]
}

pub fn Index.new(take items: List<Bounds>) -> Index {
  claim result.items == old items

  entries = List.filled_by(items.size, position => Entry { bounds: items[position], position })
  Index { items, root: build(entries) }
}

// What a look at every item would find.
pub spec fn scan(items: [Bounds], target: Bounds) -> List<Int> {
  range_list(0, items.size).filter(at => items.get(at) is some(bounds) and bounds.meets(target))
}

// The positions of the items that meet the target, each once and in no particular order.
pub fn Index.meeting(self, target: Bounds) -> List<Size> {
  claim is_permutation(result, scan(@items, target))
  claim every position in result { position < @items.size and @items[position].meets(target) }

  // A search never misses an item.
  claim every position, bounds in @items {
    if bounds.meets(target) { result.has(position) }
  }

  var found = List<Size>()
  search(@root, target, edit found)
  proof finds_what_a_scan_does(@items, entries_in(@root), target)
  found
}
