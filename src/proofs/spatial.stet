part of spatial

proof fn finds_what_a_scan_does(items: [Bounds], entries: [Entry], target: Bounds) {
  require is_permutation(entries, numbered(items)), items.size <= 1 << 48
  claim is_permutation(positions_meeting(entries, target), scan(items, target))

  permutation_filter(entries, numbered(items), entry => entry.bounds.meets(target))
  scans_a_prefix(items, target, items.size)
}

proof fn scans_a_prefix(items: [Bounds], target: Bounds, count: Int) {
  require 0 <= count <= items.size <= 1 << 48
  claim positions_meeting(numbered(items)[..count], target)
    == range_list(0, count).filter(at => items.get(at) is some(bounds) and bounds.meets(target))
  decreases count

  if count > 0 { scans_a_prefix(items, target, count - 1) }
}
