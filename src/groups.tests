fn members_of(count: Size, pairs: [(Int, Int)]) -> List<List<Size>> {
  Groups.of(count, pairs.map(((first, second)) => Pair { first, second })).members
}

test "groups are in the order of their first nodes" {
  expect members_of(6, [(5, 3), (4, 0), (3, 1), (2, 2), (1, 5)]) == [[0, 4], [1, 3, 5], [2]]
  expect members_of(0, []).is_empty()
}

test "a long chain is quick, whichever end it's given from" {
  count = 100_000
  chain = List.filled_by(count - 1, node => (node, node + 1))
  to_the_end = List.filled_by(count, node => (node, count - 1))
  expect members_of(count, each(chain, chain.reversed()) + to_the_end).size == 1
}
