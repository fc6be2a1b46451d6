import ./sketches { Sketch, theory_of }

test "the groups are the same in any order, even one that leaves results out" {
  cites: List<List<Size>> = [[1], [2], [1, 3], [4], [3, 5], [5]]
  orders: List<List<u32>> = [[5, 3, 4, 1, 2, 0], [0, 1, 2, 3, 4, 5], [2, 2, 4], []]
  groups = find_groups(theory_of(cites.map(list => Sketch { cites: list })), orders[each(0..4)])
  expect groups.map(group => groups.find(group)) == [0, 1, 1, 3, 3, 5]
}
