// It's proved that a search finds all there is to reach, but not that it takes the shortest way.
test "nodes are found nearest first, each by a shortest path" {
  found = search([[1, 2], [2, 4], [3], [0], [3], [0]], 0)
  expect found.nearest_first == [0, 1, 2, 4, 3]
  expect found.path_to[3] == [0, 2, 3]
  expect not found.is_reached[5]
}
