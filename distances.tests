test "distances and their marks are read back, before and after one needs 64 bits" {
  edge = each(short_unreachable - 1, short_unreachable, 1 << 31, unreachable - 1)
  stored = [0, revised(0), unreachable, revised(unreachable), 7, each(edge, revised(edge)), 9]
  var distances = Distances(0)
  for node, estimate in stored {
    distances.add_node()
    expect distances.get(node) == unreachable
    distances.set(node, estimate)
    expect List.filled_by(distances.size(), other => distances.get(other)) == stored[..node + 1]
  }

  expect distances.are_short() == (edge < short_unreachable)
}
