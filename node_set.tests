test "a set gives up each of its nodes once, in order" (nodes: List<u8>) {
  var set = NodeSet(100), drained = List<u32>()
  set.grow_to(256)
  for node in nodes { set.add(node) }
  expected = Set.of(nodes.map(node => u32(node))).keys().sorted()
  expect set.size() == expected.size
  set.drain(node => drained.push(node))
  expect drained == expected and set == NodeSet(256)
}
