test "a set gives up each of its nodes once, in order" (nodes: List<u8>) {
  var set = NodeSet(100), drained = List<Int>()
  set.grow_to(256)
  for node in nodes { set.add(node) }
  for block in set.take_blocks() {
    start = drained.size
    var left = copy block
    while left.take_lowest() is some(node) { drained.push(node) }
    expect block.size() == drained.size - start
    expect block.lowest() == drained[start] and block.highest() == drained.last()
  }

  expect drained == Set.of(nodes.map(node => Int(node))).keys().sorted() and set == NodeSet(256)
}
