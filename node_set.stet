// A set of nodes that's quick to add to, and to empty in order.

// There's a bit for each node. The words that have a bit set are listed, so that emptying the set
// takes time for what's in it and not for the size of the map.
pub type NodeSet { words: List<u64>, used: List<u32> = [] }

pub fn NodeSet.new(node_count: Size) -> NodeSet {
  NodeSet { words: List.filled(node_count.ceil_div(64), u64(0)) }
}

pub fn NodeSet.grow_to(edit self, node_count: Size) { @words.grow_to(node_count.ceil_div(64), 0) }

pub inline fn NodeSet.add(edit self, node: u32) {
  edit word = @words[node / 64]
  if word == 0 { @used.push(node / 64) }
  word |= u64(1) << (node % 64)
}

pub fn NodeSet.size(self) -> Int { @used.sum(index => Int(@words[index].count_ones())) }

// Visits and removes each node, lowest first.
pub inline fn NodeSet.drain(edit self, visit: fn(u32)) {
  @used.sort_by_int(index => index)
  for index in @used {
    var word = replace(edit @words[index], 0)
    while word != 0 {
      visit(index * 64 + u32(word.trailing_zeros()))
      word &= word - 1
    }
  }

  @used.clear()
}
