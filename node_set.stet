// A set of nodes that's quick to add to, and to empty in order.

// A block is one word of bits.
pub const block_size = 64

// Some nodes that are close together. It has the node `first + k` if bit k is set.
pub type Block { first: u32, bits: u64 }

pub inline fn Block.size(self) -> Int { @bits.count_ones() }
pub inline fn Block.lowest(self) -> Int { Int(@first) + @bits.trailing_zeros() }
pub inline fn Block.highest(self) -> Int { Int(@first) + @bits.bit_width() - 1 }

pub inline fn Block.each_node(self, visit: fn(Int)) {
  var left = copy @bits
  while left != 0 {
    visit(Int(@first) + left.trailing_zeros())
    left &= left - 1
  }
}

// There's a bit for each node. The words that have a bit set are listed, so that emptying the set
// takes time for what's in it and not for the size of the map.
pub type NodeSet { words: List<u64>, used: List<u32> = [] }

pub fn NodeSet.new(node_count: Size) -> NodeSet {
  NodeSet { words: List.filled(node_count.ceil_div(block_size), u64(0)) }
}

pub fn NodeSet.grow_to(edit self, node_count: Size) {
  @words.grow_to(node_count.ceil_div(block_size), 0)
}

pub inline fn NodeSet.add(edit self, node: u32) {
  edit word = @words[node / block_size]
  if word == 0 { @used.push(node / block_size) }
  word |= u64(1) << (node % block_size)
}

// Empties the set, and returns the blocks that had nodes in them, lowest first.
pub fn NodeSet.take_blocks(edit self) -> List<Block> {
  @used.sort_by_int(index => index)
  blocks = @used.map(index => {
    Block { first: index * block_size, bits: replace(edit @words[index], 0) }
  })

  @used.clear()
  blocks
}
