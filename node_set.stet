// A set of nodes that's quick to add to, and to empty in order.
import ./limits { max_nodes }

// A block is one word of bits.
pub const block_size = 64

// Some nodes that are close together. It has the node `first + k` if bit k is set.
pub type Block { pub readonly first: u32, pub readonly bits: u64 }

pub inline fn Block.size(self) -> Int { @bits.count_ones() }
pub inline fn Block.lowest(self) -> Int { Int(@first) + @bits.trailing_zeros() }
pub inline fn Block.highest(self) -> Int { Int(@first) + @bits.bit_width() - 1 }

pub inline fn Block.take_lowest(edit self) -> Int? {
  claim @first == old @first
  claim if result is some(lowest) {
    (old self).has(lowest) and @bits < old @bits and every node: Int {
      @has(node) == ((old self).has(node) and node != lowest) and (node > lowest or not @has(node))
    }
  } else {
    @bits == 0 and old @bits == 0
  }

  if @bits == 0 { return none }
  lowest = @lowest()
  @bits &= @bits - 1
  lowest
}

// There's a bit for each node. The words that have a bit set are listed, so that emptying the set
// takes time for what's in it and not for the size of the map.
pub type NodeSet { words: List<u64>, used: List<u32> = [] }
  claim @words.size <= max_nodes / block_size
  claim every index in @used { index < @words.size and @words[index] != 0 }
  claim every index, word in @words { word == 0 or @used.has(u32(index)) }
  claim every j in 0..@used.size {
    every i in 0..j { @used[i] != @used[j] }
  }

pub fn NodeSet.new(node_count: Size) -> NodeSet {
  proved require node_count <= max_nodes
  claim result.capacity() >= node_count and every node: Int { not result.has(node) }

  NodeSet { words: List.filled(node_count.ceil_div(block_size), u64(0)) }
}

pub fn NodeSet.grow_to(edit self, node_count: Size) {
  proved require node_count <= max_nodes
  claim @capacity() >= node_count and every node: Int { @has(node) == (old self).has(node) }

  @words.grow_to(node_count.ceil_div(block_size), 0)
}

pub inline fn NodeSet.add(edit self, node: u32) {
  proved require node < @capacity()
  claim @capacity() == (old self).capacity()
  claim every other: Int { @has(other) == ((old self).has(other) or other == node) }

  edit word = @words[node / block_size]
  if word == 0 { @used.push(node / block_size) }
  word |= u64(1) << (node % block_size)
}

// Empties the set, and returns the blocks that had nodes in them, lowest first.
pub fn NodeSet.take_blocks(edit self) -> List<Block> {
  claim @capacity() == (old self).capacity() and every node: Int { not @has(node) }
  claim are_in_order(result)
  claim every node: Int { (old self).has(node) == is_in(result, 0, node) }

  @used.sort_by_int(index => index)
  blocks = @used.map(index => Block { first: index * block_size, bits: @words[index] })

  prove every node: Int {
    if (old self).has(node) { @used.has(u32(node / block_size)) }
  }

  for index in @used { @words[index] = 0 }
  @used.clear()
  blocks
}

// The rest is only for claims.

pub spec fn Block.has(self, node: Int) -> Bool {
  opaque

  claim if result { @first <= node < @first + block_size and @bits != 0 }

  has_bit(@bits, node - @first)
}

pub spec fn NodeSet.has(self, node: Int) -> Bool {
  opaque

  0 <= node < @capacity() and has_bit(@words[node / block_size], node % block_size)
}

pub spec fn NodeSet.capacity(self) -> Int { @words.size * block_size }

pub spec fn are_in_order(blocks: [Block]) -> Bool {
  every j in 0..blocks.size {
    every i in 0..j { blocks[i].first + block_size <= blocks[j].first }
  }
}

// Whether a node is in the block at this index, or in a later one.
pub spec fn is_in(blocks: [Block], from: Int, node: Int) -> Bool {
  any index in 0..blocks.size { index >= from and blocks[index].has(node) }
}
