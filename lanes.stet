// Stores the edges that follow a pattern, in a byte each.
//
// On a grid, nearly every edge joins two nodes whose numbers differ by one of a few offsets, such
// as 1 or the grid's width. Each such offset gets a pair of lanes, one for each direction. A lane
// holds just a cost for each node, for the edge into it, since the offset says where that comes
// from. votes.stet decides which offsets get lanes.
import ./limits { max_nodes }
import ./rows { Row, mask_where, row_of, row_size }

pub const lane_count = row_size
pub const max_lane_cost = 255
pub const no_edge = 0

// Vectors index a list by 32-bit numbers, so a larger map is repaired without them.
pub const max_vector_nodes = 1 << 27

pub type Offset = i32 where -max_vector_nodes <= it <= max_vector_nodes

pub type Offsets = [Offset; lane_count]
pub type Lane = Int where 0 <= it < lane_count
pub type LaneCosts = [u8; lane_count]

// A node's neighbor in a lane is `node + offsets[lane]`. A lane that isn't open has an offset of 0.
pub type Lanes {
  pub readonly offsets: Offsets = [0; lane_count],
  // The largest offset.
  pub readonly reach: Offset = 0,
  // For each node, the cost of the edge from its neighbor in each lane.
  pub readonly from_neighbors: List<LaneCosts>,
}
  claim @from_neighbors.size <= max_nodes
  claim @reach == 0 or 0 < @reach < @from_neighbors.size
  claim @offsets.has(@reach) and every offset in @offsets { offset <= @reach }
  claim are_paired(@offsets)
  // Each edge comes from another node on the map.
  claim every node in 0..@from_neighbors.size {
    every lane in 0..lane_count {
      @from_neighbors[node][lane] == no_edge
        or (@offsets[lane] != 0 and 0 <= node + @offsets[lane] < @from_neighbors.size)
    }
  }

pub fn Lanes.new(node_count: Size) -> Lanes {
  proved require node_count <= max_nodes
  claim result.node_count() == node_count and result.reach == 0
  claim every from: Int {
    every to: Int { result.edge(from, to) == no_edge }
  }

  Lanes { from_neighbors: List.filled(node_count, [u8(no_edge); lane_count]) }
}

pub inline fn Lanes.node_count(self) -> Size { @from_neighbors.size }

pub fn Lanes.add_node(edit self) {
  proved require @node_count() < max_nodes
  claim @node_count() == (old self).node_count() + 1
  claim @offsets == old @offsets and @reach == old @reach
  claim @has_edges_of(old self)

  @from_neighbors.push([no_edge; lane_count])
}

// Returns the lane in which one node has the other as its neighbor.
pub inline fn Lanes.between(self, from: Int, to: Int) -> Lane? {
  proved require 0 <= from < max_nodes and 0 <= to < max_nodes
  claim if result is some(lane) { from != to and from + @offsets[lane] == to }
  claim if result is none and from != to {
    every lane in 0..lane_count { from + @offsets[lane] != to }
  }

  if from == to { return none }
  offset = i32(to - from)
  Lane.of(mask_where(lane => @offsets[lane] == offset).trailing_zeros())
}

// Returns a node's neighbor in each lane. A lane that leads off the map has no edge, and gives 0.
pub inline fn Lanes.neighbors_of(self, node: Int) -> Row {
  require 0 <= node < @node_count() <= max_vector_nodes
  claim @are_neighbors_of(node, result)

  row_of(k => {
    neighbor = i32(node) + @offsets[k]
    if (0 <= neighbor) & (neighbor < i32(@node_count())) { neighbor } else { 0 }
  })
}

pub inline fn Lanes.costs_in(self, node: Int) -> Row {
  proved require 0 <= node < @node_count()
  claim every lane in 0..lane_count { result[lane] == @edge(node + @offsets[lane], node) }

  costs = @from_neighbors[node]
  row_of(k => costs[k])
}

// Does `cost_out` for every lane. A vector can only gather whole words, so it takes each cost from
// the word that holds it.
pub inline fn Lanes.costs_out(self, node: Int, neighbors: Row) -> Row {
  require 0 <= node < @node_count() <= max_vector_nodes
  proved require @are_neighbors_of(node, neighbors)
  claim every lane in 0..lane_count { result[lane] == @edge(node, node + @offsets[lane]) }

  var words: Row = [0; lane_count]
  for k in 0..lane_count {
    words[k] = i32.wrap(@from_neighbors[neighbors[k]].load_le32(k & 4))
  }

  row_of(k => {
    cost = (words[k] >> (8 * ((k ^ 1) & 3))) & 255
    if neighbors[k] == i32(node) + @offsets[k] { cost } else { no_edge }
  })
}

// Returns the cost of the edge out of a node along a lane, which is stored at its other end.
pub inline fn Lanes.cost_out(self, node: Int, lane: Lane) -> u8 {
  proved require 0 <= node < @node_count()
  claim result == @edge(node, node + @offsets[lane])

  costs = @from_neighbors.get(node + @offsets[lane]) else return no_edge
  costs[lane ^ 1]
}

// Sets the cost of the edge that arrives at a node along a lane. Opposite lanes differ in bit 0.
pub inline fn Lanes.set_cost(edit self, to: Int, lane: Lane, cost: u8) {
  spec from = to - (old @offsets)[lane]

  proved require 0 <= from < @node_count() and 0 <= to < @node_count() and from != to
  claim @node_count() == (old self).node_count()
  claim @offsets == old @offsets and @reach == old @reach
  claim every a: Int {
    every b: Int {
      @edge(a, b) == if a == from and b == to { cost } else { (old self).edge(a, b) }
    }
  }

  @from_neighbors[to][lane ^ 1] = cost
}

// Gives an offset this lane and its opposite, which have to be empty.
pub fn Lanes.open(edit self, lane: Lane, offset: Offset) {
  proved require 0 < offset < @node_count() and not @offsets.has(offset)
  proved require @offsets[lane] >= 0 and @is_pair_empty_below(lane, @node_count())
  claim @node_count() == (old self).node_count() and @has_edges_of(old self)
  claim every other in 0..lane_count {
    other == lane or other == lane ^ 1 or @offsets[other] == (old @offsets)[other]
  }

  @offsets[lane] = offset
  @offsets[lane ^ 1] = -offset
  @reach = @offsets.max() else never
}

// The rest is only for claims.

// Whether the lanes come in opposite pairs, and no two that are open have the same offset.
spec fn are_paired(offsets: Offsets) -> Bool {
  (every lane in 0..lane_count { Int(offsets[lane]) == -Int(offsets[lane ^ 1]) })
    and every a in 0..lane_count {
      every b in 0..lane_count { a == b or offsets[a] == 0 or offsets[a] != offsets[b] }
    }
}

// The cost of the edge from one node to another, or no_edge if no lane has it.
pub spec fn Lanes.edge(self, from: Int, to: Int) -> Int {
  opaque

  claim 0 <= result <= max_lane_cost
  claim if result != no_edge {
    0 <= from < @node_count() and 0 <= to < @node_count() and from != to
  }

  if not 0 <= to < @node_count() { return no_edge }
  lane = @offsets.find_where(offset => to + offset == from) else return no_edge
  @from_neighbors[to][lane]
}

pub spec fn Lanes.has_edges_of(self, other: Lanes) -> Bool {
  every from: Int {
    every to: Int { @edge(from, to) == other.edge(from, to) }
  }
}

spec fn Lanes.are_neighbors_of(self, node: Int, neighbors: Row) -> Bool {
  every lane in 0..lane_count {
    neighbor = node + @offsets[lane]
    neighbors[lane] == if 0 <= neighbor < @node_count() { neighbor } else { 0 }
  }
}

pub spec fn Lanes.has_lane(self, node: Int, other: Int) -> Bool {
  any lane in 0..lane_count { node + @offsets[lane] == other }
}

// Whether no edge in this lane or its opposite has its lower end below the limit.
pub spec fn Lanes.is_pair_empty_below(self, lane: Lane, limit: Int) -> Bool {
  every low in 0..limit {
    @edge(low, low + @offsets[lane]) == no_edge and @edge(low + @offsets[lane], low) == no_edge
  }
}
