// Stores the edges that follow a pattern, in a byte each.
//
// On a grid, nearly every edge joins two nodes whose numbers differ by one of a few offsets, such
// as 1 or the grid's width. Each such offset gets a pair of lanes, one for each direction. A lane
// holds just a cost for each node, for the edge into it, since the offset says where that comes
// from.
import ./rows { Row, mask_where, row_of, row_size }

pub const lane_count = row_size
pub const max_lane_cost = 255
pub const no_edge = 0

// Vectors index a list by 32-bit numbers, so a larger map is repaired without them.
pub const max_vector_nodes = 1 << 27

type Offset = i32 where -max_vector_nodes <= it <= max_vector_nodes

pub type Lane = Int where 0 <= it < lane_count
pub type LaneCosts = [u8; lane_count]

// A node's neighbor in a lane is `node + offsets[lane]`. A lane that isn't open has an offset of 0.
pub type Lanes {
  pub readonly offsets: [Offset; lane_count] = [0; lane_count],
  // The largest offset.
  pub readonly reach: Offset = 0,
  // For each node, the cost of the edge from its neighbor in each lane.
  pub readonly from_neighbors: List<LaneCosts>,
  candidates: [Candidate; candidate_count] = [Candidate {}; candidate_count],
}

// An offset that might deserve a pair of lanes.
type Candidate { offset: i32 = 0, votes: u32 = 0 }

const candidate_count = 16

pub fn Lanes.new(node_count: Size) -> Lanes {
  Lanes { from_neighbors: List.filled(node_count, [u8(no_edge); lane_count]) }
}

pub inline fn Lanes.node_count(self) -> Size { @from_neighbors.size }

pub fn Lanes.add_node(edit self) { @from_neighbors.push([no_edge; lane_count]) }

// Returns the lane in which one node has the other as its neighbor.
pub inline fn Lanes.between(self, from: Int, to: Int) -> Lane? {
  if from == to { return none }
  offset = i32(to - from)
  Lane.of(mask_where(lane => @offsets[lane] == offset).trailing_zeros())
}

pub inline fn Lanes.suit_vectors(self) -> Bool { @reach > 0 and @node_count() <= max_vector_nodes }

// Returns a node's neighbor in each lane. A lane that leads off the map has no edge, and gives 0.
pub inline fn Lanes.neighbors_of(self, node: Int) -> Row {
  require 0 <= node < @node_count() <= max_vector_nodes

  row_of(k => {
    neighbor = i32(node) + @offsets[k]
    if (0 <= neighbor) & (neighbor < i32(@node_count())) { neighbor } else { 0 }
  })
}

pub inline fn Lanes.costs_in(self, node: Int) -> Row {
  costs = @from_neighbors[node]
  row_of(k => costs[k])
}

// Does `cost_out` for every lane. A vector can only gather whole words, so it takes each cost from
// the word that holds it.
pub inline fn Lanes.costs_out(self, node: Int, neighbors: Row) -> Row {
  require 0 <= node < @node_count() <= max_vector_nodes

  words = row_of(k => i32.wrap(@from_neighbors[neighbors[k]].load_le32(k & 4)))
  row_of(k => {
    cost = (words[k] >> (8 * ((k ^ 1) & 3))) & 255
    if neighbors[k] == i32(node) + @offsets[k] { cost } else { no_edge }
  })
}

// Returns the cost of the edge out of a node along a lane, which is stored at its other end.
pub inline fn Lanes.cost_out(self, node: Int, lane: Lane) -> u8 {
  costs = @from_neighbors.get(node + @offsets[lane]) else return no_edge
  costs[lane ^ 1]
}

// Sets the cost of the edge that arrives at a node along a lane. Opposite lanes differ in bit 0.
pub inline fn Lanes.set_cost(edit self, to: Int, lane: Lane, cost: u8) {
  @from_neighbors[to][lane ^ 1] = cost
}

// Counts an edge that has no lane, and returns true if that opened one for it. Lanes stay open, so
// it takes many edges to open one, and a few doors or stairs can't take the lanes from a floor.
pub fn Lanes.vote(edit self, from: Int, to: Int) -> Bool {
  if from == to { return false }
  free = @offsets.find(0) else return false
  offset = Offset.of((to - from).abs()) else return false

  // This is the Misra-Gries count, which never loses an offset that's common.
  slot = @candidates.find_where(candidate => candidate.offset == offset)
    else @candidates.find_where(candidate => candidate.votes == 0) else {
      for edit candidate in @candidates { candidate.votes -= 1 }
      return false
    }

  edit candidate = @candidates[slot]
  candidate.offset = offset
  candidate.votes += 1
  if Int(candidate.votes) * candidate.votes < @from_neighbors.size { return false }
  candidate = Candidate {}
  @offsets[free] = offset
  @offsets[free + 1] = -offset
  @reach = max(@reach, offset)
  true
}

// The rest is only for claims.

// Whether the lanes come in opposite pairs that have different offsets, and each edge comes from
// another node.
pub spec fn Lanes.is_sound(self) -> Bool {
  every lane, offset in @offsets {
    Int(offset) == -Int(@offsets[lane ^ 1])
      and (offset == 0 or @offsets.find(offset) == lane)
      and offset <= @reach
      and every node, costs in @from_neighbors {
        costs[lane] == no_edge or (offset != 0 and 0 <= node + offset < @node_count())
      }
  }
}
