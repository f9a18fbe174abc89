// The map itself: its nodes, its one-way edges and its goals. This file reads it, and its parts
// edit it and move its edges between the two stores.
part network_edits, network_moves, proofs/isolating

import ./cost_range { CostRange }
import ./edits { Edit, cost_after, edits_ahead, is_goal_after, names_edge }
import ./lanes { Lane, Lanes, lane_count, max_lane_cost, max_vector_nodes, no_edge }
import ./limits { max_cost, max_nodes }
import ./loose { LooseEdges }
import ./problems { is_allowed }
import ./steps { Steps }
import ./votes { Votes, Win }

// An edge is in its lane if it has one and its cost fits there, and is otherwise loose. Either way
// it can be found from both ends, since a node's distance depends on the nodes after it and
// affects the ones before it.
pub type Network {
  pub readonly lanes: Lanes,
  pub readonly loose: LooseEdges = LooseEdges(),
  votes: Votes = Votes(),
  // No edge's cost is outside this. Edits only widen it, and an undo narrows it.
  pub readonly cost_range: CostRange = CostRange {},
  pub readonly goals: Set<Int> = Set(),
}
  claim every goal in @goals { 0 <= goal < @lanes.node_count() }
  claim every from: Int {
    every to: Int {
      @lanes.edge(from, to) == no_edge or @cost_range.lowest <= @lanes.edge(from, to)
    }
  }
  // A loose edge joins two nodes on the map, and isn't in a lane too.
  claim every from: Int {
    every to: Int {
      if @loose.edge(from, to) is some(cost) {
        0 <= from < @lanes.node_count()
          and 0 <= to < @lanes.node_count()
          and @cost_range.lowest <= cost
          and @lanes.edge(from, to) == no_edge
      }
    }
  }

pub fn Network.new(node_count: Int) -> Network {
  require 0 <= node_count <= max_nodes
  claim result.node_count() == node_count and result.goals.is_empty()
  claim every from: Int {
    every to: Int { result.edge(from, to) is none }
  }

  Network { lanes: Lanes(node_count) }
}

pub fn Network.add_node(edit self) {
  require @node_count() < max_nodes
  claim @node_count() == (old self).node_count() + 1 and @lanes.offsets == old @lanes.offsets
  claim identical(@goals, old @goals) and @has_edges_of(old self)

  @lanes.add_node()
}

pub fn Network.node_count(self) -> Int { @lanes.node_count() }

pub fn Network.has(self, node: Int) -> Bool { 0 <= node < @node_count() }

pub fn Network.is_goal(self, node: Int) -> Bool { @goals.has(node) }

pub fn Network.cost(self, from: Int, to: Int) -> Int? {
  require @has(from), @has(to)
  claim result == @edge(from, to)

  if @lanes.between(from, to) is some(lane) {
    cost = @lanes.cost_out(from, lane)
    if cost != no_edge { return Int(cost) }
  }

  @loose.cost(from, to)
}

// The edges out of a node are numbered by slots. Each lane has one, and the loose edges follow.
pub inline fn Network.slots_out(self, node: Int) -> Int {
  claim every next: Int {
    if @edge(node, next) is not none { @first_slot() <= @slot_out(node, next) < result }
  }

  lane_count + (@loose.of(node)?.outgoing.size else 0)
}

// Whether any edge could be in a lane. Lanes stay open after an undo, even if every edge that's
// left is too dear for them.
inline fn Network.uses_lanes(self) -> Bool {
  @lanes.reach > 0 and @cost_range.lowest <= max_lane_cost
}

// The first slot that may have an edge, in either direction.
pub inline fn Network.first_slot(self) -> Int {
  if @uses_lanes() { 0 } else { lane_count }
}

// Whether the repair's vector code, which only looks along lanes, can be used on this map.
pub inline fn Network.suits_vectors(self) -> Bool {
  @uses_lanes() and @node_count() <= max_vector_nodes
}

// Returns the node at the far end of the edge in a slot, and its cost, or none for an empty lane.
pub inline fn Network.edge_out(self, node: Int, slot: Int) -> (Int, Int)? {
  proved require @has(node) and 0 <= slot < @slots_out(node)
  claim if result is some((next, cost)) { @edge(node, next) == cost }
  claim every next: Int {
    if @edge(node, next) is not none and @slot_out(node, next) == slot {
      result is some((found, _)) and found == next
    }
  }

  lane = Lane.of(slot) else return entry_at((try @loose.of(node)).outgoing, slot - lane_count)
  cost = @lanes.cost_out(node, lane)
  if cost == no_edge { none } else { (node + @lanes.offsets[lane], cost) }
}

// The edges into a node are numbered and read in the same way as the edges out of it.
pub inline fn Network.slots_in(self, node: Int) -> Int {
  claim every previous: Int {
    if @edge(previous, node) is not none { @first_slot() <= @slot_in(node, previous) < result }
  }

  lane_count + (@loose.of(node)?.incoming.size else 0)
}

pub inline fn Network.edge_in(self, node: Int, slot: Int) -> (Int, Int)? {
  proved require @has(node) and 0 <= slot < @slots_in(node)
  claim if result is some((previous, cost)) { @edge(previous, node) == cost }
  claim every previous: Int {
    if @edge(previous, node) is not none and @slot_in(node, previous) == slot {
      result is some((found, _)) and found == previous
    }
  }

  lane = Lane.of(slot) else return entry_at((try @loose.of(node)).incoming, slot - lane_count)
  cost = @lanes.from_neighbors[node][lane]
  if cost == no_edge { none } else { (node + @lanes.offsets[lane], cost) }
}

inline fn entry_at(costs: Map<u32, u32>, index: Int) -> (Int, Int) {
  (costs.key_at(index), costs.value_at(index))
}

// The rest is only for claims.

pub spec fn Network.edge(self, from: Int, to: Int) -> Int? {
  opaque

  claim if result is some(cost) {
    0 <= from < @node_count() and 0 <= to < @node_count() and @cost_range.lowest <= cost <= max_cost
  }

  if @lanes.edge(from, to) == no_edge { @loose.edge(from, to) } else { @lanes.edge(from, to) }
}

pub spec fn Network.is_all_in_lanes(self, node: Int) -> Bool {
  every other: Int {
    @loose.edge(node, other) is none and @loose.edge(other, node) is none
  }
}

// What the lanes have at a node are edges, and if it has no loose ones they're all of its edges.
pub proof fn lanes_are_edges(network: Network, node: Int) {
  claim every other: Int {
    cost = network.lanes.edge(node, other)
    if cost == no_edge {
      network.edge(node, other) == network.loose.edge(node, other)
    } else {
      network.edge(node, other) == cost and network.lanes.has_lane(node, other)
    }
  }

  claim every other: Int {
    cost = network.lanes.edge(other, node)
    if cost == no_edge {
      network.edge(other, node) == network.loose.edge(other, node)
    } else {
      network.edge(other, node) == cost and network.lanes.has_lane(node, other)
    }
  }
}

pub spec fn Network.slot_out(self, node: Int, next: Int) -> Int {
  opaque

  if @loose.position_out(node, next) is some(position) { return lane_count + position }
  @lanes.offsets.find_where(offset => node + offset == next) else 0
}

pub spec fn Network.slot_in(self, node: Int, previous: Int) -> Int {
  opaque

  if @loose.position_in(node, previous) is some(position) { return lane_count + position }
  @lanes.offsets.find_where(offset => node + offset == previous) else 0
}

// Whether the edges are the same, however they're stored. One may have more nodes.
pub spec fn Network.has_edges_of(self, other: Network) -> Bool {
  every from: Int {
    every to: Int { @edge(from, to) == other.edge(from, to) }
  }
}

// Whether the nodes, goals and edges are all the same.
pub spec fn Network.has_map_of(self, other: Network) -> Bool {
  @node_count() == other.node_count() and identical(@goals, other.goals) and @has_edges_of(other)
}
