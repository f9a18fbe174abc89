// The map itself: its nodes, its one-way edges and its goals. It knows nothing about routes.
part proofs/isolating

import ./cost_range { CostRange }
import ./edits { Edit, cost_after, edits_ahead, is_goal_after, names_edge }
import ./lanes { Lane, Lanes, Offset, lane_count, max_lane_cost, max_vector_nodes, no_edge }
import ./limits { max_cost, max_nodes }
import ./loose { LooseEdges }
import ./problems { is_allowed }
import ./votes { Votes }

pub data Edge { from: Int, to: Int, cost: Int }

// An edge is in its lane if it has one and its cost fits there, and is otherwise loose. Either way
// it can be found from both ends, since a node's distance depends on the nodes after it and
// affects the ones before it.
pub type Network {
  pub readonly lanes: Lanes,
  pub readonly loose: LooseEdges = LooseEdges(),
  votes: Votes = Votes(),
  // No edge's cost is outside this. Edits only widen it, and an undo narrows it.
  pub readonly cost_range: CostRange = CostRange {},
  pub readonly goals: Set<Int> = Set(),
}
  claim every goal in @goals { 0 <= goal < @lanes.node_count() }
  claim every from: Int {
    every to: Int {
      @lanes.edge(from, to) == no_edge or @cost_range.lowest <= @lanes.edge(from, to)
    }
  }
  // A loose edge joins two nodes on the map, and isn't in a lane too.
  claim every from: Int {
    every to: Int {
      if @loose.edge(from, to) is some(cost) {
        0 <= from < @lanes.node_count()
          and 0 <= to < @lanes.node_count()
          and @cost_range.lowest <= cost
          and @lanes.edge(from, to) == no_edge
      }
    }
  }

pub fn Network.new(node_count: Int) -> Network {
  require 0 <= node_count <= max_nodes
  claim result.node_count() == node_count and result.goals.is_empty()
  claim every from: Int {
    every to: Int { result.edge(from, to) is none }
  }

  Network { lanes: Lanes(node_count) }
}

pub fn Network.add_node(edit self) {
  require @node_count() < max_nodes
  claim @node_count() == (old self).node_count() + 1 and @lanes.offsets == old @lanes.offsets
  claim identical(@goals, old @goals) and @has_edges_of(old self)

  @lanes.add_node()
}

pub fn Network.node_count(self) -> Int { @lanes.node_count() }

pub fn Network.has(self, node: Int) -> Bool { 0 <= node < @node_count() }

pub fn Network.is_goal(self, node: Int) -> Bool { @goals.has(node) }

pub fn Network.cost(self, from: Int, to: Int) -> Int? {
  require @has(from), @has(to)
  claim result == @edge(from, to)

  if @lanes.between(from, to) is some(lane) {
    cost = @lanes.cost_out(from, lane)
    if cost != no_edge { return Int(cost) }
  }

  @loose.cost(from, to)
}

// The edges out of a node are numbered by slots. Each lane has one, and the loose edges follow.
pub inline fn Network.slots_out(self, node: Int) -> Int {
  claim every next: Int {
    if @edge(node, next) is not none { @first_slot() <= @slot_out(node, next) < result }
  }

  lane_count + (@loose.of(node)?.outgoing.size else 0)
}

// Whether any edge could be in a lane. Lanes stay open after an undo, even if every edge that's
// left is too dear for them.
inline fn Network.uses_lanes(self) -> Bool {
  @lanes.reach > 0 and @cost_range.lowest <= max_lane_cost
}

// The first slot that may have an edge, in either direction.
pub inline fn Network.first_slot(self) -> Int {
  if @uses_lanes() { 0 } else { lane_count }
}

// Whether the repair's vector code, which only looks along lanes, can be used on this map.
pub inline fn Network.suits_vectors(self) -> Bool {
  @uses_lanes() and @node_count() <= max_vector_nodes
}

// Returns the node at the far end of the edge in a slot, and its cost, or none for an empty lane.
pub inline fn Network.edge_out(self, node: Int, slot: Int) -> (Int, Int)? {
  proved require @has(node) and 0 <= slot < @slots_out(node)
  claim if result is some((next, cost)) { @edge(node, next) == cost }
  claim every next: Int {
    if @edge(node, next) is not none and @slot_out(node, next) == slot {
      result is some((found, _)) and found == next
    }
  }

  lane = Lane.of(slot) else return entry_at((try @loose.of(node)).outgoing, slot - lane_count)
  cost = @lanes.cost_out(node, lane)
  if cost == no_edge { none } else { (node + @lanes.offsets[lane], cost) }
}

// These two do the same for the edges into a node.
pub inline fn Network.slots_in(self, node: Int) -> Int {
  claim every previous: Int {
    if @edge(previous, node) is not none { @first_slot() <= @slot_in(node, previous) < result }
  }

  lane_count + (@loose.of(node)?.incoming.size else 0)
}

pub inline fn Network.edge_in(self, node: Int, slot: Int) -> (Int, Int)? {
  proved require @has(node) and 0 <= slot < @slots_in(node)
  claim if result is some((previous, cost)) { @edge(previous, node) == cost }
  claim every previous: Int {
    if @edge(previous, node) is not none and @slot_in(node, previous) == slot {
      result is some((found, _)) and found == previous
    }
  }

  lane = Lane.of(slot) else return entry_at((try @loose.of(node)).incoming, slot - lane_count)
  cost = @lanes.from_neighbors[node][lane]
  if cost == no_edge { none } else { (node + @lanes.offsets[lane], cost) }
}

// Lists the edges out of a node and into it, once each.
fn Network.edges_at(self, node: Int) -> List<Edge> {
  proved require @has(node)
  claim every found in result { @is_edge_at(node, found) }
  claim every other: Int {
    (@edge(node, other) is none or lists_edge(result, node, other))
      and (@edge(other, node) is none or lists_edge(result, other, node))
  }

  var edges = List<Edge>()
  for slot in @first_slot()..@slots_out(node) {
    invariant every to: Int {
      if @edge(node, to) is not none and @slot_out(node, to) < slot { lists_edge(edges, node, to) }
    }

    (to, cost) = @edge_out(node, slot) else continue
    edges.push(Edge { from: node, to, cost })
  }

  for slot in @first_slot()..@slots_in(node) {
    invariant every to: Int { @edge(node, to) is none or lists_edge(edges, node, to) }
    invariant every from: Int {
      if @edge(from, node) is not none and @slot_in(node, from) < slot {
        lists_edge(edges, from, node)
      }
    }

    (from, cost) = @edge_in(node, slot) else continue
    if from != node { edges.push(Edge { from, to: node, cost }) }
  }

  edges
}

inline fn entry_at(costs: Map<u32, u32>, index: Int) -> (Int, Int) {
  (costs.key_at(index), costs.value_at(index))
}

// Makes edits that have no problems. Returns the *cuts*, which are the edges that it removed to
// isolate nodes, since the batch doesn't name those and the map no longer has them.
pub simd fn Network.apply_all(edit self, batch: [Edit]) -> ignorable List<Edge> {
  proved require every change in batch { is_allowed(change, @node_count()) }
  claim is_edited(old self, batch, self)
  claim are_cuts(old self, batch, self, result)

  var cuts = List<Edge>()
  for index, change in batch {
    invariant is_edited(old self, batch[..index], self)
    invariant are_cuts(old self, batch[..index], self, cuts)

    batch.prefetch(index + edits_ahead)
    if change is :set_edge(from, to, cost) and @try_to_set_in_lane(from, to, cost) { continue }
    if change is :isolate_node(node) { cuts.append(@isolate(node)) } else { @apply(change) }
  }

  cuts
}

// Does `set_edge` if that only has to write to a lane, and returns whether it did.
inline fn Network.try_to_set_in_lane(edit self, from: Int, to: Int, cost: Int) -> Bool {
  proved require @has(from) and @has(to)
  claim if result {
    @has_only_changed(old self, from, to) and @edge(from, to) == cost
  }

  claim if not result { identical(self, old self) }

  if not @cost_range.lowest <= cost <= min(@cost_range.highest, max_lane_cost) { return false }
  if @loose.of(to) is not none { return false }
  lane = @lanes.between(from, to) else return false
  @lanes.set_cost(to, lane, u8(cost))
  true
}

// Makes any one of those.
pub fn Network.apply(edit self, change: Edit) {
  proved require is_allowed(change, @node_count())
  claim is_edited(old self, [change], self)

  match change {
    :set_edge(from, to, cost) => @set_edge(from, to, cost)
    :remove_edge(from, to) => @remove_edge(from, to)
    :add_goal(node) => _ = @goals.add(node)
    :remove_goal(node) => _ = @goals.swap_remove(node)
    :isolate_node(node) => _ = @isolate(node)
  }
}

fn Network.set_edge(edit self, from: Int, to: Int, cost: Int) {
  proved require @has(from) and @has(to) and 1 <= cost <= max_cost
  claim @has_only_changed(old self, from, to) and @edge(from, to) == cost

  @cost_range.widen(cost)
  lane = @lanes.between(from, to) else {
    if @loose.cost(from, to) is some(was) { @votes.withdraw(from, to, was) }
    @loose.set(from, to, cost)
    if @votes.add(@lanes, from, to, cost) is some(win) { @open_lanes(win.lane, win.offset) }
    return
  }

  if cost <= max_lane_cost {
    @lanes.set_cost(to, lane, u8(cost))
    if not @loose.is_empty() { @loose.remove(from, to) }
  } else {
    @lanes.set_cost(to, lane, no_edge)
    @loose.set(from, to, cost)
  }
}

fn Network.remove_edge(edit self, from: Int, to: Int) {
  proved require @has(from) and @has(to)
  claim @has_only_changed(old self, from, to) and @edge(from, to) is none

  if @lanes.between(from, to) is some(lane) {
    @lanes.set_cost(to, lane, no_edge)
  } else if @loose.cost(from, to) is some(was) {
    @votes.withdraw(from, to, was)
  }

  @loose.remove(from, to)
}

// Goes back to an earlier range of costs, once the edges that widened it are gone.
pub fn Network.restore_cost_range(edit self, earlier: CostRange) {
  proved require every from: Int {
    every to: Int {
      if @edge(from, to) is some(cost) { earlier.lowest <= cost }
    }
  }

  claim @has_map_of(old self) and @cost_range == earlier

  @cost_range = earlier
}

// Removes every edge into or out of a node, and returns them.
fn Network.isolate(edit self, node: Int) -> List<Edge> {
  proved require @has(node)
  claim is_edited(old self, [:isolate_node(node)], self)
  claim are_cuts(old self, [:isolate_node(node)], self, result)

  cuts = @edges_at(node)
  for index, cut in cuts {
    invariant every a: Int {
      every b: Int {
        @edge(a, b) == if lists_edge(cuts[..index], a, b) { none } else { (old self).edge(a, b) }
      }
    }

    @remove_edge(cut.from, cut.to)
  }

  cuts
}

// Gives an offset the pair of lanes that it has won. This visits every loose edge, but it happens
// eight times at most in a map's life.
fn Network.open_lanes(edit self, lane: Lane, offset: Offset) {
  proved require 0 < offset < @node_count() and not @lanes.offsets.has(offset)
  proved require @lanes.offsets[lane] >= 0
  claim @has_map_of(old self)

  if @lanes.offsets[lane] != 0 { @empty_lanes(lane) }
  @lanes.open(lane, offset)
  @move_edges_into_lanes()
}

// Makes the edges in this lane and its opposite loose.
fn Network.empty_lanes(edit self, lane: Lane) {
  proved require @lanes.offsets[lane] > 0
  claim @has_map_of(old self) and @lanes.offsets == old @lanes.offsets
  claim @lanes.is_pair_empty_below(lane, @node_count())

  offset = Int(@lanes.offsets[lane])
  for low in 0..@node_count() - offset {
    invariant @lanes.offsets == old @lanes.offsets and @lanes.is_pair_empty_below(lane, low)

    @move_out_of_lane(low, low + offset)
    @move_out_of_lane(low + offset, low)
  }
}

fn Network.move_out_of_lane(edit self, from: Int, to: Int) {
  proved require @has(from) and @has(to)
  claim @has_map_of(old self)
  claim @lanes.offsets == old @lanes.offsets and @lanes.reach == old @lanes.reach
  claim every a: Int {
    every b: Int {
      @lanes.edge(a, b) == if a == from and b == to { no_edge } else { (old @lanes).edge(a, b) }
    }
  }

  lane = @lanes.between(from, to) else return
  cost = @lanes.cost_out(from, lane)
  if cost == no_edge { return }
  @lanes.set_cost(to, lane, no_edge)
  @loose.set(from, to, cost)
}

fn Network.move_edges_into_lanes(edit self) {
  claim @has_map_of(old self)

  var fitting = List<(u32, u32, Lane, u8)>()
  for links in @loose.links {
    invariant every found in fitting { @is_fitting(found) }

    for to, cost in links.outgoing {
      lane = @lanes.between(links.node, to) else continue
      if cost <= max_lane_cost { fitting.push((links.node, to, lane, u8(cost))) }
    }
  }

  for (from, to, lane, cost) in fitting {
    invariant @has_edges_of(old self)

    @lanes.set_cost(to, lane, cost)
    @loose.remove(from, to)
  }
}

// The rest is only for claims.

pub spec fn Network.edge(self, from: Int, to: Int) -> Int? {
  opaque

  claim if result is some(cost) {
    0 <= from < @node_count() and 0 <= to < @node_count() and @cost_range.lowest <= cost <= max_cost
  }

  if @lanes.edge(from, to) == no_edge { @loose.edge(from, to) } else { @lanes.edge(from, to) }
}

pub spec fn Network.is_all_in_lanes(self, node: Int) -> Bool {
  every other: Int {
    @loose.edge(node, other) is none and @loose.edge(other, node) is none
  }
}

// What the lanes have at a node are edges, and if it has no loose ones they're all of its edges.
pub proof fn lanes_are_edges(network: Network, node: Int) {
  claim every other: Int {
    cost = network.lanes.edge(node, other)
    if cost == no_edge {
      network.edge(node, other) == network.loose.edge(node, other)
    } else {
      network.edge(node, other) == cost and network.lanes.has_lane(node, other)
    }
  }

  claim every other: Int {
    cost = network.lanes.edge(other, node)
    if cost == no_edge {
      network.edge(other, node) == network.loose.edge(other, node)
    } else {
      network.edge(other, node) == cost and network.lanes.has_lane(node, other)
    }
  }
}

pub spec fn Network.slot_out(self, node: Int, next: Int) -> Int {
  opaque

  if @loose.position_out(node, next) is some(position) { return lane_count + position }
  @lanes.offsets.find_where(offset => node + offset == next) else 0
}

pub spec fn Network.slot_in(self, node: Int, previous: Int) -> Int {
  opaque

  if @loose.position_in(node, previous) is some(position) { return lane_count + position }
  @lanes.offsets.find_where(offset => node + offset == previous) else 0
}

// Whether this is an edge, with its lane and its cost.
spec fn Network.is_fitting(self, found: (u32, u32, Lane, u8)) -> Bool {
  (from, to, lane, cost) = found
  from != to and from + @lanes.offsets[lane] == to and @edge(from, to) == Int(cost)
}

spec fn Network.is_edge_at(self, node: Int, found: Edge) -> Bool {
  (found.from == node or found.to == node) and @edge(found.from, found.to) == found.cost
}

// Whether the edges are the same, however they're stored. One may have more nodes.
pub spec fn Network.has_edges_of(self, other: Network) -> Bool {
  every from: Int {
    every to: Int { @edge(from, to) == other.edge(from, to) }
  }
}

// Whether the nodes, goals and edges are all the same.
pub spec fn Network.has_map_of(self, other: Network) -> Bool {
  @node_count() == other.node_count() and identical(@goals, other.goals) and @has_edges_of(other)
}

// Whether the nodes and goals are the same, and so is every edge but perhaps this one.
spec fn Network.has_only_changed(self, earlier: Network, from: Int, to: Int) -> Bool {
  @node_count() == earlier.node_count() and identical(@goals, earlier.goals) and every a: Int {
    every b: Int { (a == from and b == to) or @edge(a, b) == earlier.edge(a, b) }
  }
}

// Whether one network is the other with just these edits made.
pub spec fn is_edited(before: Network, batch: [Edit], after: Network) -> Bool {
  after.node_count() == before.node_count() and every node in 0..before.node_count() {
    after.is_goal(node) == is_goal_after(batch, node, before.is_goal(node))
      and every to in 0..before.node_count() {
        after.edge(node, to) == cost_after(batch, node, to, before.edge(node, to))
      }
  }
}

// Whether these cuts have every edge that a batch changed without naming it, with its old cost.
pub spec fn are_cuts(before: Network, batch: [Edit], after: Network, cuts: [Edge]) -> Bool {
  (every cut in cuts {
    before.has(cut.from)
      and before.has(cut.to)
      and (before.edge(cut.from, cut.to) == cut.cost or names_edge(batch, cut.from, cut.to))
  })
    and every from: Int {
      every to: Int {
        after.edge(from, to) == before.edge(from, to)
          or names_edge(batch, from, to)
          or lists_edge(cuts, from, to)
      }
    }
}

pub spec fn lists_edge(edges: [Edge], from: Int, to: Int) -> Bool {
  any edge in edges { edge.from == from and edge.to == to }
}
