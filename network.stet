// The map itself: its nodes, its one-way edges and its goals. It knows nothing about routes.
import ./lanes { Lane, Lanes, lane_count, max_lane_cost, no_edge }
import ./loose { LooseEdges }

// Together, these limits keep the cost of the longest possible route inside an Int.
pub const max_cost = (1 << 32) - 1
pub const max_nodes = 1 << 31

// How far ahead a long batch is fetched from memory.
const edits_ahead = 128

// One change to the map.
pub type Edit =
  | set_edge(from: Int, to: Int, cost: Int)  // Adds a one-way edge, or reprices it.
  | remove_edge(from: Int, to: Int)          // Does nothing if there's no such edge.
  | add_goal(node: Int)
  | remove_goal(node: Int)

// Why an edit can't be made.
pub type Problem = unknown_node(node: Int) | cost_out_of_range(cost: Int)

Problem is Shown {
  fn text(self) -> Text {
    match self {
      :unknown_node(node) => "there's no node {node}"
      :cost_out_of_range(cost) => "the cost {cost} isn't from 1 to {max_cost}"
    }
  }
}

// An edge is in its lane if it has one and its cost fits there, and is otherwise loose. Either way
// it can be found from both ends, since a node's distance depends on the nodes after it and
// affects the ones before it.
pub type Network {
  pub readonly lanes: Lanes,
  pub readonly loose: LooseEdges = LooseEdges(),
  // No edge has ever cost less or more than these.
  pub readonly lowest_cost: Int where 1 <= it <= max_cost = max_cost,
  pub readonly highest_cost: Int where 1 <= it <= max_cost = 1,
  pub readonly goals: Set<Int> = Set(),
}

pub fn Network.new(node_count: Int) -> Network {
  require 0 <= node_count <= max_nodes

  Network { lanes: Lanes(node_count) }
}

pub fn Network.add_node(edit self) {
  require @node_count() < max_nodes

  @lanes.add_node()
}

pub fn Network.node_count(self) -> Int { @lanes.node_count() }

pub fn Network.has(self, node: Int) -> Bool { 0 <= node < @node_count() }

pub fn Network.is_goal(self, node: Int) -> Bool { @goals.has(node) }

pub fn Network.cost(self, from: Int, to: Int) -> Int? {
  require @has(from), @has(to)

  if @lanes.between(from, to) is some(lane) {
    cost = @lanes.cost_out(from, lane)
    if cost != no_edge { return Int(cost) }
  }

  @loose.cost(from, to)
}

// Visits the node at the far end of each edge out of a node, with the edge's cost.
pub inline fn Network.each_outgoing(self, node: Int, visit: fn(Int, Int)) {
  for lane in 0..lane_count {
    cost = @lanes.cost_out(node, lane)
    if cost != no_edge { visit(node + @lanes.offsets[lane], cost) }
  }

  if @loose.of(node) is some(links) {
    for next, cost in links.outgoing { visit(next, cost) }
  }
}

// Does the same for each edge into a node.
pub inline fn Network.each_incoming(self, node: Int, visit: fn(Int, Int)) {
  for lane, cost in @lanes.from_neighbors[node] {
    if cost != no_edge { visit(node + @lanes.offsets[lane], cost) }
  }

  if @loose.of(node) is some(links) {
    for previous, cost in links.incoming { visit(previous, cost) }
  }
}

// Returns the index of the first edit that can't be made, and what's wrong with it.
pub fn Network.first_problem(self, batch: [Edit]) -> (Int, Problem)? {
  for index, change in batch {
    batch.prefetch(index + edits_ahead)
    if @problem_with(change) is some(problem) { return (index, problem) }
  }

  none
}

// Returns what's wrong with an edit, or none if it can be made.
pub inline fn Network.problem_with(self, change: Edit) -> Problem? {
  match change {
    :set_edge(from, _, _) | :remove_edge(from, _) if not @has(from) => :unknown_node(from)
    :set_edge(_, to, _) | :remove_edge(_, to) if not @has(to) => :unknown_node(to)
    :set_edge(_, _, cost) if not 1 <= cost <= max_cost => :cost_out_of_range(cost)
    :add_goal(node) | :remove_goal(node) if not @has(node) => :unknown_node(node)
    else => none
  }
}

// Makes edits that have no problems.
pub simd fn Network.apply_all(edit self, batch: [Edit]) {
  for index, change in batch {
    batch.prefetch(index + edits_ahead)
    if change is :set_edge(from, to, cost) and @try_to_set_in_lane(from, to, cost) { continue }
    @apply(change)
  }
}

// Does `set_edge` if that only has to write to a lane, and returns whether it did.
inline fn Network.try_to_set_in_lane(edit self, from: Int, to: Int, cost: Int) -> Bool {
  if not @lowest_cost <= cost <= min(@highest_cost, max_lane_cost) { return false }
  if @loose.of(to) is not none { return false }
  lane = @lanes.between(from, to) else return false
  @lanes.set_cost(to, lane, u8(cost))
  true
}

// Makes any one of those.
pub fn Network.apply(edit self, change: Edit) {
  match change {
    :set_edge(from, to, cost) => @set_edge(from, to, cost)
    :remove_edge(from, to) => @remove_edge(from, to)
    :add_goal(node) => _ = @goals.add(node)
    :remove_goal(node) => _ = @goals.swap_remove(node)
  }
}

fn Network.set_edge(edit self, from: Int, to: Int, cost: Int) {
  @lowest_cost = min(@lowest_cost, cost)
  @highest_cost = max(@highest_cost, cost)
  lane = @lanes.between(from, to) else {
    @loose.set(from, to, cost)
    if cost <= max_lane_cost and @lanes.vote(from, to) { @move_edges_into_lanes() }
    return
  }

  if cost <= max_lane_cost {
    @lanes.set_cost(to, lane, u8(cost))
    if not @loose.is_empty() { @loose.remove(from, to) }
  } else {
    @lanes.set_cost(to, lane, no_edge)
    @loose.set(from, to, cost)
  }
}

fn Network.remove_edge(edit self, from: Int, to: Int) {
  if @lanes.between(from, to) is some(lane) { @lanes.set_cost(to, lane, no_edge) }
  @loose.remove(from, to)
}

// This visits every loose edge, but only when a pair of lanes opens, which is four times at most.
fn Network.move_edges_into_lanes(edit self) {
  var fitting = List<(u32, u32, Lane, u8)>()
  for links in @loose.links {
    for to, cost in links.outgoing {
      lane = @lanes.between(links.node, to) else continue
      if cost <= max_lane_cost { fitting.push((links.node, to, lane, u8(cost))) }
    }
  }

  for (from, to, lane, cost) in fitting {
    @lanes.set_cost(to, lane, cost)
    @loose.remove(from, to)
  }
}

// The rest is only for claims.

pub spec fn Network.is_sound(self) -> Bool {
  @lanes.is_sound()
    and @loose.is_sound()
    and (every links in @loose.links { @has(links.node) })
    and (every goal in @goals { @has(goal) })
    and (every links in @loose.links {
      every _, cost in links.outgoing { @lowest_cost <= cost <= @highest_cost }
    })
    and every costs in @lanes.from_neighbors {
      costs.all(cost => cost == no_edge or @lowest_cost <= cost <= @highest_cost)
    }
}

pub spec fn is_allowed(change: Edit, node_count: Int) -> Bool {
  match change {
    :set_edge(from, to, cost) => {
      0 <= from < node_count and 0 <= to < node_count and 0 < cost < 1 << 32
    }
    :remove_edge(from, to) => 0 <= from < node_count and 0 <= to < node_count
    :add_goal(node) | :remove_goal(node) => 0 <= node < node_count
  }
}

// Whether one network is the other with just these edits made.
pub spec fn is_edited(before: Network, batch: [Edit], after: Network) -> Bool {
  after.node_count() == before.node_count() and every node in 0..before.node_count() {
    after.is_goal(node) == is_goal_after(batch, node, before.is_goal(node))
      and every to in 0..before.node_count() {
        after.cost(node, to) == cost_after(batch, node, to, before.cost(node, to))
      }
  }
}

// An edge's cost after a batch is what the last edit that names it says.
spec fn cost_after(batch: [Edit], from: Int, to: Int, at_first: Int?) -> Int? {
  last = batch.last() else return at_first
  match last {
    :set_edge(a, b, cost) if a == from and b == to => cost
    :remove_edge(a, b) if a == from and b == to => none
    else => cost_after(batch[..batch.size - 1], from, to, at_first)
  }
}

spec fn is_goal_after(batch: [Edit], node: Int, at_first: Bool) -> Bool {
  last = batch.last() else return at_first
  match last {
    :add_goal(named) if named == node => true
    :remove_goal(named) if named == node => false
    else => is_goal_after(batch[..batch.size - 1], node, at_first)
  }
}
