// The map itself: its nodes, its one-way edges and its goals. It knows nothing about routes.

// Together, these limits keep the cost of the longest possible route inside an Int.
pub const max_cost = (1 << 32) - 1
pub const max_nodes = 1 << 31

pub type Cost = Int where 1 <= it <= max_cost

// One change to the map.
pub type Edit =
  | set_edge(from: Int, to: Int, cost: Int)  // Adds a one-way edge, or reprices it.
  | remove_edge(from: Int, to: Int)          // Does nothing if there's no such edge.
  | add_goal(node: Int)
  | remove_goal(node: Int)

// Why an edit can't be made.
pub type Problem = unknown_node(node: Int) | cost_out_of_range(cost: Int)

Problem is Shown {
  fn text(self) -> Text {
    match self {
      :unknown_node(node) => "there's no node {node}"
      :cost_out_of_range(cost) => "the cost {cost} isn't from 1 to {max_cost}"
    }
  }
}

// Each edge is stored at both of its ends, as `outgoing[from][to]` and `incoming[to][from]`, since
// a node's distance depends on the nodes after it and affects the ones before it.
pub type Network {
  pub readonly outgoing: List<Map<Int, Cost>>,
  pub readonly incoming: List<Map<Int, Cost>>,
  pub readonly is_goal: List<Bool>,
}
  claim @outgoing.size == @is_goal.size and @incoming.size == @is_goal.size
  claim every from, edges in @outgoing {
    every to, cost in edges { 0 <= to < @incoming.size and @incoming[to].get(from) == cost }
  }
  claim every to, edges in @incoming {
    every from, cost in edges {
      0 <= from < @outgoing.size and @outgoing[from].get(to) == cost
    }
  }

pub fn Network.new(node_count: Int) -> Network {
  require 0 <= node_count <= max_nodes

  Network {
    outgoing: List.filled(node_count, Map<Int, Cost>()),
    incoming: List.filled(node_count, Map<Int, Cost>()),
    is_goal: List.filled(node_count, false),
  }
}

pub fn Network.add_node(edit self) {
  require @node_count() < max_nodes

  @outgoing.push(Map())
  @incoming.push(Map())
  @is_goal.push(false)
}

pub fn Network.node_count(self) -> Int { @is_goal.size }

pub fn Network.has(self, node: Int) -> Bool { 0 <= node < @node_count() }

pub fn Network.cost(self, from: Int, to: Int) -> Cost? {
  require @has(from)

  @outgoing[from].get(to)
}

// Returns what's wrong with an edit, or none if it can be made.
pub fn Network.problem_with(self, change: Edit) -> Problem? {
  match change {
    :set_edge(from, _, _) | :remove_edge(from, _) if not @has(from) => :unknown_node(from)
    :set_edge(_, to, _) | :remove_edge(_, to) if not @has(to) => :unknown_node(to)
    :set_edge(_, _, cost) if not 1 <= cost <= max_cost => :cost_out_of_range(cost)
    :add_goal(node) | :remove_goal(node) if not @has(node) => :unknown_node(node)
    else => none
  }
}

pub fn Network.apply(edit self, change: Edit) {
  require @problem_with(change) is none
  claim is_edited(old self, [change], self)

  match change {
    :set_edge(from, to, cost) => {
      @outgoing[from][to] = cost
      @incoming[to][from] = cost
    }
    :remove_edge(from, to) => {
      @outgoing[from].swap_remove(to)
      @incoming[to].swap_remove(from)
    }
    :add_goal(node) => @is_goal[node] = true
    :remove_goal(node) => @is_goal[node] = false
  }
}

pub spec fn is_allowed(change: Edit, node_count: Int) -> Bool {
  match change {
    :set_edge(from, to, cost) => {
      0 <= from < node_count and 0 <= to < node_count and 0 < cost < 1 << 32
    }
    :remove_edge(from, to) => 0 <= from < node_count and 0 <= to < node_count
    :add_goal(node) | :remove_goal(node) => 0 <= node < node_count
  }
}

// Whether one network is the other with just these edits made.
pub spec fn is_edited(before: Network, batch: [Edit], after: Network) -> Bool {
  after.node_count() == before.node_count() and every node in 0..before.node_count() {
    after.is_goal[node] == is_goal_after(batch, node, before.is_goal[node]) and every to: Int {
      after.cost(node, to) == cost_after(batch, node, to, before.cost(node, to))
    }
  }
}

// An edge's cost after a batch is what the last edit that names it says.
spec fn cost_after(batch: [Edit], from: Int, to: Int, at_first: Int?) -> Int? {
  last = batch.last() else return at_first
  match last {
    :set_edge(a, b, cost) if a == from and b == to => cost
    :remove_edge(a, b) if a == from and b == to => none
    else => cost_after(batch[..batch.size - 1], from, to, at_first)
  }
}

spec fn is_goal_after(batch: [Edit], node: Int, at_first: Bool) -> Bool {
  last = batch.last() else return at_first
  match last {
    :add_goal(named) if named == node => true
    :remove_goal(named) if named == node => false
    else => is_goal_after(batch[..batch.size - 1], node, at_first)
  }
}
