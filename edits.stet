// What an edit is, and what a batch of them means.

// How far ahead a loop over a long batch fetches it from memory.
pub const edits_ahead = 128

// One change to the map.
pub type Edit =
  | set_edge(from: Int, to: Int, cost: Int)  // Adds a one-way edge, or reprices it.
  | remove_edge(from: Int, to: Int)          // Does nothing if there's no such edge.
  | add_goal(node: Int)
  | remove_goal(node: Int)
  | isolate_node(node: Int)  // Removes every edge into it and out of it.

// The rest is only for claims.

// An edge's cost after a batch is what the last edit that names it, or isolates an end of it, says.
pub spec fn cost_after(batch: [Edit], from: Int, to: Int, at_first: Int?) -> Int? {
  claim result == at_first or names_edge(batch, from, to) or isolates_an_end(batch, from, to)
  claim if result is some(cost) and result != at_first { sets_edge(batch, from, to, cost) }

  last = batch.last() else return at_first
  match last {
    :set_edge(a, b, cost) if a == from and b == to => cost
    :remove_edge(a, b) if a == from and b == to => none
    :isolate_node(node) if node == from or node == to => none
    else => cost_after(batch[..batch.size - 1], from, to, at_first)
  }
}

pub spec fn is_goal_after(batch: [Edit], node: Int, at_first: Bool) -> Bool {
  claim if result and not at_first { adds_goal(batch, node) }
  claim if at_first and not result { removes_goal(batch, node) }

  last = batch.last() else return at_first
  match last {
    :add_goal(named) if named == node => true
    :remove_goal(named) if named == node => false
    else => is_goal_after(batch[..batch.size - 1], node, at_first)
  }
}

pub spec fn sets_edge(batch: [Edit], from: Int, to: Int, cost: Int) -> Bool {
  any change in batch {
    change is :set_edge(a, b, price) and a == from and b == to and price == cost
  }
}

pub spec fn names_edge(batch: [Edit], from: Int, to: Int) -> Bool {
  any change in batch {
    change is :set_edge(a, b, _) | :remove_edge(a, b) and a == from and b == to
  }
}

spec fn isolates_an_end(batch: [Edit], from: Int, to: Int) -> Bool {
  any change in batch {
    change is :isolate_node(node) and (node == from or node == to)
  }
}

pub spec fn adds_goal(batch: [Edit], node: Int) -> Bool {
  any change in batch { change is :add_goal(named) and named == node }
}

pub spec fn removes_goal(batch: [Edit], node: Int) -> Bool {
  any change in batch { change is :remove_goal(named) and named == node }
}
