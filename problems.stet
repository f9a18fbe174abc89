// Checks a batch before any of it is made.
import ./edits { Edit, edits_ahead }
import ./limits { max_cost }

// Why an edit can't be made.
pub type Problem = unknown_node(node: Int) | cost_out_of_range(cost: Int)

Problem is Shown {
  fn text(self) -> Text {
    match self {
      :unknown_node(node) => "there's no node {node}"
      :cost_out_of_range(cost) => "the cost {cost} isn't from 1 to {max_cost}"
    }
  }
}

// Returns the index of the first edit that can't be made, and what's wrong with it.
pub fn first_problem(batch: [Edit], node_count: Size) -> (Int, Problem)? {
  claim (result is none) == every change in batch { is_allowed(change, node_count) }
  claim if result is some((index, problem)) {
    is_first_problem(batch, node_count, index, problem)
      and problem_with(batch[index], node_count) == problem
  }

  for index, change in batch {
    batch.prefetch(index + edits_ahead)

    // Most of a long batch is good edges, and this passes them without a jump on the edit's kind.
    if change is :set_edge(from, to, cost)
        and 0 <= from < node_count
        and 0 <= to < node_count
        and 1 <= cost <= max_cost {
      continue
    }

    if problem_with(change, node_count) is some(problem) { return (index, problem) }
  }

  none
}

// Returns what's wrong with an edit, or none if it can be made.
pub inline fn problem_with(change: Edit, node_count: Size) -> Problem? {
  match change {
    :set_edge(from, _, _) | :remove_edge(from, _) if not 0 <= from < node_count =>
      :unknown_node(from)
    :set_edge(_, to, _) | :remove_edge(_, to) if not 0 <= to < node_count => :unknown_node(to)
    :set_edge(_, _, cost) if not 1 <= cost <= max_cost => :cost_out_of_range(cost)
    :add_goal(node) | :remove_goal(node) | :isolate_node(node) if not 0 <= node < node_count =>
      :unknown_node(node)
    else => none
  }
}

// The rest is only for claims.

pub spec fn is_allowed(change: Edit, node_count: Int) -> Bool {
  match change {
    :set_edge(from, to, cost) => {
      0 <= from < node_count and 0 <= to < node_count and 0 < cost < 1 << 32
    }
    :remove_edge(from, to) => 0 <= from < node_count and 0 <= to < node_count
    :add_goal(node) | :remove_goal(node) | :isolate_node(node) => 0 <= node < node_count
  }
}

// Whether the edits before this index are allowed, and the one there really has this problem.
pub spec fn is_first_problem(batch: [Edit], node_count: Int, index: Int, problem: Problem) -> Bool {
  if not 0 <= index < batch.size { return false }
  (every i in 0..index { is_allowed(batch[i], node_count) }) and match problem {
    :unknown_node(node) => not 0 <= node < node_count and match batch[index] {
      :set_edge(from, to, _) | :remove_edge(from, to) => node == from or node == to
      :add_goal(named) | :remove_goal(named) | :isolate_node(named) => node == named
    }
    :cost_out_of_range(cost) =>
      not 0 < cost < 1 << 32 and batch[index] is :set_edge(_, _, given) and given == cost
  }
}
