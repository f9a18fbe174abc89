// A program with a claim that rests on each promise of `apply`. It words them by the calls that
// read a planner, and by snapshots. slow/callers.sh ships it.

must only panic explicitly

import reroute { BadEdit, Change, Edit, NoTrial, Planner }

fn add_looped_goal(edit planner: Planner, node: Int, cost: Int) fails BadEdit {
  spec count = (old planner).node_count()

  claim succeeds == (0 <= node < count and 1 <= cost <= reroute.max_cost)
  claim if fails { identical(planner, old planner) }
  claim if fails BadEdit { index, problem } {
    if 0 <= node < count {
      index == 1 and problem == :cost_out_of_range(cost)
    } else {
      index == 0 and problem == :unknown_node(node)
    }
  }

  planner.apply([:add_goal(node), :set_edge(node, node, cost)])
}

fn reprice(edit planner: Planner, from: Int, to: Int, cost: Int) fails BadEdit {
  claim if succeeds {
    planner.cost(from, to) == cost and planner.snapshot().cost(from, to) == cost
  }

  claim every node in 0..planner.node_count() {
    planner.is_goal(node) == (old planner).is_goal(node) and every next in 0..planner.node_count() {
      (node == from and next == to) or planner.cost(node, next) == (old planner).cost(node, next)
    }
  }

  planner.apply([:set_edge(from, to, cost)])
}

fn steer(edit planner: Planner, batch: [Edit], node: Int, step: Int) fails BadEdit {
  require 0 <= node < planner.node_count()
  claim if (old planner).next_step(node) == step and planner.is_best_step(node, step) {
    planner.next_step(node) == step
  }

  claim if (old planner).next_step(node) is none and planner.is_best_step(node, step) {
    planner.next_step(node) is some(chosen) and chosen <= step
  }

  planner.apply(batch)
}

fn has_changed(edit planner: Planner, batch: [Edit], node: Int) -> Bool fails BadEdit {
  require 0 <= node < planner.node_count()
  claim if succeeds { result == (planner.route(node) != (old planner).route(node)) }
  claim if succeeds {
    result == (planner.snapshot().route(node) != (old planner).snapshot().route(node))
  }

  planner.apply(batch).any(change => change.node == node)
}

fn list_changes(edit planner: Planner, batch: [Edit]) -> List<Change> fails BadEdit {
  claim if succeeds {
    every change in result {
      change.before == (old planner).route(change.node)
        and change.after == planner.route(change.node)
        and change.before == (old planner).snapshot().route(change.node)
        and (change.kind == :cut_off) == (planner.distance(change.node) is none)
    }
  }

  claim if succeeds {
    every i in 1..result.size { result[i - 1].node < result[i].node }
  }

  claim if succeeds and result.is_empty() {
    every node: Int {
      planner.snapshot().route(node) == (old planner).snapshot().route(node)
    }
  }

  planner.apply(batch)
}

fn keeps_what_it_listed(edit planner: Planner, batch: [Edit], node: Int) -> Bool
    fails BadEdit | NoTrial {
  claim if succeeds { result }

  planner.begin_trial()
  listed = planner.apply(batch)
  kept = planner.keep_trial()
  listed.any(change => change.node == node) == kept.any(change => change.node == node)
}

fn main() {
  var planner = Planner(2)
  add_looped_goal(edit planner, 0, 1)
  reprice(edit planner, 1, 0, 5)
  steer(edit planner, [], 1, 0)
  Console.print("{has_changed(edit planner, [:set_edge(1, 0, 6)], 1)}")
  Console.print("{list_changes(edit planner, [:remove_goal(0)]).size} changed")
  Console.print("{keeps_what_it_listed(edit planner, [:add_goal(0)], 1)}")
}
