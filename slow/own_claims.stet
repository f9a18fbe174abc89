// A program whose own claims rest on the package's. slow/callers.sh ships it.

must only panic explicitly

import reroute { BadEdit, Edit, NoTrial, Planner }

fn count_affected(edit planner: Planner, batch: [Edit]) -> Int fails BadEdit {
  spec before = (old planner).snapshot()

  claim terminates
  claim planner.node_count() == before.node_count()
  claim every node: Int {
    planner.snapshot().route(node) == before.route(node)
      and planner.snapshot().is_goal(node) == before.is_goal(node)
  }

  planner.preview(batch).size
}

fn seal(edit planner: Planner, node: Int) fails BadEdit {
  claim planner.has_trials_of(old planner, 0)
  claim if succeeds {
    every to in 0..planner.node_count() { planner.cost(node, to) is none }
  }

  planner.apply([:isolate_node(node)])
}

fn seal_and_undo(edit planner: Planner, node: Int) fails BadEdit | NoTrial {
  claim never fails NoTrial {}
  claim if succeeds { planner.snapshot().is_like((old planner).snapshot()) }

  planner.begin_trial()
  seal(edit planner, node) catch refusal {
    planner.keep_trial()
    fail refusal
  }

  planner.undo_trial()
}

fn main() {
  var planner = Planner(2)
  planner.apply([:add_goal(0), :set_edge(1, 0, 5)])
  seal_and_undo(edit planner, 1)
  Console.print("{count_affected(edit planner, [:remove_goal(0)])} affected")
}
