// Checks that a small change costs no more on a large map than on a small one. It times the calls
// that a user makes, so it fails if any part of them makes a pass over the whole map.
import reroute { Change, Edit, Planner }
import /support/maps { road }

const small_size = 64
const large_size = 1 << 20

// The two take about the same time. Even a pass that reads one bit for each node exceeds this.
const max_slowdown = 3

data SlowerWhenLarge { small: Duration, large: Duration }
data WrongChangeCount { found: Int }

// The edge into the goal costs the toll.
fn toll_road(node_count: Int, cost: Int, toll: Int) -> Planner {
  var planner = Planner(node_count)
  planner.apply(road(node_count, cost) + [Edit.set_edge(1, 0, toll)])
  planner
}

// Previews a batch, makes it and undoes it, and then makes it and keeps it.
fn try_out(edit planner: Planner, batch: [Edit]) {
  expect_four(planner.preview(batch))
  planner.begin_trial()
  planner.apply(batch)
  expect_four(planner.undo_trial())
  planner.begin_trial()
  planner.apply(batch)
  expect_four(planner.keep_trial())
}

fn expect_four(changes: [Change]) {
  if changes.size != 4 { fail WrongChangeCount { found: changes.size } }
}

// Makes each kind of edit near the road's far end, and leaves the map as it was.
fn time_small_changes(edit planner: Planner, cost: Int, uses_trials: Bool) -> Duration {
  node = planner.node_count() - 4
  batches: List<List<Edit>> = [
    [:set_edge(node, node - 1, cost + 1)],
    [:remove_edge(node, node - 1)],
    [:set_edge(node, node - 1, cost)],
    [:add_goal(node)],
    [:remove_goal(node)],
    [:isolate_node(node)],
    [:set_edge(node, node - 1, cost), :set_edge(node + 1, node, cost)],
  ]

  start = Clock.monotonic()
  for _ in 0..20 {
    for batch in batches {
      if uses_trials { try_out(edit planner, batch) } else { expect_four(planner.apply(batch)) }
    }
  }

  Clock.monotonic() - start
}

// Other work on the machine can only add time, so this takes the best of many short turns.
fn compare(title: Str, cost: Int, toll: Int) {
  var small_map = toll_road(small_size, cost, toll), large_map = toll_road(large_size, cost, toll)
  for uses_trials in [false, true] {
    var small = 1h, large = 1h
    for _ in 0..200 {
      small = min(small, time_small_changes(edit small_map, cost, uses_trials))
      large = min(large, time_small_changes(edit large_map, cost, uses_trials))
    }

    calls = if uses_trials { "trials" } else { "batches" }
    Console.print("{title}, {calls}: {small} on the small map, and {large} on the large one")
    if large > small * max_slowdown { fail SlowerWhenLarge { small, large } }
  }
}

fn main() {
  compare("edges in lanes", cost: 10, toll: 10)
  compare("loose edges", cost: 1000, toll: 1000)
  compare("64-bit distances", cost: 10, toll: reroute.max_cost)
}
