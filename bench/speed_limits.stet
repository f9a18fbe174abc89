// Measures what each of the README's limits on speed costs.
import reroute { Edit, Planner, max_cost }
import tasks
import /support/checks { memory_left }
import /support/maps { Grid, goal_moves, road }

const side = 1000
const node_count = side * side
const grid = Grid { width: side, height: side }

fn time_of<E>(work: fn() fails E) -> Duration {
  start = Clock.monotonic()
  work()
  Clock.monotonic() - start
}

fn laid(batch: [Edit]) -> Planner {
  var planner = Planner(node_count)
  planner.apply(batch)
  planner
}

// Other work on the machine can only add time, so this takes the best of a few turns.
fn time_goal_moves(title: Str, take planner: Planner) {
  var best = 1h
  for _ in 0..4 {
    best = min(best, time_of(() => for batch in goal_moves() { planner.apply(batch) }))
  }

  Console.print("five goal moves, {title}: {best}")
}

fn wide_numbers() {
  var planner = laid(grid.floor())
  time_goal_moves("on a plain grid", planner)
  last = node_count - 1
  dear_route: List<Edit> = [:isolate_node(last), :set_edge(last, 0, max_cost)]
  Console.print("moving to 64 bits: {time_of(() => _ = planner.preview(dear_route))}")
  time_goal_moves("in 64 bits", planner)
}

fn dear_steps() {
  time_goal_moves(
    "on steps of 300 and 420",
    laid(Grid { ..grid, straight: 300, diagonal: 420 }.floor()),
  )
}

fn cheap_edge() {
  var planner = laid(Grid { ..grid, straight: 100, diagonal: 141 }.floor())
  time_goal_moves("on steps of 100 and 141", planner)
  planner.apply([:set_edge(1, 0, 1), :set_edge(1, 0, 100)])
  time_goal_moves("once one of those has cost 1", planner)
}

// If the grid takes under half of the nodes, its first row's wrapping edges keep their lanes.
fn spare_nodes() {
  floor = Grid { width: 2 * side, height: side / 2, wraps: true }.floor()
  time_goal_moves("on a grid that wraps", laid(floor))
  var planner = Planner(3 * node_count)
  planner.apply(floor)
  time_goal_moves("on that grid among spare nodes", planner)
}

// The grid is too dear for lanes, and then a cheap road wins a pair.
fn late_lanes() {
  var planner = laid(Grid { ..grid, straight: 300, diagonal: 420 }.floor())
  cheap = List.filled_by(side, i => Edit.set_edge(i, i + 5, 255))
  Console.print("opening lanes among 8 million loose edges: {time_of(() => planner.apply(cheap))}")
}

fn hub() {
  last = node_count - 1
  var planner = laid(road(last, 10) + List.filled_by(last, node => Edit.set_edge(last, node, 1)))
  took = time_of(() => planner.apply([:set_edge(last, 0, 2)]))
  Console.print("repricing the step of a node with a million edges: {took}")
}

fn large_trial() {
  floor = grid.floor()
  for is_in_trial in [false, true] {
    tasks.isolated(limits: tasks.Limits { memory: 1 << 32 }, () => {
      at_first = memory_left()
      var planner = Planner(node_count)
      if is_in_trial { planner.begin_trial() }
      took = time_of(() => planner.apply(floor))
      held = (at_first - memory_left()) / 1_000_000
      Console.print("laying the grid in {planner.trial_count()} trials: {took}, and {held} MB held")
    })
  }
}

fn deep_keeps() {
  depth = 20_000
  var planner = Planner(depth + 1)
  planner.apply([:add_goal(0)])
  for node in 1..=depth {
    planner.begin_trial()
    planner.apply([:set_edge(node, 0, 1)])
  }

  took = time_of(() => for _ in 0..depth { planner.keep_trial() })
  Console.print("keeping {depth} nested trials that each changed a route: {took}")
}

fn main() {
  wide_numbers()
  dear_steps()
  cheap_edge()
  spare_nodes()
  late_lanes()
  hub()
  large_trial()
  deep_keeps()
}
