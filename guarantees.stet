// What's true of any Planner, whatever calls it has had. A caller's proof can cite these.
part of reroute

// No walk to a goal costs less than the distance of its start, and so a node that has a walk to a
// goal is never cut off. `Planner.path` claims the other half, that some walk costs just that much.
pub proof fn no_walk_is_shorter(planner: Planner, walk: [Int]) {
  require planner.is_walk(walk), planner.is_goal(walk[walk.size - 1])
  claim planner.distance(walk[0]) is some(distance) and distance <= planner.walk_cost(walk)

  start_is_within_reach(planner, walk)
}

// Nobody is sent the long way round, left without a step short of a goal, or sent on from one.
pub proof fn next_steps_are_best(planner: Planner, node: Int) {
  require 0 <= node < planner.node_count()
  claim if planner.next_step(node) is some(step) { planner.is_best_step(node, step) }
  claim (planner.next_step(node) is none)
    == (planner.is_goal(node) or planner.distance(node) is none)
}

// A distance is at most that of the dearest edges through every node, so it fits in an Int.
pub proof fn distances_are_bounded(planner: Planner, node: Int) {
  require 0 <= node < planner.node_count()
  claim if planner.distance(node) is some(distance) {
    0 <= distance <= max_cost * (planner.node_count() - 1)
  }

  if planner.distance(node) is not none {
    no_route_is_too_long(planner.network, planner.routes, node)
  }
}

// A snapshot has just what callers read, and nothing at a node that doesn't exist yet.
pub proof fn a_snapshot_is_what_is_read(planner: Planner, node: Int, other: Int) {
  spec snapshot = planner.snapshot()
  spec count = planner.node_count()

  claim snapshot.route(node) == if 0 <= node < count { planner.route(node) } else { none }
  claim snapshot.is_goal(node) == (0 <= node < count and planner.is_goal(node))
  claim snapshot.cost(node, other)
    == if 0 <= node < count and 0 <= other < count { planner.cost(node, other) } else { none }
}
