// Why the repair's results are what the Planner's claims say, in terms of what callers read.
part of reroute

// The repair's term for a best step means the same as the Planner's.
proof fn best_steps_are_exact(planner: Planner) {
  claim every node in 0..planner.node_count() {
    every step: Int {
      planner.is_best_step(node, step)
        == is_exact(planner.network, planner.routes.distances, node, step)
    }
  }
}

proof fn steps_are_read(planner: Planner) {
  claim every node in 0..planner.node_count() {
    planner.next_step(node) == planner.routes.step(planner.network, node)
  }
}

proof fn start_is_within_reach(planner: Planner, walk: [Int]) {
  require planner.is_walk(walk)
  claim if planner.distance(walk[walk.size - 1]) is some(left) {
    planner.distance(walk[0]) is some(distance) and distance <= planner.walk_cost(walk) + left
  }

  best_routes_leave_room(planner.network, planner.routes)
  if walk.size > 1 { start_is_within_reach(planner, walk[..walk.size - 1]) }
}

proof fn steps_cost_their_distance(planner: Planner, walk: [Int]) {
  require planner.routes.is_followed_by(planner.network, walk)
  claim planner.is_walk(walk)
  claim planner.routes.distances.at(walk[0])
    == planner.walk_cost(walk) + planner.routes.distances.at(walk[walk.size - 1])

  if walk.size > 1 { steps_cost_their_distance(planner, walk[..walk.size - 1]) }
}
