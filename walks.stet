// The terms that the Planner's claims use, and what's proved of the routes of any Planner.
part of reroute

// A walk is one node or more, with an edge from each to the next.
pub spec fn Planner.is_walk(self, walk: [Int]) -> Bool {
  walk.size > 0
    and (every node in walk { 0 <= node < @node_count() })
    and every i in 1..walk.size { @cost(walk[i - 1], walk[i]) is not none }
}

pub spec fn Planner.walk_cost(self, walk: [Int]) -> Int {
  if walk.size < 2 { return 0 }
  from = walk[walk.size - 2]
  to = walk[walk.size - 1]
  last_cost = if @network.has(from) and @network.has(to) { @cost(from, to) else 0 } else { 0 }
  @walk_cost(walk[..walk.size - 1]) + last_cost
}

// A bare node isn't a goal, and has no edges in or out.
pub spec fn Planner.is_bare(self, node: Int) -> Bool {
  0 <= node < @node_count() and not @is_goal(node) and every other in 0..@node_count() {
    @cost(node, other) is none and @cost(other, node) is none
  }
}

// An edit may have several problems. This says which one a refusal names.
pub spec fn Planner.is_refusal(self, batch: [Edit], index: Int, problem: Problem) -> Bool {
  is_first_problem(batch, @node_count(), index, problem)
    and problem_with(batch[index], @node_count()) == problem
}

// The map and its routes as they are now.
pub spec fn Planner.snapshot(self) -> Snapshot { Snapshot { network: @network, routes: @routes } }

// The snapshot from when the newest open trial began.
pub spec fn Planner.newest_start(self) -> Snapshot {
  if @trials.last() is some(newest) { newest.start } else { @snapshot() }
}

// Whether this many more trials are open than were, and those that stayed open have the same
// starts.
pub spec fn Planner.has_trials_of(self, earlier: Planner, more: Int) -> Bool {
  @trial_count() == earlier.trial_count() + more
    and every i in 0..min(@trials.size, earlier.trials.size) {
      identical(@trials[i].start, earlier.trials[i].start)
    }
}

// A snapshot has just what callers read, and nothing at a node that doesn't exist yet.
pub proof fn a_snapshot_is_what_is_read(planner: Planner, node: Int, other: Int) {
  spec snapshot = planner.snapshot()
  spec count = planner.node_count()

  claim snapshot.route(node) == if 0 <= node < count { planner.route(node) } else { none }
  claim snapshot.is_goal(node) == (0 <= node < count and planner.is_goal(node))
  claim snapshot.cost(node, other)
    == if 0 <= node < count and 0 <= other < count { planner.cost(node, other) } else { none }
}

// A step is among the best if the node's distance is the step's cost plus the distance from there.
pub spec fn Planner.is_best_step(self, node: Int, step: Int) -> Bool {
  @is_walk([node, step])
    and @cost(node, step) is some(cost)
    and @distance(step) is some(onward)
    and @distance(node) == cost + onward
}

// The repair's term for a best step means the same as the Planner's.
proof fn best_steps_are_exact(planner: Planner) {
  claim every node in 0..planner.node_count() {
    every step: Int {
      planner.is_best_step(node, step)
        == is_exact(planner.network, planner.routes.distances, node, step)
    }
  }
}

proof fn steady_steps_dont_flicker(earlier: Planner, planner: Planner) {
  require earlier.node_count() == planner.node_count()
  require every node in 0..planner.node_count() {
    is_steady(
      planner.network,
      planner.routes.distances,
      node,
      earlier.routes.step(earlier.network, node),
      planner.routes.step(planner.network, node),
    )
  }

  claim every node in 0..planner.node_count() {
    if earlier.next_step(node) is some(step) and planner.is_best_step(node, step) {
      planner.next_step(node) == step
    } else {
      every step in 0..planner.node_count() {
        if planner.is_best_step(node, step) {
          planner.next_step(node) is some(chosen) and chosen <= step
        }
      }
    }
  }

  best_steps_are_exact(planner)
  steps_are_read(earlier)
  steps_are_read(planner)
}

proof fn steps_are_read(planner: Planner) {
  claim every node in 0..planner.node_count() {
    planner.next_step(node) == planner.routes.step(planner.network, node)
  }
}

// No walk to a goal costs less than the distance of its start, and so a node that has a walk to a
// goal is never cut off. `Planner.path` claims the other half, that some walk costs just that much.
pub proof fn no_walk_is_shorter(planner: Planner, walk: [Int]) {
  require planner.is_walk(walk), planner.is_goal(walk[walk.size - 1])
  claim planner.distance(walk[0]) is some(distance) and distance <= planner.walk_cost(walk)

  start_is_within_reach(planner, walk)
}

proof fn start_is_within_reach(planner: Planner, walk: [Int]) {
  require planner.is_walk(walk)
  claim if planner.distance(walk[walk.size - 1]) is some(left) {
    planner.distance(walk[0]) is some(distance) and distance <= planner.walk_cost(walk) + left
  }

  best_routes_leave_room(planner.network, planner.routes)
  if walk.size > 1 { start_is_within_reach(planner, walk[..walk.size - 1]) }
}

// Nobody is sent the long way round, left without a step short of a goal, or sent on from one.
pub proof fn next_steps_are_best(planner: Planner, node: Int) {
  require 0 <= node < planner.node_count()
  claim if planner.next_step(node) is some(step) { planner.is_best_step(node, step) }
  claim (planner.next_step(node) is none)
    == (planner.is_goal(node) or planner.distance(node) is none)
}

// A distance is at most that of the dearest edges through every node, so it fits in an Int.
pub proof fn distances_are_bounded(planner: Planner, node: Int) {
  require 0 <= node < planner.node_count()
  claim if planner.distance(node) is some(distance) {
    0 <= distance <= max_cost * (planner.node_count() - 1)
  }

  if planner.distance(node) is not none {
    no_route_is_too_long(planner.network, planner.routes, node)
  }
}

proof fn steps_cost_their_distance(planner: Planner, walk: [Int]) {
  require planner.routes.is_followed_by(planner.network, walk)
  claim planner.is_walk(walk)
  claim planner.routes.distances.at(walk[0])
    == planner.walk_cost(walk) + planner.routes.distances.at(walk[walk.size - 1])

  if walk.size > 1 { steps_cost_their_distance(planner, walk[..walk.size - 1]) }
}
