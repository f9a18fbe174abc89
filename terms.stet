// The terms that the Planner's claims use. None of this is built.
part of reroute

// A walk is one node or more, with an edge from each to the next.
pub spec fn Planner.is_walk(self, walk: [Int]) -> Bool {
  walk.size > 0
    and (every node in walk { 0 <= node < @node_count() })
    and every i in 1..walk.size { @cost(walk[i - 1], walk[i]) is not none }
}

pub spec fn Planner.walk_cost(self, walk: [Int]) -> Int {
  if walk.size < 2 { return 0 }
  from = walk[walk.size - 2]
  to = walk[walk.size - 1]
  last_cost = if @network.has(from) and @network.has(to) { @cost(from, to) else 0 } else { 0 }
  @walk_cost(walk[..walk.size - 1]) + last_cost
}

// A bare node isn't a goal, and has no edges in or out.
pub spec fn Planner.is_bare(self, node: Int) -> Bool {
  0 <= node < @node_count() and not @is_goal(node) and every other in 0..@node_count() {
    @cost(node, other) is none and @cost(other, node) is none
  }
}

// A step is among the best if the node's distance is the step's cost plus the distance from there.
pub spec fn Planner.is_best_step(self, node: Int, step: Int) -> Bool {
  @is_walk([node, step])
    and @cost(node, step) is some(cost)
    and @distance(step) is some(onward)
    and @distance(node) == cost + onward
}

// An edit may have several problems. This says which one a refusal names.
pub spec fn Planner.is_refusal(self, batch: [Edit], index: Int, problem: Problem) -> Bool {
  is_first_problem(batch, @node_count(), index, problem)
    and problem_with(batch[index], @node_count()) == problem
}

// The next three are what a batch promises, in terms of the calls that read a planner. The claim on
// each says that the same holds of snapshots, which is the form that the repair proves and that
// laws.stet uses.

// Whether the goals and edges are just what a batch makes those of an earlier planner.
pub spec fn Planner.has_made_edits(self, earlier: Planner, batch: [Edit]) -> Bool {
  claim result == is_edited(earlier.network, batch, @network)

  @node_count() == earlier.node_count() and every node in 0..@node_count() {
    @is_goal(node) == is_goal_after(batch, node, earlier.is_goal(node))
      and every to in 0..@node_count() {
        @cost(node, to) == cost_after(batch, node, to, earlier.cost(node, to))
      }
  }
}

// Whether each node has kept its next step if that's still among the best, and has otherwise taken
// the lowest-numbered that is.
pub spec fn Planner.has_steady_steps(self, earlier: Planner) -> Bool {
  claim if @node_count() == earlier.node_count() {
    result == are_steady(earlier.snapshot(), @snapshot())
  } by {
    best_steps_are_exact(self)
    steps_are_read(earlier)
    steps_are_read(self)
  }

  @node_count() == earlier.node_count() and every node in 0..@node_count() {
    if earlier.next_step(node) is some(step) and @is_best_step(node, step) {
      @next_step(node) == step
    } else {
      every step in 0..@node_count() {
        if @is_best_step(node, step) { @next_step(node) is some(chosen) and chosen <= step }
      }
    }
  }
}

// Whether a list names each node whose route has changed, once and in order, with how it changed,
// and names no other.
pub spec fn Planner.has_changed_by(self, earlier: Planner, list: [Change]) -> Bool {
  claim if @node_count() == earlier.node_count() {
    result == lists_changes(earlier.snapshot(), @snapshot(), list)
  }

  @node_count() == earlier.node_count()
    and (every node in 0..@node_count() {
      (@route(node) != earlier.route(node)) == any change in list { change.node == node }
    })
    and (every change in list {
      0 <= change.node < @node_count()
        and change.before == earlier.route(change.node)
        and change.after == @route(change.node)
        and change.is_true_to_kind()
    })
    and every i in 1..list.size { list[i - 1].node < list[i].node }
}

// The map and its routes as they are now.
pub spec fn Planner.snapshot(self) -> Snapshot { Snapshot { network: @network, routes: @routes } }

// The snapshot from when the newest open trial began.
pub spec fn Planner.newest_start(self) -> Snapshot {
  if @trials.last() is some(newest) { newest.start } else { @snapshot() }
}

// Whether this many more trials are open than were, and those that stayed open have the same
// starts.
pub spec fn Planner.has_trials_of(self, earlier: Planner, more: Int) -> Bool {
  @trial_count() == earlier.trial_count() + more
    and every i in 0..min(@trials.size, earlier.trials.size) {
      identical(@trials[i].start, earlier.trials[i].start)
    }
}
