// Keeps each node's distance and next step toward the nearest goal, as edges and goals change.

pub module

must only panic explicitly

part terms, guarantees, laws, proofs/reroute

import ./changes
import ./edits { cost_after, is_goal_after }
import ./limits
import ./network { Network, are_removals_at, is_edited, isolating_is_removing }
import ./problems { first_problem, is_allowed, is_first_problem, problem_with }
import ./repair { Repair }
import ./routes {
  Routes, a_bare_node_spoils_nothing, are_best, best_routes_leave_room, is_exact,
  no_route_is_too_long,
}
import ./snapshots { answers_agree, are_steady, is_answer, lists_changes, outcomes_agree }
import ./trials { Trial, a_like_map_leads_back, lead_back, take_newest }

pub const max_cost = limits.max_cost
pub const max_nodes = limits.max_nodes

pub type Change = changes.Change
pub type ChangeKind = changes.ChangeKind
pub type Distance = routes.Distance
pub type Edit = edits.Edit
pub type Problem = problems.Problem
pub type Route = routes.Route
pub type Snapshot = snapshots.Snapshot  // This is only for claims.

// The first edit in a batch that couldn't be made. Its index counts from 0.
pub data BadEdit { index: Int, problem: Problem }

BadEdit is Shown {
  fn text(self) -> Text { "edit {@index} of the batch was refused: {@problem}" }
}

// There was no trial to end.
pub data NoTrial {}

NoTrial is Shown {
  fn text(self) -> Text { "no trial is open" }
}

// A map, with the best route from each of its nodes. Nodes are numbered from 0, and the methods
// that read it require a node that exists, as a list requires an index that does.
pub type Planner {
  network: Network,
  routes: Routes,
  repair: Repair,
  // The open trials, oldest first.
  trials: List<Trial> = [],
}
  claim @repair.is_idle(@routes)
  // guarantees.stet proves from this that the distances are the shortest.
  claim are_best(@network, @routes)
  claim lead_back(@trials, @snapshot())

// Returns a map that has no edges and no goals yet.
pub fn Planner.new(node_count: Int) -> Planner {
  require 0 <= node_count <= max_nodes
  claim result.node_count() == node_count and result.trial_count() == 0
  claim every node in 0..node_count { result.is_bare(node) }

  (network, routes) = (Network(node_count), Routes(node_count))
  repair = Repair(network, routes)
  Planner { network, routes, repair }
}

// Adds a node that has no edges, and returns its number.
pub fn Planner.add_node(edit self) -> Int {
  require @node_count() < max_nodes
  claim result == (old self).node_count() and @node_count() == result + 1
  claim @is_bare(result)
  claim @snapshot().is_like((old self).snapshot()) and @has_trials_of(old self, 0)
  claim every node in 0..result {
    @route(node) == (old self).route(node)
      and @is_goal(node) == (old self).is_goal(node)
      and every to in 0..result { @cost(node, to) == (old self).cost(node, to) }
  }

  @network.add_node()
  @routes.add_node()
  @repair.add_node()
  proof a_bare_node_spoils_nothing(old @network, old @routes, @network, @routes)
  proof a_like_map_leads_back(@trials, (old self).snapshot(), Snapshot {
    network: @network,
    routes: @routes,
  })

  @node_count() - 1
}

// Makes a batch of edits, in order, and repairs the routes. Returns the nodes whose distance or
// next step is now different, lowest-numbered first. If any edit is bad, none is made.
pub fn Planner.apply(edit self, batch: [Edit]) -> ignorable List<Change> fails BadEdit {
  claim terminates
  claim @node_count() == (old self).node_count() and @has_trials_of(old self, 0)

  // Only a bad batch is refused, and then nothing changes.
  claim fails == batch.any(change => not is_allowed(change, (old self).node_count()))
  claim if fails BadEdit { index, problem } { (old self).is_refusal(batch, index, problem) }
  claim if fails { identical(self, old self) }

  // The map is what the edits say, no route flickers, and the list is exact. See terms.stet.
  claim if succeeds { @has_made_edits(old self, batch) }
  claim @has_steady_steps(old self)
  claim if succeeds { @has_changed_by(old self, result) }

  if first_problem(batch, @node_count()) is some((index, problem)) {
    fail BadEdit { index, problem }
  }

  spec before = @snapshot()
  if edit @trials.last() is some(trial) { trial.note_edits(@network, batch) }
  cuts = @network.apply_all(edit @routes.steps, batch)
  listed = @repair.mend(@network, edit @routes, batch, cuts, proof_only(before))
  spec after = Snapshot { network: @network, routes: @routes }
  if edit @trials.last() is some(trial) {
    trial.note_results(batch, cuts, listed, proof_only(before), proof_only(after))
  }

  listed
}

// Returns just what `apply` would, or fails as it would, and leaves every edge, goal and route as
// it was. It edits the planner only because it makes the batch and then takes it back.
pub fn Planner.preview(edit self, batch: [Edit]) -> List<Change> fails BadEdit {
  claim terminates

  // laws.stet shows from these that the answer is just the one that `apply` gives.
  claim fails == batch.any(change => not is_allowed(change, (old self).node_count()))
  claim if fails BadEdit { index, problem } { (old self).is_refusal(batch, index, problem) }
  claim if succeeds { is_answer((old self).snapshot(), batch, result) }

  claim if fails { identical(self, old self) }
  claim @snapshot().is_like((old self).snapshot()) and @node_count() == (old self).node_count()
  claim @has_trials_of(old self, 0)
  claim @snapshot().has_cost_range_of((old self).snapshot())

  if first_problem(batch, @node_count()) is some((index, problem)) {
    fail BadEdit { index, problem }
  }

  @begin_trial()
  listed = @apply(batch)
  @roll_back()
  listed
}

// Begins a trial, whose batches can be taken back. It may be inside another.
pub fn Planner.begin_trial(edit self) {
  claim identical(@snapshot(), (old self).snapshot())
  claim @has_trials_of(old self, 1) and identical(@newest_start(), @snapshot())

  @trials.push(Trial(@network, proof_only(@snapshot())))
}

// Ends the newest trial, and puts every edge, goal and route back as it was when that began. Nodes
// that were added stay, with no edges. Returns how the undo changed the routes.
pub fn Planner.undo_trial(edit self) -> ignorable List<Change> fails NoTrial {
  claim terminates
  claim fails == ((old self).trial_count() == 0)
  claim if fails { identical(self, old self) }
  claim @node_count() == (old self).node_count()
  claim if succeeds {
    @has_trials_of(old self, -1)
      and @snapshot().is_like((old self).newest_start())
      and @snapshot().has_cost_range_of((old self).newest_start())
      and lists_changes((old self).snapshot(), @snapshot(), result)
  }

  trial = @trials.last() else fail NoTrial {}
  listed = trial.changes(@network, @routes).map(changes.reverse_of)
  @roll_back()
  listed
}

fn Planner.roll_back(edit self) {
  proved require not @trials.is_empty()
  claim terminates
  claim @has_trials_of(old self, -1) and @node_count() == (old self).node_count()
  claim @snapshot().is_like((old self).newest_start())
  claim @snapshot().has_cost_range_of((old self).newest_start())

  trial = take_newest(edit @trials)
  trial.put_back(edit @network, edit @routes, edit @repair)
  proof a_like_map_leads_back(@trials, trial.start, Snapshot { network: @network, routes: @routes })
}

// Ends the newest trial, and keeps what it did, though undoing an outer one would still take that
// back. Returns how the routes have changed since it began.
pub fn Planner.keep_trial(edit self) -> ignorable List<Change> fails NoTrial {
  claim terminates
  claim fails == ((old self).trial_count() == 0)
  claim if fails { identical(self, old self) }
  claim identical(@snapshot(), (old self).snapshot())
  claim if succeeds {
    @has_trials_of(old self, -1) and lists_changes((old self).newest_start(), @snapshot(), result)
  }

  if @trials.is_empty() { fail NoTrial {} }
  trial = take_newest(edit @trials)
  listed = trial.changes(@network, @routes)
  if edit @trials.last() is some(outer) { outer.absorb(trial, proof_only((old self).snapshot())) }
  listed
}

// Returns how many trials are open.
pub fn Planner.trial_count(self) -> Int { @trials.size }

pub fn Planner.node_count(self) -> Int { @network.node_count() }

// Returns none if no goal can be reached from the node.
pub fn Planner.route(self, node: Int) -> Route? {
  require 0 <= node < @node_count()

  @routes.get(@network, node)
}

// Returns the cost of the cheapest way to a goal, or none if there's no way.
pub fn Planner.distance(self, node: Int) -> Int? {
  require 0 <= node < @node_count()

  @route(node)?.distance
}

// Returns the node to go to next, or none if this one is a goal or is cut off.
pub fn Planner.next_step(self, node: Int) -> Int? {
  require 0 <= node < @node_count()

  (try @route(node)).next_step
}

// Follows next steps to a goal, and returns the nodes on the way, including both ends. Returns none
// if the start is cut off.
pub fn Planner.path(self, start: Int) -> List<Int>? {
  require 0 <= start < @node_count()
  claim terminates
  claim (result is none) == (@distance(start) is none)
  claim if result is some(walk) {
    @is_walk(walk)
      and walk[0] == start
      and @is_goal(walk[walk.size - 1])
      and @distance(start) == @walk_cost(walk)
  }

  // It goes by the next steps, and never comes back to a node.
  claim if result is some(walk) {
    every i in 1..walk.size {
      @next_step(walk[i - 1]) == walk[i] and not walk[..i].has(walk[i])
    }
  }

  if @distance(start) is none { return none }
  nodes = @routes.follow(@network, start)
  proof steps_cost_their_distance(self, nodes)
  nodes
}

// Returns none if there's no such edge.
pub fn Planner.cost(self, from: Int, to: Int) -> Int? {
  require 0 <= from < @node_count(), 0 <= to < @node_count()

  @network.cost(from, to)
}

pub fn Planner.is_goal(self, node: Int) -> Bool {
  require 0 <= node < @node_count()

  @network.is_goal(node)
}
