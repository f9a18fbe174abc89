// The terms for claims that compare a map at two moments. None of this is built.
part proofs/snapshots

import ./changes { Change }
import ./edits { Edit }
import ./network { Network, is_edited }
import ./routes { Route, Routes, are_best, is_steady }

// A map and its routes at one moment. A node that doesn't exist yet has no edges and no route, and
// isn't a goal.
pub spec type Snapshot { internal network: Network, internal routes: Routes }

pub spec fn Snapshot.node_count(self) -> Int { @network.node_count() }

pub spec fn Snapshot.cost(self, from: Int, to: Int) -> Int? { @network.edge(from, to) }

pub spec fn Snapshot.is_goal(self, node: Int) -> Bool { @network.goals.has(node) }

pub spec fn Snapshot.route(self, node: Int) -> Route? { @routes.route(@network, node) }

pub spec fn Snapshot.is_sound(self) -> Bool { are_best(@network, @routes) }

// Whether every edge, goal and route is the same, however it's stored. One may have more nodes.
pub spec fn Snapshot.is_like(self, other: Snapshot) -> Bool {
  @has_edges_and_goals_of(other) and every node: Int { @route(node) == other.route(node) }
}

// Whether a repair would group its work by the same range of costs. That only matters for speed.
pub spec fn Snapshot.has_cost_range_of(self, other: Snapshot) -> Bool {
  @network.cost_range == other.network.cost_range
}

// Whether this names just the nodes whose routes differ, once each and in order, with the right
// kinds and routes.
pub spec fn lists_changes(before: Snapshot, after: Snapshot, changes: [Change]) -> Bool {
  opaque

  (every change in changes {
    change.before == before.route(change.node)
      and change.after == after.route(change.node)
      and change.is_true_to_kind()
  })
    and (every i in 1..changes.size { changes[i - 1].node < changes[i].node })
    and every node: Int {
      before.route(node) == after.route(node) or any change in changes { change.node == node }
    }
}

// Whether a batch leads from one snapshot to the other, with the best routes and steady steps.
pub spec fn is_outcome(before: Snapshot, batch: [Edit], after: Snapshot) -> Bool {
  opaque

  before.is_sound()
    and after.is_sound()
    and is_edited(before.network, batch, after.network)
    and are_steady(before, after)
}

// Whether each node has its old step if that's among the best, and else the lowest-numbered that
// is.
pub spec fn are_steady(before: Snapshot, after: Snapshot) -> Bool {
  every node: Int {
    is_steady(after.network, after.routes.distances, node, before.step(node), after.step(node))
  }
}

// Whether this is the list that a batch gives on this map.
pub spec fn is_answer(before: Snapshot, batch: [Edit], changes: [Change]) -> Bool {
  any after: Snapshot {
    is_outcome(before, batch, after) and lists_changes(before, after, changes)
  }
}

spec fn Snapshot.step(self, node: Int) -> Int? { @routes.step(@network, node) }

// One may have more nodes.
spec fn Snapshot.has_edges_and_goals_of(self, other: Snapshot) -> Bool {
  every node: Int {
    @is_goal(node) == other.is_goal(node)
      and every to: Int { @cost(node, to) == other.cost(node, to) }
  }
}
