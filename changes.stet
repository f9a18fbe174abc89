// Describes how a batch changed the routes.
import ./network { Network }
import ./routes { Route, Routes, are_best, is_route, is_steady }

pub type ChangeKind =
  | closer    // Its distance fell, or it had no route and now has one.
  | farther   // Its distance rose.
  | rerouted  // Its distance is the same, but its next step isn't.
  | cut_off   // It had a route, and now has none.

// What happened to one node. A route of none means that no goal could be reached.
pub data Change { node: Int, kind: ChangeKind, before: Route?, after: Route? }

// Whether the node's next step is different now. A node that got closer or farther may or may not
// have a new step. A goal and a node that's cut off both have none, so going from one to the other
// isn't a different step.
pub fn Change.is_step_different(self) -> Bool {
  claim result == match (@before, @after) {
    (none, none) => false
    (none, some(route)) | (some(route), none) => route.next_step is not none
    (some(was), some(now)) => was.next_step != now.next_step
  }

  step_of(@before) != step_of(@after)
}

fn step_of(route: Route?) -> Int? { (try route).next_step }

// Describes two different routes for a node.
pub inline fn change_of(node: Int, before: Route?, after: Route?) -> Change {
  claim result.node == node and result.before == before and result.after == after
  claim if before != after { result.is_true_to_kind() }

  Change { node, kind: kind_of_change(before, after), before, after }
}

// Describes the way back from a change.
pub fn reverse_of(change: Change) -> Change { change_of(change.node, change.after, change.before) }

inline fn kind_of_change(before: Route?, after: Route?) -> ChangeKind {
  was = before else return :closer
  now = after else return :cut_off
  if now.distance < was.distance { return :closer }
  if now.distance > was.distance { :farther } else { :rerouted }
}

// The rest is only for claims.

// Whether a change is a real one, of the kind that it says.
pub spec fn Change.is_true_to_kind(self) -> Bool {
  match (@before, @after) {
    (none, none) => false
    (none, some(_)) => @kind == :closer
    (some(_), none) => @kind == :cut_off
    (some(was), some(now)) => match @kind {
      :closer => now.distance < was.distance
      :farther => now.distance > was.distance
      :rerouted => now.distance == was.distance and now.next_step != was.next_step
      :cut_off => false
    }
  }
}

// Whether a change has a node's real routes, from before a batch and after it.
pub spec fn is_true_change(
  network: Network,
  before: Routes,
  after: Routes,
  change: Change,
) -> Bool {
  node = change.node
  network.has(node)
    and is_route(change.before, before.distances.at(node), before.step(network, node))
    and is_route(change.after, after.distances.at(node), after.step(network, node))
    and change.is_true_to_kind()
}

// Whether the routes are the best again, with steady steps, and this lists how they changed.
pub spec fn are_repaired(
  network: Network,
  before: Routes,
  after: Routes,
  changes: [Change],
) -> Bool {
  are_best(network, after)
    and (every change in changes { is_true_change(network, before, after, change) })
    and (every i in 1..changes.size { changes[i - 1].node < changes[i].node })
    and every node: Int {
      (old_step, step) = (before.step(network, node), after.step(network, node))
      is_steady(network, after.distances, node, old_step, step)
        and ((after.distances.at(node) == before.distances.at(node) and step == old_step)
          or any change in changes { change.node == node })
    }
}
