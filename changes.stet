// Describes how a batch changed the routes.
import ./routes { Route, stored }

pub type ChangeKind =
  | closer    // Its distance fell, or it had no route and now has one.
  | farther   // Its distance rose.
  | rerouted  // Its distance is the same, but its next step isn't.
  | cut_off   // It had a route, and now has none.

// What happened to one node. A route of none means that no goal could be reached.
pub data Change { node: Int, kind: ChangeKind, before: Route?, after: Route? }

// Whether whoever is at this node has to do something different now. A node that got closer or
// farther may or may not have a new step.
pub fn Change.is_step_different(self) -> Bool { step_of(@before) != step_of(@after) }

fn step_of(route: Route?) -> Int? { (try route).next_step }

// Compares some nodes' old routes with their present ones, and lists those that differ, in order.
pub fn list_changes(old_routes: Map<Int, Route?>, routes: [Route?]) -> List<Change> {
  require every node, _ in old_routes { 0 <= node < routes.size }
  claim every change in result { is_true_change(change, old_routes, routes) }
  claim every node, before in old_routes {
    before == stored(routes, node) or any change in result { change.node == node }
  }

  claim every i in 1..result.size { result[i - 1].node < result[i].node }

  var changes = List<Change>()
  for node, before in old_routes {
    // Without this invariant, the proof takes a long search.
    invariant every change in changes { is_true_change(change, old_routes, routes) }

    // A node that's still to come isn't in the list yet, so none is listed twice.
    invariant every change in changes { not _rest.has(change.node) }
    invariant every j in 0..changes.size {
      every i in 0..j { changes[i].node != changes[j].node }
    }

    after = routes[node]
    if kind_of_change(before, after) is some(kind) {
      changes.push(Change { node, kind, before, after })
    }
  }

  changes.sort_by_int(change => change.node)
  changes
}

fn kind_of_change(before: Route?, after: Route?) -> ChangeKind? {
  if before == after { return none }
  was = before else return :closer
  now = after else return :cut_off
  if now.distance < was.distance { return :closer }
  if now.distance > was.distance { :farther } else { :rerouted }
}

// The rest is only for claims.

spec fn is_true_change(change: Change, old_routes: Map<Int, Route?>, routes: [Route?]) -> Bool {
  opaque

  old_routes.has(change.node)
    and change.before == old_routes[change.node]
    and change.after == stored(routes, change.node)
    and change.is_true_to_kind()
}

// Whether a change is a real one, of the kind that it says.
pub spec fn Change.is_true_to_kind(self) -> Bool {
  match (@before, @after) {
    (none, none) => false
    (none, some(_)) => @kind == :closer
    (some(_), none) => @kind == :cut_off
    (some(was), some(now)) => match @kind {
      :closer => now.distance < was.distance
      :farther => now.distance > was.distance
      :rerouted => now.distance == was.distance and now.next_step != was.next_step
      :cut_off => false
    }
  }
}
