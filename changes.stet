// Describes how a batch changed the routes.
import ./routes { Route }

pub type ChangeKind =
  | closer    // Its distance fell, or it had no route and now has one.
  | farther   // Its distance rose.
  | rerouted  // Its distance is the same, but its next step isn't.
  | cut_off   // It had a route, and now has none.

// What happened to one node. A route of none means that no goal could be reached.
pub data Change { node: Int, kind: ChangeKind, before: Route?, after: Route? }

// Whether whoever is at this node has to do something different now. A node that got closer or
// farther may or may not have a new step.
pub fn Change.is_step_different(self) -> Bool { step_of(@before) != step_of(@after) }

fn step_of(route: Route?) -> Int? { (try route).next_step }

// Describes two different routes for a node.
pub inline fn change_of(node: Int, before: Route?, after: Route?) -> Change {
  claim result.node == node and result.before == before and result.after == after
  claim if before != after { result.is_true_to_kind() }

  Change { node, kind: kind_of_change(before, after), before, after }
}

inline fn kind_of_change(before: Route?, after: Route?) -> ChangeKind {
  was = before else return :closer
  now = after else return :cut_off
  if now.distance < was.distance { return :closer }
  if now.distance > was.distance { :farther } else { :rerouted }
}

// The rest is only for claims.

// Whether a change is a real one, of the kind that it says.
pub spec fn Change.is_true_to_kind(self) -> Bool {
  match (@before, @after) {
    (none, none) => false
    (none, some(_)) => @kind == :closer
    (some(_), none) => @kind == :cut_off
    (some(was), some(now)) => match @kind {
      :closer => now.distance < was.distance
      :farther => now.distance > was.distance
      :rerouted => now.distance == was.distance and now.next_step != was.next_step
      :cut_off => false
    }
  }
}
