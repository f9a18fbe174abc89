// The terms for claims that compare a map at two moments. None of this is built.
import ./changes { Change, are_repaired }
import ./network { Network }
import ./routes { Route, Routes, are_best }

// A map and its routes at one moment. A node that doesn't exist yet has no edges and no route, and
// isn't a goal.
pub spec type Snapshot { internal network: Network, internal routes: Routes }

pub spec fn Snapshot.node_count(self) -> Int { @network.node_count() }

pub spec fn Snapshot.cost(self, from: Int, to: Int) -> Int? { @network.edge(from, to) }

pub spec fn Snapshot.is_goal(self, node: Int) -> Bool { @network.is_goal(node) }

pub spec fn Snapshot.route(self, node: Int) -> Route? { @routes.route(@network, node) }

pub spec fn Snapshot.is_sound(self) -> Bool { are_best(@network, @routes) }

// Whether every edge, goal and route is the same, however it's stored. One may have more nodes.
pub spec fn Snapshot.is_like(self, other: Snapshot) -> Bool {
  every node: Int {
    @route(node) == other.route(node)
      and @is_goal(node) == other.is_goal(node)
      and every to: Int { @cost(node, to) == other.cost(node, to) }
  }
}

// Whether this names just the nodes whose routes differ, once each and in order, with the right
// kinds and routes.
pub spec fn lists_changes(before: Snapshot, after: Snapshot, changes: [Change]) -> Bool {
  opaque

  (every change in changes {
    change.before == before.route(change.node)
      and change.after == after.route(change.node)
      and change.is_true_to_kind()
  })
    and (every i in 1..changes.size { changes[i - 1].node < changes[i].node })
    and every node: Int {
      before.route(node) == after.route(node) or any change in changes { change.node == node }
    }
}

// What the repair proves of its list comes to the same thing.
pub proof fn a_repair_lists_its_changes(before: Snapshot, after: Snapshot, changes: [Change]) {
  require before.is_sound(), before.node_count() == after.node_count()
  require are_repaired(after.network, before.routes, after.routes, changes)
  require every node: Int {
    before.routes.step(after.network, node) == before.routes.step(before.network, node)
  }

  claim lists_changes(before, after, changes)
}
