// What follows from routes being the best: that a distance never reaches the number that means cut
// off, and that a batch only leaves them wrong where it has an edit or a cut.
part of routes

// A route has an edge for at most each node that's nearer than its start.
pub proof fn a_route_is_bounded(network: Network, routes: Routes, node: Int) {
  require are_best(network, routes), network.has(node), routes.distances.at(node) < unreachable
  decreases routes.distances.at(node)
  claim routes.distances.at(node) <= max_cost * nearer(routes.distances, routes.distances.at(node))
  claim any goal in network.goals { routes.distances.at(goal) == 0 }

  if routes.step(network, node) is some(next) {
    a_route_is_bounded(network, routes, next)
    a_node_counts(routes.distances, next, routes.distances.at(node))
  }
}

// No route is longer than one with the dearest edges through every node.
pub proof fn no_route_is_too_long(network: Network, routes: Routes, node: Int) {
  require are_best(network, routes), network.has(node), routes.distances.at(node) < unreachable
  claim routes.distances.at(node) <= max_cost * (network.node_count() - 1)

  a_route_is_bounded(network, routes, node)
  a_node_counts(routes.distances, node, unreachable)
}

// While a node is cut off, an edge from it to any route still gives less than `unreachable`.
pub spec fn leave_room(distances: Distances) -> Bool {
  every lost in 0..distances.size() {
    every node: Int {
      if distances.at(lost) == unreachable and distances.at(node) < unreachable {
        distances.at(node) + max_cost < unreachable
      }
    }
  }
}

pub proof fn best_routes_leave_room(network: Network, routes: Routes) {
  require are_best(network, routes)
  claim leave_room(routes.distances)

  distances = routes.distances
  prove every lost in 0..distances.size() {
    every node: Int {
      if distances.at(lost) == unreachable and distances.at(node) < unreachable {
        distances.at(node) + max_cost < unreachable
      }
    }
  } by {
    a_route_is_bounded(network, routes, node)

    // The route's own node isn't nearer than itself.
    a_node_counts(distances, node, unreachable)

    // Nor is the one that's cut off, so the route is two edges short of the limit.
    a_node_counts(distances, lost, unreachable + 1)
  }
}

// How many nodes have a distance below the limit.
pub spec fn nearer(distances: Distances, limit: Int) -> Int {
  opaque

  claim 0 <= result <= distances.size()

  range_list(0, distances.size()).count(node => distances.at(node) < limit)
}

proof fn a_node_counts(distances: Distances, node: Int, limit: Int) {
  require 0 <= node < distances.size(), distances.at(node) < limit
  claim nearer(distances, distances.at(node)) < nearer(distances, limit)

  nodes = range_list(0, distances.size())
  count_differs_at(
    nodes,
    node,
    other => distances.at(other) < limit,
    other => distances.at(other) < limit and other != node,
  )
}

// What's still true of routes that were the best before the network was edited.
pub spec fn were_routes(network: Network, routes: Routes) -> Bool {
  leave_room(routes.distances) and every node: Int {
    distance = routes.distances.at(node)
    if routes.step(network, node) is some(next) {
      0 <= next < network.node_count() and 0 < distance < unreachable
    } else {
      distance == 0 or distance == unreachable
    }
  }
}

// Whether a batch has an edit or a cut for each thing that's wrong with the routes.
pub spec fn are_best_but_for(
  network: Network,
  routes: Routes,
  batch: [Edit],
  cuts: [Edge],
) -> Bool {
  distances = routes.distances
  routes.has_size(network.node_count())
    and were_routes(network, routes)
    and (every change in batch { is_allowed(change, network.node_count()) })
    and (every cut in cuts { network.has(cut.from) and network.has(cut.to) })
    and (every node: Int {
      if network.is_goal(node) and distances.at(node) != 0 { adds_goal(batch, node) }
    })
    and (every node: Int {
      if routes.step(network, node) is some(next) {
        is_exact(network, distances, node, next)
          or names_edge(batch, node, next)
          or lists_edge(cuts, node, next)
      } else {
        is_exact(network, distances, node, none) or removes_goal(batch, node)
      }
    })
    and every node: Int {
      every next: Int {
        if network.edge(node, next) is some(cost)
            and cost + distances.at(next) < distances.at(node) {
          sets_edge(batch, node, next, cost)
        }
      }
    }
}

// A batch leaves the routes wrong only at its edits and its cuts, so a repair can start from those.
pub proof fn only_edits_and_cuts_spoil_routes(
  before: Network,
  after: Network,
  routes: Routes,
  recoded: Routes,
  batch: [Edit],
  cuts: [Edge],
) {
  require are_best(before, routes),
    is_edited(before, batch, after),
    are_cuts(before, batch, after, cuts)
  require recoded.has_size(after.node_count()), identical(recoded.distances, routes.distances)
  require every node: Int { recoded.step(after, node) == routes.step(before, node) }
  require every change in batch { is_allowed(change, before.node_count()) }
  claim are_best_but_for(after, recoded, batch, cuts)

  best_routes_leave_room(before, routes)
}

pub proof fn a_bare_node_spoils_nothing(
  old_network: Network,
  old_routes: Routes,
  network: Network,
  routes: Routes,
) {
  require are_best(old_network, old_routes), routes.has_size(network.node_count())
  require network.lanes.offsets == old_network.lanes.offsets,
    identical(network.goals, old_network.goals)
  require network.has_edges_of(old_network)
  require every node: Int { routes.distances.at(node) == old_routes.distances.at(node) }
  require every node: Int { routes.steps.way(node) == old_routes.steps.way(node) }
  claim are_best(network, routes)
  claim every node: Int {
    routes.step(network, node) == old_routes.step(old_network, node)
  }

  prove every node: Int {
    routes.step(network, node) == old_routes.step(old_network, node)
  }
}
