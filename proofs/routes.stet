// Why a distance never reaches the number that means cut off.
part of routes

// A route has an edge for at most each node that's nearer than its start.
pub proof fn a_route_is_bounded(network: Network, routes: Routes, node: Int) {
  require are_best(network, routes), network.has(node), routes.distances.at(node) < unreachable
  decreases routes.distances.at(node)
  claim routes.distances.at(node) <= max_cost * nearer(routes.distances, routes.distances.at(node))
  claim any goal in network.goals { routes.distances.at(goal) == 0 }

  if routes.step(network, node) is some(next) {
    a_route_is_bounded(network, routes, next)
    a_node_counts(routes.distances, next, routes.distances.at(node))
  }
}

// No route is longer than one with the dearest edges through every node.
pub proof fn no_route_is_too_long(network: Network, routes: Routes, node: Int) {
  require are_best(network, routes), network.has(node), routes.distances.at(node) < unreachable
  claim routes.distances.at(node) <= max_cost * (network.node_count() - 1)

  a_route_is_bounded(network, routes, node)
  a_node_counts(routes.distances, node, unreachable)
}

// While a node is cut off, an edge from it to any route still gives less than `unreachable`.
pub spec fn leave_room(distances: Distances) -> Bool {
  every lost in 0..distances.size() {
    every node: Int {
      if distances.at(lost) == unreachable and distances.at(node) < unreachable {
        distances.at(node) + max_cost < unreachable
      }
    }
  }
}

pub proof fn best_routes_leave_room(network: Network, routes: Routes) {
  require are_best(network, routes)
  claim leave_room(routes.distances)

  distances = routes.distances
  prove every lost in 0..distances.size() {
    every node: Int {
      if distances.at(lost) == unreachable and distances.at(node) < unreachable {
        distances.at(node) + max_cost < unreachable
      }
    }
  } by {
    a_route_is_bounded(network, routes, node)
    a_node_counts(distances, node, unreachable)
    a_node_counts(distances, lost, unreachable + 1)
  }
}

// How many nodes have a distance below the limit.
pub spec fn nearer(distances: Distances, limit: Int) -> Int {
  opaque

  claim 0 <= result <= distances.size()

  range_list(0, distances.size()).count(node => distances.at(node) < limit)
}

proof fn a_node_counts(distances: Distances, node: Int, limit: Int) {
  require 0 <= node < distances.size(), distances.at(node) < limit
  claim nearer(distances, distances.at(node)) < nearer(distances, limit)

  nodes = range_list(0, distances.size())
  count_differs_at(
    nodes,
    node,
    other => distances.at(other) < limit,
    other => distances.at(other) < limit and other != node,
  )
  prove nodes.count(other => distances.at(other) < distances.at(node))
    <= nodes.count(other => distances.at(other) < limit and other != node)
}
