// What's stored for each node, and how one node's route follows from its neighbors'.
import ./network { Cost, Network }

pub type Distance = Int where it >= 0

// The way from a node to its nearest goal. A goal has a distance of 0 and no next step.
pub data Route { distance: Distance, next_step: Int? }

// Returns the distance that a node would have if it took this step, and went on by the route that's
// stored there. A step of none means staying put, which only a goal can do.
pub fn distance_by(network: Network, routes: [Route?], node: Int, step: Int?) -> Distance? {
  proved require routes.size == network.node_count() and network.has(node)
  claim result == exact_distance_by(network, routes, node, step)

  next = step else return if network.is_goal[node] { 0 } else { none }
  distance_after(try network.cost(node, next), routes[next])
}

// Returns the distance over an edge, given its cost and the route at its far end.
pub fn distance_after(cost: Cost, onward: Route?) -> Distance? {
  (try onward).distance.checked_add(cost)
    else panic("max_cost and max_nodes keep a distance in range")
}

// Whether a node can still go by this route's next step without exceeding its distance.
pub fn is_backed(network: Network, routes: [Route?], node: Int, route: Route) -> Bool {
  proved require routes.size == network.node_count() and network.has(node)

  distance_by(network, routes, node, route.next_step) is some(distance)
    and distance <= route.distance
}

// Returns the lowest-numbered neighbor that takes a node to a goal within this distance.
pub fn first_step_within(network: Network, routes: [Route?], node: Int, limit: Int) -> Int? {
  proved require routes.size == network.node_count() and network.has(node)
  claim if result is some(next) { is_within(network, routes, node, next, limit) }
  claim every next, _ in network.outgoing[node] {
    if is_within(network, routes, node, next, limit) { result is some(first) and first <= next }
  }

  var first: Int? = none
  for next, cost in network.outgoing[node] {
    if distance_after(cost, routes[next]) is some(distance) and distance <= limit {
      first = min(first else next, next)
    }
  }

  first
}

// Breaks a tie between best steps. The old step wins, so that routes don't flicker. Otherwise the
// lowest-numbered one does, so that the choice doesn't depend on the order of the edits.
pub fn steadied(
  network: Network,
  routes: [Route?],
  node: Int,
  route: Route,
  old_route: Route?,
) -> Route {
  proved require routes.size == network.node_count() and network.has(node)

  if old_route is some(before) {
    kept = Route { ..route, next_step: before.next_step }
    if is_backed(network, routes, node, kept) { return kept }
  }

  // This finds no step for a goal, which is right.
  Route { ..route, next_step: first_step_within(network, routes, node, route.distance) }
}

// The rest is only for claims.

pub spec fn exact_distance_by(network: Network, routes: [Route?], node: Int, step: Int?) -> Int? {
  if not 0 <= node < network.is_goal.size { return none }
  next = step else return if network.is_goal[node] { 0 } else { none }
  (try network.outgoing[node].get(next)) + (try stored(routes, next)).distance
}

pub spec fn is_within(
  network: Network,
  routes: [Route?],
  node: Int,
  step: Int?,
  limit: Int,
) -> Bool {
  exact_distance_by(network, routes, node, step) is some(distance) and distance <= limit
}

// Each node's next step gives it just its distance, and no step gives it less.
pub spec fn are_best(network: Network, routes: [Route?]) -> Bool {
  routes.size == network.node_count() and every node in 0..routes.size {
    is_exact(network, routes, node)
      and is_no_better(network, routes, node, none)
      and every next, _ in network.outgoing[node] { is_no_better(network, routes, node, next) }
  }
}

spec fn is_exact(network: Network, routes: [Route?], node: Int) -> Bool {
  route = stored(routes, node) else return true
  exact_distance_by(network, routes, node, route.next_step) == route.distance
}

spec fn is_no_better(network: Network, routes: [Route?], node: Int, step: Int?) -> Bool {
  distance = exact_distance_by(network, routes, node, step) else return true
  stored(routes, node) is some(route) and route.distance <= distance
}

pub spec fn stored(routes: [Route?], node: Int) -> Route? {
  if 0 <= node < routes.size { routes[node] } else { none }
}

// A node has its old next step if that's among the best, and otherwise the lowest-numbered that is.
pub spec fn is_steady(network: Network, before: [Route?], routes: [Route?], node: Int) -> Bool {
  route = stored(routes, node) else return true
  if stored(before, node) is some(was)
      and is_within(network, routes, node, was.next_step, route.distance) {
    return route.next_step == was.next_step
  }

  network.has(node) and every next, _ in network.outgoing[node] {
    if is_within(network, routes, node, next, route.distance) {
      route.next_step is some(chosen) and chosen <= next
    }
  }
}

// Whether a map holds the old route of every node whose route is different now.
pub spec fn is_history(old_routes: Map<Int, Route?>, before: [Route?], routes: [Route?]) -> Bool {
  routes.size == before.size
    and (every node, route in old_routes { 0 <= node < before.size and route == before[node] })
    and every node in 0..routes.size { old_routes.has(node) or routes[node] == before[node] }
}
