// What's stored for each node, and how one node's route follows from its neighbors'.
import ./network { Network }

pub type Distance = Int where it >= 0

// The way from a node to its nearest goal. A goal has a distance of 0 and no next step.
pub data Route { distance: Distance, next_step: Int? }

// Returns the distance that a node would have if it took this step, and went on by the route that's
// stored there. A step of none means staying put, which only a goal can do.
pub fn distance_by(network: Network, routes: [Route?], node: Int, step: Int?) -> Distance? {
  next = step else return if network.is_goal(node) { 0 } else { none }
  distance_after(try network.cost(node, next), routes[next])
}

// Returns the distance over an edge, given its cost and the route at its far end.
pub fn distance_after(cost: Int, onward: Route?) -> Distance? {
  (try onward).distance.checked_add(cost)
    else panic("max_cost and max_nodes keep a distance in range")
}

// Whether a node can still go by this route's next step without exceeding its distance.
pub fn is_backed(network: Network, routes: [Route?], node: Int, route: Route) -> Bool {
  distance_by(network, routes, node, route.next_step) is some(distance)
    and distance <= route.distance
}

// Returns the lowest-numbered neighbor that takes a node to a goal within this distance.
pub fn first_step_within(network: Network, routes: [Route?], node: Int, limit: Int) -> Int? {
  var first: Int? = none
  network.each_outgoing(node, (next, cost) => {
    if distance_after(cost, routes[next]) is some(distance) and distance <= limit {
      first = min(first else next, next)
    }
  })

  first
}

// Breaks a tie between best steps. The old step wins, so that routes don't flicker. Otherwise the
// lowest-numbered one does, so that the choice doesn't depend on the order of the edits.
pub fn steadied(
  network: Network,
  routes: [Route?],
  node: Int,
  route: Route,
  old_route: Route?,
) -> Route {
  if old_route is some(before) {
    kept = Route { ..route, next_step: before.next_step }
    if is_backed(network, routes, node, kept) { return kept }
  }

  // This finds no step for a goal, which is right.
  Route { ..route, next_step: first_step_within(network, routes, node, route.distance) }
}

// The rest is only for claims.

// Each node's next step gives it just its distance, and no step gives it less.
pub spec fn are_best(network: Network, routes: [Route?]) -> Bool {
  routes.size == network.node_count() and every node in 0..routes.size {
    is_exact(network, routes, node)
      and is_no_better(network, routes, node, none)
      and every next in 0..routes.size { is_no_better(network, routes, node, next) }
  }
}

spec fn is_exact(network: Network, routes: [Route?], node: Int) -> Bool {
  route = stored(routes, node) else return true
  exact_distance_by(network, routes, node, route.next_step) == route.distance
}

spec fn is_no_better(network: Network, routes: [Route?], node: Int, step: Int?) -> Bool {
  distance = exact_distance_by(network, routes, node, step) else return true
  stored(routes, node) is some(route) and route.distance <= distance
}

spec fn exact_distance_by(network: Network, routes: [Route?], node: Int, step: Int?) -> Int? {
  next = step else return if network.is_goal(node) { 0 } else { none }
  if not network.has(node) or not network.has(next) { return none }
  (try network.cost(node, next)) + (try stored(routes, next)).distance
}

pub spec fn stored(routes: [Route?], node: Int) -> Route? {
  if 0 <= node < routes.size { routes[node] } else { none }
}
