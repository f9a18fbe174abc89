// What's stored for each node, and how one node's route follows from its neighbors'.
import ./network { Network }

// The way from a node to its nearest goal. A goal has a distance of 0 and no next step.
pub data Route { distance: Int, next_step: Int? }

// Returns the distance that a node would have if it took this step, and went on by the route that's
// stored there. A step of none means staying put, which only a goal can do.
pub fn distance_by(network: Network, routes: [Route?], node: Int, step: Int?) -> Int? {
  next = step else return if network.is_goal[node] { 0 } else { none }
  distance_after(try network.cost(node, next), routes[next])
}

// The same, for a caller that already has the edge's cost and the route at its far end.
pub fn distance_after(cost: Int, onward: Route?) -> Int? { cost + (try onward).distance }

// Whether a node can still go by this route's next step without exceeding its distance.
pub fn is_backed(network: Network, routes: [Route?], node: Int, route: Route) -> Bool {
  distance_by(network, routes, node, route.next_step) is some(distance)
    and distance <= route.distance
}

// Returns the lowest-numbered neighbor that takes a node to a goal within this distance.
pub fn first_step_within(network: Network, routes: [Route?], node: Int, limit: Int) -> Int? {
  var first: Int? = none
  for next, cost in network.outgoing[node] {
    if distance_after(cost, routes[next]) is some(distance) and distance <= limit {
      first = min(first else next, next)
    }
  }

  first
}

// Breaks a tie between best steps. The old step wins, so that routes don't flicker. Otherwise the
// lowest-numbered one does, so that the choice doesn't depend on the order of the edits.
pub fn steadied(
  network: Network,
  routes: [Route?],
  node: Int,
  route: Route,
  old_route: Route?,
) -> Route {
  if old_route is some(before) {
    kept = Route { ..route, next_step: before.next_step }
    if is_backed(network, routes, node, kept) { return kept }
  }

  // This finds no step for a goal, which is right.
  Route { ..route, next_step: first_step_within(network, routes, node, route.distance) }
}
