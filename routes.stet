// What's stored for each node between batches.
import ./distances { Distances, unreachable }
import ./network { Network }
import ./steps { Steps }

pub type Distance = Int where it >= 0

// The way from a node to its nearest goal. A goal has a distance of 0 and no next step.
pub data Route { distance: Distance, next_step: Int? }

pub data Routes { distances: Distances, steps: Steps }

pub fn Routes.new(node_count: Size) -> Routes {
  Routes { distances: Distances(node_count), steps: Steps(node_count) }
}

pub fn Routes.add_node(edit self) {
  @distances.add_node()
  @steps.add_node()
}

pub inline fn Routes.get(self, network: Network, node: Int) -> Route? {
  route_of(@distances.get(node), @next_step(network, node))
}

pub inline fn Routes.next_step(self, network: Network, node: Int) -> Int? {
  @steps.get(network.lanes, node)
}

// Returns the nodes that the next steps lead through, from the start to one that has no step.
pub fn Routes.follow(self, network: Network, start: Int) -> List<Int> {
  // On a grid, this fetches the rows around the start.
  for rows in -8..=8 { @steps.codes.prefetch(start + rows * network.lanes.reach) }

  var nodes: List<Int> = [start], node = start
  while @next_step(network, node) is some(next) {
    // A path tends to keep its direction.
    @steps.codes.prefetch(next + (next - node) * 4)
    @steps.codes.prefetch(next + (next - node) * 16)
    nodes.push(next)
    node = next
  }

  nodes
}

pub inline fn route_of(distance: Int, next_step: Int?) -> Route? {
  if distance == unreachable { none } else { Route { distance, next_step } }
}

// The rest is only for claims.

// Each node's next step gives it just its distance, and no step gives it less.
pub spec fn are_best(network: Network, routes: Routes) -> Bool {
  routes.distances.size() == network.node_count()
    and routes.steps.codes.size == network.node_count()
    and every node in 0..network.node_count() {
      is_exact(network, routes, node)
        and is_no_better(network, routes, node, none)
        and every next in 0..network.node_count() { is_no_better(network, routes, node, next) }
    }
}

spec fn is_exact(network: Network, routes: Routes, node: Int) -> Bool {
  route = routes.get(network, node) else return true
  exact_distance_by(network, routes, node, route.next_step) == route.distance
}

spec fn is_no_better(network: Network, routes: Routes, node: Int, step: Int?) -> Bool {
  distance = exact_distance_by(network, routes, node, step) else return true
  routes.get(network, node) is some(route) and route.distance <= distance
}

spec fn exact_distance_by(network: Network, routes: Routes, node: Int, step: Int?) -> Int? {
  next = step else return if network.is_goal(node) { 0 } else { none }
  if not network.has(node) or not network.has(next) { return none }
  (try network.cost(node, next)) + (try routes.get(network, next)).distance
}
