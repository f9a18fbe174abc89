// What's stored for each node between batches.
import ./network { Network, max_cost }

pub type Distance = Int where it >= 0

// The way from a node to its nearest goal. A goal has a distance of 0 and no next step.
pub data Route { distance: Distance, next_step: Int? }

// The distance of a node that's cut off. It's more than any route costs, and adding an edge's cost
// to it doesn't overflow.
pub const unreachable = Int.max_value() - max_cost

pub const no_step = u32.max_value()

pub data Routes { distances: List<Int>, next_steps: List<u32> }

pub fn Routes.new(node_count: Size) -> Routes {
  Routes {
    distances: List.filled(node_count, unreachable),
    next_steps: List.filled(node_count, no_step),
  }
}

pub fn Routes.add_node(edit self) {
  @distances.push(unreachable)
  @next_steps.push(no_step)
}

pub inline fn Routes.get(self, node: Int) -> Route? {
  route_of(@distances[node], @next_steps[node])
}

pub inline fn route_of(distance: Int, step: u32) -> Route? {
  if distance == unreachable { return none }
  Route { distance, next_step: if step == no_step { none } else { Int(step) } }
}

// The rest is only for claims.

// Each node's next step gives it just its distance, and no step gives it less.
pub spec fn are_best(network: Network, routes: Routes) -> Bool {
  routes.distances.size == network.node_count()
    and routes.next_steps.size == network.node_count()
    and every node in 0..network.node_count() {
      is_exact(network, routes, node)
        and is_no_better(network, routes, node, none)
        and every next in 0..network.node_count() { is_no_better(network, routes, node, next) }
    }
}

spec fn is_exact(network: Network, routes: Routes, node: Int) -> Bool {
  route = routes.get(node) else return true
  exact_distance_by(network, routes, node, route.next_step) == route.distance
}

spec fn is_no_better(network: Network, routes: Routes, node: Int, step: Int?) -> Bool {
  distance = exact_distance_by(network, routes, node, step) else return true
  routes.get(node) is some(route) and route.distance <= distance
}

spec fn exact_distance_by(network: Network, routes: Routes, node: Int, step: Int?) -> Int? {
  next = step else return if network.is_goal(node) { 0 } else { none }
  if not network.has(node) or not network.has(next) { return none }
  (try network.cost(node, next)) + (try routes.get(next)).distance
}
