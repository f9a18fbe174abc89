// What's stored for each node between batches.
part proofs/routes

import ./distances { Distances, unreachable }
import ./edits { Edit, adds_goal, names_edge, removes_goal, sets_edge }
import ./limits { max_cost, max_nodes }
import ./network { Edge, Network, are_cuts, is_edited, lists_edge }
import ./problems { is_allowed }
import ./steps { Steps }

pub type Distance = Int where it >= 0

// The way from a node to its nearest goal. A goal has a distance of 0 and no next step.
pub data Route { distance: Distance, next_step: Int? }

pub data Routes { distances: Distances, steps: Steps }

pub fn Routes.new(node_count: Size) -> Routes {
  proved require node_count <= max_nodes
  claim result.has_size(node_count) and result.distances.are_short()
  claim every node: Int {
    result.distances.at(node) == unreachable and result.steps.way(node) is :nowhere
  }

  Routes { distances: Distances(node_count), steps: Steps(node_count) }
}

pub fn Routes.add_node(edit self) {
  proved require @distances.size() < max_nodes
  claim @distances.size() == (old @distances).size() + 1
  claim @steps.codes.size == old @steps.codes.size + 1
  claim @distances.are_short() == (old @distances).are_short()
  claim every node: Int { @distances.at(node) == (old @distances).at(node) }
  claim every node: Int { @steps.way(node) == (old @steps).way(node) }

  @distances.add_node()
  @steps.add_node()
}

pub inline fn Routes.get(self, network: Network, node: Int) -> Route? {
  proved require @has_size(network.node_count()) and network.has(node) and @distances.at(node) >= 0
  claim is_route(result, @distances.at(node), @step(network, node))

  route_of(@distances.get(node), @next_step(network, node))
}

pub inline fn Routes.next_step(self, network: Network, node: Int) -> Int? {
  proved require @has_size(network.node_count()) and network.has(node)
  claim result == @step(network, node)

  @steps.get(network.lanes, node)
}

// Returns the nodes that the next steps lead through, from the start to one that has no step.
pub fn Routes.follow(self, network: Network, start: Int) -> List<Int> {
  proved require are_best(network, self) and network.has(start)
  claim terminates
  claim @is_followed_by(network, result) and result[0] == start
  claim @step(network, result[result.size - 1]) is none

  // On a grid, this fetches the rows around the start.
  for rows in -8..=8 { @steps.codes.prefetch(start + rows * network.lanes.reach) }

  var nodes: List<Int> = [start], node = start
  while @next_step(network, node) is some(next) {
    decreases @distances.at(node)
    invariant network.has(node) and nodes[0] == start and nodes[nodes.size - 1] == node

    // Each node is nearer than all before it, so none comes twice.
    invariant @is_followed_by(network, nodes)

    // A path tends to keep its direction.
    @steps.codes.prefetch(next + (next - node) * 4)
    @steps.codes.prefetch(next + (next - node) * 16)
    nodes.push(next)
    node = next
  }

  nodes
}

pub inline fn route_of(distance: Int, next_step: Int?) -> Route? {
  proved require distance >= 0
  claim is_route(result, distance, next_step)

  if distance == unreachable { none } else { Route { distance, next_step } }
}

// The rest is only for claims.

pub spec fn Routes.has_size(self, node_count: Int) -> Bool {
  @distances.size() == node_count and @steps.codes.size == node_count
}

pub spec fn Routes.step(self, network: Network, node: Int) -> Int? {
  opaque

  @steps.at(network.lanes.offsets, node)
}

// What `get` returns. A node that isn't on the map has no route.
pub spec fn Routes.route(self, network: Network, node: Int) -> Route? {
  opaque

  claim if @has_size(network.node_count()) and @distances.at(node) >= 0 {
    is_route(result, @distances.at(node), @step(network, node))
  }

  claim if not 0 <= node < network.node_count() { result is none }

  // The node may not fit in an Int, so it can't go to code such as `has` before this test.
  if not @has_size(network.node_count()) or not 0 <= node < network.node_count() { return none }
  if @distances.at(node) < 0 { none } else { @get(network, node) }
}

pub spec fn is_route(route: Route?, distance: Int, next_step: Int?) -> Bool {
  found = route else return distance == unreachable
  distance != unreachable and found.distance == distance and found.next_step == next_step
}

pub spec fn can_be_stored(network: Network, node: Int, route: Route?) -> Bool {
  network.has(node)
    and if route is some(found) {
      found.distance < unreachable and if found.next_step is some(next) { 0 <= next < max_nodes }
    }
}

// Whether a node has the route that was noted for it, or with no note, the one that it had.
pub spec fn Routes.is_restored(
  self,
  earlier: Routes,
  network: Network,
  node: Int,
  note: Route??,
) -> Bool {
  if note is some(route) {
    @distances.at(node) == (route?.distance else unreachable)
      and @step(network, node) == route?.next_step
  } else {
    @distances.at(node) == earlier.distances.at(node)
      and @step(network, node) == earlier.step(network, node)
  }
}

// Each node's next step gives it just its distance, and no step gives it less.
pub spec fn are_best(network: Network, routes: Routes) -> Bool {
  opaque

  claim if result { routes.has_size(network.node_count()) }
  claim if result { routes.steps.lead_to_nodes(network.lanes.offsets) }

  routes.has_size(network.node_count())
    and are_least(network, routes.distances)
    and every node: Int {
      routes.distances.at(node) >= 0
        and is_exact(network, routes.distances, node, routes.step(network, node))
    }
}

// A goal's distance is 0, and no edge leads to a shorter way.
pub spec fn are_least(network: Network, distances: Distances) -> Bool {
  (every node: Int {
    if network.is_goal(node) { distances.of(node) == 0 }
  })
    and every node: Int {
      every next: Int {
        if network.edge(node, next) is some(cost) {
          distances.of(node) <= cost + distances.of(next)
        }
      }
    }
}

// Whether this step gives a node its distance. Only a goal or a node that's cut off has no step.
pub spec fn is_exact(network: Network, distances: Distances, node: Int, step: Int?) -> Bool {
  next = step else return network.is_goal(node) or distances.of(node) == unreachable
  distances.of(node) < unreachable
    and network.edge(node, next) is some(cost)
    and distances.of(node) == cost + distances.of(next)
}

// Whether a node has its old step if that's among the best, and else the lowest-numbered that is.
pub spec fn is_steady(
  network: Network,
  distances: Distances,
  node: Int,
  old_step: Int?,
  step: Int?,
) -> Bool {
  if is_exact(network, distances, node, old_step) { return step == old_step }
  is_exact(network, distances, node, step) and every next: Int {
    if is_exact(network, distances, node, next) { step is some(chosen) and chosen <= next }
  }
}

// Whether each of these nodes is the next step of the one before, and is nearer than all of those.
pub spec fn Routes.is_followed_by(self, network: Network, nodes: [Int]) -> Bool {
  nodes.size > 0
    and (every node in nodes { 0 <= node < network.node_count() })
    and (every i in 1..nodes.size { @step(network, nodes[i - 1]) == nodes[i] })
    and every j in 0..nodes.size {
      every i in 0..j { @distances.at(nodes[j]) < @distances.at(nodes[i]) }
    }
}
