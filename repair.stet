// Brings the routes up to date after a batch of edits, in one sweep outward from the goals.
//
// The queue holds a task for each thing that may be wrong, in order of the distance that it's
// about. Costs are positive, so by the time a task comes up, every smaller distance is final. A
// node therefore only loses its route if it really is farther away, and the first offer that it
// accepts is its best. So a node's distance is written at most twice, and never if it ends up the
// same, however the edits in the batch cancel out.
import ./network { Edit, Network }
import ./routes {
  Distance, Route, distance_after, distance_by, first_step_within, is_backed, steadied,
}

// Tasks aren't withdrawn when they go out of date, so each is checked again when it comes up.
data Task { distance: Distance, node: Int, kind: TaskKind }

type TaskKind =
  | offer(step: Int?)  // This step would bring the node closer, to the task's distance.
  | doubt  // The node has the task's distance, but its next step no longer gives it that.

fn is_sooner(a: Task, b: Task) -> Bool { a.distance < b.distance }

pub type Repair {
  queue: Heap<Task>,
  // The route from before the batch, for each node that has been given another since.
  pub readonly old_routes: Map<Int, Route?>,
}

pub fn Repair.new() -> Repair { Repair { queue: Heap(), old_routes: Map() } }

// Makes an edit to the network, and queues what follows from it.
pub fn Repair.make_edit(edit self, edit network: Network, routes: [Route?], change: Edit) {
  network.apply(change)
  match change {
    :set_edge(from, to, _) | :remove_edge(from, to) => @review_step(network, routes, from, to)
    :add_goal(node) | :remove_goal(node) => @review_step(network, routes, node, none)
  }
}

// Follows up all the edits that were made.
pub fn Repair.finish(edit self, network: Network, edit routes: [Route?]) {
  while @queue.pop(is_sooner) is some(task) { @perform(network, edit routes, task) }

  // The sweep took the first of any steps that tied, so now each node chooses among them.
  for node, old_route in @old_routes {
    route = routes[node] else continue
    routes[node] = steadied(network, routes, node, route, old_route)
  }
}

fn Repair.perform(edit self, network: Network, edit routes: [Route?], task: Task) {
  match task.kind {
    :offer(step) => @consider_offer(network, edit routes, task, step)
    :doubt => @settle_doubt(network, edit routes, task)
  }
}

// Gives a node the route that was offered, unless the offer is out of date or has been beaten.
fn Repair.consider_offer(
  edit self,
  network: Network,
  edit routes: [Route?],
  task: Task,
  step: Int?,
) {
  Task { distance, node, .. } = task
  if not is_closer(distance, routes[node]) { return }
  if distance_by(network, routes, node, step) != distance { return }

  @set_route(edit routes, node, Route { distance, next_step: step })
  @review_incoming(network, routes, node)
}

// Finds a node another step that's just as good, or else takes its route away.
fn Repair.settle_doubt(edit self, network: Network, edit routes: [Route?], task: Task) {
  Task { distance, node, .. } = task
  route = routes[node] else return
  if route.distance != distance or is_backed(network, routes, node, route) { return }

  if first_step_within(network, routes, node, distance) is some(next) {
    @set_route(edit routes, node, Route { distance, next_step: next })
    return
  }

  @set_route(edit routes, node, none)
  @review_outgoing(network, routes, node)
  @review_incoming(network, routes, node)
}

fn Repair.set_route(edit self, edit routes: [Route?], node: Int, route: Route?) {
  if not @old_routes.has(node) { @old_routes[node] = routes[node] }
  routes[node] = route
}

fn Repair.review_step(edit self, network: Network, routes: [Route?], node: Int, step: Int?) {
  @review(node, routes[node], step, distance_by(network, routes, node, step))
}

// Offers a node that has lost its route every step that it has left. Offering only the best would
// mean another scan each time that one was lost too, which is quadratic for a node with many edges.
fn Repair.review_outgoing(edit self, network: Network, routes: [Route?], node: Int) {
  network.each_outgoing(node, (next, cost) => {
    @review(node, routes[node], next, distance_after(cost, routes[next]))
  })
}

// Passes a change in a node's distance on to the nodes that have an edge to it.
fn Repair.review_incoming(edit self, network: Network, routes: [Route?], node: Int) {
  network.each_incoming(node, (previous, cost) => {
    @review(previous, routes[previous], node, distance_after(cost, routes[node]))
  })
}

// Queues whatever follows from a node's step now giving it this distance, or none at all.
fn Repair.review(edit self, node: Int, route: Route?, step: Int?, by_step: Distance?) {
  if by_step is some(distance) and is_closer(distance, route) {
    @queue.push(Task { distance, node, kind: :offer(step) }, is_sooner)
  } else if route is some(held) and held.next_step == step and by_step != held.distance {
    @queue.push(Task { distance: held.distance, node, kind: :doubt }, is_sooner)
  }
}

fn is_closer(distance: Int, route: Route?) -> Bool {
  held = route else return true
  distance < held.distance
}
