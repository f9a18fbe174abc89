// The terms that the repair's claims use.
part of repair

// Everything that's wrong with the routes has a task in the queue.
pub spec fn Repair.is_on_track(self, network: Network, routes: [Route?]) -> Bool {
  is_ordered(@queue) and covers(@queue.items(), network, routes)
}

spec fn covers(tasks: [Task], network: Network, routes: [Route?]) -> Bool {
  routes.size == network.node_count()
    and (every task in tasks { network.has(task.node) })
    and every node, route in routes {
      (if route is some(held) and held.distance == 0 { held.next_step is none })
        and every step: Int? { covers_step(tasks, network, routes, node, step) }
    }
}

spec fn covers_step(
  tasks: [Task],
  network: Network,
  routes: [Route?],
  node: Int,
  step: Int?,
) -> Bool {
  opaque

  0 <= node < routes.size
    and is_queued(tasks, node, routes[node], step, exact_distance_by(network, routes, node, step))
}

// A step that's better than the node's route has an offer, and a next step that's worse has a
// doubt.
spec fn is_queued(tasks: [Task], node: Int, route: Route?, step: Int?, by_step: Int?) -> Bool {
  if by_step is some(distance)
      and (route is none or (route is some(held) and distance < held.distance)) {
    any task in tasks {
      task.node == node and task.distance == distance and task.kind == :offer(step)
    }
  } else if route is some(held) and held.next_step == step and by_step != held.distance {
    any task in tasks {
      task.node == node and task.distance == held.distance and task.kind == :doubt
    }
  } else {
    true
  }
}

// Whether the routes from before the batch can still be worked out after a change.
spec fn keeps_history(
  old_history: Map<Int, Route?>,
  old_routes: [Route?],
  history: Map<Int, Route?>,
  routes: [Route?],
) -> Bool {
  routes.size == old_routes.size
    and (every node, _ in history { old_history.has(node) or 0 <= node < routes.size })
    and every node in 0..routes.size {
      (history.get(node) else routes[node]) == (old_history.get(node) else old_routes[node])
    }
}

// Whether tasks were only added for things that are wrong, and what was covered still is.
spec fn only_grew(before: [Task], after: [Task], network: Network, routes: [Route?]) -> Bool {
  (every node in 0..routes.size {
    every step: Int? {
      if covers_step(before, network, routes, node, step) {
        covers_step(after, network, routes, node, step)
      }
    }
  }) and every task in after { before.has(task) or is_due(task, network, routes) }
}

spec fn is_due(task: Task, network: Network, routes: [Route?]) -> Bool {
  opaque

  claim if result { network.has(task.node) }

  step = step_of(task, routes)
  by_step = exact_distance_by(network, routes, task.node, step)
  network.has(task.node) and follows_from(task, stored(routes, task.node), step, by_step)
}

spec fn step_of(task: Task, routes: [Route?]) -> Int? {
  match task.kind {
    :offer(step) => step
    :doubt => (try stored(routes, task.node)).next_step
  }
}

spec fn follows_from(task: Task, route: Route?, step: Int?, by_step: Int?) -> Bool {
  match task.kind {
    :offer(offered) =>
      offered == step and by_step == task.distance and is_closer(task.distance, route)
    :doubt => route is some(held)
      and held.distance == task.distance
      and held.next_step == step
      and by_step != task.distance
  }
}

// The sweep ends because it never goes back to a smaller distance, and each task either adds no
// others or uses up one of a node's two writes.

spec fn is_ordered(queue: Heap<Task>) -> Bool { is_heap(queue.items(), is_sooner) }

// Whether this task has just been taken from the front of the queue.
spec fn is_next(task: Task, queue: Heap<Task>, network: Network, routes: [Route?]) -> Bool {
  is_ordered(queue)
    and covers(queue.items() + [task], network, routes)
    and every waiting in queue.items() { waiting.distance >= task.distance }
}

spec fn makes_progress(
  reached: Int,
  network: Network,
  old_queue: Heap<Task>,
  old_routes: [Route?],
  queue: Heap<Task>,
  routes: [Route?],
) -> Bool {
  before = writes_left(network, old_routes, reached)
  after = writes_left(network, routes, reached)
  (after < before or (after == before and queue.size == old_queue.size))
    and every waiting in queue.items() { waiting.distance >= reached }
}

spec fn writes_left(network: Network, routes: [Route?], reached: Int) -> Int {
  opaque

  claim result >= 0

  range_list(0, routes.size).sum(node => writes_left_at(network, routes, reached, node))
}

// A node that the sweep hasn't settled can still lose its route, and then get a new one.
spec fn writes_left_at(network: Network, routes: [Route?], reached: Int, node: Int) -> Int {
  route = stored(routes, node) else return 1
  is_settled = route.distance < reached
    or (route.distance == reached and is_within(network, routes, node, route.next_step, reached))
  if is_settled { 0 } else { 2 }
}

proof fn sweeping_on_adds_no_writes(network: Network, routes: [Route?], from: Int, to: Int) {
  require from <= to
  claim writes_left(network, routes, to) <= writes_left(network, routes, from)

  // Naming this step keeps the proof short in the projects that add this package.
  sum_le(
    range_list(0, routes.size),
    node => writes_left_at(network, routes, to, node),
    node => writes_left_at(network, routes, from, node),
  )
}

// Only routes at or beyond the sweep are written, so no task falls due behind it, and no other
// node gains a write.
proof fn a_write_is_local(
  task: Task,
  queue: Heap<Task>,
  network: Network,
  before: [Route?],
  after: [Route?],
) {
  require is_next(task, queue, network, before), 0 <= task.node < before.size
  require after.size == before.size,
    every node in 0..after.size { node == task.node or after[node] == before[node] }
  require if before[task.node] is some(route) { route.distance >= task.distance }
  require if after[task.node] is some(route) { route.distance == task.distance }
  claim every due: Task {
    if is_due(due, network, after) { due.distance >= task.distance }
  }

  claim writes_left(network, after, task.distance) - writes_left(network, before, task.distance)
    == writes_left_at(network, after, task.distance, task.node)
      - writes_left_at(network, before, task.distance, task.node)

  prove every node in 0..after.size {
    node == task.node
      or writes_left_at(network, after, task.distance, node)
        == writes_left_at(network, before, task.distance, node)
  }
}

// When a node loses its route, only the steps into it and out of it may be left without a task.
proof fn a_loss_only_uncovers_its_edges(
  task: Task,
  queue: Heap<Task>,
  network: Network,
  before: [Route?],
  after: [Route?],
) {
  require is_next(task, queue, network, before), 0 <= task.node < before.size, task.kind is :doubt
  require after == before.with_item_at(task.node, none)
  require before[task.node] is some(route)
    and not is_within(network, before, task.node, route.next_step, route.distance)
  claim every node in 0..after.size {
    every step: Int? {
      covers_step(queue.items(), network, after, node, step)
        or (step is some(next)
          and network.outgoing[node].has(next)
          and (node == task.node or next == task.node))
    }
  }
}
