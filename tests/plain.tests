// A plain planner, with a Map of edges for each node and one binary heap of tasks. It's quick
// enough to check maps that are too large for model.tests, and shares no code with that model or
// with the package.
import reroute { Change, ChangeKind, Edit, Route }

data Task { distance: Int, node: Int, kind: TaskKind }

type TaskKind =
  | offer(step: Int?)  // This step would bring the node closer, to the task's distance.
  | doubt  // The node has the task's distance, but its next step no longer gives it that.

fn is_sooner(a: Task, b: Task) -> Bool { a.distance < b.distance }

pub type PlainPlanner {
  pub readonly outgoing: List<Map<Int, Int>> = [],
  pub readonly is_goal: List<Bool> = [],
  pub readonly routes: List<Route?> = [],
  incoming: List<Map<Int, Int>> = [],
  queue: Heap<Task> = Heap(),
  old_routes: Map<Int, Route?> = Map(),
}

pub fn PlainPlanner.new(node_count: Int) -> PlainPlanner {
  var planner = PlainPlanner {}
  for _ in 0..node_count { planner.add_node() }
  planner
}

pub fn PlainPlanner.add_node(edit self) {
  @outgoing.push(Map())
  @incoming.push(Map())
  @is_goal.push(false)
  @routes.push(none)
}

pub fn PlainPlanner.apply(edit self, batch: [Edit]) -> List<Change> {
  for change in batch { @make_edit(change) }
  while @queue.pop(is_sooner) is some(task) {
    match task.kind {
      :offer(step) => @consider_offer(task.node, task.distance, step)
      :doubt => @settle_doubt(task.node, task.distance)
    }
  }

  var changes = List<Change>()
  for node, before in replace(edit @old_routes, Map()) {
    if @routes[node] is some(route) { @routes[node] = @steadied(node, route, before) }
    after = @routes[node]
    kind = kind_of_change(before, after) else continue
    changes.push(Change { node, kind, before, after })
  }

  changes.sorted_by(change => change.node)
}

pub fn PlainPlanner.path(self, start: Int) -> List<Int>? {
  var nodes: List<Int> = [start], route = try @routes[start]
  while route.next_step is some(next) {
    nodes.push(next)
    route = try @routes[next]
  }

  nodes
}

fn PlainPlanner.make_edit(edit self, change: Edit) {
  match change {
    :set_edge(from, to, cost) => {
      @outgoing[from][to] = cost
      @incoming[to][from] = cost
    }
    :remove_edge(from, to) => {
      @outgoing[from].swap_remove(to)
      @incoming[to].swap_remove(from)
    }
    :add_goal(node) => @is_goal[node] = true
    :remove_goal(node) => @is_goal[node] = false
    :isolate_node(node) => {
      for to in @outgoing[node].keys() { @make_edit(:remove_edge(node, to)) }
      for from in @incoming[node].keys() { @make_edit(:remove_edge(from, node)) }
    }
  }

  match change {
    :set_edge(from, to, _) | :remove_edge(from, to) => @review(from, to)
    :add_goal(node) | :remove_goal(node) => @review(node, none)
    :isolate_node(_) => {}
  }
}

fn PlainPlanner.consider_offer(edit self, node: Int, distance: Int, step: Int?) {
  if not is_closer(distance, @routes[node]) or @distance_by(node, step) != distance { return }
  @set_route(node, Route { distance, next_step: step })
  for previous in @incoming[node].keys() { @review(previous, node) }
}

fn PlainPlanner.settle_doubt(edit self, node: Int, distance: Int) {
  route = @routes[node] else return
  if route.distance != distance or @is_within(node, route.next_step, distance) { return }

  if @first_step_within(node, distance) is some(next) {
    @set_route(node, Route { distance, next_step: next })
    return
  }

  @set_route(node, none)
  for next in @outgoing[node].keys() { @review(node, next) }
  for previous in @incoming[node].keys() { @review(previous, node) }
}

fn PlainPlanner.set_route(edit self, node: Int, route: Route?) {
  if not @old_routes.has(node) { @old_routes[node] = @routes[node] }
  @routes[node] = route
}

// Queues whatever follows from the distance that a step now gives a node.
fn PlainPlanner.review(edit self, node: Int, step: Int?) {
  by_step = @distance_by(node, step)
  if by_step is some(distance) and is_closer(distance, @routes[node]) {
    @queue.push(Task { distance, node, kind: :offer(step) }, is_sooner)
  } else if @routes[node] is some(held) and held.next_step == step and by_step != held.distance {
    @queue.push(Task { distance: held.distance, node, kind: :doubt }, is_sooner)
  }
}

// A step of none means staying put, which only a goal can do.
fn PlainPlanner.distance_by(self, node: Int, step: Int?) -> Int? {
  next = step else return if @is_goal[node] { 0 } else { none }
  (try @outgoing[node].get(next)) + (try @routes[next]).distance
}

fn PlainPlanner.is_within(self, node: Int, step: Int?, limit: Int) -> Bool {
  @distance_by(node, step) is some(distance) and distance <= limit
}

fn PlainPlanner.first_step_within(self, node: Int, limit: Int) -> Int? {
  @outgoing[node].keys().filter(next => @is_within(node, next, limit)).min()
}

fn PlainPlanner.steadied(self, node: Int, route: Route, old_route: Route?) -> Route {
  if old_route is some(before) and @is_within(node, before.next_step, route.distance) {
    return Route { ..route, next_step: before.next_step }
  }

  Route { ..route, next_step: @first_step_within(node, route.distance) }
}

fn is_closer(distance: Int, route: Route?) -> Bool {
  held = route else return true
  distance < held.distance
}

fn kind_of_change(before: Route?, after: Route?) -> ChangeKind? {
  if before == after { return none }
  was = before else return :closer
  now = after else return :cut_off
  if now.distance < was.distance { return :closer }
  if now.distance > was.distance { :farther } else { :rerouted }
}
