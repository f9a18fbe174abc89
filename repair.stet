// Brings the routes up to date after a batch of edits, in one sweep outward from the goals.
//
// The sweep works on an estimate of each node's distance, which starts as the old distance. There's
// a task for each estimate that may be wrong, in order of the distance that it's about. Costs are
// positive, so by the time a task comes up, every smaller distance is final. An estimate therefore
// only rises or falls if the node's distance really does, however the edits in the batch cancel
// out. Next steps are chosen afterward, from the final distances.
//
// An estimate is trusted if it's final or the sweep has revised it, since it's then the cost of a
// real route. Estimates are only revised from trusted ones, so a ring that's cut off can't keep
// itself alive.
import ./changes { Change, change_of }
import ./network { Edit, Network }
import ./node_set { NodeSet }
import ./routes { Routes, no_step, route_of, unreachable }

// Tasks aren't withdrawn when they go out of date, so each is checked again when it comes up.
data Task { distance: Int, node: u32, kind: TaskKind }

type TaskKind =
  | doubt  // The node had the task's distance, but its next step may no longer give it that.
  | probe(step: u32)  // This step would give the node the task's distance, if it can be trusted.
  | spread  // The node's estimate fell to the task's distance, which may help the nodes before it.

fn is_sooner(a: Task, b: Task) -> Bool { a.distance < b.distance }

// A revised estimate has its sign bit set, so that one comparison says whether it's trusted.
inline fn revised(distance: Int) -> Int { distance | Int.min_value() }
inline fn distance_in(estimate: Int) -> Int { estimate & Int.max_value() }
inline fn is_revised(estimate: Int) -> Bool { estimate < 0 }

pub type Repair {
  estimates: List<Int>,
  // The nodes whose estimates were revised, which are just those whose routes have changed.
  changed: NodeSet,
  queue: Heap<Task> = Heap(),
  // Every distance below this is final.
  reached: Int = 0,
}

pub fn Repair.new(node_count: Size) -> Repair {
  Repair { estimates: List.filled(node_count, unreachable), changed: NodeSet(node_count) }
}

pub fn Repair.add_node(edit self) {
  @estimates.push(unreachable)
  @changed.grow_to(@estimates.size)
}

// Queues what may follow from an edit.
pub fn Repair.note_edit(edit self, routes: Routes, change: Edit) {
  match change {
    :set_edge(from, to, cost) => {
      if routes.next_steps[from] == to { @queue_task(@estimates[from], u32(from), :doubt) }
      by_edge = @estimates[to] + cost
      if by_edge < @estimates[from] { @queue_task(by_edge, u32(from), :probe(u32(to))) }
    }
    :remove_edge(from, to) => {
      if routes.next_steps[from] == to { @queue_task(@estimates[from], u32(from), :doubt) }
    }
    :add_goal(node) => @queue_task(0, u32(node), :probe(no_step))
    :remove_goal(node) => if @estimates[node] == 0 { @queue_task(0, u32(node), :doubt) }
  }
}

// Makes every estimate final, and returns how many tasks that took.
pub fn Repair.sweep(edit self, network: Network, routes: Routes) -> ignorable Int {
  var tasks = 0
  while @queue.pop(is_sooner) is some(task) {
    @reached = task.distance
    tasks += 1
    match task.kind {
      :doubt => @settle_doubt(network, routes, task.node)
      :probe(step) => @probe(network, task.node, step, task.distance)
      :spread => @spread(network, task.node, task.distance)
    }
  }

  tasks
}

// Stores the new routes, and lists them beside the old ones.
pub fn Repair.publish(edit self, network: Network, edit routes: Routes) -> List<Change> {
  var changes = List<Change>()
  changes.reserve_exact(@changed.size())
  @changed.drain(node => {
    before = routes.get(node)
    distance = distance_in(@estimates[node])
    step = steadied(network, @estimates, node, routes.next_steps[node])
    @estimates[node] = distance
    routes.distances[node] = distance
    routes.next_steps[node] = step
    changes.push(change_of(node, before, route_of(distance, step)))
  })

  changes
}

// Breaks a tie between best steps. The old step wins, so that routes don't flicker. Otherwise the
// lowest-numbered one does, so that the choice doesn't depend on the order of the edits.
fn steadied(network: Network, estimates: [Int], node: u32, old_step: u32) -> u32 {
  distance = distance_in(estimates[node])
  if distance == unreachable { return no_step }

  var lowest = no_step, can_keep = false
  network.each_outgoing(node, (next, cost) => {
    if distance_in(estimates[next]) + cost == distance {
      lowest = min(lowest, u32(next))
      can_keep = can_keep or next == old_step
    }
  })

  if can_keep { old_step } else { lowest }
}

fn Repair.queue_task(edit self, distance: Int, node: u32, kind: TaskKind) {
  @queue.push(Task { distance, node, kind }, is_sooner)
}

fn Repair.revise(edit self, node: u32, distance: Int) {
  @estimates[node] = revised(distance)
  @changed.add(node)
}

// Lowers a node's estimate to the cost of a route, if that's less.
fn Repair.offer(edit self, node: u32, distance: Int) {
  if distance >= distance_in(@estimates[node]) { return }
  @revise(node, distance)
  @queue_task(distance, node, :spread)
}

// Returns the distance that a step gives a node, if it can be trusted. A step of no_step means
// staying put, which only a goal can do.
fn Repair.distance_by(self, network: Network, node: u32, step: u32) -> Int? {
  if step == no_step {
    return if network.is_goal(node) { 0 } else { none }
  }

  onward = @estimates[step]
  if onward >= @reached { return none }
  distance_in(onward) + try network.cost(node, step)
}

fn Repair.probe(edit self, network: Network, node: u32, step: u32, distance: Int) {
  if @distance_by(network, node, step) == distance { @offer(node, distance) }
}

fn Repair.spread(edit self, network: Network, node: u32, distance: Int) {
  if @estimates[node] != revised(distance) { return }
  network.each_incoming(node, (previous, cost) => @offer(u32(previous), distance + cost))
}

// Unless a node's old step still gives it its distance, gives it the best that can be trusted. That
// is usually final, so most nodes that get farther need just this one task.
fn Repair.settle_doubt(edit self, network: Network, routes: Routes, node: u32) {
  was = @estimates[node]
  if is_revised(was) or @distance_by(network, node, routes.next_steps[node]) == was { return }

  var best = unreachable
  network.each_outgoing(node, (next, cost) => {
    if @estimates[next] < @reached { best = min(best, distance_in(@estimates[next]) + cost) }
  })

  if best < was { return @offer(node, best) }
  @revise(node, best)
  if best == was { return }

  // Each step that might do better gets a probe. Probing only the best would mean another scan each
  // time that one was lost, which is quadratic for a node with many edges.
  network.each_outgoing(node, (next, cost) => {
    onward = @estimates[next]
    if onward >= @reached and onward + cost < best {
      @queue_task(onward + cost, node, :probe(u32(next)))
    }
  })

  network.each_incoming(node, (previous, cost) => {
    if @estimates[previous] == was + cost {
      @queue_task(was + cost, u32(previous), :doubt)
    } else {
      @offer(u32(previous), best + cost)
    }
  })
}

// The rest is only for claims.

pub spec fn Repair.is_idle(self, routes: Routes) -> Bool {
  @estimates == routes.distances and @changed == NodeSet(@estimates.size) and @queue.is_empty()
}
