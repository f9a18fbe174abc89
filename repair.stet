// Brings the routes up to date after a batch of edits, in one sweep outward from the goals.
//
// The sweep works on an estimate of each node's distance, which starts as the old distance. There's
// a task for each estimate that may be wrong, in order of the distance that it's about. Costs are
// positive, so by the time a task comes up, every smaller distance is final. An estimate therefore
// only rises or falls if the node's distance really does, however the edits in the batch cancel
// out. Next steps are chosen afterward, from the final distances.
//
// An estimate is trusted if it's final or the sweep has revised it, since it's then the cost of a
// real route. Estimates are only revised from trusted ones, so a ring that's cut off can't keep
// itself alive.
//
// This file handles any map. Its two parts do the common cases on a grid faster.

part vector_sweep, vector_publish, proofs/sweep

import cpu/simd
import ./agenda { Agenda, Bucket, Job, Probe, Spread, due }
import ./changes { Change, change_of }
import ./distances {
  Distances, distance_in, is_revised, revised, short_distance_in, short_revised, short_unreachable,
  unreachable,
}
import ./findings { Findings, group_size }
import ./lanes { Lane, Lanes, max_lane_cost, max_vector_nodes, no_edge }
import ./network { Edit, Network, max_nodes }
import ./node_set { Block, NodeSet, block_size }
import ./routes { Route, Routes, leave_room, route_of }
import ./rows { each_column, least_in, mask_where, row_of }
import ./steps { loose_step }

pub type Repair {
  estimates: Distances,
  // The nodes whose estimates were revised, which are just those whose routes have changed.
  changed: NodeSet,
  // Whether the map had a goal before this batch.
  had_goals: Bool = false,
  agenda: Agenda = Agenda(),
  // An empty bucket, which is kept so that its lists needn't be allocated again.
  spare: Bucket = Bucket {},
  findings: Findings = Findings(),
  // The doubts that the vector code has left for the plain code.
  put_off: List<u32> = [],
}

pub fn Repair.new(node_count: Size) -> Repair {
  Repair { estimates: Distances(node_count), changed: NodeSet(node_count) }
}

pub fn Repair.add_node(edit self) {
  @estimates.add_node()
  @changed.grow_to(@estimates.size())
}

// Makes every estimate final after the network has had a batch of edits, and returns how many tasks
// that took. Tasks aren't withdrawn when they go out of date, so each is checked again when it
// comes up.
pub fn Repair.sweep(edit self, network: Network, routes: Routes, batch: [Edit]) -> ignorable Int {
  @agenda.start(network.lowest_cost, network.highest_cost, proof_only(routes.distances))
  if @had_goals {
    for change in batch { @review_edit(network, routes, change) }
  } else {
    // No node has a route that an edge could spoil or improve.
    for goal in network.goals { @offer(u32(goal), 0) }
  }

  @had_goals = not network.goals.is_empty()
  var tasks = 0, bucket = replace(edit @spare, Bucket {})
  while @agenda.take_next(edit bucket) {
    tasks += bucket.probes.size + bucket.doubts.size + bucket.spreads.size
    for probe in bucket.probes {
      @offer(probe.node, distance_in(@estimates.get(probe.step)) + probe.cost)
    }

    @settle_doubts(network, routes, bucket.doubts)
    @spread_all(network, bucket.spreads)
    bucket.probes.clear()
    bucket.doubts.clear()
    bucket.spreads.clear()
  }

  @spare = bucket
  tasks
}

// Stores the new routes, and lists them beside the old ones.
pub fn Repair.publish(edit self, network: Network, edit routes: Routes) -> List<Change> {
  blocks = @changed.take_blocks()
  var changes = List<Change>()
  changes.reserve_exact(blocks.sum(block => block.size()))
  if network.lanes.suit_vectors() and @estimates.are_short() {
    @publish_short(network, edit routes, blocks, edit changes)
  } else {
    for block in blocks {
      var left = copy block
      while left.take_lowest() is some(node) {
        changes.push(@publish_node(network, edit routes, node))
      }
    }
  }

  changes
}

fn Repair.publish_node(edit self, network: Network, edit routes: Routes, node: Int) -> Change {
  before = routes.get(network, node)
  distance = distance_in(@estimates.get(node))
  step = steadied(network, @estimates, node, routes.next_step(network, node))
  @estimates.set(node, distance)
  routes.distances.set(node, distance)
  routes.steps.set(network.lanes, node, step)
  change_of(node, before, route_of(distance, step))
}

// Breaks a tie between best steps. The old step wins, so that routes don't flicker. Otherwise the
// lowest-numbered one does, so that the choice doesn't depend on the order of the edits.
fn steadied(network: Network, estimates: Distances, node: Int, old_step: Int?) -> Int? {
  distance = distance_in(estimates.get(node))
  if distance == 0 or distance == unreachable { return none }

  var lowest = max_nodes, can_keep = false
  for slot in 0..network.slots_out(node) {
    (next, cost) = network.edge_out(node, slot) else continue
    if distance_in(estimates.get(next)) + cost == distance {
      lowest = min(lowest, next)
      can_keep = can_keep or next == old_step
    }
  }

  if can_keep { old_step } else { lowest }
}

// Queues what follows from an edit. A later edit may have replaced it, so this goes by the network.
inline fn Repair.review_edit(edit self, network: Network, routes: Routes, change: Edit) {
  match change {
    :set_edge(from, to, _) | :remove_edge(from, to) => {
      was = routes.distances.get(from)
      if routes.next_step(network, from) == to { @agenda.add_doubt(was, u32(from)) }
      :set_edge(_, _, edited_cost) = change else return
      onward = routes.distances.get(to)
      if onward + edited_cost < was and network.cost(from, to) == edited_cost {
        probe = Probe { node: u32(from), step: u32(to), cost: u32(edited_cost) }
        @agenda.add_probe(onward + edited_cost, probe)
      }
    }
    :add_goal(node) => if network.is_goal(node) { @offer(u32(node), 0) }
    :remove_goal(node) => {
      if routes.distances.get(node) == 0 and not network.is_goal(node) {
        @agenda.add_doubt(0, u32(node))
      }
    }
  }
}

inline fn Repair.revise(edit self, node: u32, distance: Int) {
  @estimates.set(node, revised(distance))
  @changed.add(node)
}

// Lowers a node's estimate to the cost of a route, if that's less.
inline fn Repair.offer(edit self, node: u32, distance: Int) {
  if distance >= distance_in(@estimates.get(node)) { return }
  @revise(node, distance)
  @agenda.add_spread(distance, node)
}

// Whether a node's old step can be trusted to give it its old distance.
fn Repair.is_backed(self, network: Network, routes: Routes, node: u32) -> Bool {
  step = routes.next_step(network, node) else return false
  @estimates.get(step) < @agenda.reached()
    and network.cost(node, step) == routes.distances.get(node) - distance_in(@estimates.get(step))
}

inline fn Repair.spread_all(edit self, network: Network, spreads: [Spread]) {
  uses_vectors = @can_use_vectors(network.lanes)
  if uses_vectors {
    for group in spreads.chunks(group_size) { @spread_group(network.lanes, group) }
    if network.loose.is_empty() { return }
  }

  for spread in spreads {
    if not uses_vectors or network.loose.of(spread.node) is not none {
      @spread(network, spread.node, spread.distance)
    }
  }
}

fn Repair.spread(edit self, network: Network, node: u32, distance: Int) {
  if @estimates.get(node) != revised(distance) { return }
  for slot in 0..network.slots_in(node) {
    (previous, cost) = network.edge_in(node, slot) else continue
    @offer(u32(previous), distance + cost)
  }
}

inline fn Repair.settle_doubts(edit self, network: Network, routes: Routes, doubts: [u32]) {
  if @can_use_vectors(network.lanes) {
    for group in doubts.chunks(group_size) { @doubt_group(network, group) }
    while @put_off.pop() is some(node) { @settle_doubt(network, routes, node) }
  } else {
    for node in doubts { @settle_doubt(network, routes, node) }
  }
}

// Unless a node's old step still gives it its distance, gives it the best that can be trusted. That
// is usually final, so most nodes that get farther need just this one task.
fn Repair.settle_doubt(edit self, network: Network, routes: Routes, node: u32) {
  was = @estimates.get(node)
  if is_revised(was) or @is_backed(network, routes, node) { return }

  reached = @agenda.reached()
  var best = unreachable
  for slot in 0..network.slots_out(node) {
    (next, cost) = network.edge_out(node, slot) else continue
    if @estimates.get(next) < reached { best = min(best, distance_in(@estimates.get(next)) + cost) }
  }

  if best < was { return @offer(node, best) }
  @revise(node, best)
  if best == was { return }

  // Each step that might do better gets a probe. Probing only the best would mean another scan each
  // time that one was lost, which is quadratic for a node with many edges.
  for slot in 0..network.slots_out(node) {
    (next, cost) = network.edge_out(node, slot) else continue
    onward = @estimates.get(next)
    if onward >= reached and onward + cost < best {
      @agenda.add_probe(onward + cost, Probe { node, step: u32(next), cost: u32(cost) })
    }
  }

  for slot in 0..network.slots_in(node) {
    (previous, cost) = network.edge_in(node, slot) else continue
    if @estimates.get(previous) == was + cost {
      @agenda.add_doubt(was + cost, u32(previous))
    } else {
      @offer(u32(previous), best + cost)
    }
  }
}

// The rest is only for claims.

pub spec fn Repair.is_idle(self, network: Network, routes: Routes) -> Bool {
  @estimates.size() == routes.distances.size()
    and (every node in 0..@estimates.size() { @estimates.get(node) == routes.distances.get(node) })
    and @changed == NodeSet(@estimates.size())
    and @spare == Bucket {}
    and @had_goals == (network.goals.size > 0)
    and @agenda.is_empty()
    and @put_off.is_empty()
}
