// Brings the routes up to date after a batch of edits, in one sweep outward from the goals.
//
// The sweep works on an estimate of each node's distance, which starts as the old distance. There's
// a task for each estimate that may be wrong, in order of the distance that it's about. Costs are
// positive, so by the time a task comes up, every smaller distance is final. An estimate therefore
// only rises or falls if the node's distance really does, however the edits in the batch cancel
// out. Next steps are chosen afterward, from the final distances.
//
// An estimate is trusted if it's final or the sweep has revised it, since it's then the cost of a
// real route. Estimates are only revised from trusted ones, so a ring that's cut off can't keep
// itself alive.
//
// This file handles any map, and its two vector parts do the common cases on a grid faster. The
// argument that they're right starts in proofs/sweep.stet.

part vector_sweep, vector_publish, proofs/sweep, proofs/buckets, proofs/vectors, proofs/publishing

import cpu/simd
import ./agenda { Agenda, Bucket, Job, Probe, Spread, due }
import ./changes { Change, are_repaired, change_of, is_true_change }
import ./distances {
  Distances, distance_in, is_revised, is_short, long_form, revised, short_distance_in,
  short_revised, short_unmarked, short_unreachable, unreachable,
}
import ./edits { Edit }
import ./findings { Findings, Member, group_size }
import ./lanes { Lane, Lanes, lane_count, max_lane_cost, max_vector_nodes, no_edge }
import ./limits { max_nodes }
import ./network { Edge, Network, are_cuts, is_edited, lanes_are_edges }
import ./node_set { Block, NodeSet, are_in_order, block_size, is_in }
import ./problems { is_allowed }
import ./routes {
  Route, Routes, a_route_is_bounded, are_best, are_best_but_for, are_least, can_be_stored, is_exact,
  is_route, is_steady, only_edits_and_cuts_spoil_routes, route_of, were_routes,
}
import ./rows { Row, least_in, mask_where, row_of, take_column }
import ./snapshots { Snapshot, is_outcome, lists_changes }
import ./steps { loose_step }

pub type Repair {
  estimates: Distances,
  // The nodes whose estimates were revised, which are just those whose routes have changed.
  changed: NodeSet,
  // Whether the map had a goal before this batch.
  had_goals: Bool = false,
  agenda: Agenda = Agenda(),
  // An empty bucket, which is kept so that its lists needn't be allocated again.
  spare: Bucket = Bucket {},
  findings: Findings = Findings(),
  // The doubts that the vector code has left for the plain code.
  put_off: List<u32> = [],
  // What the latest sweep was given and what it found, so that claims can name it in any method.
  network: ProofOnly<Network>,
  old_routes: ProofOnly<Routes>,
  finals: ProofOnly<Distances>,
}

// Returns a repair for a new map, in which no node has a route.
pub fn Repair.new(network: Network, routes: Routes) -> Repair {
  proved require routes.has_size(network.node_count()) and routes.distances.are_short()
  proved require every node: Int { routes.distances.at(node) == unreachable }
  claim result.is_idle(routes)

  Repair {
    estimates: Distances(network.node_count()),
    changed: NodeSet(network.node_count()),
    network: proof_only(network),
    old_routes: proof_only(routes),
    finals: proof_only(routes.distances),
  }
}

pub fn Repair.add_node(edit self) {
  proved require @estimates.size() < max_nodes
  claim @estimates.size() == (old @estimates).size() + 1
    and @changed.capacity() >= @estimates.size()
  claim @estimates.are_short() == (old @estimates).are_short()
  claim every node: Int { @estimates.at(node) == (old @estimates).at(node) }
  claim every node: Int { @changed.has(node) == (old @changed).has(node) }

  @estimates.add_node()
  @changed.grow_to(@estimates.size())
}

// Gives these nodes the routes that they had before, once the network is again as it was then.
pub fn Repair.restore(edit self, network: Network, edit routes: Routes, earlier: Map<Int, Route?>) {
  proved require @is_idle(routes) and routes.has_size(network.node_count())
  proved require every node, route in earlier { can_be_stored(network, node, route) }
  claim routes.has_size(network.node_count())
  claim if are_best(network, routes) { @is_idle(routes) }
  claim every node: Int {
    routes.is_restored(old routes, network, node, earlier.get(node))
  }

  for node, route in earlier {
    invariant @mirrors(routes) and routes.has_size(network.node_count())
    invariant every other: Int {
      routes.is_restored(
        old routes,
        network,
        other,
        if _rest.has(other) { none } else { earlier.get(other) },
      )
    }

    distance = route?.distance else unreachable
    @estimates.set(node, distance)
    routes.distances.set(node, distance)
    routes.steps.set(network.lanes, node, route?.next_step)
  }

  @had_goals = not network.goals.is_empty()
  prove every node: Int {
    if are_best(network, routes) and routes.distances.at(node) != unreachable { @had_goals }
  } by {
    a_route_is_bounded(network, routes, node)
  }
}

// Brings the routes up to date with a batch that the network has had, and lists how they changed.
pub inline fn Repair.mend(
  edit self,
  network: Network,
  edit routes: Routes,
  batch: [Edit],
  cuts: [Edge],
  before: ProofOnly<Snapshot>,
) -> List<Change> {
  proved require @is_idle(routes) and before.is_sound()
  proved require every change in batch { is_allowed(change, network.node_count()) }
  proved require is_edited(before.network, batch, network)
    and are_cuts(before.network, batch, network, cuts)
  proved require identical(routes.distances, before.routes.distances)
  proved require network.keeps_steps(routes.steps, before.network, before.routes.steps)
  claim terminates
  claim @is_idle(routes) and is_outcome(before, batch, Snapshot { network, routes })
  claim lists_changes(before, Snapshot { network, routes }, result)

  proof only_edits_and_cuts_spoil_routes(
    before.network, network, before.routes, routes, batch, cuts,
  )
  @sweep(network, routes, batch, cuts)
  changes = @publish(network, edit routes)
  changes
}

// Makes every estimate final after the network has had a batch of edits, and returns how many tasks
// that took. Tasks aren't withdrawn when they go out of date, so each is checked again when it
// comes up.
fn Repair.sweep(
  edit self,
  network: Network,
  routes: Routes,
  batch: [Edit],
  cuts: [Edge],
) -> ignorable Int {
  proved require @is_ready_for(network, routes, batch, cuts)
  claim terminates
  claim @has_swept(network, routes)

  @start(network, routes, batch, cuts)
  @had_goals = not network.goals.is_empty()
  var tasks = 0, bucket = replace(edit @spare, Bucket {})
  while @take_next(edit bucket) {
    decreases (writes_left(@estimates), @agenda.buckets_left())
    invariant @is_sweeping(network, routes) and @state().has_no_gaps()

    // The count is only a measure of work, so it mustn't be able to stop a repair.
    tasks = tasks.saturating_add(bucket.size())
    @do_tasks(network, routes, bucket)
    bucket.clear()
  }

  @spare = bucket
  tasks
}

// Queues the tasks that follow from the edits themselves. A cut counts as its edge's removal.
inline fn Repair.start(edit self, network: Network, routes: Routes, batch: [Edit], cuts: [Edge]) {
  proved require @is_ready_for(network, routes, batch, cuts)
  claim @is_sweeping(network, routes) and @state().has_no_gaps()

  @network = proof_only(network)
  @old_routes = proof_only(routes)
  @agenda.start(network.cost_range, proof_only(routes.distances))
  spec at_first = @state()
  proof a_sweep_starts_sound(at_first, batch, cuts)
  if @had_goals {
    for index, change in batch {
      invariant @state().advances(at_first)
      invariant every i in 0..index { @state().has_reviewed(batch[i]) }

      @review_edit(network, routes, change)
    }

    for index, cut in cuts {
      invariant @state().advances(at_first)
      invariant every change in batch { @state().has_reviewed(change) }
      invariant every i in 0..index { @state().has_reviewed_step(cuts[i].from, cuts[i].to) }

      @review_edit(network, routes, :remove_edge(cut.from, cut.to))
    }

    proof reviews_close_every_gap(at_first, @state(), batch, cuts)
  } else {
    // No node has a route that an edge could spoil or improve.
    for goal in network.goals {
      invariant @state().advances(at_first)
      invariant every done in network.goals { _rest.has(done) or @estimates.of(done) == 0 }

      @offer(u32(goal), 0)
    }
  }
}

inline fn Repair.take_next(edit self, edit empty: Bucket) -> Bool {
  proved require @state().is_sound() and @state().has_no_gaps() and empty.is_empty()
  claim @state().is_sound() and @state().has_only_gaps_for(empty)
  claim if result { @agenda.is_past_current() } else { @agenda.is_empty() and empty.is_empty() }
  claim if result { @agenda.buckets_left() < (old @agenda).buckets_left() }

  is_taken = @agenda.take_next(edit empty)
  proof taking_keeps_it_sound((old self).state(), @state(), empty)
  is_taken
}

inline fn Repair.do_tasks(edit self, network: Network, routes: Routes, bucket: Bucket) {
  proved require @is_sweeping(network, routes) and @state().has_only_gaps_for(bucket) and @is_tidy()
  claim @advances(old self) and @state().has_no_gaps() and @is_tidy()

  proof a_bucket_has_its_tasks(bucket)
  @try_probes(bucket.probes)
  @settle_doubts(network, routes, bucket.doubts)
  @spread_all(network, bucket.spreads)
  proof done_tasks_leave_no_gaps((old self).state(), @state(), bucket)
}

inline fn Repair.try_probes(edit self, probes: [Probe]) {
  proved require @state().is_sound() and every probe in probes { @state().is_ripe(probe.job()) }
  claim @advances(old self) and every probe in probes { @state().is_done(probe.job()) }

  for index, probe in probes {
    invariant @advances(old self) and every i in 0..index { @state().is_done(probes[i].job()) }

    prove @state().is_supported(probe.node, @estimates.of(probe.step) + probe.cost)
    @offer(probe.node, distance_in(@estimates.get(probe.step)) + probe.cost)
  }
}

// Stores the new routes, and lists them beside the old ones.
fn Repair.publish(edit self, network: Network, edit routes: Routes) -> List<Change> {
  proved require @has_swept(network, routes)
  claim terminates
  claim are_repaired(network, old routes, routes, result) and @is_idle(routes)

  proof a_finished_sweep_is_final(@state())
  @finals = proof_only(@estimates)
  blocks = @changed.take_blocks()
  var changes = List<Change>()
  changes.reserve_exact(blocks.sum(block => block.size()))
  if network.suits_vectors() and @estimates.are_short() {
    @publish_short(network, edit routes, blocks, edit changes)
  } else {
    @publish_plainly(network, edit routes, blocks, edit changes)
  }

  proof all_is_published(@publication(routes), changes)
  changes
}

inline fn Repair.publish_plainly(
  edit self,
  network: Network,
  edit routes: Routes,
  blocks: [Block],
  edit changes: List<Change>,
) {
  proved require @is_publishing(network, routes, changes) and @has_pending(blocks, 0)
  claim @is_publishing(network, routes, changes) and @has_pending(blocks, blocks.size)

  for index, block in blocks {
    invariant @is_publishing(network, routes, changes) and @has_pending(blocks, index)

    var left = copy block
    while left.take_lowest() is some(node) {
      decreases left.bits
      invariant @is_publishing(network, routes, changes) and @is_partway(blocks, index, left)

      spec before = @publication(routes)
      spec listed = changes
      proof a_pending_node_can_be_published(before, node)
      changes.push(@publish_node(network, edit routes, node))
      proof publishing_goes_on(before, @publication(routes), node, listed, changes)
    }
  }
}

fn Repair.publish_node(edit self, network: Network, edit routes: Routes, node: Int) -> Change {
  proved require identical(@network, network) and @publication(routes).can_publish(node)
  claim @publication(routes).has_published((old self).publication(old routes), node, result)

  before = routes.get(network, node)
  distance = distance_in(@estimates.get(node))
  step = steadied(network, @estimates, node, routes.next_step(network, node))
  @estimates.set(node, distance)
  routes.distances.set(node, distance)
  routes.steps.set(network.lanes, node, step)
  change_of(node, before, route_of(distance, step))
}

// Breaks a tie between best steps. The old step wins, so that routes don't flicker. Otherwise the
// lowest-numbered one does, so that the choice doesn't depend on the order of the edits.
fn steadied(network: Network, estimates: Distances, node: Int, old_step: Int?) -> Int? {
  proved require network.has(node) and estimates.size() == network.node_count()
  proved require are_least(network, estimates) and has_a_way(network, estimates, node)
  claim is_steady(network, estimates, node, old_step, result)

  distance = distance_in(estimates.get(node))
  if distance == 0 or distance == unreachable { return none }

  var lowest = max_nodes, can_keep = false
  for slot in network.first_slot()..network.slots_out(node) {
    invariant lowest == max_nodes or is_exact(network, estimates, node, lowest)
    invariant if can_keep {
      old_step is some(kept) and is_exact(network, estimates, node, kept)
    }

    invariant every next: Int {
      if is_exact(network, estimates, node, next) and network.slot_out(node, next) < slot {
        lowest <= next and (can_keep or next != old_step)
      }
    }

    (next, cost) = network.edge_out(node, slot) else continue
    if distance_in(estimates.get(next)) + cost == distance {
      lowest = min(lowest, next)
      can_keep = can_keep or next == old_step
    }
  }

  if can_keep { old_step } else { lowest }
}

// Queues what follows from an edit. A later edit may have replaced it, so this goes by the network.
inline fn Repair.review_edit(edit self, network: Network, routes: Routes, change: Edit) {
  proved require @is_sweeping(network, routes) and is_allowed(change, network.node_count())
  proved require @agenda.front() == 0 and not @agenda.is_past_current()
  claim @advances(old self) and @state().has_reviewed(change)

  match change {
    :set_edge(from, to, _) | :remove_edge(from, to) => {
      was = routes.distances.get(from)
      if routes.next_step(network, from) == to { @queue_doubt(was, u32(from)) }
      :set_edge(_, _, edited_cost) = change else return
      onward = routes.distances.get(to)
      if onward + edited_cost < was and network.cost(from, to) == edited_cost {
        probe = Probe { node: u32(from), step: u32(to), cost: u32(edited_cost) }
        @queue_probe(onward + edited_cost, probe)
      }
    }
    :add_goal(node) => if network.is_goal(node) { @offer(u32(node), 0) }
    :remove_goal(node) => {
      if routes.distances.get(node) == 0 and not network.is_goal(node) {
        @queue_doubt(0, u32(node))
      }
    }
    :isolate_node(_) => {}  // Its cuts are reviewed instead.
  }
}

inline fn Repair.revise(edit self, node: u32, distance: Int) {
  proved require @state().is_set_up() and @network.has(node) and 0 <= distance <= unreachable
  claim @state().has_revised((old self).state(), node, distance)

  @estimates.set(node, revised(distance))
  @changed.add(node)
}

// Lowers a node's estimate to the cost of a route, if that's less.
inline fn Repair.offer(edit self, node: u32, distance: Int) {
  proved require @state().is_sound() and @network.has(node) and @state().is_fair(node, distance)
  claim @advances(old self) and @estimates.of(node) <= distance

  if distance >= distance_in(@estimates.get(node)) { return }
  proof an_offer_is_ahead(@state(), node, distance)
  @revise(node, distance)
  @agenda.add_spread(distance, node)
  proof lowering_advances((old self).state(), @state(), node, distance)
}

inline fn Repair.queue_doubt(edit self, distance: Int, node: u32) {
  proved require @state().can_queue(:doubt(node), distance)
  claim @advances(old self) and @state().is_done(:doubt(node))

  @agenda.add_doubt(distance, node)
  proof queuing_advances((old self).state(), @state(), :doubt(node))
}

inline fn Repair.queue_probe(edit self, distance: Int, probe: Probe) {
  proved require @state().can_queue(probe.job(), distance)
  claim @advances(old self)
  claim if @estimates.of(probe.step) == @state().was(probe.step) { @state().is_done(probe.job()) }

  @agenda.add_probe(distance, probe)
  proof queuing_advances((old self).state(), @state(), probe.job())
}

// Whether a node's old step can be trusted to give it its old distance.
fn Repair.is_backed(self, network: Network, routes: Routes, node: u32) -> Bool {
  proved require @is_sweeping(network, routes) and network.has(node)
  claim result == @state().is_backed(node)

  step = routes.next_step(network, node) else return false
  @estimates.get(step) < @agenda.reached()
    and network.cost(node, step) == routes.distances.get(node) - distance_in(@estimates.get(step))
}

inline fn Repair.spread_all(edit self, network: Network, spreads: [Spread]) {
  proved require @is_sweeping(network, @old_routes) and @is_tidy()
  proved require every spread in spreads { @state().is_ripe(spread.job()) }
  claim @advances(old self) and @is_tidy()
  claim every spread in spreads { @state().is_done(spread.job()) }

  uses_vectors = @can_use_vectors(network)
  if uses_vectors {
    @spread_groups(network.lanes, spreads)
    if network.loose.is_empty() { return }
  }

  spec after_lanes = @state()
  for index, spread in spreads {
    invariant @state().advances(after_lanes)
    invariant every i in 0..index { @state().is_done(spreads[i].job()) }

    if not uses_vectors or network.loose.of(spread.node) is not none {
      @spread(network, spread.node, spread.distance)
    } else {
      // A caller's proof doesn't have proofs/found, and can't find this step without help.
      proof lanes_finish_a_spread(after_lanes, @state(), spread)
    }
  }
}

fn Repair.spread(edit self, network: Network, node: u32, distance: Int) {
  proved require @is_sweeping(network, @old_routes) and @state().is_ripe(:spread(node, distance))
  claim @advances(old self) and @state().is_done(:spread(node, distance))

  if @estimates.get(node) != revised(distance) { return }
  for slot in network.first_slot()..network.slots_in(node) {
    invariant @advances(old self)
    invariant every previous: Int {
      if @state().is_overlooked(previous, node) { network.slot_in(node, previous) >= slot }
    }

    (previous, cost) = network.edge_in(node, slot) else continue
    prove @state().is_supported(previous, distance + cost)
    @offer(u32(previous), distance + cost)
  }
}

inline fn Repair.settle_doubts(edit self, network: Network, routes: Routes, doubts: [u32]) {
  proved require @is_sweeping(network, routes) and @is_tidy()
  proved require every node in doubts { @state().is_ripe(:doubt(node)) }
  claim @advances(old self) and @is_tidy()
  claim every node in doubts { @state().is_done(:doubt(node)) }

  if @can_use_vectors(network) {
    @doubt_groups(network, doubts)
    while @put_off.pop() is some(node) {
      decreases @put_off.size
      invariant @advances(old self) and every left in @put_off { doubts.has(left) }
      invariant every doubt in doubts { @state().is_done(:doubt(doubt)) or @put_off.has(doubt) }

      @settle_doubt(network, routes, node)
    }
  } else {
    for index, node in doubts {
      invariant @advances(old self) and every i in 0..index { @state().is_done(:doubt(doubts[i])) }

      @settle_doubt(network, routes, node)
    }
  }
}

// Unless a node's old step still gives it its distance, gives it the best that can be trusted. That
// is usually final, so most nodes that get farther need just this one task.
fn Repair.settle_doubt(edit self, network: Network, routes: Routes, node: u32) {
  proved require @is_sweeping(network, routes) and @state().is_ripe(:doubt(node))
  claim @advances(old self) and @state().is_done(:doubt(node))

  was = @estimates.get(node)
  if is_revised(was) or @is_backed(network, routes, node) { return }

  best = @best_trusted(network, node)
  if best < was { return @offer(node, best) }
  @revise(node, best)
  proof giving_up_is_local((old self).state(), @state(), node, best)
  if best == was { return }

  spec raised = @state()
  @probe_steps(network, node, best)
  @pass_on_rise(network, node, was, best)
  proof mending_around_advances((old self).state(), raised, @state(), node)
}

inline fn Repair.best_trusted(self, network: Network, node: u32) -> Int {
  proved require @is_sweeping(network, @old_routes) and network.has(node)
  claim @state().is_best_trusted(node, result)

  var best = unreachable
  for slot in network.first_slot()..network.slots_out(node) {
    invariant 0 < best <= unreachable and (best == unreachable or @state().is_supported(node, best))
    invariant every next: Int {
      if network.edge(node, next) is some(cost) and network.slot_out(node, next) < slot {
        best <= @estimates.of(next) + cost or not @state().is_trusted(next)
      }
    }

    (next, cost) = network.edge_out(node, slot) else continue
    onward = @estimates.get(next)
    if onward < @agenda.reached() { best = min(best, distance_in(onward) + cost) }
  }

  best
}

// Each step that might do better gets a probe. Probing only the best would mean another scan each
// time that one was lost, which is quadratic for a node with many edges.
inline fn Repair.probe_steps(edit self, network: Network, node: u32, best: Int) {
  proved require @is_sweeping(network, @old_routes) and network.has(node)
  proved require @state().has_only_untrusted_shortcuts(node, best)
  claim @advances(old self) and every next: Int { not @state().is_overlooked(node, next) }

  for slot in network.first_slot()..network.slots_out(node) {
    invariant @advances(old self)
    invariant every next: Int {
      if @state().is_overlooked(node, next) { network.slot_out(node, next) >= slot }
    }

    (next, cost) = network.edge_out(node, slot) else continue
    onward = @estimates.get(next)
    if onward >= @agenda.reached() and onward + cost < best {
      @queue_probe(onward + cost, Probe { node, step: u32(next), cost: u32(cost) })
    }
  }
}

// Doubts each node that may have gone by one that got farther, and offers the others its new route.
inline fn Repair.pass_on_rise(edit self, network: Network, node: u32, was: Int, best: Int) {
  proved require @is_sweeping(network, @old_routes) and @state().is_ripe(:doubt(node))
  proved require was == @state().was(node) and was < best
  proved require @state().is_revised(node) and @estimates.of(node) == best
  claim @advances(old self)
  claim every previous: Int { not @state().has_gap_behind(node, previous) }

  for slot in network.first_slot()..network.slots_in(node) {
    invariant @advances(old self)
    invariant every previous: Int {
      if @state().has_gap_behind(node, previous) { network.slot_in(node, previous) >= slot }
    }

    (previous, cost) = network.edge_in(node, slot) else continue
    if @estimates.get(previous) == was + cost {
      @queue_doubt(was + cost, u32(previous))
    } else {
      prove @state().is_supported(previous, best + cost)
      @offer(u32(previous), best + cost)
    }
  }
}

// The rest is only for claims.

// Whether a repair has nothing left over from the last batch.
pub spec fn Repair.is_idle(self, routes: Routes) -> Bool {
  @mirrors(routes) and (@had_goals or every node: Int { routes.distances.at(node) == unreachable })
}

spec fn Repair.mirrors(self, routes: Routes) -> Bool {
  @is_clear()
    and @estimates.size() == routes.distances.size()
    and (if @estimates.are_short() { routes.distances.are_short() })
    and @changed.capacity() >= @estimates.size()
    and (every node: Int { @estimates.at(node) == routes.distances.at(node) })
    and every node: Int { not @changed.has(node) }
}

spec fn Repair.is_clear(self) -> Bool { @is_tidy() and @spare.is_empty() and @agenda.is_empty() }

// Whether the vector code has left nothing behind.
spec fn Repair.is_tidy(self) -> Bool { @findings.count == 0 and @put_off.is_empty() }

// Whether the routes are the best but for a batch of edits, which the network has had.
spec fn Repair.is_ready_for(
  self,
  network: Network,
  routes: Routes,
  batch: [Edit],
  cuts: [Edge],
) -> Bool {
  @is_idle(routes) and are_best_but_for(network, routes, batch, cuts)
}

spec fn Repair.state(self) -> Sweep {
  Sweep {
    network: @network,
    routes: @old_routes,
    estimates: @estimates,
    changed: @changed,
    agenda: @agenda,
  }
}

spec fn Repair.is_sweeping(self, network: Network, routes: Routes) -> Bool {
  identical(@network, network) and identical(@old_routes, routes) and @state().is_sound()
}

spec fn Repair.advances(self, earlier: Repair) -> Bool { @state().advances(earlier.state()) }

spec fn Repair.has_swept(self, network: Network, routes: Routes) -> Bool {
  @is_sweeping(network, routes)
    and @state().has_no_gaps()
    and @is_clear()
    and @had_goals == (network.goals.size > 0)
}
