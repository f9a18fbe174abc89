// What's true all through a sweep, and why each of its steps keeps it so.
//
// A sweep is always *sound*: each revised estimate is the cost of a real route, and nothing nearer
// than the current bucket can change. What may still be wrong is a *gap*, which is an edge that
// would lower an estimate, or an old step that no longer holds, with no task waiting to see to it.
// Taking a bucket opens gaps, doing its tasks closes them, and nothing else opens any. So once no
// task is left, nothing is wrong.
part of repair

// The parts of a repair that the argument is about. The routes are those from before the batch.
spec data Sweep {
  network: Network,
  routes: Routes,
  estimates: Distances,
  changed: NodeSet,
  agenda: Agenda,
}

spec fn Sweep.estimate(self, node: Int) -> Int { @estimates.of(node) }
spec fn Sweep.was(self, node: Int) -> Int { @routes.distances.at(node) }
spec fn Sweep.is_revised(self, node: Int) -> Bool { @estimates.at(node) < 0 }
spec fn Sweep.is_trusted(self, node: Int) -> Bool { @estimates.at(node) < @agenda.front() }

// The least distance after the current bucket.
spec fn Sweep.beyond(self) -> Int { @agenda.front() + @agenda.width() }

spec fn Sweep.is_sound(self) -> Bool {
  opaque

  claim if result { @is_set_up() }

  @is_set_up()
    and were_routes(@network, @routes)
    and (every node: Int { @changed.has(node) == @is_revised(node) })
    and (every node: Int { @is_justified(node) })
    and (every job: Job {
      if @agenda.has(job) { @is_apt(job) }
    })
    // No edge can lower an estimate to less than the sweep has reached.
    and every node: Int {
      every next: Int {
        if @network.edge(node, next) is some(cost) {
          @estimate(next) + cost >= min(@estimate(node), @agenda.front())
        }
      }
    }
}

spec fn Sweep.is_set_up(self) -> Bool {
  @routes.has_size(@network.node_count())
    and @estimates.size() == @network.node_count()
    and @changed.capacity() >= @network.node_count()
    and (if @estimates.are_short() { @routes.distances.are_short() })
    and @agenda.is_started()
    and @agenda.old_distances == @routes.distances
    and @agenda.width() <= @network.cost_range.lowest
}

// An estimate is either the old distance, or a fair one for a node whose route has to change.
spec fn Sweep.is_justified(self, node: Int) -> Bool {
  if not @is_revised(node) { return @estimate(node) == @was(node) }
  @is_fair(node, @estimate(node)) and (@estimate(node) < @was(node) or @has_lost_its_step(node))
}

// Whether a node is known to be no farther than this.
spec fn Sweep.is_fair(self, node: Int, distance: Int) -> Bool {
  distance >= unreachable
    or (distance == 0 and @network.is_goal(node) and (@agenda.front() == 0 or @estimate(node) == 0))
    or @is_supported(node, distance)
}

spec fn Sweep.is_supported(self, node: Int, distance: Int) -> Bool {
  opaque

  any next in 0..@network.node_count() {
    @network.edge(node, next) is some(cost)
      and @is_trusted(next)
      and @estimate(next) + cost <= distance
  }
}

// Whether a node's old step gives it more than its old distance, and always will.
spec fn Sweep.has_lost_its_step(self, node: Int) -> Bool {
  if @was(node) >= min(unreachable, @beyond()) { return false }
  next = @routes.step(@network, node) else return not @network.is_goal(node)
  cost = @network.edge(node, next) else return true
  @estimate(next) + cost > @was(node)
}

// Whether a task may wait in the agenda.
spec fn Sweep.is_apt(self, job: Job) -> Bool {
  match job {
    :doubt(node) => @was(node) < unreachable and (@was(node) > 0 or not @network.is_goal(node))
    :probe(node, step, cost) => @network.edge(node, step) == cost
    :spread(node, distance) => @is_revised(node) and @estimate(node) <= distance
  }
}

// Whether a task may be done now.
spec fn Sweep.is_ripe(self, job: Job) -> Bool {
  @is_apt(job)
    and @agenda.front() <= due(job, @routes.distances) < @beyond()
    and if job is :doubt(node) { @is_revised(node) or not @network.is_goal(node) }
}

// The first kind of gap is an edge that would lower an estimate.
spec fn Sweep.is_overlooked(self, node: Int, next: Int) -> Bool {
  opaque

  cost = @network.edge(node, next) else return false
  @estimate(next) + cost < @estimate(node)
    and not @agenda.has(:spread(next, @estimate(next)))
    and not (@estimate(next) == @was(next) and @agenda.has(:probe(node, next, cost)))
}

// The second is a node that has its old distance, which its old step may not give it.
spec fn Sweep.is_adrift(self, node: Int) -> Bool {
  opaque

  not @is_revised(node)
    and @was(node) < unreachable
    and not @keeps_its_step(node)
    and not @agenda.has(:doubt(node))
}

spec fn Sweep.keeps_its_step(self, node: Int) -> Bool {
  next = @routes.step(@network, node) else return @network.is_goal(node)
  cost = @network.edge(node, next) else return false
  @estimate(next) + cost == @was(node)
    or (@is_revised(next) and @estimate(next) + cost < @was(node))
}

// Whether the gaps that a task was for are closed.
spec fn Sweep.is_done(self, job: Job) -> Bool {
  match job {
    :doubt(node) => not @is_adrift(node)
    :probe(node, step, _) => not @is_overlooked(node, step)
    :spread(node, distance) => every previous: Int {
      not @is_overlooked(previous, node) or @estimate(node) != distance
    }
  }
}

// Whether a sweep has come from an earlier one in the same bucket, without opening any gap.
spec fn Sweep.advances(self, earlier: Sweep) -> Bool {
  @moves_on(earlier) and @overlooks_no_more(earlier) and @sets_none_adrift(earlier)
}

spec fn Sweep.moves_on(self, earlier: Sweep) -> Bool {
  @is_sound() and @keeps_trust(earlier) and @nears_its_end(earlier)
}

// What was revised stays so, and the estimate of a goal or a trusted node can only fall.
spec fn Sweep.keeps_trust(self, earlier: Sweep) -> Bool {
  @is_beside(earlier) and every node: Int {
    @estimates.at(node) == earlier.estimates.at(node)
      or (@is_revised(node)
        and (@estimate(node) <= earlier.estimate(node)
          or not (earlier.is_trusted(node) or @network.is_goal(node))))
  }
}

// Whether two sweeps are of the same batch, and in the same bucket.
spec fn Sweep.is_beside(self, other: Sweep) -> Bool {
  identical(@network, other.network)
    and identical(@routes, other.routes)
    and @agenda.front() == other.agenda.front()
    and @agenda.width() == other.agenda.width()
}

// The current bucket only gets more tasks when an estimate is written.
spec fn Sweep.nears_its_end(self, earlier: Sweep) -> Bool {
  writes_left(@estimates) <= writes_left(earlier.estimates)
    and (if @agenda.is_past_current() { earlier.agenda.is_past_current() })
    and (if earlier.agenda.is_past_current() {
      @agenda.is_past_current() or writes_left(@estimates) < writes_left(earlier.estimates)
    })
}

spec fn Sweep.overlooks_no_more(self, earlier: Sweep) -> Bool {
  every node: Int {
    every next: Int {
      if @is_overlooked(node, next) {
        earlier.is_overlooked(node, next) and @estimate(next) == earlier.estimate(next)
      }
    }
  }
}

spec fn Sweep.sets_none_adrift(self, earlier: Sweep) -> Bool {
  every node: Int {
    if @is_adrift(node) { earlier.is_adrift(node) }
  }
}

// An estimate can be revised once, and after that can only fall.
spec fn writes_left(estimates: Distances) -> Int {
  opaque

  claim result >= 0

  range_list(0, estimates.size()).sum(node => writes_left_at(estimates, node))
}

spec fn writes_left_at(estimates: Distances, node: Int) -> Int {
  if estimates.at(node) < 0 { estimates.of(node) } else { unreachable + 1 }
}

proof fn a_write_is_used_up(before: Distances, after: Distances, node: Int, distance: Int) {
  require 0 <= node < before.size(), 0 <= distance < writes_left_at(before, node)
  require after.is_set(before, node, distance + Int.min_value())
  claim writes_left(after) < writes_left(before)

  sum_differs_at(
    range_list(0, before.size()),
    node,
    other => writes_left_at(after, other),
    other => writes_left_at(before, other),
  )
}

proof fn trust_keeps_support(before: Sweep, after: Sweep) {
  require after.keeps_trust(before)
  claim every node: Int {
    every distance: Int {
      if before.is_supported(node, distance) { after.is_supported(node, distance) }
    }
  }
}

// A sweep changes in three ways: it queues a task, lowers an estimate or gives up an old step.

spec fn Sweep.can_queue(self, job: Job, distance: Int) -> Bool {
  @is_sound()
    and @is_apt(job)
    and distance == due(job, @routes.distances)
    and (distance >= @beyond() or (distance >= @agenda.front() and not @agenda.is_past_current()))
}

proof fn queuing_advances(before: Sweep, after: Sweep, job: Job) {
  require before.can_queue(job, due(job, before.routes.distances))
  require after.agenda.has_added(before.agenda, job)
  require identical(after, Sweep { ..before, agenda: after.agenda })
  claim after.advances(before)

  trust_keeps_support(before, after)
}

// Whether a sweep is an earlier one with this estimate for one node, and perhaps other tasks.
spec fn Sweep.has_revised(self, earlier: Sweep, node: Int, distance: Int) -> Bool {
  identical(@network, earlier.network)
    and identical(@routes, earlier.routes)
    and @estimates.is_set(earlier.estimates, node, distance + Int.min_value())
    and @changed.capacity() == earlier.changed.capacity()
    and every other: Int {
      @changed.has(other) == (earlier.changed.has(other) or other == node)
    }
}

proof fn an_offer_is_ahead(sweep: Sweep, node: Int, distance: Int) {
  require sweep.is_sound(), sweep.is_fair(node, distance), distance < sweep.estimate(node)
  claim distance >= sweep.agenda.front() and sweep.network.has(node)
}

proof fn lowering_advances(before: Sweep, after: Sweep, node: Int, distance: Int) {
  require before.is_sound(), before.is_fair(node, distance), distance < before.estimate(node)
  require after.has_revised(before, node, distance)
  require after.agenda.has_added(before.agenda, :spread(node, distance))
  claim after.advances(before)

  an_offer_is_ahead(before, node, distance)
  a_write_is_used_up(before.estimates, after.estimates, node, distance)
  trust_keeps_support(before, after)
  prove every other: Int { after.is_justified(other) }
  prove after.is_sound()
  prove after.overlooks_no_more(before)
  prove after.sets_none_adrift(before)
}

// Whether this is the least distance that a trusted neighbor gives a node.
spec fn Sweep.is_best_trusted(self, node: Int, best: Int) -> Bool {
  0 < best <= unreachable
    and (best == unreachable or @is_supported(node, best))
    and every next: Int {
      if @network.edge(node, next) is some(cost) and @is_trusted(next) {
        best <= @estimate(next) + cost
      }
    }
}

// Whether a sweep is an earlier one in which a doubted node has given up its old step, and taken
// the best distance that can be trusted.
spec fn Sweep.has_given_up(self, earlier: Sweep, node: Int, best: Int) -> Bool {
  earlier.is_sound()
    and earlier.is_ripe(:doubt(node))
    and not earlier.is_revised(node)
    and earlier.is_best_trusted(node, best)
    and (best > earlier.was(node) or (best == earlier.was(node) and not earlier.is_backed(node)))
    and @has_revised(earlier, node, best)
    and identical(@agenda, earlier.agenda)
}

spec fn Sweep.is_backed(self, node: Int) -> Bool {
  @routes.step(@network, node) is some(next)
    and @network.edge(node, next) is some(cost)
    and @is_trusted(next)
    and @estimate(next) + cost == @was(node)
}

// That only opens gaps if the node got farther, and then only along its own edges.
proof fn giving_up_is_local(before: Sweep, after: Sweep, node: Int, best: Int) {
  require after.has_given_up(before, node, best)
  claim after.moves_on(before) and after.is_done(:doubt(node))
  claim after.overlooks_only_around(before, node) and after.drifts_only_behind(before, node)
  claim after.has_only_untrusted_shortcuts(node, best)
  claim if best == before.was(node) { after.advances(before) }

  a_write_is_used_up(before.estimates, after.estimates, node, best)
  trust_keeps_support(before, after)
  prove after.has_lost_its_step(node)
  prove every other: Int { after.is_justified(other) }
  prove after.is_sound()
}

spec fn Sweep.overlooks_only_around(self, earlier: Sweep, node: Int) -> Bool {
  every from: Int {
    every to: Int {
      if @is_overlooked(from, to) and from != node and to != node {
        earlier.is_overlooked(from, to) and @estimate(to) == earlier.estimate(to)
      }
    }
  }
}

spec fn Sweep.drifts_only_behind(self, earlier: Sweep, node: Int) -> Bool {
  every previous: Int {
    if @is_adrift(previous) and not earlier.is_adrift(previous) {
      @network.edge(previous, node) is some(cost) and @was(previous) == @was(node) + cost
    }
  }
}

// Whether a node has this estimate, and no trusted neighbor would give it less.
spec fn Sweep.has_only_untrusted_shortcuts(self, node: Int, best: Int) -> Bool {
  @estimate(node) == best and every next: Int {
    if @network.edge(node, next) is some(cost) and @is_trusted(next) {
      best <= @estimate(next) + cost
    }
  }
}

// Whether a node that got farther has left a gap at this one, which has an edge to it.
spec fn Sweep.has_gap_behind(self, node: Int, previous: Int) -> Bool {
  @network.edge(previous, node) is some(cost)
    and (@is_overlooked(previous, node)
      or (@is_adrift(previous) and @was(previous) == @was(node) + cost))
}

proof fn mending_around_advances(before: Sweep, raised: Sweep, after: Sweep, node: Int) {
  require raised.moves_on(before), after.advances(raised)
  require raised.overlooks_only_around(before, node), raised.drifts_only_behind(before, node)
  require every next: Int { not after.is_overlooked(node, next) }
  require every previous: Int { not after.has_gap_behind(node, previous) }
  claim after.advances(before)
}
