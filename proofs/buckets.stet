// Why a sweep has no gaps between one bucket and the next.
part of repair

spec fn Sweep.has_no_gaps(self) -> Bool {
  (every node: Int {
    if @network.is_goal(node) { @estimate(node) == 0 }
  })
    and (every node: Int { not @is_adrift(node) })
    and every node: Int {
      every next: Int { not @is_overlooked(node, next) }
    }
}

// Whether a sweep has yet to revise anything, or to queue any task.
spec fn Sweep.is_fresh(self) -> Bool {
  @is_set_up()
    and @agenda.is_empty()
    and @agenda.front() == 0
    and (every node: Int { @estimates.at(node) == @was(node) })
    and every node: Int { not @changed.has(node) }
}

proof fn a_sweep_starts_sound(sweep: Sweep, batch: [Edit], cuts: [Edge]) {
  require sweep.is_fresh(), are_best_but_for(sweep.network, sweep.routes, batch, cuts)
  claim sweep.is_sound()
}

// Whether the gaps that an edit left are closed.
spec fn Sweep.has_reviewed(self, change: Edit) -> Bool {
  match change {
    :set_edge(from, to, cost) => @has_reviewed_step(from, to)
      and not (@is_overlooked(from, to)
        and @network.edge(from, to) == cost
        and @estimate(to) == @was(to)
        and @was(to) + cost < @was(from))
    :remove_edge(from, to) => @has_reviewed_step(from, to)
    :add_goal(node) => @estimate(node) == 0 or not @network.is_goal(node)
    :remove_goal(node) => not @is_adrift(node) or @was(node) != 0
    :isolate_node(_) => true
  }
}

spec fn Sweep.has_reviewed_step(self, node: Int, next: Int) -> Bool {
  not @is_adrift(node) or @routes.step(@network, node) != next
}

proof fn reviews_close_every_gap(fresh: Sweep, after: Sweep, batch: [Edit], cuts: [Edge]) {
  require fresh.is_fresh(), are_best_but_for(fresh.network, fresh.routes, batch, cuts)
  require after.advances(fresh), every change in batch { after.has_reviewed(change) }
  require every cut in cuts { after.has_reviewed_step(cut.from, cut.to) }
  claim after.has_no_gaps()
}

// Whether a bucket's tasks may be done now, and would close every gap.
spec fn Sweep.has_only_gaps_for(self, bucket: Bucket) -> Bool {
  (every job: Job {
    if bucket.has(job) { @is_ripe(job) }
  })
    and (every node: Int {
      if @network.is_goal(node) { @estimate(node) == 0 }
    })
    and (every node: Int {
      if @is_adrift(node) { bucket.has(:doubt(node)) }
    })
    and every node: Int {
      every next: Int {
        if @is_overlooked(node, next) {
          bucket.has(:spread(next, @estimate(next)))
            or (@network.edge(node, next) is some(cost) and bucket.has(:probe(node, next, cost)))
        }
      }
    }
}

proof fn taking_keeps_it_sound(before: Sweep, after: Sweep, bucket: Bucket) {
  require before.is_sound(), before.has_no_gaps()
  require identical(after, Sweep { ..before, agenda: after.agenda })
  require after.agenda.has_given(before.agenda, bucket)
  claim after.is_sound() and after.has_only_gaps_for(bucket)

  prove every node: Int {
    every distance: Int {
      if before.is_supported(node, distance) { after.is_supported(node, distance) }
    }
  }

  prove every node: Int { after.is_justified(node) }
  prove every node: Int {
    every next: Int {
      if after.network.edge(node, next) is some(cost) and not before.is_overlooked(node, next) {
        after.estimate(next) + cost >= min(after.estimate(node), after.agenda.front())
      }
    }
  }
}

proof fn a_bucket_has_its_tasks(bucket: Bucket) {
  claim every node in bucket.doubts { bucket.has(:doubt(node)) }
  claim every probe in bucket.probes { bucket.has(probe.job()) }
  claim every spread in bucket.spreads { bucket.has(spread.job()) }
}

proof fn done_tasks_leave_no_gaps(before: Sweep, after: Sweep, bucket: Bucket) {
  require before.has_only_gaps_for(bucket), after.advances(before)
  require every node in bucket.doubts { after.is_done(:doubt(node)) }
  require every probe in bucket.probes { after.is_done(probe.job()) }
  require every spread in bucket.spreads { after.is_done(spread.job()) }
  claim after.has_no_gaps()
}
