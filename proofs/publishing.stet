// Why publishing a finished sweep gives the best routes, and lists just the ones that changed.
part of repair

// Whether these estimates are the shortest distances, and are marked where the route has to change.
spec fn are_final(network: Network, old_routes: Routes, finals: Distances) -> Bool {
  are_least(network, finals) and were_routes(network, old_routes) and every node: Int {
    was = old_routes.distances.at(node)
    is_same =
      finals.of(node) == was and is_exact(network, finals, node, old_routes.step(network, node))
    has_a_way(network, finals, node) and is_same == (finals.at(node) >= 0)
  }
}

spec fn has_a_way(network: Network, finals: Distances, node: Int) -> Bool {
  is_exact(network, finals, node, none)
    or any next in 0..network.node_count() { is_exact(network, finals, node, next) }
}

proof fn a_finished_sweep_is_final(sweep: Sweep) {
  require sweep.is_sound(), sweep.has_no_gaps(), sweep.agenda.is_empty()
  claim are_final(sweep.network, sweep.routes, sweep.estimates)

  prove are_least(sweep.network, sweep.estimates)
  prove every node: Int {
    if not sweep.is_revised(node) and not sweep.is_adrift(node) {
      is_exact(sweep.network, sweep.estimates, node, sweep.routes.step(sweep.network, node))
    }
  }

  prove every node: Int { has_a_way(sweep.network, sweep.estimates, node) }
}

// The routes partway through being published. A node is pending while its estimate is marked.
spec data Publication {
  network: Network,
  old_routes: Routes,
  finals: Distances,
  estimates: Distances,
  routes: Routes,
}

spec fn Publication.is_pending(self, node: Int) -> Bool { @estimates.at(node) < 0 }

spec fn Publication.is_sound(self) -> Bool {
  opaque

  claim if result { @is_set_up() }

  @is_set_up() and are_final(@network, @old_routes, @finals) and every node: Int {
    @estimates.of(node) == @finals.of(node) and @is_in_step(node)
  }
}

spec fn Publication.is_set_up(self) -> Bool {
  @routes.has_size(@network.node_count())
    and @estimates.size() == @network.node_count()
    and if @estimates.are_short() { @routes.distances.are_short() }
}

spec fn Publication.is_in_step(self, node: Int) -> Bool {
  (old_step, step) = (@old_routes.step(@network, node), @routes.step(@network, node))
  if @is_pending(node) {
    @finals.at(node) < 0
      and @routes.distances.at(node) == @old_routes.distances.at(node)
      and step == old_step
  } else {
    @routes.distances.at(node) == @finals.of(node)
      and is_steady(@network, @finals, node, old_step, step)
  }
}

// What the code that chooses a pending node's step may rely on.
spec fn Publication.can_publish(self, node: Int) -> Bool {
  @is_set_up()
    and @network.has(node)
    and @routes.distances.at(node) >= 0
    and (if @routes.step(@network, node) is some(next) {
      @network.has(next) and @routes.distances.at(node) < unreachable
    })
    and are_least(@network, @estimates)
    and has_a_way(@network, @estimates, node)
}

// Whether one node has been given its new route, and this change describes that.
spec fn Publication.has_published(self, earlier: Publication, node: Int, change: Change) -> Bool {
  distance = earlier.estimates.of(node)
  (old_step, step) = (earlier.routes.step(@network, node), @routes.step(@network, node))
  @estimates.is_set(earlier.estimates, node, distance)
    and @routes.distances.is_set(earlier.routes.distances, node, distance)
    and @routes.steps.has_only_changed(earlier.routes.steps, node)
    and is_steady(@network, earlier.estimates, node, old_step, step)
    and change.node == node
    and is_route(change.before, earlier.routes.distances.at(node), old_step)
    and is_route(change.after, distance, step)
    and (change.before == change.after or change.is_true_to_kind())
}

// Whether this lists the nodes that have been published, which all come before the pending ones.
spec fn Publication.is_listed_in(self, changes: [Change]) -> Bool {
  opaque

  (every change in changes {
    not @is_pending(change.node) and is_true_change(@network, @old_routes, @routes, change)
  })
    and (every i in 1..changes.size { changes[i - 1].node < changes[i].node })
    and every node: Int {
      if @is_pending(node) {
        every change in changes { change.node < node }
      } else {
        @finals.at(node) >= 0 or any change in changes { change.node == node }
      }
    }
}

spec fn Publication.is_next(self, node: Int, changes: [Change]) -> Bool {
  @is_sound() and @is_listed_in(changes) and @is_pending(node) and every other: Int {
    if @is_pending(other) { other >= node }
  }
}

// Whether publishing has gone on by one node, which is now in the list too.
spec fn Publication.has_passed(self, earlier: Publication, node: Int, changes: [Change]) -> Bool {
  @is_sound()
    and @is_listed_in(changes)
    and @estimates.are_short() == earlier.estimates.are_short()
    and every other: Int {
      @is_pending(other) == (earlier.is_pending(other) and other != node)
    }
}

proof fn a_pending_node_can_be_published(publication: Publication, node: Int) {
  require publication.is_sound(), publication.is_pending(node)
  claim publication.can_publish(node)
}

proof fn publishing_goes_on(
  before: Publication,
  after: Publication,
  node: Int,
  listed: [Change],
  changes: [Change],
) {
  require before.is_next(node, listed)
  require identical(after, Publication {
    ..before,
    estimates: after.estimates,
    routes: after.routes,
  })

  require changes.size == listed.size + 1, changes[..listed.size] == listed
  require after.has_published(before, node, changes[listed.size])
  claim after.has_passed(before, node, changes)

  prove every other: Int {
    other == node
      or after.routes.step(after.network, other) == before.routes.step(after.network, other)
  }

  prove every other: Int { after.estimates.of(other) == after.finals.of(other) }
  prove after.is_in_step(node)
  prove every other: Int { after.is_in_step(other) }
  prove after.is_sound()
  prove is_true_change(after.network, after.old_routes, after.routes, changes[listed.size])
  prove after.is_listed_in(changes)
}

proof fn all_is_published(done: Publication, changes: [Change]) {
  require done.is_sound(), done.is_listed_in(changes), every node: Int { not done.is_pending(node) }
  claim are_repaired(done.network, done.old_routes, done.routes, changes)
  claim every node: Int { done.estimates.at(node) == done.routes.distances.at(node) }
  claim done.network.goals.size > 0
    or every node: Int { done.routes.distances.at(node) == unreachable }

  prove every node: Int { done.routes.distances.at(node) == done.finals.of(node) }
  prove are_best(done.network, done.routes)
  prove every node: Int {
    if done.routes.distances.at(node) < unreachable { done.network.goals.size > 0 }
  } by {
    a_route_is_bounded(done.network, done.routes, node)
  }
}

spec fn Repair.publication(self, routes: Routes) -> Publication {
  Publication {
    network: @network,
    old_routes: @old_routes,
    finals: @finals,
    estimates: @estimates,
    routes,
  }
}

spec fn Repair.is_publishing(self, network: Network, routes: Routes, changes: [Change]) -> Bool {
  identical(@network, network)
    and @publication(routes).is_sound()
    and @publication(routes).is_listed_in(changes)
}

// Whether the pending nodes are those of the block at this index, and of the later ones.
spec fn Repair.has_pending(self, blocks: [Block], index: Int) -> Bool {
  are_in_order(blocks)
    and every node: Int { (@estimates.at(node) < 0) == is_in(blocks, index, node) }
}

// Whether the pending nodes are those left of the block at this index, and those of the later ones.
spec fn Repair.is_partway(self, blocks: [Block], index: Int, left: Block) -> Bool {
  0 <= index < blocks.size and left.first == blocks[index].first and every node: Int {
    (@estimates.at(node) < 0) == (left.has(node) or is_in(blocks, index + 1, node))
  }
}
