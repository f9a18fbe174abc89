// Does the sweep's common tasks with vectors, which look along all of a node's lanes at once. Each
// has the same effect as its plain form in repair.stet, which does whatever is left.
part of repair

// Below this, adding the cost of a lane or two still gives a short distance.
const vector_limit = short_unreachable - 2 * max_lane_cost

// A map that suits vectors has a low cost, so the bucket is no wider than a lane's cost.
inline fn Repair.can_use_vectors(self, network: Network) -> Bool {
  network.suits_vectors() and @estimates.are_short() and @agenda.reached() < vector_limit
}

inline fn Repair.spread_groups(edit self, lanes: Lanes, spreads: [Spread]) {
  proved require @is_vectored(lanes) and @findings.count == 0
  proved require every spread in spreads { @state().is_ripe(spread.job()) }
  claim @advances(old self) and @findings.count == 0
  claim every spread in spreads { @state().has_spread_in_lanes(spread) }

  var done = 0
  while done < spreads.size {
    invariant 0 <= done <= spreads.size and @advances(old self)
    invariant @is_vectored(lanes) and @findings.count == 0
    invariant every i in 0..done { @state().has_spread_in_lanes(spreads[i]) }

    end = min(done + group_size, spreads.size)
    @spread_group(lanes, spreads[done..end])
    done = end
  }
}

// Does `spread` along the lanes of each node. A task that's out of date finds nothing to lower.
simd fn Repair.spread_group(edit self, lanes: Lanes, spreads: [Spread]) {
  require spreads.size <= group_size
  require @estimates.short.size == lanes.node_count(), 0 < lanes.node_count() <= max_vector_nodes
  proved require @is_vectored(lanes) and @findings.count == 0
  proved require every spread in spreads { @state().is_ripe(spread.job()) }
  claim @advances(old self) and @estimates.are_short() and @findings.count == 0
  claim every spread in spreads { @state().has_spread_in_lanes(spread) }

  simd.enable_gathers()
  for task, spread in spreads {
    invariant @findings.has_room_for(task) and @state().are_fair_offers(@findings)

    // No offer is made yet, but none is missing from the list.
    invariant every i in 0..task { @state().has_offers_from(spreads[i].node, @findings) }

    @find_offers(lanes, task, spread.node)
  }

  spec found = @findings
  @make_offers(lanes)
  prove every spread in spreads { @state().has_spread_in_lanes(spread) } by {
    offers_spread_in_lanes((old self).state(), @state(), found, spread)
  }
}

// Lists each neighbor that a node would bring closer.
inline fn Repair.find_offers(edit self, lanes: Lanes, task: Member, node: u32) {
  proved require @is_vectored(lanes) and @findings.has_room_for(task)
  proved require @state().is_revised(node) and @estimates.of(node) < @state().beyond()
  proved require @state().are_fair_offers(@findings)
  claim @findings.has_room_for(task + 1) and @findings.extends(old @findings)
  claim @state().are_fair_offers(@findings) and @state().has_offers_from(node, @findings)

  distance = short_distance_in(@estimates.short[node])
  costs = lanes.costs_in(node)
  neighbors = lanes.neighbors_of(node)
  held = row_of(k => short_distance_in(@estimates.short[neighbors[k]]))
  offers = row_of(k => distance + costs[k])
  is_lower = mask_where(k => (costs[k] != no_edge) & (offers[k] < held[k]))
  proof lanes_are_edges(@network, node)
  prove distance == @estimates.of(node) and distance + max_lane_cost < short_unreachable
  prove every k in 0..lane_count {
    if costs[k] != no_edge {
      neighbors[k] == node + lanes.offsets[k]
        and has_bit(is_lower, k) == (offers[k] < @estimates.of(neighbors[k]))
        and @state().is_supported(neighbors[k], offers[k])
    }
  }

  @findings.add(task, neighbors, offers, is_lower)
}

inline fn Repair.make_offers(edit self, lanes: Lanes) {
  proved require @is_vectored(lanes) and @state().are_fair_offers(@findings)
  claim @advances(old self) and @estimates.are_short() and @findings.count == 0
  claim @state().has_taken(old @findings, old @findings.count)

  for index in 0..@findings.count {
    invariant @advances(old self)
      and @estimates.are_short()
      and @state().has_taken(@findings, index)

    (node, distance) = @findings.get(index)
    proof trust_keeps_support((old self).state(), @state())
    @offer_short(lanes, node, distance)
  }

  @findings.clear()
}

// Does `offer`. Another task in the group may have made as good a one.
inline fn Repair.offer_short(edit self, lanes: Lanes, node: i32, distance: i32) {
  proved require @is_vectored(lanes) and @state().is_fair_offer(node, distance)
  claim @advances(old self) and @estimates.are_short() and @estimates.of(node) <= distance
  claim every other: Int { @estimates.of(other) <= (old @estimates).of(other) }

  if distance >= short_distance_in(@estimates.short[node]) { return }
  proof an_offer_is_ahead(@state(), node, distance)
  @revise_short(u32(node), distance)
  @agenda.add_spread(distance, u32(node))
  proof lowering_advances((old self).state(), @state(), node, distance)
  lanes.from_neighbors.prefetch(node)
  prefetch_around(@estimates.short, node, lanes.reach)
}

inline fn Repair.revise_short(edit self, node: u32, distance: i32) {
  proved require @state().is_set_up() and @estimates.are_short() and @network.has(node)
  proved require 0 <= distance < short_unreachable
  claim @state().has_revised((old self).state(), node, distance) and @estimates.are_short()

  @estimates.set_short(node, short_revised(distance))
  @changed.add(node)
}

inline fn Repair.doubt_groups(edit self, network: Network, doubts: [u32]) {
  proved require identical(@network, network) and @is_vectored(network.lanes) and @is_tidy()
  proved require every node in doubts { @state().is_ripe(:doubt(node)) }
  claim @advances(old self) and @findings.count == 0
  claim every node in doubts { @is_seen_to(node) }
  claim every node in @put_off { doubts.has(node) }

  var done = 0
  while done < doubts.size {
    invariant 0 <= done <= doubts.size and @advances(old self)
    invariant @is_vectored(network.lanes) and @findings.count == 0
    invariant every i in 0..done { @is_seen_to(doubts[i]) }
    invariant every node in @put_off { doubts.has(node) }

    end = min(done + group_size, doubts.size)
    @doubt_group(network, doubts[done..end])
    done = end
  }
}

// Does `settle_doubt` for each node that gets farther, has no loose edges and has no better offer
// for any neighbor. The few others are left in `put_off`.
simd fn Repair.doubt_group(edit self, network: Network, doubts: [u32]) {
  require doubts.size <= group_size
  require @estimates.short.size == network.lanes.node_count(),
    0 < network.lanes.node_count() <= max_vector_nodes
  proved require identical(@network, network) and @is_vectored(network.lanes)
  proved require @findings.count == 0 and every node in doubts { @state().is_ripe(:doubt(node)) }
  claim @advances(old self) and @estimates.are_short() and @findings.count == 0
  claim (every node in doubts { @is_seen_to(node) }) and @only_puts_off(old self, doubts)

  simd.enable_gathers()
  reached = i32(@agenda.reached())
  for task, node in doubts {
    invariant @advances_but_for_findings(old self) and @findings.has_room_for(task)

    // No doubt is dropped: each is either settled or put off.
    invariant (every i in 0..task { @is_seen_to(doubts[i]) }) and @only_puts_off(old self, doubts)

    @try_doubt(network, reached, task, node)
  }

  @queue_found_doubts(network.lanes)
}

// Settles one doubt or puts it off. The doubts that follow from it are listed, and not yet queued.
inline fn Repair.try_doubt(edit self, network: Network, reached: i32, task: Member, node: u32) {
  proved require identical(@network, network) and @is_vectored(network.lanes)
  proved require reached == @agenda.front() and @state().is_ripe(:doubt(node))
  proved require @findings.has_room_for(task) and @state().are_apt_doubts(@findings)
  claim @advances_but_for_findings(old self)
  claim @findings.has_room_for(task + 1) and @findings.extends(old @findings)
  claim @is_seen_to(node) and @only_puts_off(old self, [node])

  if @estimates.short[node] < 0 { return }
  was = short_distance_in(@estimates.short[node])
  around = @look_around(network.lanes, node)
  best = around.best_below(reached)
  is_plainly_farther =
    was < best < vector_limit and network.loose.of(node) is none and not around.gains_from(best)
  if is_plainly_farther {
    prove was == @state().was(node) and network.is_all_in_lanes(node)
    @rise_in_lanes(network.lanes, task, node, was, best, around)
  } else {
    @put_off.push(node)
  }
}

// Gives a node its farther distance, and follows that up along its lanes.
inline fn Repair.rise_in_lanes(
  edit self,
  lanes: Lanes,
  task: Member,
  node: u32,
  was: i32,
  best: i32,
  around: Surroundings,
) {
  proved require @is_vectored(lanes) and @state().is_ripe(:doubt(node))
  proved require @findings.has_room_for(task) and @state().are_apt_doubts(@findings)
  proved require around.give(@state(), node, best) and around.gain_nothing_from(best)
  proved require not @state().is_revised(node) and was == @state().was(node) and was < best
  claim @advances_but_for_findings(old self) and @state().is_revised(node)
  claim @findings.has_room_for(task + 1) and @findings.extends(old @findings)

  proof lanes_give_the_best(@state(), around, node, best)
  @revise_short(node, best)
  proof giving_up_is_local((old self).state(), @state(), node, best)
  spec raised = @state()
  by_node = row_of(k => was + around.costs_in[k])
  doubted = mask_where(k => (around.costs_in[k] != no_edge) & (around.held[k] == by_node[k]))
  proof lanes_show_what_is_behind((old self).state(), raised, around, node, best, doubted)
  @list_doubts(task, around.neighbors, by_node, doubted)
  prove every previous: Int {
    if raised.has_gap_behind(node, previous) { @findings.lists(previous) }
  }

  @probe_lanes(lanes, node, mask_where(k => around.by_step[k] < best))
  proof mending_in_lanes_moves_on((old self).state(), raised, @state(), node)
}

// What a node's lanes lead to.
type Surroundings {
  neighbors: Row,
  // The neighbors' estimates.
  held: Row,
  costs_in: Row,
  // The distance that the node would have by each neighbor.
  by_step: Row,
}

inline fn Repair.look_around(self, lanes: Lanes, node: u32) -> Surroundings {
  proved require @is_vectored(lanes) and @network.has(node)
  claim result.are_of(@state(), node)

  costs_in = lanes.costs_in(node)
  neighbors = lanes.neighbors_of(node)
  held = row_of(k => @estimates.short[neighbors[k]])
  costs_out = lanes.costs_out(node, neighbors)
  by_step = row_of(k => {
    if costs_out[k] == no_edge {
      short_unreachable
    } else {
      short_distance_in(held[k]) + costs_out[k]
    }
  })

  Surroundings { neighbors, held, costs_in, by_step }
}

// The least distance by a neighbor that can be trusted.
inline fn Surroundings.best_below(self, reached: i32) -> i32 {
  claim @is_least(reached, result)

  least_in(row_of(k => if @held[k] < reached { @by_step[k] } else { short_unreachable }))
}

// Whether some neighbor would get closer, if the node had this distance.
inline fn Surroundings.gains_from(self, distance: i32) -> Bool {
  proved require distance < vector_limit
  proved require every k in 0..lane_count {
    is_short(@held[k]) and 0 <= @costs_in[k] <= max_lane_cost
  }

  claim result or @gain_nothing_from(distance)

  0 != mask_where(k => {
    (@costs_in[k] != no_edge) & (distance + @costs_in[k] < short_distance_in(@held[k]))
  })
}

inline fn Repair.list_doubts(edit self, task: Member, nodes: Row, distances: Row, mask: u8) {
  proved require @findings.has_room_for(task) and @state().are_apt_doubts(@findings)
  proved require every k in 0..lane_count {
    if has_bit(mask, k) { @state().is_apt_doubt(nodes[k], distances[k]) }
  }

  claim @findings.has_room_for(task + 1) and @findings.extends(old @findings)
  claim @state().are_apt_doubts(@findings)
  claim every k in 0..lane_count {
    if has_bit(mask, k) { @findings.lists(nodes[k]) }
  }

  @findings.add(task, nodes, distances, mask)
}

// Queues a probe along each lane that the mask chooses.
inline fn Repair.probe_lanes(edit self, lanes: Lanes, node: u32, mask: u8) {
  proved require @is_vectored(lanes) and @network.has(node)
  proved require every k in 0..lane_count {
    if has_bit(mask, k) { @state().can_probe(node, k) }
  }

  claim @advances(old self)
  claim every k in 0..lane_count {
    if has_bit(mask, k) { not @state().is_overlooked(node, node + lanes.offsets[k]) }
  }

  var left = copy mask
  while left != 0 {
    decreases left
    invariant @advances(old self) and every k in 0..lane_count {
      if has_bit(left, k) { has_bit(mask, k) }
    }

    invariant every k in 0..lane_count {
      if has_bit(mask, k) and not has_bit(left, k) {
        not @state().is_overlooked(node, node + lanes.offsets[k])
      }
    }

    @probe_lane(lanes, node, take_column(edit left))
  }
}

// With this written out in that loop, a caller's proof may not find that the loop ends.
inline fn Repair.probe_lane(edit self, lanes: Lanes, node: u32, lane: Lane) {
  proved require @is_vectored(lanes) and @network.has(node) and @state().can_probe(node, lane)
  claim @advances(old self) and identical(@estimates, old @estimates)
  claim not @state().is_overlooked(node, node + lanes.offsets[lane])

  step = Int(node) + lanes.offsets[lane]
  cost = lanes.cost_out(node, lane)
  @queue_probe(Int(@estimates.short[step]) + cost, Probe { node, step: u32(step), cost })
}

inline fn Repair.queue_found_doubts(edit self, lanes: Lanes) {
  proved require @is_vectored(lanes) and @state().are_apt_doubts(@findings)
  claim @advances(old self) and @findings.count == 0
  claim every node: Int {
    if (old @findings).lists(node) { not @state().is_adrift(node) }
  }

  for index in 0..@findings.count {
    invariant @advances(old self)
    invariant every i in 0..index { not @state().is_adrift(@findings.at(i).0) }

    (node, distance) = @findings.get(index)
    @queue_doubt(distance, u32(node))
    lanes.from_neighbors.prefetch(node - 2 * Int(lanes.reach))
    lanes.from_neighbors.prefetch(node + 2 * Int(lanes.reach))
    prefetch_around(@estimates.short, node, lanes.reach)
  }

  @findings.clear()
}

// On a grid, this fetches the rows that the sweep will read after the node's own neighbors.
inline fn prefetch_around(estimates: [i32], node: Int, reach: Int) {
  estimates.prefetch(node - 2 * reach)
  estimates.prefetch(node + 2 * reach)
}
