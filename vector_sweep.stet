// Does the sweep's common tasks with vectors, which look along all of a node's lanes at once. Each
// has the same effect as its plain form in repair.stet, which does whatever is left.
part of repair

// Below this, adding the cost of a lane or two still gives a short distance.
const vector_limit = short_unreachable - 2 * max_lane_cost

// An open lane means that some edge was cheap, so the bucket is no wider than a lane's cost.
inline fn Repair.can_use_vectors(self, lanes: Lanes) -> Bool {
  lanes.suit_vectors() and @estimates.are_short() and @agenda.reached() < vector_limit
}

inline fn Repair.spread_groups(edit self, lanes: Lanes, spreads: [Spread]) {
  proved require @is_vectored(lanes) and @findings.count == 0
  proved require every spread in spreads { @state().is_ripe(spread.job()) }
  claim @advances(old self) and @findings.count == 0
  claim every spread in spreads { @state().has_spread_in_lanes(spread) }

  for group in spreads.chunks(group_size) { @spread_group(lanes, group) }
}

// Does `spread` along the lanes of each node. A task that's out of date finds nothing to lower.
simd fn Repair.spread_group(edit self, lanes: Lanes, spreads: [Spread]) {
  require spreads.size <= group_size
  require @estimates.short.size == lanes.node_count(), 0 < lanes.node_count() <= max_vector_nodes

  simd.enable_gathers()
  for task, spread in spreads {
    distance = short_distance_in(@estimates.short[spread.node])
    costs = lanes.costs_in(spread.node)
    neighbors = lanes.neighbors_of(spread.node)
    held = row_of(k => short_distance_in(@estimates.short[neighbors[k]]))
    offers = row_of(k => distance + costs[k])
    is_lower = mask_where(k => (costs[k] != no_edge) & (offers[k] < held[k]))
    @findings.add(task, neighbors, offers, is_lower)
  }

  for index in 0..@findings.count {
    (node, distance) = @findings.get(index)

    // Another task in the group may have made as good an offer.
    if distance >= short_distance_in(@estimates.short[node]) { continue }
    @estimates.set_short(node, short_revised(distance))
    @changed.add(u32(node))
    @agenda.add_spread(distance, u32(node))
    lanes.from_neighbors.prefetch(node)
    prefetch_around(@estimates.short, node, lanes.reach)
  }

  @findings.clear()
}

inline fn Repair.doubt_groups(edit self, network: Network, doubts: [u32]) {
  proved require identical(@network, network) and @is_vectored(network.lanes) and @is_tidy()
  proved require every node in doubts { @state().is_ripe(:doubt(node)) }
  claim @advances(old self) and @findings.count == 0
  claim every node in doubts { @state().is_revised(node) or @put_off.has(node) }
  claim every node in @put_off { doubts.has(node) }

  for group in doubts.chunks(group_size) { @doubt_group(network, group) }
}

// Does `settle_doubt` for each node that gets farther, has no loose edges and has no better offer
// for any neighbor. The few others are left in `put_off`.
simd fn Repair.doubt_group(edit self, network: Network, doubts: [u32]) {
  require doubts.size <= group_size
  require @estimates.short.size == network.lanes.node_count(),
    0 < network.lanes.node_count() <= max_vector_nodes

  simd.enable_gathers()
  lanes = network.lanes
  reached = i32(@agenda.reached())
  for task, node in doubts {
    if @estimates.short[node] < 0 { continue }
    was = short_distance_in(@estimates.short[node])
    costs_in = lanes.costs_in(node)
    neighbors = lanes.neighbors_of(node)
    held = row_of(k => @estimates.short[neighbors[k]])
    onward = row_of(k => short_distance_in(held[k]))
    costs_out = lanes.costs_out(node, neighbors)
    by_step = row_of(k => {
      if costs_out[k] == no_edge { short_unreachable } else { onward[k] + costs_out[k] }
    })

    best = least_in(row_of(k => if held[k] < reached { by_step[k] } else { short_unreachable }))
    is_plainly_farther = was < best < vector_limit
      and network.loose.of(node) is none
      and mask_where(k => (costs_in[k] != no_edge) & (best + costs_in[k] < onward[k])) == 0
    if not is_plainly_farther {
      @put_off.push(node)
      continue
    }

    @estimates.set_short(node, short_revised(best))
    @changed.add(node)
    by_node = row_of(k => was + costs_in[k])
    doubted = mask_where(k => (costs_in[k] != no_edge) & (held[k] == by_node[k]))
    @findings.add(task, neighbors, by_node, doubted)
    each_column(mask_where(k => by_step[k] < best), lane => {
      step = Int(node) + lanes.offsets[lane]
      cost = lanes.cost_out(node, lane)
      @agenda.add_probe(Int(@estimates.short[step]) + cost, Probe { node, step: u32(step), cost })
    })
  }

  for index in 0..@findings.count {
    (node, distance) = @findings.get(index)
    @agenda.add_doubt(distance, u32(node))
    lanes.from_neighbors.prefetch(node - 2 * lanes.reach)
    lanes.from_neighbors.prefetch(node + 2 * lanes.reach)
    prefetch_around(@estimates.short, node, lanes.reach)
  }

  @findings.clear()
}

// On a grid, this fetches the rows that the sweep will read after the node's own neighbors.
inline fn prefetch_around(estimates: [i32], node: Int, reach: Int) {
  estimates.prefetch(node - 2 * reach)
  estimates.prefetch(node + 2 * reach)
}

// The rest is only for claims.

spec fn Repair.is_vectored(self, lanes: Lanes) -> Bool {
  identical(lanes, @network.lanes)
    and @state().is_sound()
    and lanes.suit_vectors()
    and @estimates.are_short()
    and @agenda.front() < vector_limit
}

// Whether a spread is done, as far as the edges in lanes go.
spec fn Sweep.has_spread_in_lanes(self, spread: Spread) -> Bool {
  every previous: Int {
    if @is_overlooked(previous, spread.node) and @estimate(spread.node) == spread.distance {
      @network.lanes.edge(previous, spread.node) == no_edge
    }
  }
}
