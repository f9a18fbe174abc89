// Does the sweep's common tasks with vectors, which look along all of a node's lanes at once. Each
// has the same effect as its plain form in repair.stet, which does whatever is left.
part of repair

// Below this, adding the cost of a lane or two still gives a short distance.
const vector_limit = short_unreachable - 2 * max_lane_cost

// An open lane means that some edge was cheap, so the bucket is no wider than a lane's cost.
inline fn Repair.can_use_vectors(self, lanes: Lanes) -> Bool {
  lanes.suit_vectors() and @estimates.are_short() and @agenda.reached() < vector_limit
}

// Does `spread` along the lanes of each node. A task that's out of date finds nothing to lower.
simd fn Repair.spread_group(edit self, lanes: Lanes, spreads: [Spread]) {
  require spreads.size <= group_size, 0 < @estimates.short.size <= max_vector_nodes

  simd.enable_gathers()
  edit estimates = @estimates.short[..]
  for task, spread in spreads {
    distance = short_distance_in(estimates[spread.node])
    costs = as_row(lanes.from_neighbors[spread.node])
    neighbors = lanes.neighbors_of(spread.node, estimates.size)
    held = row_of(k => short_distance_in(estimates[neighbors[k]]))
    offers = row_of(k => distance + costs[k])
    is_lower = mask_where(k => (costs[k] != no_edge) & (offers[k] < held[k]))
    @findings.add(task, neighbors, offers, is_lower)
  }

  @findings.drain((node, distance) => {
    // Another task in the group may have made as good an offer.
    if distance >= short_distance_in(estimates[node]) { return }
    estimates[node] = short_revised(distance)
    @changed.add(u32(node))
    @agenda.add_spread(distance, u32(node))
    lanes.from_neighbors.prefetch(node)
    prefetch_around(estimates, node, lanes.reach)
  })
}

// Does `settle_doubt` for each node that just gets farther, and has no loose edges. The others are
// left in `put_off`.
simd fn Repair.doubt_group(edit self, network: Network, doubts: [u32]) {
  require doubts.size <= group_size, 0 < @estimates.short.size <= max_vector_nodes

  simd.enable_gathers()
  lanes = network.lanes
  reached = i32(@agenda.reached())
  edit estimates = @estimates.short[..]
  for task, node in doubts {
    if estimates[node] < 0 { continue }
    was = short_distance_in(estimates[node])
    costs_out = as_row(lanes.to_neighbors[node])
    costs_in = as_row(lanes.from_neighbors[node])
    neighbors = lanes.neighbors_of(node, estimates.size)
    held = row_of(k => estimates[neighbors[k]])
    by_step = row_of(k => {
      if costs_out[k] == no_edge {
        short_unreachable
      } else {
        short_distance_in(held[k]) + costs_out[k]
      }
    })

    best = least_in(row_of(k => if held[k] < reached { by_step[k] } else { short_unreachable }))
    lowered =
      mask_where(k => (costs_in[k] != no_edge) & (best + costs_in[k] < short_distance_in(held[k])))
    if not was < best < vector_limit or lowered != 0 or network.loose.of(node) is not none {
      @put_off.push(node)
      continue
    }

    estimates[node] = short_revised(best)
    @changed.add(node)
    by_node = row_of(k => was + costs_in[k])
    doubted = mask_where(k => (costs_in[k] != no_edge) & (held[k] == by_node[k]))
    @findings.add(task, neighbors, by_node, doubted)
    each_column(mask_where(k => by_step[k] < best), lane => {
      step = Int(node) + lanes.offsets[lane]
      cost = lanes.to_neighbors[node][lane]
      @agenda.add_probe(Int(estimates[step]) + cost, Probe { node, step: u32(step), cost })
    })
  }

  @findings.drain((node, distance) => {
    @agenda.add_doubt(distance, u32(node))
    lanes.from_neighbors.prefetch(node)
    lanes.to_neighbors.prefetch(node)
    prefetch_around(estimates, node, lanes.reach)
  })
}

// On a grid, this fetches the rows that the sweep will read after the node's own neighbors.
inline fn prefetch_around(estimates: [i32], node: Int, reach: Int) {
  estimates.prefetch(node - 2 * reach)
  estimates.prefetch(node + 2 * reach)
}
