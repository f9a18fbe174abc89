// Moves edges between the lanes and the loose store, when an offset wins lanes.
part of network

// Gives an offset the pair of lanes that it has won. This visits every loose edge, but it happens
// eight times at most in a map's life.
fn Network.open_lanes(edit self, edit steps: Steps, win: Win) {
  proved require 0 < win.offset < @node_count() and not @lanes.offsets.has(win.offset)
  proved require @lanes.offsets[win.lane] >= 0 and steps.lead_to_nodes(@lanes.offsets)
  claim @has_map_of(old self) and @keeps_steps(steps, old self, old steps)

  earlier = @lanes.offsets
  changes_hands = earlier[win.lane] != 0
  if changes_hands { @empty_lanes(win.lane) }
  @lanes.open(win.lane, win.offset)

  // A step that went along this pair would now lead to another node. None goes along a free pair.
  if changes_hands { steps.recode(earlier, @lanes) }
  @move_edges_into_lanes()
}

// Makes the edges in this lane and its opposite loose.
fn Network.empty_lanes(edit self, lane: Lane) {
  proved require @lanes.offsets[lane] > 0
  claim @has_map_of(old self) and @lanes.offsets == old @lanes.offsets
  claim @lanes.is_pair_empty_below(lane, @node_count())

  offset = Int(@lanes.offsets[lane])
  for low in 0..@node_count() - offset {
    invariant @lanes.offsets == old @lanes.offsets and @lanes.is_pair_empty_below(lane, low)

    @move_out_of_lane(low, low + offset)
    @move_out_of_lane(low + offset, low)
  }
}

fn Network.move_out_of_lane(edit self, from: Int, to: Int) {
  proved require @has(from) and @has(to)
  claim @has_map_of(old self)
  claim @lanes.offsets == old @lanes.offsets and @lanes.reach == old @lanes.reach
  claim every a: Int {
    every b: Int {
      @lanes.edge(a, b) == if a == from and b == to { no_edge } else { (old @lanes).edge(a, b) }
    }
  }

  lane = @lanes.between(from, to) else return
  cost = @lanes.cost_out(from, lane)
  if cost == no_edge { return }
  @lanes.set_cost(to, lane, no_edge)
  @loose.set(from, to, cost)
}

fn Network.move_edges_into_lanes(edit self) {
  claim @has_map_of(old self) and @lanes.offsets == old @lanes.offsets

  var fitting = List<(u32, u32, Lane, u8)>()
  for links in @loose.links {
    invariant every found in fitting { @is_fitting(found) }

    for to, cost in links.outgoing {
      lane = @lanes.between(links.node, to) else continue
      if cost <= max_lane_cost { fitting.push((links.node, to, lane, u8(cost))) }
    }
  }

  for (from, to, lane, cost) in fitting {
    invariant @has_edges_of(old self)

    @lanes.set_cost(to, lane, cost)
    @loose.remove(from, to)
  }
}

// The rest is only for claims.

// Whether this is an edge, with its lane and its cost.
spec fn Network.is_fitting(self, found: (u32, u32, Lane, u8)) -> Bool {
  (from, to, lane, cost) = found
  from != to and from + @lanes.offsets[lane] == to and @edge(from, to) == Int(cost)
}
