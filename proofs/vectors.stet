// What the sweep's vectors hold, in terms of the network's edges.
part of repair

spec fn Repair.is_vectored(self, lanes: Lanes) -> Bool {
  identical(lanes, @network.lanes)
    and @state().is_sound()
    and @network.suits_vectors()
    and @estimates.are_short()
    and @agenda.front() < vector_limit
}

// Whether a spread is done, as far as the edges in lanes go.
spec fn Sweep.has_spread_in_lanes(self, spread: Spread) -> Bool {
  every previous: Int {
    if @is_overlooked(previous, spread.node) and @estimate(spread.node) == spread.distance {
      @network.lanes.edge(previous, spread.node) == no_edge
    }
  }
}

// For a node that has no loose edges, that's the whole spread, and it stays done.
proof fn lanes_finish_a_spread(earlier: Sweep, sweep: Sweep, spread: Spread) {
  require earlier.is_ripe(spread.job()),
    earlier.has_spread_in_lanes(spread),
    sweep.advances(earlier)
  require earlier.network.is_all_in_lanes(spread.node)
  claim sweep.is_done(spread.job())

  // Every edge into the node is in a lane, so none was overlooked then, and none has been since.
  prove earlier.is_done(spread.job()) by { lanes_are_edges(earlier.network, spread.node) }
}

spec fn Sweep.is_fair_offer(self, node: Int, distance: Int) -> Bool {
  @network.has(node) and 0 <= distance < short_unreachable and @is_supported(node, distance)
}

spec fn Sweep.are_fair_offers(self, findings: Findings) -> Bool {
  every i in 0..findings.count { @is_fair_offer(findings.at(i).0, findings.at(i).1) }
}

// Whether each lane by which a node would bring a neighbor closer has its offer listed.
spec fn Sweep.has_offers_from(self, node: Int, findings: Findings) -> Bool {
  every previous: Int {
    cost = @network.lanes.edge(previous, node)
    if cost != no_edge and @estimate(node) + cost < @estimate(previous) {
      any i in 0..findings.count {
        findings.at(i).0 == previous and findings.at(i).1 == @estimate(node) + cost
      }
    }
  }
}

// Whether the first few offers have been taken or beaten.
spec fn Sweep.has_taken(self, findings: Findings, count: Int) -> Bool {
  every i in 0..count { @estimate(findings.at(i).0) <= findings.at(i).1 }
}

proof fn offers_spread_in_lanes(before: Sweep, after: Sweep, findings: Findings, spread: Spread) {
  require before.has_offers_from(spread.node, findings), after.advances(before)
  require after.has_taken(findings, findings.count)
  claim after.has_spread_in_lanes(spread)
}

spec fn Repair.is_seen_to(self, node: u32) -> Bool {
  @state().is_revised(node) or @put_off.has(node)
}

// Whether what was put off still is, and nothing has joined it but some of these doubts.
spec fn Repair.only_puts_off(self, earlier: Repair, doubts: [u32]) -> Bool {
  (every node in earlier.put_off { @put_off.has(node) })
    and every node in @put_off { earlier.put_off.has(node) or doubts.has(node) }
}

spec fn Sweep.is_apt_doubt(self, node: Int, distance: Int) -> Bool {
  distance == @was(node) and @beyond() <= distance < unreachable
}

spec fn Sweep.are_apt_doubts(self, findings: Findings) -> Bool {
  every i in 0..findings.count { @is_apt_doubt(findings.at(i).0, findings.at(i).1) }
}

// Whether a repair would have advanced, if the doubts that it has listed were queued.
spec fn Repair.advances_but_for_findings(self, earlier: Repair) -> Bool {
  @state().moves_on(earlier.state())
    and @state().overlooks_no_more(earlier.state())
    and @estimates.are_short()
    and @state().are_apt_doubts(@findings)
    and every node: Int {
      if @state().is_adrift(node) { earlier.state().is_adrift(node) or @findings.lists(node) }
    }
}

spec fn Sweep.neighbor(self, node: Int, lane: Lane) -> Int { node + @network.lanes.offsets[lane] }

spec fn Surroundings.are_of(self, sweep: Sweep, node: Int) -> Bool {
  every k in 0..lane_count {
    neighbor = sweep.neighbor(node, k)
    cost_out = sweep.network.lanes.edge(node, neighbor)
    is_short(@held[k])
      and @costs_in[k] == sweep.network.lanes.edge(neighbor, node)
      and @by_step[k]
        == (if cost_out == no_edge {
          short_unreachable
        } else {
          short_unmarked(@held[k]) + cost_out
        })
      and if sweep.network.has(neighbor) {
        @neighbors[k] == neighbor and long_form(@held[k]) == sweep.estimates.at(neighbor)
      }
  }
}

spec fn Surroundings.is_least(self, reached: Int, best: Int) -> Bool {
  (every k in 0..lane_count {
    if @held[k] < reached { best <= @by_step[k] }
  })
    and (best == short_unreachable
      or any k in 0..lane_count { @held[k] < reached and best == @by_step[k] })
}

spec fn Surroundings.gain_nothing_from(self, distance: Int) -> Bool {
  every k in 0..lane_count {
    @costs_in[k] == no_edge or distance + @costs_in[k] >= short_unmarked(@held[k])
  }
}

// Whether these are the surroundings of a node that has no loose edges, and the best that they
// give.
spec fn Surroundings.give(self, sweep: Sweep, node: Int, best: Int) -> Bool {
  sweep.is_sound()
    and sweep.network.has(node)
    and sweep.network.is_all_in_lanes(node)
    and sweep.agenda.front() < vector_limit
    and @are_of(sweep, node)
    and @is_least(sweep.agenda.front(), best)
    and best < vector_limit
}

proof fn lanes_give_the_best(sweep: Sweep, around: Surroundings, node: Int, best: Int) {
  require around.give(sweep, node, best)
  claim sweep.is_best_trusted(node, best)

  lanes_are_edges(sweep.network, node)
}

// Whether a lane has an edge out of a node, to one that can't be trusted yet.
spec fn Sweep.can_probe(self, node: Int, lane: Lane) -> Bool {
  next = @neighbor(node, lane)
  @network.lanes.edge(node, next) != no_edge
    and @network.edge(node, next) == @network.lanes.edge(node, next)
    and @agenda.front() <= @estimates.at(next) < short_unreachable
}

// Once a node has got farther, its lanes show every gap that it has opened.
proof fn lanes_show_what_is_behind(
  before: Sweep,
  raised: Sweep,
  around: Surroundings,
  node: Int,
  best: Int,
  doubted: u8,
) {
  require around.give(before, node, best), around.gain_nothing_from(best)
  require raised.has_given_up(before, node, best), before.was(node) < best
  require every k in 0..lane_count {
    has_bit(doubted, k)
      == (around.costs_in[k] != no_edge and around.held[k] == before.was(node) + around.costs_in[k])
  }

  claim every k in 0..lane_count {
    if has_bit(doubted, k) {
      raised.is_apt_doubt(around.neighbors[k], before.was(node) + around.costs_in[k])
    }
  }

  claim every previous: Int { not raised.is_overlooked(previous, node) }
  claim every previous: Int {
    if raised.has_gap_behind(node, previous) {
      any k in 0..lane_count { has_bit(doubted, k) and around.neighbors[k] == previous }
    }
  }

  claim every k in 0..lane_count {
    if around.by_step[k] < best { raised.can_probe(node, k) }
  }

  claim every next: Int {
    if raised.is_overlooked(node, next) {
      any k in 0..lane_count {
        around.by_step[k] < best and raised.neighbor(node, k) == next
      }
    }
  }

  lanes_are_edges(before.network, node)
}

proof fn mending_in_lanes_moves_on(before: Sweep, raised: Sweep, after: Sweep, node: Int) {
  require raised.moves_on(before), after.advances(raised)
  require raised.overlooks_only_around(before, node), raised.drifts_only_behind(before, node)
  require every next: Int { not after.is_overlooked(node, next) }
  require every previous: Int { not raised.is_overlooked(previous, node) }
  claim after.moves_on(before) and after.overlooks_no_more(before)
  claim every previous: Int {
    if after.is_adrift(previous) {
      before.is_adrift(previous) or raised.has_gap_behind(node, previous)
    }
  }
}
