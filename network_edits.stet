// Makes edits to a network.
//
// Setting an edge can hand a pair of lanes to another offset, and next steps are stored by lane. So
// each edit that may do that is given the steps, and leaves them leading to the same nodes.
part of network

pub data Edge { from: Int, to: Int, cost: Int }

// Makes edits that have no problems. Returns the *cuts*, which are the edges that it removed to
// isolate nodes, since the batch doesn't name those and the map no longer has them.
pub simd fn Network.apply_all(edit self, edit steps: Steps, batch: [Edit]) -> ignorable List<Edge> {
  proved require steps.lead_to_nodes(@lanes.offsets)
  proved require every change in batch { is_allowed(change, @node_count()) }
  claim is_edited(old self, batch, self)
  claim are_cuts(old self, batch, self, result)
  claim @keeps_steps(steps, old self, old steps)

  var cuts = List<Edge>(), done = 0
  while done < batch.size {
    decreases batch.size - done
    invariant 0 <= done <= batch.size and is_edited(old self, batch[..done], self)
    invariant are_cuts(old self, batch[..done], self, cuts)

    // Most of a long batch only writes to lanes. That's quickest in a loop that makes no calls.
    spec first = done
    loop {
      decreases batch.size - done
      invariant first <= done < batch.size and is_edited(old self, batch[..done], self)
      invariant are_cuts(old self, batch[..done], self, cuts)

      batch.prefetch(done + edits_ahead)
      :set_edge(from, to, cost) = batch[done] else break
      if not @try_to_set_in_lane(from, to, cost) { break }
      done += 1
      if done == batch.size { return cuts }
    }

    found = @make_edit(edit steps, batch[done])
    if not found.is_empty() { cuts.append(found) }
    done += 1
  }

  cuts
}

// Does `set_edge` if that only has to write to a lane, and returns whether it did.
inline fn Network.try_to_set_in_lane(edit self, from: Int, to: Int, cost: Int) -> Bool {
  proved require @has(from) and @has(to)
  claim if result {
    @has_only_changed(old self, from, to) and @edge(from, to) == cost
  }

  claim if not result { identical(self, old self) }
  claim @lanes.offsets == old @lanes.offsets

  if not @cost_range.lowest <= cost <= min(@cost_range.highest, max_lane_cost) { return false }
  if @loose.of(to) is not none { return false }
  lane = @lanes.between(from, to) else return false
  @lanes.set_cost(to, lane, u8(cost))
  true
}

// Makes one edit of any kind, and returns its cuts.
fn Network.make_edit(edit self, edit steps: Steps, change: Edit) -> List<Edge> {
  proved require steps.lead_to_nodes(@lanes.offsets) and is_allowed(change, @node_count())
  claim is_edited(old self, [change], self) and are_cuts(old self, [change], self, result)
  claim @keeps_steps(steps, old self, old steps)

  match change {
    :set_edge(from, to, cost) => @set_edge(edit steps, from, to, cost)
    :remove_edge(from, to) => @remove_edge(from, to)
    :add_goal(node) => @set_goal(node, true)
    :remove_goal(node) => @set_goal(node, false)
    :isolate_node(node) => return @isolate(node)
  }

  []
}

// Adds an edge, or reprices it.
pub fn Network.set_edge(edit self, edit steps: Steps, from: Int, to: Int, cost: Int) {
  proved require steps.lead_to_nodes(@lanes.offsets)
  proved require @has(from) and @has(to) and 1 <= cost <= max_cost
  claim @has_only_changed(old self, from, to) and @edge(from, to) == cost
  claim @keeps_steps(steps, old self, old steps)

  @cost_range.widen(cost)
  lane = @lanes.between(from, to) else {
    if @loose.cost(from, to) is some(was) { @votes.withdraw(from, to, was) }
    @loose.set(from, to, cost)
    if @votes.add(@lanes, from, to, cost) is some(win) { @open_lanes(edit steps, win) }
    return
  }

  if cost <= max_lane_cost {
    @lanes.set_cost(to, lane, u8(cost))
    if not @loose.is_empty() { @loose.remove(from, to) }
  } else {
    @lanes.set_cost(to, lane, no_edge)
    @loose.set(from, to, cost)
  }
}

pub fn Network.remove_edge(edit self, from: Int, to: Int) {
  proved require @has(from) and @has(to)
  claim @has_only_changed(old self, from, to) and @edge(from, to) is none
  claim @lanes.offsets == old @lanes.offsets

  if @lanes.between(from, to) is some(lane) {
    @lanes.set_cost(to, lane, no_edge)
  } else if @loose.cost(from, to) is some(was) {
    @votes.withdraw(from, to, was)
  }

  @loose.remove(from, to)
}

pub fn Network.set_goal(edit self, node: Int, is_goal: Bool) {
  proved require @has(node)
  claim @has_edges_of(old self) and identical(@lanes, old @lanes)
  claim every other: Int {
    @is_goal(other) == if other == node { is_goal } else { (old self).is_goal(other) }
  }

  if is_goal { _ = @goals.add(node) } else { _ = @goals.swap_remove(node) }
}

// Goes back to an earlier range of costs, once the edges that widened it are gone.
pub fn Network.restore_cost_range(edit self, earlier: CostRange) {
  proved require every from: Int {
    every to: Int {
      if @edge(from, to) is some(cost) { earlier.lowest <= cost }
    }
  }

  claim @has_map_of(old self) and @cost_range == earlier

  @cost_range = earlier
}

// Removes every edge into or out of a node, and returns them.
fn Network.isolate(edit self, node: Int) -> List<Edge> {
  proved require @has(node)
  claim is_edited(old self, [:isolate_node(node)], self)
  claim are_cuts(old self, [:isolate_node(node)], self, result)
  claim @lanes.offsets == old @lanes.offsets

  cuts = @edges_at(node)
  for index, cut in cuts {
    invariant every a: Int {
      every b: Int {
        @edge(a, b) == if lists_edge(cuts[..index], a, b) { none } else { (old self).edge(a, b) }
      }
    }

    @remove_edge(cut.from, cut.to)
  }

  cuts
}

// Lists the edges out of a node and into it, once each.
fn Network.edges_at(self, node: Int) -> List<Edge> {
  proved require @has(node)
  claim every found in result { @is_edge_at(node, found) }
  claim every other: Int {
    (@edge(node, other) is none or lists_edge(result, node, other))
      and (@edge(other, node) is none or lists_edge(result, other, node))
  }

  var edges = List<Edge>()
  for slot in @first_slot()..@slots_out(node) {
    invariant every to: Int {
      if @edge(node, to) is not none and @slot_out(node, to) < slot { lists_edge(edges, node, to) }
    }

    (to, cost) = @edge_out(node, slot) else continue
    edges.push(Edge { from: node, to, cost })
  }

  for slot in @first_slot()..@slots_in(node) {
    invariant every to: Int { @edge(node, to) is none or lists_edge(edges, node, to) }
    invariant every from: Int {
      if @edge(from, node) is not none and @slot_in(node, from) < slot {
        lists_edge(edges, from, node)
      }
    }

    (from, cost) = @edge_in(node, slot) else continue
    if from != node { edges.push(Edge { from, to: node, cost }) }
  }

  edges
}

// The rest is only for claims.

spec fn Network.is_edge_at(self, node: Int, found: Edge) -> Bool {
  (found.from == node or found.to == node) and @edge(found.from, found.to) == found.cost
}

// Whether the nodes and goals are the same, and so is every edge but perhaps this one.
spec fn Network.has_only_changed(self, earlier: Network, from: Int, to: Int) -> Bool {
  @node_count() == earlier.node_count() and identical(@goals, earlier.goals) and every a: Int {
    every b: Int { (a == from and b == to) or @edge(a, b) == earlier.edge(a, b) }
  }
}

// Whether these steps lead to the same nodes on this network as the earlier ones did on theirs.
pub spec fn Network.keeps_steps(
  self,
  steps: Steps,
  earlier: Network,
  earlier_steps: Steps,
) -> Bool {
  steps.codes.size == earlier_steps.codes.size and every node: Int {
    steps.at(@lanes.offsets, node) == earlier_steps.at(earlier.lanes.offsets, node)
  }
}

// Whether one network is the other with just these edits made.
pub spec fn is_edited(before: Network, batch: [Edit], after: Network) -> Bool {
  after.node_count() == before.node_count() and every node in 0..before.node_count() {
    after.is_goal(node) == is_goal_after(batch, node, before.is_goal(node))
      and every to in 0..before.node_count() {
        after.edge(node, to) == cost_after(batch, node, to, before.edge(node, to))
      }
  }
}

// Whether these cuts have every edge that a batch changed without naming it, with its old cost.
pub spec fn are_cuts(before: Network, batch: [Edit], after: Network, cuts: [Edge]) -> Bool {
  (every cut in cuts {
    before.has(cut.from)
      and before.has(cut.to)
      and (before.edge(cut.from, cut.to) == cut.cost or names_edge(batch, cut.from, cut.to))
  })
    and every from: Int {
      every to: Int {
        after.edge(from, to) == before.edge(from, to)
          or names_edge(batch, from, to)
          or lists_edge(cuts, from, to)
      }
    }
}

pub spec fn lists_edge(edges: [Edge], from: Int, to: Int) -> Bool {
  any edge in edges { edge.from == from and edge.to == to }
}
