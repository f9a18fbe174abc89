// Remembers what each open trial has touched, so that it can be put back.
//
// A trial stores the value that an edge, a goal or a route had when the trial began, the first time
// that it's touched. So a trial costs nothing to begin, and doesn't grow when the same things
// change again. Only the newest trial takes notes.
part proofs/trials

import ./changes { Change, change_of }
import ./cost_range { CostRange }
import ./edits { Edit }
import ./network { Edge, Network, are_cuts, is_edited }
import ./problems { is_allowed }
import ./repair { Repair }
import ./routes { Route, Routes, are_best }
import ./snapshots { Snapshot, lists_changes }
import ./steps { Steps }

pub type Trial {
  costs: Map<(Int, Int), Int?> = Map(),
  goals: Map<Int, Bool> = Map(),
  routes: Map<Int, Route?> = Map(),
  cost_range: CostRange,
  pub readonly start: ProofOnly<Snapshot>,
}
  // Every note is true of the map as it was when the trial began.
  claim @start.is_sound()
  claim every edge, cost in @costs { cost == @start.cost(edge.0, edge.1) }
  claim every node, was_goal in @goals { was_goal == @start.is_goal(node) }
  claim every node, route in @routes { route == @start.route(node) }
  claim @cost_range == @start.network.cost_range

pub fn Trial.new(network: Network, start: ProofOnly<Snapshot>) -> Trial {
  proved require start.is_sound() and identical(start.network, network)
  claim identical(result.start, start) and result.covers(start)

  Trial { cost_range: network.cost_range, start }
}

// Once the last trial is gone, the list doesn't keep the room that a deep stack needed.
pub fn take_newest(edit trials: List<Trial>) -> Trial {
  proved require not trials.is_empty()
  claim trials.size == old trials.size - 1 and identical(result, (old trials)[trials.size])
  claim every i in 0..trials.size { identical(trials[i], (old trials)[i]) }

  newest = trials.remove(trials.size - 1)
  if trials.is_empty() { trials = [] }
  newest
}

// Notes the edges and goals that a batch is about to edit.
pub fn Trial.note_edits(edit self, network: Network, batch: [Edit]) {
  proved require @covers_map(network)
  proved require every change in batch { is_allowed(change, network.node_count()) }
  claim @covers_map(network) and every change in batch { @has_noted(change) }
  claim identical(@start, old @start) and identical(@routes, old @routes)

  for index, change in batch {
    invariant @covers_map(network) and every i in 0..index { @has_noted(batch[i]) }

    match change {
      :set_edge(from, to, _) | :remove_edge(from, to) => {
        _ = @costs.position_or_insert((from, to), network.cost(from, to))
      }
      :add_goal(node) | :remove_goal(node) => {
        _ = @goals.position_or_insert(node, network.is_goal(node))
      }
      :isolate_node(_) => {}  // Its edges come to `note_cuts`.
    }
  }
}

// Notes the rest of what a batch did, which wasn't known until it was made.
pub inline fn Trial.note_results(
  edit self,
  batch: [Edit],
  cuts: [Edge],
  changes: [Change],
  before: ProofOnly<Snapshot>,
  after: ProofOnly<Snapshot>,
) {
  proved require @covers(before) and lists_changes(before, after, changes)
  proved require every change in batch { @has_noted(change) }
  proved require is_edited(before.network, batch, after.network)
  proved require are_cuts(before.network, batch, after.network, cuts)
  claim identical(@start, old @start) and @covers(after)

  @note_cuts(cuts, proof_only(before.network))
  proof noted_edits_are_covered(self, before.network, batch, after.network, cuts)
  @note_changes(changes, before, after)
}

// Notes the edges that a batch has just cut. One that the batch had set already has its older note.
fn Trial.note_cuts(edit self, cuts: [Edge], before: ProofOnly<Network>) {
  proved require @covers_map(before)
  proved require every cut in cuts {
    @costs.has((cut.from, cut.to)) or before.edge(cut.from, cut.to) == cut.cost
  }

  claim @covers_map(before) and every cut in cuts { @costs.has((cut.from, cut.to)) }
  claim every edge, _ in old @costs { @costs.has(edge) }
  claim identical(self, Trial { ..old self, costs: @costs })

  for index, cut in cuts {
    invariant @covers_map(before) and every i in 0..index { @costs.has((cuts[i].from, cuts[i].to)) }
    invariant every edge, _ in old @costs { @costs.has(edge) }

    _ = @costs.position_or_insert((cut.from, cut.to), cut.cost)
  }
}

// Notes the routes that a batch has just replaced.
fn Trial.note_changes(
  edit self,
  changes: [Change],
  before: ProofOnly<Snapshot>,
  after: ProofOnly<Snapshot>,
) {
  proved require @covers_routes(before) and @covers_map(after.network)
  proved require lists_changes(before, after, changes) and before.node_count() == after.node_count()
  claim identical(@start, old @start) and @covers(after)

  for index, change in changes {
    invariant every node: Int {
      @routes.has(node)
        == ((old @routes).has(node) or any i in 0..index { changes[i].node == node })
    }

    _ = @routes.position_or_insert(change.node, change.before)
  }
}

// Takes over the notes of a trial that began inside this one, and has been kept.
pub fn Trial.absorb(edit self, take inner: Trial, now: ProofOnly<Snapshot>) {
  proved require @covers(inner.start) and inner.covers(now)
  claim identical(@start, old @start) and @covers(now)

  Trial { costs, goals, routes, .. } = take inner
  merge(edit @costs, costs)
  merge(edit @goals, goals)
  merge(edit @routes, routes)
}

// Where both have a note, the older one wins. The smaller map goes into the larger, so that keeping
// a deep stack of trials doesn't copy the same notes at every level.
fn merge<K: Key + Copy, V: Copy + Owned>(edit older: Map<K, V>, take newer: Map<K, V>) {
  claim every key: K {
    identical(
      older.get(key),
      if (old older).has(key) { (old older).get(key) } else { (old newer).get(key) },
    )
  }

  if older.size < newer.size {
    for key, value in older { newer[key] = value }
    older = newer
  } else {
    for key, value in newer { _ = older.position_or_insert(key, value) }
  }
}

// Lists the changes from the routes that the trial began with to the present ones.
pub fn Trial.changes(self, network: Network, routes: Routes) -> List<Change> {
  spec present = Snapshot { network, routes }

  proved require present.is_sound() and @covers(present)
  claim lists_changes(@start, present, result)

  var changes = List<Change>()
  for node, at_first in @routes {
    invariant changes.all_distinct(change => change.node)
    invariant every change in changes {
      not _rest.has(change.node)
        and change.before == @start.route(change.node)
        and change.after == present.route(change.node)
        and change.is_true_to_kind()
    }

    invariant every other: Int {
      _rest.has(other)
        or @start.route(other) == present.route(other)
        or any change in changes { change.node == other }
    }

    now = routes.get(network, node)
    if now != at_first { changes.push(change_of(node, at_first, now)) }
  }

  spec unsorted = changes
  changes.sort_by_int(change => change.node)
  proof permutation_distinct(changes, unsorted, change => change.node)
  changes
}

// Puts back all that the trial touched. The routes aren't repaired, since a repair would let a node
// keep its present step when that ties with its old one.
pub fn Trial.put_back(self, edit network: Network, edit routes: Routes, edit repair: Repair) {
  proved require are_best(network, routes) and repair.is_idle(routes)
  proved require @covers(Snapshot { network, routes })
  claim are_best(network, routes) and repair.is_idle(routes)
  claim Snapshot { network, routes }.is_like(@start)
  claim Snapshot { network, routes }.has_cost_range_of(@start)
  claim network.node_count() == (old network).node_count()

  @put_back_map(edit network, edit routes.steps)
  network.restore_cost_range(@cost_range)
  prove every node: Int {
    routes.step(network, node) == (old routes).step(old network, node)
  }

  repair.restore(network, edit routes, @routes)
  proof the_same_routes_are_best(@start, Snapshot { network, routes })
}

fn Trial.put_back_map(self, edit network: Network, edit steps: Steps) {
  proved require @covers_map(network) and steps.lead_to_nodes(network.lanes.offsets)
  claim network.keeps_steps(steps, old network, old steps)
  claim network.node_count() == (old network).node_count()
  claim every node: Int {
    network.is_goal(node) == @start.is_goal(node)
      and every to: Int { network.edge(node, to) == @start.cost(node, to) }
  }

  for (from, to), cost in @costs {
    invariant network.keeps_steps(steps, old network, old steps)
    invariant @covers_map(network) and network.node_count() == (old network).node_count()
    invariant every a: Int {
      every b: Int { _rest.has((a, b)) or network.edge(a, b) == @start.cost(a, b) }
    }

    if cost is some(was) {
      network.set_edge(edit steps, from, to, was)
    } else {
      network.remove_edge(from, to)
    }
  }

  for node, was_goal in @goals {
    invariant network.keeps_steps(steps, old network, old steps)
    invariant network.node_count() == (old network).node_count()
    invariant every a: Int {
      (_rest.has(a) or network.is_goal(a) == @start.is_goal(a))
        and every b: Int { network.edge(a, b) == @start.cost(a, b) }
    }

    network.set_goal(node, was_goal)
  }
}

// The rest is only for claims.

// Whether there's a note for each way in which a later map differs from the one at the start.
pub spec fn Trial.covers(self, later: Snapshot) -> Bool {
  @covers_map(later.network) and @covers_routes(later)
}

pub spec fn Trial.covers_routes(self, later: Snapshot) -> Bool {
  opaque

  every node: Int {
    if @routes.has(node) {
      later.network.has(node)
    } else {
      later.route(node) == @start.route(node)
    }
  }
}

pub spec fn Trial.covers_map(self, network: Network) -> Bool {
  opaque

  @start.node_count() <= network.node_count()
    and (every node: Int {
      if @goals.has(node) {
        network.has(node)
      } else {
        network.is_goal(node) == @start.is_goal(node)
      }
    })
    and every from: Int {
      every to: Int {
        if @costs.has((from, to)) {
          network.has(from) and network.has(to)
        } else {
          network.edge(from, to) == @start.cost(from, to)
        }
      }
    }
}

pub spec fn Trial.has_noted(self, change: Edit) -> Bool {
  match change {
    :set_edge(from, to, _) | :remove_edge(from, to) => @costs.has((from, to))
    :add_goal(node) | :remove_goal(node) => @goals.has(node)
    :isolate_node(_) => true
  }
}

// Whether each trial leads back from the start of the next, and the newest from the present.
pub spec fn lead_back(trials: [Trial], present: Snapshot) -> Bool {
  (every i in 1..trials.size { trials[i - 1].covers(trials[i].start) })
    and if trials.last() is some(newest) { newest.covers(present) }
}
