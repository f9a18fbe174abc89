// Why a batch's answer depends only on what callers can read, and not on how the map is stored or
// on what has been tried on it.
part of snapshots

// A batch has only one outcome, since the map fixes the distances, and with the old steps those fix
// the new ones.
pub proof fn outcomes_agree(
  a: Snapshot,
  b: Snapshot,
  batch: [Edit],
  after_a: Snapshot,
  after_b: Snapshot,
) {
  require a.is_like(b), a.node_count() == b.node_count()
  require is_outcome(a, batch, after_a), is_outcome(b, batch, after_b)
  claim after_a.is_like(after_b)

  prove after_a.has_edges_and_goals_of(after_b)
  prove every node: Int {
    after_a.routes.distances.at(node) == after_b.routes.distances.at(node)
  } by {
    // Each one's routes are walks on the other's map, so neither can have a greater distance.
    no_distance_is_greater(after_a, after_b, node)
    no_distance_is_greater(after_b, after_a, node)
  }

  prove every node: Int { a.step(node) == b.step(node) } by { prove a.route(node) == b.route(node) }
  prove every node: Int { after_a.step(node) == after_b.step(node) } by {
    steady_steps_agree(after_a, after_b, node, a.step(node))
  }
}

// This goes by induction along a's next steps, whose edges are on b's map too.
proof fn no_distance_is_greater(a: Snapshot, b: Snapshot, node: Int) {
  require a.is_sound(), b.is_sound(), a.has_edges_and_goals_of(b)
  decreases a.routes.distances.at(node)
  claim b.routes.distances.at(node) <= a.routes.distances.at(node)

  if a.step(node) is some(next) { no_distance_is_greater(a, b, next) }
}

proof fn steady_steps_agree(a: Snapshot, b: Snapshot, node: Int, old_step: Int?) {
  require a.has_edges_and_goals_of(b),
    every other: Int { a.routes.distances.at(other) == b.routes.distances.at(other) }
  require is_steady(a.network, a.routes.distances, node, old_step, a.step(node))
  require is_steady(b.network, b.routes.distances, node, old_step, b.step(node))
  claim a.step(node) == b.step(node)
}

// A batch has only one change list, since it has only one outcome.
pub proof fn answers_agree(
  a: Snapshot,
  b: Snapshot,
  batch: [Edit],
  from_a: [Change],
  from_b: [Change],
) {
  require a.is_like(b), a.node_count() == b.node_count()
  require is_answer(a, batch, from_a), is_answer(b, batch, from_b)
  claim from_a == from_b

  prove every after_a: Snapshot {
    every after_b: Snapshot {
      if is_outcome(a, batch, after_a)
          and lists_changes(a, after_a, from_a)
          and is_outcome(b, batch, after_b)
          and lists_changes(b, after_b, from_b) {
        from_a == from_b
      }
    }
  } by {
    outcomes_agree(a, b, batch, after_a, after_b)
    lists_agree(a, after_a, from_a, from_b)
  }
}

proof fn lists_agree(before: Snapshot, after: Snapshot, first: [Change], second: [Change]) {
  require lists_changes(before, after, first), lists_changes(before, after, second)
  claim first == second

  // Both lists name just the nodes whose routes differ, and a node has only one true change.
  prove (every change in first { second.has(change) })
    and every change in second { first.has(change) }

  // Each list is in order as a whole, since each of its nodes is above the one before.
  prove first.strictly_sorted((a, b) => a.node < b.node)
    and second.strictly_sorted((a, b) => a.node < b.node)

  // Lists that are in order and have the same items are equal.
  same_members_sorted(first, second, (a, b) => a.node < b.node)
}
