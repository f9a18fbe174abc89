// Laws that compare several calls. Each is a claim on a function that makes those calls, and that
// nothing runs. Callers can't call them.
part of reroute

type Answer = listed(List<Change>) | refused(BadEdit)

// A preview gives just the list or the refusal that the batch would.
internal fn preview_matches_batch(take planner: Planner, batch: [Edit]) -> Bool {
  claim result

  spec before = planner.snapshot()
  var other = copy planner
  previewed = Answer.listed(planner.preview(batch)) catch refusal { Answer.refused(refusal) }
  submitted = Answer.listed(other.apply(batch)) catch refusal { Answer.refused(refusal) }
  :listed(first) = previewed else return previewed == submitted
  :listed(second) = submitted else return false
  proof answers_agree(before, before, batch, first, second)
  first == second
}

// Planners that read the same give a batch the same answer, and then still read the same, whatever
// trials they've had or have open. An undo or a preview leaves a planner reading as it did, so no
// later batch can tell that there was one.
internal fn like_planners_stay_alike(edit a: Planner, edit b: Planner, batch: [Edit]) -> Bool {
  proved require a.snapshot().is_like(b.snapshot()) and a.node_count() == b.node_count()
  claim result
  claim a.snapshot().is_like(b.snapshot()) and a.node_count() == b.node_count()

  from_a = Answer.listed(a.apply(batch)) catch refusal { Answer.refused(refusal) }
  from_b = Answer.listed(b.apply(batch)) catch refusal { Answer.refused(refusal) }
  :listed(first) = from_a else return from_a == from_b
  :listed(second) = from_b else return false
  proof outcomes_agree((old a).snapshot(), (old b).snapshot(), batch, a.snapshot(), b.snapshot())
  proof answers_agree((old a).snapshot(), (old b).snapshot(), batch, first, second)
  first == second
}

// Right after a node is isolated, it has no edges, and every other edge and goal is as the earlier
// edits left it. This returns the planner that had only those.
internal fn isolating_takes_just_its_edges(
  edit planner: Planner,
  earlier: [Edit],
  node: Int,
) -> Planner fails BadEdit {
  spec count = (old planner).node_count()

  claim succeeds == (0 <= node < count and every change in earlier { is_allowed(change, count) })
  claim if succeeds {
    planner.node_count() == count and result.node_count() == count and every from in 0..count {
      planner.is_goal(from) == result.is_goal(from) and every to in 0..count {
        planner.cost(from, to)
          == if from == node or to == node { none } else { result.cost(from, to) }
      }
    }
  }

  var other = copy planner
  other.apply(earlier)
  planner.apply(earlier + [Edit.isolate_node(node)])
  other
}

// A batch that isolates a node gives the same list, edges, goals and routes as one that removes the
// node's edges by name at that place. If either is refused, both are.
internal fn isolating_matches_removing(
  edit a: Planner,
  edit b: Planner,
  earlier: [Edit],
  node: Int,
  removals: [Edit],
  later: [Edit],
) -> Bool {
  proved require a.snapshot().is_like(b.snapshot()) and a.node_count() == b.node_count()
  proved require 0 <= node < a.node_count()
  proved require are_removals_at(a.snapshot().network, earlier, node, removals)
  claim result
  claim a.snapshot().is_like(b.snapshot()) and a.node_count() == b.node_count()

  isolating = earlier + [Edit.isolate_node(node)] + later
  by_name = earlier + removals + later
  from_a = Answer.listed(a.apply(isolating)) catch refusal { Answer.refused(refusal) }
  from_b = Answer.listed(b.apply(by_name)) catch refusal { Answer.refused(refusal) }
  :listed(first) = from_a else return from_b is :refused(_)
  :listed(second) = from_b else return false
  spec before = (old a).snapshot()
  proof isolating_is_removing(before.network, earlier, node, removals, later, a.snapshot().network)
  proof outcomes_agree(before, (old b).snapshot(), by_name, a.snapshot(), b.snapshot())
  proof answers_agree(before, (old b).snapshot(), by_name, first, second)
  first == second
}
