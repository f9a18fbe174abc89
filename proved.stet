// Laws that compare calls. This file is only here for its proofs, and callers can't import it.
import ./reroute { BadEdit, Change, Edit, Planner }
import ./snapshots { answers_agree, outcomes_agree }

type Answer = listed(List<Change>) | refused(BadEdit)

// A preview gives just the list or the refusal that the batch would.
pub fn preview_matches_batch(take planner: Planner, batch: [Edit]) -> Bool {
  claim result

  spec before = planner.snapshot()
  var other = copy planner
  previewed = Answer.listed(planner.preview(batch)) catch refusal { Answer.refused(refusal) }
  submitted = Answer.listed(other.apply(batch)) catch refusal { Answer.refused(refusal) }
  :listed(first) = previewed else return previewed == submitted
  :listed(second) = submitted else return false
  proof answers_agree(before, before, batch, first, second)
  first == second
}

// Planners that read the same give a batch the same answer, and then still read the same, whatever
// trials they've had or have open. An undo or a preview leaves a planner reading as it did, so no
// later batch can tell that there was one.
pub fn like_planners_stay_alike(edit a: Planner, edit b: Planner, batch: [Edit]) -> Bool {
  proved require a.snapshot().is_like(b.snapshot()) and a.node_count() == b.node_count()
  claim result
  claim a.snapshot().is_like(b.snapshot()) and a.node_count() == b.node_count()

  from_a = Answer.listed(a.apply(batch)) catch refusal { Answer.refused(refusal) }
  from_b = Answer.listed(b.apply(batch)) catch refusal { Answer.refused(refusal) }
  :listed(first) = from_a else return from_a == from_b
  :listed(second) = from_b else return false
  proof outcomes_agree((old a).snapshot(), (old b).snapshot(), batch, a.snapshot(), b.snapshot())
  proof answers_agree((old a).snapshot(), (old b).snapshot(), batch, first, second)
  first == second
}
