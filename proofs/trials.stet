// Why a trial's notes are always enough to get back to where it began.
part of trials

pub proof fn the_same_routes_are_best(start: Snapshot, now: Snapshot) {
  require start.is_sound(), now.routes.has_size(now.node_count())
  require every node: Int {
    now.routes.distances.at(node) == start.routes.distances.at(node)
      and now.routes.step(now.network, node) == start.routes.step(start.network, node)
      and now.is_goal(node) == start.is_goal(node)
      and every to: Int { now.cost(node, to) == start.cost(node, to) }
  }

  claim now.is_sound() and now.is_like(start)
}

// A map that's only gained bare nodes, or is stored another way, needs no more notes.
pub proof fn a_like_map_leads_back(trials: [Trial], earlier: Snapshot, later: Snapshot) {
  require lead_back(trials, earlier),
    later.is_like(earlier),
    earlier.node_count() <= later.node_count()
  claim lead_back(trials, later)
}

proof fn noted_edits_are_covered(
  trial: Trial,
  before: Network,
  batch: [Edit],
  after: Network,
  cuts: [Edge],
) {
  require trial.covers_map(before),
    is_edited(before, batch, after),
    are_cuts(before, batch, after, cuts)
  require every change in batch { trial.has_noted(change) }
  require every cut in cuts { trial.costs.has((cut.from, cut.to)) }
  claim trial.covers_map(after)
}
