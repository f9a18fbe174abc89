fn distances(planner: Planner) -> List<Int?> {
  List.filled_by(planner.node_count(), node => planner.distance(node))
}

// 3 -> 2 -> 1 -> 0, where 0 is the goal and each edge costs 10.
fn corridor() -> Planner {
  var planner = Planner(4)
  planner.apply([:add_goal(0), :set_edge(1, 0, 10), :set_edge(2, 1, 10), :set_edge(3, 2, 10)])
  planner
}

test "a shortcut brings the nodes behind it closer" {
  var planner = corridor()
  expect distances(planner) == [0, 10, 20, 30]
  planner.apply([:set_edge(2, 0, 5)])
  expect distances(planner) == [0, 10, 5, 15]
  expect planner.next_step(2) == 0 and planner.next_step(0) is none
}

test "each node heads for its nearest goal" {
  var planner = corridor()
  planner.apply([:add_goal(2)])
  expect distances(planner) == [0, 10, 0, 10]
  planner.apply([:remove_goal(0)])
  expect distances(planner) == [none, none, 0, 10]
}

test "a ring that's cut off doesn't keep itself alive" {
  var planner = corridor()
  planner.apply([:set_edge(1, 3, 1), :set_edge(1, 1, 1)])
  planner.apply([:remove_edge(1, 0)])
  expect distances(planner) == [0, none, none, none]
}

// 3 can go by 1 or by 2, which both lead to the goal 0. It starts out by 2, and then 1 draws level.
fn late_tie() -> Planner {
  var planner = Planner(4)
  planner.apply([:add_goal(0), :set_edge(1, 0, 5), :set_edge(2, 0, 5), :set_edge(3, 2, 5)])
  planner.apply([:set_edge(3, 1, 5)])
  planner
}

test "a node keeps its step when another draws level" {
  expect late_tie().route(3) == Route { distance: 10, next_step: 2 }
}

test "a node keeps its step when both of its ways get cheaper or dearer" {
  var planner = late_tie()
  cost = each(1, 9)
  planner.apply([:set_edge(1, 0, cost), :set_edge(2, 0, cost)])
  expect planner.route(3) == Route { distance: cost + 5, next_step: 2 }
}

test "a node keeps a step that's removed and put back in one batch" {
  var planner = late_tie()
  planner.apply([:remove_edge(3, 2), :set_edge(3, 2, 5)])
  expect planner.next_step(3) == 2
}

test "a node that has no step to keep takes the lowest-numbered of the best" {
  var planner = late_tie()
  planner.apply([:remove_goal(0)])
  planner.apply([:add_goal(0)])
  expect planner.next_step(3) == 1
}

fn summary(list: [Change]) -> List<(Int, ChangeKind, Bool)> {
  list.map(change => (change.node, change.kind, change.is_step_different()))
}

test "a change has the node's route from before and after" {
  var planner = corridor()
  before = Route { distance: 30, next_step: 2 }
  after = Route { distance: 7, next_step: 0 }
  expect planner.apply([:set_edge(3, 0, 7)]) == [Change { node: 3, kind: :closer, before, after }]
}

test "the change list says how each node changed, and whether its step did" {
  var planner = late_tie()
  expect summary(planner.apply([:set_edge(2, 0, 6)]))
    == [(2, :farther, false), (3, :rerouted, true)]
  expect summary(planner.apply([:set_edge(2, 0, 1)])) == [(2, :closer, false), (3, :closer, true)]
  expect summary(planner.apply([:remove_edge(2, 0)])) == [(2, :cut_off, true), (3, :farther, true)]
  expect summary(planner.apply([:add_goal(2)])) == [(2, :closer, false), (3, :closer, true)]
}

test "edits that cancel out change nobody" {
  var planner = corridor()
  expect planner.apply([:remove_goal(0), :set_edge(3, 0, 1), :remove_edge(3, 0), :add_goal(0)])
    == []
  expect summary(planner.apply([:set_edge(1, 0, 15), :set_edge(2, 1, 5)])) == [(1, :farther, false)]
}

test "a path runs from its start to a goal" {
  var planner = corridor()
  expect planner.path(3) == [3, 2, 1, 0] and planner.path(0) == [0]
  planner.apply([:remove_edge(1, 0)])
  expect planner.path(3) is none
}

test "a node that's added later is cut off until it's joined up" {
  var planner = corridor()
  annex = planner.add_node()
  expect annex == 4 and planner.node_count() == 5 and planner.route(annex) is none
  expect summary(planner.apply([:set_edge(annex, 1, 2)])) == [(annex, :closer, true)]
  expect planner.path(annex) == [annex, 1, 0]
}

test "the dearest edges add up exactly" {
  var planner = corridor()
  planner.apply([:set_edge(1, 0, max_cost), :set_edge(2, 1, max_cost), :set_edge(3, 2, max_cost)])
  expect planner.distance(3) == 12_884_901_885
}

test "a batch with a bad edit changes nothing" {
  var planner = corridor()
  expect planner.apply([:remove_edge(1, 0), :set_edge(2, 0, 0), :add_goal(9)]) fails BadEdit {
    index: 1,
    problem: :cost_out_of_range(0),
  }

  untouched = corridor()
  expect planner.network == untouched.network and planner.routes == untouched.routes
  expect planner.apply([]) == []
}

test "a refusal says which edit was bad, and why" {
  expect "{BadEdit { index: 2, problem: :unknown_node(9) }}"
    == "edit 2 of the batch was refused: there's no node 9"
  expect "{BadEdit { index: 0, problem: :cost_out_of_range(-1) }}"
    == "edit 0 of the batch was refused: the cost -1 isn't from 1 to 4294967295"
}

test "a map may have no nodes, and a batch no edits" {
  var planner = Planner(0)
  planner.apply([])
  expect planner.node_count() == 0
}

test "a copy of a map goes its own way" {
  original = corridor()
  var trial = copy original
  trial.apply([:remove_edge(2, 1)])
  expect distances(trial) == [0, 10, none, none] and distances(original) == [0, 10, 20, 30]
}
