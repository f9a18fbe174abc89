// The cases for trials, as a caller sees them. tests/model.tests has generated ones.
import reroute { BadEdit, Edit, NoTrial, Planner, max_cost }
import ./helpers { at_goal, change, diamond, routes, via }

test "a preview gives the list that the batch would, and changes nothing" {
  var planner = diamond()
  listed = planner.preview([:remove_edge(1, 0)])
  expect listed
    == [change(1, :cut_off, via(5, 0), none), change(3, :rerouted, via(7, 1), via(7, 2))]
  expect planner.cost(1, 0) == 5 and planner.next_step(3) == 1 and planner.trial_count() == 0
  expect planner.apply([:remove_edge(1, 0)]) == listed
}

test "an undo lists the way back to the old routes" {
  var planner = diamond()
  planner.begin_trial()
  expect planner.trial_count() == 1 and routes(planner) == routes(diamond())
  planner.apply([:remove_edge(1, 0)])
  expect planner.path(3) == [3, 2, 0]
  expect planner.undo_trial()
    == [change(1, :closer, none, via(5, 0)), change(3, :rerouted, via(7, 2), via(7, 1))]
  expect planner.trial_count() == 0 and planner.cost(1, 0) == 5
}

// Node 1 has changed and changed back, and 3 has kept the step that it took meanwhile.
fn cut_and_mended() -> Planner {
  var planner = diamond()
  planner.begin_trial()
  planner.apply([:remove_edge(1, 0)])
  planner.apply([:set_edge(1, 0, 5)])
  planner
}

test "an undo brings back a step that only ties with the present one" {
  var planner = cut_and_mended()
  expect planner.undo_trial() == [change(3, :rerouted, via(7, 2), via(7, 1))]
}

test "a keep lists only the nodes that differ from when the trial began" {
  var planner = cut_and_mended()
  expect planner.keep_trial() == [change(3, :rerouted, via(7, 1), via(7, 2))]
  expect planner.trial_count() == 0 and routes(planner) == routes(cut_and_mended())
}

test "an undo brings back a step that isn't the lowest-numbered" {
  var planner = diamond()
  planner.apply([:remove_edge(1, 0)])
  planner.apply([:set_edge(1, 0, 5)])
  planner.begin_trial()
  planner.apply([:remove_edge(3, 2)])
  expect planner.undo_trial() == [change(3, :rerouted, via(7, 1), via(7, 2))]
}

test "undoing an outer trial takes back what an inner one kept" {
  var planner = diamond()
  planner.begin_trial()
  planner.apply([:set_edge(2, 0, 1)])
  planner.begin_trial()
  planner.apply([:remove_goal(0), :add_goal(3)])
  expect planner.trial_count() == 2
  expect planner.keep_trial() == [
    change(0, :cut_off, at_goal, none),
    change(1, :cut_off, via(5, 0), none),
    change(2, :cut_off, via(1, 0), none),
    change(3, :closer, via(2, 2), at_goal),
  ]

  expect planner.trial_count() == 1
  expect planner.undo_trial() == [
    change(0, :closer, none, at_goal),
    change(1, :closer, none, via(5, 0)),
    change(2, :closer, none, via(6, 0)),
    change(3, :farther, at_goal, via(7, 1)),
  ]

  expect planner.cost(2, 0) == 6
  expect List.filled_by(4, node => planner.is_goal(node)) == [true, false, false, false]
}

test "an outer trial can be kept after an inner one is undone" {
  var planner = diamond()
  planner.begin_trial()
  planner.apply([:set_edge(2, 0, 1)])
  planner.begin_trial()
  planner.apply([:isolate_node(2)])
  expect planner.undo_trial()
    == [change(2, :closer, none, via(1, 0)), change(3, :closer, via(7, 1), via(2, 2))]
  expect planner.keep_trial()
    == [change(2, :closer, via(6, 0), via(1, 0)), change(3, :closer, via(7, 1), via(2, 2))]
  expect planner.trial_count() == 0
}

test "a refused batch leaves its trial open" {
  var planner = diamond()
  planner.begin_trial()
  planner.apply([:set_edge(1, 0, 9)])
  batch: List<Edit> = [:remove_edge(2, 0), :set_edge(3, 1, 0)]
  expect planner.preview(batch) fails BadEdit { index: 1, problem: :cost_out_of_range(0) }
  expect planner.apply(batch) fails BadEdit { index: 1, problem: :cost_out_of_range(0) }
  expect planner.trial_count() == 1
  expect planner.undo_trial()
    == [change(1, :closer, via(9, 0), via(5, 0)), change(3, :rerouted, via(7, 2), via(7, 1))]

  expect planner.undo_trial() fails NoTrial {}
  expect planner.keep_trial() fails NoTrial {}
  expect routes(planner) == routes(diamond())
  expect "{NoTrial {}}" == "no trial is open"
}

test "a node that's added in a trial stays after an undo, with no edges" {
  var planner = diamond()
  planner.begin_trial()
  expect planner.add_node() == 4
  planner.apply([:set_edge(4, 0, 1), :set_edge(3, 4, 1)])
  expect planner.undo_trial()
    == [change(3, :farther, via(2, 4), via(7, 1)), change(4, :cut_off, via(1, 0), none)]
  expect planner.node_count() == 5 and planner.cost(4, 0) is none and planner.cost(3, 4) is none
  expect planner.add_node() == 5
}

test "a goal that's added in a trial is an ordinary node after an undo" {
  var planner = diamond()
  planner.begin_trial()
  expect planner.add_node() == 4
  planner.apply([:add_goal(4), :set_edge(3, 4, 1)])
  expect planner.undo_trial()
    == [change(3, :farther, via(1, 4), via(7, 1)), change(4, :cut_off, at_goal, none)]
  expect planner.node_count() == 5 and not planner.is_goal(4)
}

test "a keep counts a node that didn't exist yet as having had no route" {
  var planner = diamond()
  planner.begin_trial()
  planner.apply([:set_edge(planner.add_node(), 0, 1)])
  expect planner.keep_trial() == [change(4, :closer, none, via(1, 0))]
}

test "routes are still repaired after undoing the loss of every goal" {
  var planner = diamond()
  planner.begin_trial()
  planner.apply([:remove_goal(0)])
  planner.undo_trial()
  expect planner.route(0) == at_goal
  expect planner.apply([:remove_edge(1, 0)]) == diamond().apply([:remove_edge(1, 0)])
}

test "an undo puts back distances that outgrew 32 bits" {
  var planner = diamond()
  planner.begin_trial()
  planner.apply([:set_edge(1, 0, max_cost), :set_edge(2, 0, max_cost)])
  far = routes(planner)
  planner.begin_trial()
  planner.apply([:set_edge(1, 0, 1)])
  planner.undo_trial()
  expect routes(planner) == far
  planner.undo_trial()
  expect routes(planner) == routes(diamond())
}

test "a copy ends its trials on its own" {
  var planner = diamond()
  planner.begin_trial()
  planner.apply([:remove_edge(1, 0)])
  var other = copy planner
  other.undo_trial()
  expect routes(other) == routes(diamond()) and other.trial_count() == 0
  expect planner.route(1) is none and planner.trial_count() == 1
}

test "a preview inside a trial leaves that trial's cheap edges working" {
  var planner = Planner(4)
  planner.apply([:add_goal(0), :set_edge(1, 0, 100), :set_edge(2, 0, 200), :set_edge(3, 0, 250)])
  planner.begin_trial()
  planner.apply([:set_edge(2, 1, 1), :set_edge(3, 2, 1)])
  _ = planner.preview([:isolate_node(2)])
  expect planner.apply([:set_edge(1, 0, 120)]) == [
    change(1, :farther, via(100, 0), via(120, 0)),
    change(2, :farther, via(101, 1), via(121, 1)),
    change(3, :farther, via(102, 2), via(122, 2)),
  ]

  expect planner.undo_trial() == [
    change(1, :closer, via(120, 0), via(100, 0)),
    change(2, :farther, via(121, 1), via(200, 0)),
    change(3, :farther, via(122, 2), via(250, 0)),
  ]
}
