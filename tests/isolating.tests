// The cases for isolating a node, as a caller sees them.
import reroute { BadEdit, Change, Edit, Planner }
import /support/maps { Grid }
import ./helpers { change, diamond, routes, via }

fn edges(planner: Planner) -> List<(Int, Int, Int)> {
  var found = List<(Int, Int, Int)>()
  for from in 0..planner.node_count() {
    for to in 0..planner.node_count() {
      if planner.cost(from, to) is some(cost) { found.push((from, to, cost)) }
    }
  }

  found
}

fn expect_diamond(planner: Planner) {
  expect edges(planner) == edges(diamond()) and routes(planner) == routes(diamond())
}

fn changes_without_1() -> List<Change> {
  [change(1, :cut_off, via(5, 0), none), change(3, :rerouted, via(7, 1), via(7, 2))]
}

test "an isolated node loses its edges both ways, and stays on the map" {
  var planner = diamond()
  expect planner.apply([:isolate_node(1)]) == changes_without_1()
  expect edges(planner) == [(2, 0, 6), (3, 2, 1)] and planner.node_count() == 4
  expect planner.apply([:isolate_node(1)]) == []
}

test "an isolated goal is still a goal, and has only the edges that it's then given" {
  var planner = diamond()
  expect planner.apply([:isolate_node(0)]) == [
    change(1, :cut_off, via(5, 0), none),
    change(2, :cut_off, via(6, 0), none),
    change(3, :cut_off, via(7, 1), none),
  ]

  expect planner.is_goal(0) and planner.distance(0) == 0
  expect planner.apply([:set_edge(2, 0, 6)])
    == [change(2, :closer, none, via(6, 0)), change(3, :closer, none, via(7, 2))]
}

test "edges that were set earlier in the batch are removed too" {
  var planner = diamond()
  batch: List<Edit> = [
    :set_edge(1, 2, 1),
    :set_edge(2, 1, 300),
    :set_edge(1, 1, 3),
    :isolate_node(1),
  ]
  expect planner.apply(batch) == changes_without_1()
  expect edges(planner) == [(2, 0, 6), (3, 2, 1)]
}

test "edges that are set later in the batch stay" {
  var planner = diamond()
  expect planner.apply([:isolate_node(1), :set_edge(1, 0, 4)])
    == [change(1, :closer, via(5, 0), via(4, 0)), change(3, :rerouted, via(7, 1), via(7, 2))]
  expect planner.cost(3, 1) is none
}

test "isolating a node and putting its edges back changes nobody" {
  var planner = diamond()
  expect planner.apply([:isolate_node(3), :set_edge(3, 2, 1), :set_edge(3, 1, 2)]) == []
  expect_diamond(planner)
}

test "isolating an unknown node refuses the batch, at the edit as it was written" {
  var planner = diamond()
  expect planner.apply([:isolate_node(1), :isolate_node(4)]) fails BadEdit {
    index: 1,
    problem: :unknown_node(4),
  }

  expect_diamond(planner)
}

test "a tower in the middle of a grid sends the far corner round it" {
  var planner = Planner(9)
  planner.apply(Grid { width: 3, height: 3 }.floor())
  expect edges(planner).size == 40
  expect planner.apply([:isolate_node(4)])
    == [change(4, :cut_off, via(14, 0), none), change(8, :farther, via(28, 4), via(34, 5))]
  expect edges(planner).size == 24
}

test "a preview of isolating a node leaves its edges" {
  var planner = diamond()
  expect planner.preview([:isolate_node(1)]) == changes_without_1()
  expect_diamond(planner)
}

test "an undo gives an isolated node just the edges that it had when the trial began" {
  var planner = diamond()
  planner.begin_trial()
  planner.apply([:set_edge(1, 0, 9), :set_edge(1, 1, 3), :isolate_node(1), :set_edge(1, 2, 7)])
  planner.apply([:isolate_node(2)])
  expect edges(planner) == []
  planner.undo_trial()
  expect_diamond(planner)
}
