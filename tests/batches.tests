// The cases for batches, as a caller sees them.
import reroute { BadEdit, Edit, Planner }
import /support/maps { Grid }
import ./helpers { change, diamond, routes, via }

test "a bad edit refuses its batch, though a later one would have replaced it" {
  var planner = diamond()
  expect planner.apply([:set_edge(1, 0, 0), :set_edge(1, 0, 4)]) fails BadEdit {
    index: 0,
    problem: :cost_out_of_range(0),
  }

  expect routes(planner) == routes(diamond())
}

test "an edit with several problems is refused for the first" {
  var planner = diamond()
  (from, unknown) = each((9, 9), (1, 7))
  batch: List<Edit> = [:set_edge(from, 7, 0)]
  expect planner.apply(batch) fails BadEdit { index: 0, problem: :unknown_node(unknown) }
  expect planner.preview(batch) fails BadEdit { index: 0, problem: :unknown_node(unknown) }
}

test "removing the only goal cuts everyone off, but doesn't change the goal's step" {
  listed = diamond().apply([:remove_goal(0)])
  expect listed.map(found => (found.node, found.kind, found.is_step_different()))
    == [(0, :cut_off, false), (1, :cut_off, true), (2, :cut_off, true), (3, :cut_off, true)]
}

test "an edge from a node to itself is kept, but is never a step" {
  var planner = diamond()
  expect planner.apply([:set_edge(3, 3, 1)]) == [] and planner.cost(3, 3) == 1
  expect planner.apply([:remove_edge(3, 1), :remove_edge(3, 2)])
    == [change(3, :cut_off, via(7, 1), none)]
}

// The first row's steps go by lanes that the other rows take, even in a preview.
test "a first row that wraps keeps its routes when the other rows are previewed" {
  floor = Grid { width: 6, height: 4, wraps: true }.floor()
  (first_row, other_rows) = (floor[..6 * 8], floor[6 * 8..24 * 8])
  var planner = Planner(24)
  planner.apply(first_row + [Edit.add_goal(20)])
  before = routes(planner)
  expect before[..6] == [via(24, 1), via(14, 20), via(10, 20), via(14, 20), via(24, 3), via(34, 0)]

  listed = planner.preview(other_rows)
  expect listed.map(found => found.node) == List.filled_by(18, i => 6 + i).filter(n => n != 20)
  expect listed.all(found => found.kind == :closer) and routes(planner) == before
  expect planner.apply([:set_edge(1, 20, 30)]) == [
    change(0, :farther, via(24, 1), via(30, 1)),
    change(1, :farther, via(14, 20), via(20, 2)),
    change(5, :rerouted, via(34, 0), via(34, 4)),
  ]
}
