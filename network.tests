test "an edge goes one way, and can be repriced and removed" {
  var network = Network(2)
  network.apply(:set_edge(0, 1, 5))
  expect network.cost(0, 1) == 5 and network.cost(1, 0) is none
  network.apply(:set_edge(0, 1, 7))
  expect network.cost(0, 1) == 7 and network.incoming[1].get(0) == 7
  network.apply(:remove_edge(0, 1))
  network.apply(:remove_edge(0, 1))
  expect network == Network(2)
}

test "goals come and go" {
  var network = Network(2)
  network.apply(:add_goal(1))
  expect network.is_goal == [false, true]
  network.apply(:remove_goal(1))
  expect network == Network(2)
}

test "an edit can only name nodes that exist" {
  node = each(-1, 2, Int.min_value(), Int.max_value())
  edits: List<Edit> = [
    :set_edge(node, 0, 1),
    :set_edge(0, node, 1),
    :remove_edge(node, 0),
    :remove_edge(0, node),
    :add_goal(node),
    :remove_goal(node),
  ]

  expect edits.all(change => Network(2).problem_with(change) == :unknown_node(node))
}

test "a cost is from 1 to 2^32 - 1" {
  expect Network(2).problem_with(:set_edge(0, 1, each(1, 4_294_967_295))) is none
  cost = each(0, -1, 4_294_967_296)
  expect Network(2).problem_with(:set_edge(0, 1, cost)) == :cost_out_of_range(cost)
}
