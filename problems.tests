test "an edit can only name nodes that exist" {
  node = each(-1, 2, Int.min_value(), Int.max_value())
  edits: List<Edit> = [
    :set_edge(node, 0, 1),
    :set_edge(0, node, 1),
    :remove_edge(node, 0),
    :remove_edge(0, node),
    :add_goal(node),
    :remove_goal(node),
    :isolate_node(node),
  ]

  expect edits.all(change => problem_with(change, 2) == :unknown_node(node))
}

test "a cost is from 1 to 2^32 - 1" {
  expect problem_with(:set_edge(0, 1, each(1, 4_294_967_295)), 2) is none
  cost = each(0, -1, 4_294_967_296)
  expect problem_with(:set_edge(0, 1, cost), 2) == :cost_out_of_range(cost)
}
