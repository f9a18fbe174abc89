// Runs maps of a million nodes through the package, checks the answers and prints the times.
import random
import reroute { Edit, Planner }
import /support/checks { check }
import /support/maps { road }

const side = 1000
const node_count = side * side

// Returns how many nodes the batch changed.
fn timed_apply(title: Str, edit planner: Planner, batch: [Edit]) -> Int {
  start = Clock.monotonic()
  changed = planner.apply(batch).size
  Console.print("{title}: {changed} changes in {Clock.monotonic() - start}")
  changed
}

fn neighbors(cell: Int) -> List<Int> {
  var found = List<Int>()
  if cell >= side { found.push(cell - side) }
  if cell % side > 0 { found.push(cell - 1) }
  if cell % side < side - 1 { found.push(cell + 1) }
  if cell < node_count - side { found.push(cell + side) }
  found
}

// The fresh calculation, by breadth-first search, since every step on the grid costs 1.
fn fresh_distances(is_wall: [Bool], goal: Int) -> List<Int?> {
  var distances: List<Int?> = List.filled(node_count, none), queue = Deque<(Int, Int)>()
  distances[goal] = 0
  queue.push_back((goal, 0))
  while queue.pop_front() is some((cell, distance)) {
    if is_wall[cell] { continue }
    for other in neighbors(cell) {
      if distances[other] is not none { continue }
      distances[other] = distance + 1
      queue.push_back((other, distance + 1))
    }
  }

  distances
}

// A wall is a cell that can't be entered.
fn edges_into(cell: Int, is_wall: Bool) -> List<Edit> {
  neighbors(cell).map(from => {
    if is_wall { Edit.remove_edge(from, cell) } else { Edit.set_edge(from, cell, 1) }
  })
}

fn grid() {
  goal = node_count / 2 + side / 2
  var rng = random.new(1), planner = Planner(node_count), floor: List<Edit> = [:add_goal(goal)]
  var is_wall = List.filled_by(node_count, cell => cell != goal and rng.below(5) == 0)
  for cell in 0..node_count { floor.append(edges_into(cell, is_wall[cell])) }
  _ = timed_apply("grid, first batch", edit planner, floor)

  rounds = 10_000
  var changed = 0
  start = Clock.monotonic()
  for _ in 0..rounds {
    cell = rng.below(node_count)
    is_wall[cell] = not is_wall[cell]
    changed += planner.apply(edges_into(cell, is_wall[cell])).size
  }

  each_time = (Clock.monotonic() - start) / rounds
  Console.print("grid, one wall: {changed / rounds} changes in {each_time} on average")

  for cell, distance in fresh_distances(is_wall, goal) {
    check(planner.distance(cell) == distance, "the distance of cell {cell}")
  }

  _ = timed_apply("grid, goal moved", edit planner, [:remove_goal(goal), :add_goal(side * 3 + 3)])
  for cell, distance in fresh_distances(is_wall, side * 3 + 3) {
    check(planner.distance(cell) == distance, "the distance of cell {cell} from the new goal")
  }

  // Everyone who has a route loses it, but for the goal.
  routed = fresh_distances(is_wall, side * 3 + 3).count(distance => distance is not none)
  towers = List.filled_by(node_count, cell => Edit.isolate_node(cell))
  check(timed_apply("grid, all isolated", edit planner, towers) == routed - 1, "the towers")
}

// The longest route that this many nodes allow, and then a hub with an edge to and from each one.
fn chain_and_hub() {
  hub = node_count - 1
  links = road(hub, reroute.max_cost)
  var planner = Planner(node_count), spokes = List<Edit>()
  check(timed_apply("chain", edit planner, links) == hub, "the chain's changes")
  check(planner.distance(hub - 1) == (hub - 1) * reroute.max_cost, "the chain's length")
  check(planner.path(hub - 1)?.size == hub, "the chain's path")

  for node in 0..hub { spokes.push(:set_edge(hub, node, 1)) }
  check(timed_apply("hub, edges out", edit planner, spokes) == 1, "the hub's route")
  check(timed_apply("hub, cut off", edit planner, [:remove_goal(0)]) == node_count, "the cut")

  spokes = List.filled_by(hub, node => Edit.set_edge(node, hub, 1)) + [Edit.add_goal(0)]
  check(timed_apply("hub, edges in", edit planner, spokes) == node_count, "the way back")
  check(planner.path(hub - 1) == [hub - 1, hub, 0], "the path through the hub")

  // Only the first of these has edges to cut. If each one visited them, this would take hours.
  planner.begin_trial()
  seals = List.filled(node_count, Edit.isolate_node(hub))
  check(timed_apply("hub, isolated", edit planner, seals) == hub, "the isolated hub's changes")
  check(planner.path(hub - 1)?.size == hub, "the path without the hub")
  check(planner.undo_trial().size == hub, "the undo's changes")
  for node in 0..hub {
    check(planner.cost(node, hub) == 1 and planner.cost(hub, node) == 1, "the spokes of {node}")
  }
}

fn main() {
  grid()
  chain_and_hub()
}
