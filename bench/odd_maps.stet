// Times maps that the package wasn't tuned for.
import random
import reroute { Edit, Planner }

fn timed<E>(title: Str, work: fn() -> Int fails E) {
  start = Clock.monotonic()
  changes = work()
  Console.print("{title}: {changes} changes in {Clock.monotonic() - start}")
}

fn tiny_maps() -> Int {
  var changes = 0
  for round in 0..200_000 {
    var planner = Planner(4)
    floor: List<Edit> = [:add_goal(0), :set_edge(1, 0, 5), :set_edge(2, 0, 6), :set_edge(3, 1, 2)]
    changes += planner.apply(floor).size + planner.apply([:remove_edge(1 + round % 2, 0)]).size
  }

  changes
}

fn one_tiny_map() -> Int {
  var planner = Planner(4), changes = 0
  planner.apply([:add_goal(0), :set_edge(2, 0, 6), :set_edge(3, 1, 2), :set_edge(3, 2, 1)])
  for round in 0..1_000_000 {
    changes += planner.apply([:set_edge(1, 0, 1 + round % 9)]).size
  }

  changes
}

const node_count = 250_000

// Lays four edges out of each node, and then reprices the edges of some nodes.
fn repriced_map(highest_cost: Int, far_end: fn(edit random.Rng, Int, Int) -> Int) -> Int {
  var rng = random.new(1), planner = Planner(node_count), edges = List<(Int, Int)>()
  for from in 0..node_count {
    for k in 0..4 {
      edges.push((from, far_end(edit rng, from, k).floor_mod(node_count)))
    }
  }

  floor = edges.map(((from, to)) => Edit.set_edge(from, to, 1 + rng.below(highest_cost)))
  var changes = planner.apply(floor + [Edit.add_goal(0)]).size
  for _ in 0..20_000 {
    (from, to) = edges[rng.below(edges.size)]
    changes += planner.apply([:set_edge(from, to, 1 + rng.below(highest_cost))]).size
  }

  changes
}

fn grid(highest_cost: Int) -> Int {
  repriced_map(highest_cost, (edit _, from, k) => from + [-500, -1, 1, 500][k])
}

fn main() {
  timed("200,000 tiny maps", tiny_maps)
  timed("a million batches on one tiny map", one_tiny_map)
  timed(
    "edges between random nodes",
    () => repriced_map(100, (edit rng, _, _) => rng.below(node_count)),
  )
  timed("a grid with costs up to 255", () => grid(255))
  timed("a grid with costs up to 1000", () => grid(1000))
  timed("a grid with costs up to 2^32", () => grid(reroute.max_cost))
}
