// These count the repair's work, which a caller only sees as time.
import random
import /support/maps { road }

type Bench { network: Network, routes: Routes, repair: Repair }

data Work { tasks: Int, touched: Int }

fn Bench.new(node_count: Int) -> Bench {
  (network, routes) = (Network(node_count), Routes(node_count))
  Bench { repair: Repair(network, routes), network, routes }
}

// Repairs a batch, and expects only the nodes that changed to have been written, at a cost of two
// tasks for each edit, one for each cut, one for each such node, one for each edge out of it and
// two for each edge in. Isolating a node costs only its cuts.
fn Bench.apply(edit self, batch: [Edit]) -> ignorable Work {
  cuts = @network.apply_all(edit @routes.steps, batch)
  old_routes = copy @routes
  tasks = @repair.sweep(@network, @routes, batch, cuts)
  is_written =
    List.filled_by(@network.node_count(), node => is_revised(@repair.estimates.get(node)))
  touched = @repair.publish(@network, edit @routes).size

  var allowance = 2 * batch.count(change => change is not :isolate_node(_)) + cuts.size
  for node in 0..@network.node_count() {
    expect is_written[node] == (@routes.get(@network, node) != old_routes.get(@network, node))
    if @routes.distances.get(node) != old_routes.distances.get(node) {
      allowance += 1
      for slot in 0..@network.slots_out(node) {
        if @network.edge_out(node, slot) is not none { allowance += 1 }
      }

      for slot in 0..@network.slots_in(node) {
        if @network.edge_in(node, slot) is not none { allowance += 2 }
      }
    }
  }

  expect tasks <= allowance
  Work { tasks, touched }
}

test "the work depends only on the nodes that changed" (seed: u64) {
  var rng = random.new(seed), bench = Bench(20)
  bench.apply([:add_goal(0)])
  for _ in 0..40 {
    var batch = List<Edit>()
    for _ in 0..rng.below(20) {
      from = rng.below(20)
      to = (from + rng.below(7) - 3).floor_mod(20)
      batch.push(match rng.below(21) {
        0 => :add_goal(from - from % 10)
        1 => :remove_goal(from - from % 10)
        2..=9 => :remove_edge(from, to)
        10 => :isolate_node(from)
        else => :set_edge(from, to, 1 + rng.below(4))
      })
    }

    bench.apply(batch)
  }
}

fn road_bench(node_count: Int) -> Bench {
  var bench = Bench(node_count)
  bench.apply(road(node_count, 1))
  bench
}

test "swapping a bridge for one that's as good leaves everything behind it alone" {
  var bench = road_bench(1000)
  expect bench.apply([:remove_edge(2, 1), :set_edge(2, 0, 2)]) == Work { tasks: 1, touched: 1 }
}

test "a hub that loses its neighbors one by one is only worked out once" {
  var bench = road_bench(1000), spokes = List<Edit>()
  hub = 999
  for node in 0..hub { spokes.push(:set_edge(hub, node, 1)) }
  bench.apply(spokes)
  expect bench.apply([:remove_goal(0)]).tasks <= 2000
}

test "tasks don't multiply on a grid where most routes tie" {
  side = 24
  var bench = Bench(side * side), floor: List<Edit> = [:add_goal(0)]
  for cell in 0..side * side {
    for next in [cell - 1, cell + 1, cell - side, cell + side] {
      if bench.network.has(next) { floor.push(:set_edge(cell, next, 1)) }
    }
  }

  expect bench.apply(floor) == Work { tasks: side * side, touched: side * side }
}
