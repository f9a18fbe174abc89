import random

// Edits a network on which no node has a next step.
fn Network.apply_batch(edit self, batch: [Edit]) -> ignorable List<Edge> {
  var steps = Steps(@node_count())
  @apply_all(edit steps, batch)
}

fn Network.apply(edit self, change: Edit) { @apply_batch([change]) }

fn Network.edges_into(self, node: Int) -> List<(Int, Int)> {
  List.filled_by(@slots_in(node), slot => slot).filter_map(slot => @edge_in(node, slot)).sorted()
}

fn Network.edges_out_of(self, node: Int) -> List<(Int, Int)> {
  List.filled_by(@slots_out(node), slot => slot).filter_map(slot => @edge_out(node, slot)).sorted()
}

test "an edge goes one way, and can be repriced and removed" {
  var network = Network(2)
  network.apply(:set_edge(0, 1, 5))
  expect network.cost(0, 1) == 5 and network.cost(1, 0) is none
  network.apply(:set_edge(0, 1, 7))
  expect network.cost(0, 1) == 7 and network.edges_into(1) == [(0, 7)]
  network.apply(:remove_edge(0, 1))
  network.apply(:remove_edge(0, 1))
  expect network.cost(0, 1) is none and network.loose.is_empty()
  expect network.edges_out_of(0) == [] and network.edges_into(1) == []
}

test "goals come and go" {
  var network = Network(2)
  network.apply(:add_goal(1))
  expect not network.is_goal(0) and network.is_goal(1)
  network.apply(:remove_goal(1))
  expect network == Network(2)
}

// Joins each cell to its eight neighbors.
fn Network.lay_grid(edit self, width: Int) {
  for cell in 0..@node_count() {
    for offset in [1, width - 1, width, width + 1] {
      if not @has(cell + offset) { continue }
      @apply(:set_edge(cell, cell + offset, 10))
      @apply(:set_edge(cell + offset, cell, 14))
    }
  }
}

test "a grid's edges all end up in lanes, though a door was laid first" {
  width = each(5, 31, 32)
  var network = Network(width * 9)
  network.apply(:set_edge(0, 40, 1))
  network.lay_grid(width)
  expect network.loose.links.map(links => links.node).sorted() == [0, 40]
}

test "a door that's busy before the grid is laid doesn't take its lanes" {
  shut: Edit = each(:remove_edge(0, 40), :set_edge(0, 40, 2), :set_edge(0, 40, max_cost))
  var network = Network(100)
  for _ in 0..100 { network.apply_batch([shut, :set_edge(0, 40, 1)]) }
  network.lay_grid(10)
  expect network.loose.links.map(links => links.node).sorted() == [0, 40]
}

// Counts the edges that would go in the lanes for an offset.
fn Network.count_fitting(self, offset: Int) -> Int {
  var count = 0
  for node in 0..@node_count() {
    count += @edges_out_of(node)
      .count(((next, cost)) => (next - node).abs() == offset and cost <= max_lane_cost)
  }

  count
}

test "lanes go by the edges that a map has, and not by the edits that it's had" (seed: u64) {
  var rng = random.new(seed), network = Network(16)
  for _ in 0..100 {
    (from, to) = (rng.below(7), rng.below(7))
    (earlier, offset) = (network.lanes.offsets, (to - from).abs())
    cost = [1, max_lane_cost, max_lane_cost + 1][rng.below(3)]
    change: Edit = if rng.below(3) == 0 {
      :remove_edge(from, to)
    } else {
      :set_edge(from, to, cost)
    }

    network.apply(change)

    // With 16 nodes, it takes four edges.
    deserves_lanes = offset > 0 and network.count_fitting(offset) >= 4
    is_waiting = earlier.has(0) and not earlier.has(i32(offset))
    expect (network.lanes.offsets != earlier) == (deserves_lanes and is_waiting)
  }
}

test "each edge is found once from each end, as it moves in and out of lanes" (seed: u64) {
  var rng = random.new(seed), network = Network(9), costs = Map<(Int, Int), Int>()
  for _ in 0..rng.below(200) {
    (from, to) = (rng.below(9), rng.below(9))
    if rng.below(3) == 0 {
      network.apply(:remove_edge(from, to))
      costs.swap_remove((from, to))
    } else {
      cost = [1, 7, max_lane_cost, max_lane_cost + 1, max_cost][rng.below(5)]
      network.apply(:set_edge(from, to, cost))
      costs[(from, to)] = cost
    }
  }

  for node in 0..9 {
    var edges_in = List<(Int, Int)>(), edges_out = List<(Int, Int)>()
    for other in 0..9 {
      expect network.cost(node, other) == costs.get((node, other))
      if costs.get((node, other)) is some(cost) { edges_out.push((other, cost)) }
      if costs.get((other, node)) is some(cost) { edges_in.push((other, cost)) }
    }

    expect network.edges_into(node) == edges_in and network.edges_out_of(node) == edges_out
  }
}

test "isolating a node cuts each of its edges once, and withdraws their votes" (seed: u64) {
  var rng = random.new(seed), network = Network(9)
  for _ in 0..rng.below(60) {
    cost = [1, max_lane_cost, max_lane_cost + 1][rng.below(3)]
    network.apply(:set_edge(rng.below(9), rng.below(9), cost))
  }

  node = rng.below(9)
  var by_name = copy network, removed = List<(Int, Int, Int)>()
  for from in 0..9 {
    for to in 0..9 {
      if from != node and to != node { continue }
      removed.push((from, to, by_name.cost(from, to) else continue))
      by_name.apply(:remove_edge(from, to))
    }
  }

  cuts = network.apply_batch([:isolate_node(node), :isolate_node(node)])
  expect cuts.map(cut => (cut.from, cut.to, cut.cost)).sorted() == removed
  expect network.lanes == by_name.lanes and network.votes == by_name.votes
  expect network.loose.of(node) is none
  for other in 0..9 {
    expect network.edges_out_of(other) == by_name.edges_out_of(other)
  }
}

test "a step leads to the same node after an edit has handed its lane to another offset" {
  var network = Network(16), steps = Steps(16)
  for offset in [1, 2, 3, 14] {
    for low in 0..2 {
      network.apply_batch([:set_edge(low, low + offset, 1), :set_edge(low + offset, low, 1)])
    }
  }

  steps.set(network.lanes, 15, 1)
  expect steps.codes[15] < lane_count
  network.apply_all(edit steps, List.filled_by(4, low => Edit.set_edge(low, low + 4, 1)))
  expect not network.lanes.offsets.has(14) and steps.get(network.lanes, 15) == 1
}

// Which edges a cell is laid with: all that leave it, all that enter it, or both directions of the
// links to the cells before it or after it.
type Laying = edges_out | edges_in | links_back | links_on

data Grid {
  width: Int where 1 <= it <= 60,
  height: Int where 1 <= it <= 12,
  is_turned: Bool,
  has_diagonals: Bool,
  wraps_across: Bool,
  wraps_down: Bool,
  laying: Laying,
}

// Lists the edges row by row, each with whether it wraps.
fn Grid.edges(self) -> List<(Edit, Bool)> {
  (width, height) = if @is_turned { (@height, @width) } else { (@width, @height) }
  var edges = List<(Edit, Bool)>()
  for cell in 0..width * height {
    for direction in 0..9 {
      (right, down) = (direction % 3 - 1, direction / 3 - 1)
      (x, y) = (cell % width + right, cell / width + down)
      (is_off_side, is_off_end) = (not 0 <= x < width, not 0 <= y < height)
      if direction == 4 or (right * down != 0 and not @has_diagonals) { continue }
      if (is_off_side and not @wraps_across) or (is_off_end and not @wraps_down) { continue }
      other = y.floor_mod(height) * width + x.floor_mod(width)
      ends: List<(Int, Int)> = match @laying {
        :edges_out => [(cell, other)]
        :edges_in => [(other, cell)]
        :links_back if direction > 4 => []
        :links_on if direction < 4 => []
        else => [(cell, other), (other, cell)]
      }

      for (from, to) in ends {
        edges.push((:set_edge(from, to, 10), is_off_side or is_off_end))
      }
    }
  }

  edges
}

// Lays the edges, and returns how many are left loose, and the most that ever were.
fn count_loose(node_count: Int, edges: [(Edit, Bool)]) -> (Int, Int) {
  var network = Network(node_count), loose = 0, most = 0
  for (change, _) in edges {
    network.apply(change)
    loose = network.loose.links.sum(links => links.outgoing.size)
    most = max(most, loose)
  }

  (loose, most)
}

test "a grid that's laid row by row is stored as well as with the wrapping edges last" (
  grid: Grid,
) {
  (node_count, edges) = (grid.width * grid.height, grid.edges())
  (left, most) = count_loose(node_count, edges)
  (best_left, best_most) = count_loose(node_count, edges.sorted_by(((_, wraps)) => wraps))
  expect left <= best_left and most <= 2 * best_most
}
