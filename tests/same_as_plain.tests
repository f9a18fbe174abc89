// Compares the package with its plain version, on grids and on maps that have no pattern.
import random
import reroute { Edit, Planner, max_cost }
import ./plain { PlainPlanner }

type Pair { planner: Planner, plain: PlainPlanner }

fn Pair.new(node_count: Int) -> Pair {
  Pair { planner: Planner(node_count), plain: PlainPlanner(node_count) }
}

fn Pair.apply(edit self, batch: [Edit]) { expect @planner.apply(batch) == @plain.apply(batch) }

fn Pair.expect_same_maps(self) {
  for node, route in @plain.routes {
    expect @planner.route(node) == route and @planner.is_goal(node) == @plain.is_goal[node]
    for to, cost in @plain.outgoing[node] { expect @planner.cost(node, to) == cost }
    if node % 16 == 0 { expect @planner.path(node) == @plain.path(node) }
  }
}

// Costs that tie often, that are far apart, and that lie around each limit of a number's width.
const palettes: List<List<Int>> = [
  [1],
  [1, 2, 3],
  [10, 14, 20, 28, 30, 42],
  [8, 9, 16, 200],
  [1, 254, 255, 256, 257],
  [100, 141, 65_534, 65_535, 65_536],
  [10, 14, 1 << 30, (1 << 31) - 1, 1 << 31, max_cost],
  [max_cost - 2, max_cost - 1, max_cost],
]

// Makes random edits to a map that's a grid, but for a share of its edges.
type Editor { rng: random.Rng, width: Int, costs: List<Int>, percent_off_grid: Int }

fn Editor.new(seed: u64) -> Editor {
  var rng = random.new(seed)
  width = 2 + rng.below(12)
  costs = palettes[rng.below(palettes.size)]
  percent_off_grid = [0, 0, 2, 30, 100][rng.below(5)]
  Editor { rng, width, costs, percent_off_grid }
}

// Walls a cell, or gives it a new edge from each of its neighbors.
fn Editor.lay_cell(edit self, edit batch: List<Edit>, cell: Int, node_count: Int) {
  is_wall = @rng.below(4) == 0
  for offset in [-@width - 1, -@width, -@width + 1, -1, 1, @width - 1, @width, @width + 1] {
    from = if @rng.below(100) < @percent_off_grid { @rng.below(node_count) } else { cell + offset }
    if not 0 <= from < node_count { continue }
    cost = @costs[@rng.below(@costs.size)]
    batch.push(if is_wall { :remove_edge(from, cell) } else { :set_edge(from, cell, cost) })
  }
}

// Half of the cells are the next step of some node, so that most batches change routes.
fn Editor.next_batch(edit self, plain: PlainPlanner) -> List<Edit> {
  node_count = plain.routes.size
  var batch = List<Edit>()
  for _ in 0..1 + @rng.below(5) {
    node = @rng.below(node_count)
    step = plain.routes[node]?.next_step else node
    match @rng.below(11) {
      0 => {
        if plain.is_goal.find(true) is some(goal) { batch.push(:remove_goal(goal)) }
        batch.push(:add_goal(node))
      }
      1 => batch.push(if @rng.below(2) == 0 { :add_goal(node) } else { :remove_goal(step) })
      2 => batch.push(:remove_edge(node, step))
      3 => batch.push(:set_edge(node, step, @costs[@rng.below(@costs.size)]))
      4..=6 => @lay_cell(edit batch, step, node_count)
      7 => batch.push(:isolate_node(step))
      else => @lay_cell(edit batch, node, node_count)
    }
  }

  batch
}

test "a map that's laid in one batch agrees with the plain version" (seed: u64) {
  var editor = Editor(seed)
  node_count = editor.width * (1 + editor.rng.below(12))
  var pair = Pair(node_count), floor: List<Edit> = [:add_goal(editor.rng.below(node_count))]
  for cell in 0..node_count { editor.lay_cell(edit floor, cell, node_count) }
  pair.apply(floor)
  for _ in 0..12 { pair.apply(editor.next_batch(pair.plain)) }
  pair.expect_same_maps()
}

test "a map that grows a cell at a time agrees with the plain version" (seed: u64) {
  var editor = Editor(seed), pair = Pair(0)
  for cell in 0..editor.width * 3 {
    expect pair.planner.add_node() == cell
    pair.plain.add_node()
    var batch: List<Edit> = if cell == 0 { [:add_goal(0)] } else { editor.next_batch(pair.plain) }
    editor.lay_cell(edit batch, cell, cell + 1)
    pair.apply(batch)
  }

  pair.expect_same_maps()
}

// Distances are kept in 32 bits below 2^30, and a cheap grid is repaired with vectors until just
// short of that. A single dear bridge to the goal walks this grid's distances across both limits.
test "a cheap grid that's far from its goal agrees with the plain version" (seed: u64) {
  var editor = Editor { rng: random.new(seed), width: 6, costs: [10, 14, 255], percent_off_grid: 0 }
  (goal, cell_count) = (36, 36)
  var pair = Pair(cell_count + 1), floor: List<Edit> = [:add_goal(goal)], toll = (1 << 30) - 2000
  for cell in 0..cell_count { editor.lay_cell(edit floor, cell, cell_count) }
  pair.apply(floor)
  while toll < (1 << 30) + 200 {
    var batch: List<Edit> = [:set_edge(14, goal, toll)]
    editor.lay_cell(edit batch, editor.rng.below(cell_count), cell_count)
    pair.apply(batch)
    toll += editor.rng.below(500) - 100
  }

  pair.expect_same_maps()
}

// With many goals, a bucket has more tasks than fit in one group.
test "a map whose goals all change at once agrees with the plain version" (seed: u64) {
  var editor = Editor(seed), pair = Pair(150), batch = List<Edit>()
  for cell in 0..150 { editor.lay_cell(edit batch, cell, 150) }
  for one_in in [2, 4, 2, 50] {
    for cell in 0..150 {
      batch.push(if editor.rng.below(one_in) == 0 { :add_goal(cell) } else { :remove_goal(cell) })
    }

    pair.apply(batch.take())
  }

  pair.expect_same_maps()
}
