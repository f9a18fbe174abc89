// Times the package on a large game map whose cells keep changing, as an ordinary caller uses it.
// Every answer goes into a checksum, which has to stay as it is.
import random
import reroute { Change, Edit, Planner }
import /support/maps { Grid, wall }

const side = 1000
const cell_count = side * side
const goal_count = 8
const batch_count = 5000
const batches_per_goal_move = 250
const grid = Grid { width: side, height: side }

const known_checksum = -3_724_805_623_389_881_862

data WrongChecksum {}

type Reader { changes: Int = 0, steps: Int = 0, checksum: Int = 0 }

fn Reader.mix(edit self, number: Int) { @checksum = @checksum *% 31 +% number }

fn Reader.read_changes(edit self, changes: [Change]) {
  @changes += changes.size
  for change in changes {
    @mix(change.node * 8 + Int(change.kind) * 2 + Int(change.is_step_different()))
    if change.before is some(route) { @mix(route.distance + (route.next_step else -1)) }
    if change.after is some(route) { @mix(route.distance + (route.next_step else -1)) }
  }
}

fn Reader.read_path(edit self, path: [Int]) {
  @steps += path.size
  for cell in path { @mix(cell) }
}

fn first_batch(terrain: [u8], goals: [Int]) -> List<Edit> {
  var batch = goals.map(goal => Edit.add_goal(goal))
  for cell, kind in terrain {
    if kind != wall { grid.lay_terrain(edit batch, cell, kind) }
  }

  batch
}

fn main() {
  var rng = random.new(1), reader = Reader {}
  var terrain = List.filled_by(cell_count, _ => {
    u8(if rng.below(5) == 0 { wall } else { 1 + rng.below(3) })
  })

  var goals = List.filled_by(goal_count, _ => rng.below(cell_count))
  for goal in goals { terrain[goal] = 1 }

  start = Clock.monotonic()
  floor = first_batch(terrain, goals)
  listed = Clock.monotonic()
  var planner = Planner(cell_count)
  reader.read_changes(planner.apply(floor))
  laid = Clock.monotonic()
  Log.line("listing the edges: {listed - start}")
  Log.line("first batch: {laid - listed}, {reader.changes} changes")

  var on_cells = 0s, on_goals = 0s, on_paths = 0s, batch = List<Edit>()
  for round in 1..=batch_count {
    before_cells = Clock.monotonic()
    batch.clear()
    for _ in 0..1 + rng.below(10) {
      cell = rng.below(cell_count)

      // Walls stay at about a fifth. A terrain from 1 to 3 clears a wall or reprices a cell.
      terrain[cell] = u8(if rng.below(5) == 0 { wall } else { 1 + rng.below(3) })
      grid.lay_terrain(edit batch, cell, terrain[cell])
    }

    reader.read_changes(planner.apply(batch))

    before_goal = Clock.monotonic()
    if round % batches_per_goal_move == 0 {
      edit goal = goals[round / batches_per_goal_move % goal_count]
      next = if goal % side == side - 1 { goal - 1 } else { goal + 1 }
      batch = [:remove_goal(goal), :add_goal(next)]
      goal = next
      if terrain[next] == wall {
        terrain[next] = 1
        grid.lay_terrain(edit batch, next, 1)
      }

      reader.read_changes(planner.apply(batch))
    }

    before_paths = Clock.monotonic()
    for _ in 0..4 {
      if planner.path(rng.below(cell_count)) is some(path) { reader.read_path(path) }
    }

    on_cells += before_goal - before_cells
    on_goals += before_paths - before_goal
    on_paths += Clock.monotonic() - before_paths
  }

  Log.line("batches of cells: {on_cells}")
  Log.line("goal moves: {on_goals}")
  Log.line("paths: {on_paths}")
  Log.line("in all: {Clock.monotonic() - start}")
  Console.print("{reader.changes} changes, {reader.steps} steps, checksum {reader.checksum}")
  if reader.checksum != known_checksum { fail WrongChecksum {} }
}
