// Tries walls and doors on a 1000 by 1000 eight-way map, and checks that it's cheap and leaves no
// trace in the routes. Then it does the same for a deep stack of trials.
import random
import reroute { Edit, Planner, Route }
import tasks
import /support/checks { memory_left }
import /support/maps { Grid, wall }

const side = 1000
const cell_count = side * side
const grid = Grid { width: side, height: side }
const wall_count = 10_000
const door_swings = 100_000
const depth = 200_000

// A copy takes hundreds of times as long as putting a wall back by hand.
const max_slowdown = 5

// This is less than a byte for each of the door's batches.
const max_growth = door_swings

data RouteChanged { node: Int }
data EdgeLost { node: Int }
data SlowToKeep { beginning: Duration, keeping: Duration }
data TrialGrew { growth: Int }
data SlowerThanByHand { previewed: Duration, by_hand: Duration }

fn edges_into(cell: Int, terrain: Int) -> List<Edit> {
  var batch = List<Edit>()
  grid.lay_terrain(edit batch, cell, terrain)
  batch
}

fn expect_routes(planner: Planner, routes: [Route?]) {
  for node, route in routes {
    if planner.route(node) != route { fail RouteChanged { node } }
  }
}

// The two take turns in short runs, so that other work on the machine slows both alike.
fn time_walls(edit planner: Planner, terrain: [Int], cells: [Int]) {
  var rebuilt = copy planner, previewed = 0s, by_hand = 0s, changes = 0
  for run in cells.chunks(100) {
    walls = run.map(cell => (edges_into(cell, wall), edges_into(cell, terrain[cell])))
    start = Clock.monotonic()
    for (shutting, _) in walls { changes += planner.preview(shutting).size }

    middle = Clock.monotonic()
    for (shutting, opening) in walls {
      rebuilt.apply(shutting)
      rebuilt.apply(opening)
    }

    previewed += middle - start
    by_hand += Clock.monotonic() - middle
  }

  Console.print("{cells.size} walls, {changes} changes: {previewed} previewed, {by_hand} by hand")
  if previewed > by_hand * max_slowdown { fail SlowerThanByHand { previewed, by_hand } }
}

// Works on a copy, since only memory that's allocated inside a limit counts against it.
fn swing_door(original: Planner, door: Int, terrain: Int, routes: [Route?]) {
  var planner = copy original
  (shutting, opening) = (edges_into(door, wall), edges_into(door, terrain))
  start = Clock.monotonic()
  planner.begin_trial()
  var room_at_first = 0, changes = 0
  for swing in 0..door_swings {
    if swing == 100 { room_at_first = memory_left() }
    changes += planner.apply(shutting).size + planner.apply(opening).size
  }

  growth = room_at_first - memory_left()
  planner.undo_trial()
  took = Clock.monotonic() - start
  Console.print("{door_swings} swings, {changes} changes: {took}, and {growth} more bytes")
  if growth > max_growth { fail TrialGrew { growth } }
  expect_routes(planner, routes)
}

// Each trial shuts one more edge, and nobody is cut off, since there's no goal. If each keep copied
// all the notes from inside it, this would take minutes.
fn keep_deep_stack() {
  var planner = Planner(depth + 1)
  planner.apply(List.filled_by(depth, node => Edit.set_edge(node, node + 1, 1)))
  start = Clock.monotonic()
  for node in 0..depth {
    planner.begin_trial()
    planner.apply([:remove_edge(node, node + 1)])
  }

  begun = Clock.monotonic()
  while planner.trial_count() > 1 { planner.keep_trial() }
  (beginning, keeping) = (begun - start, Clock.monotonic() - begun)
  Console.print("{depth} trials deep: {beginning} to begin and edit, {keeping} to keep")
  if keeping > beginning * 100 { fail SlowToKeep { beginning, keeping } }

  planner.undo_trial()
  for node in 0..depth {
    if planner.cost(node, node + 1) != 1 { fail EdgeLost { node } }
  }
}

fn main() {
  var rng = random.new(1), planner = Planner(cell_count)
  terrain = List.filled_by(cell_count, _ => 1 + rng.below(3))
  var floor = List.filled_by(8, _ => Edit.add_goal(rng.below(cell_count)))
  for cell, kind in terrain { floor.append(edges_into(cell, kind)) }
  planner.apply(floor)
  routes = List.filled_by(cell_count, node => planner.route(node))

  time_walls(edit planner, terrain, List.filled_by(wall_count, _ => rng.below(cell_count)))
  expect_routes(planner, routes)

  // The door is on somebody's route, ten steps from a corner.
  door = (planner.path(0) else panic("the map has no walls"))[10]
  tasks.isolated(limits: tasks.Limits { memory: 1 << 30 }, () => {
    swing_door(planner, door, terrain[door], routes)
  })

  keep_deep_stack()
}
