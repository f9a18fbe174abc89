// Lays a 1000 by 1000 eight-way map that wraps both ways, and checks that laying it row by row is
// as good as laying the edges that wrap last.
import reroute { Edit, Planner, Route }
import tasks
import /support/checks { check, memory_left }
import /support/maps { Grid, goal_moves }

const side = 1000
const grid = Grid { width: side, height: side, wraps: true }

data Slower { by_rows: Duration, wraps_last: Duration }
data Larger { by_rows: Int, wraps_last: Int }

fn torus(has_wraps_last: Bool) -> Planner {
  var batch: List<Edit> = [:add_goal(0)], held_back = List<Edit>()
  for cell in 0..side * side {
    grid.visit_neighbors(cell, to => {
      edge = Edit.set_edge(cell, to.cell, to.length)
      if to.is_wrapped and has_wraps_last { held_back.push(edge) } else { batch.push(edge) }
    })
  }

  batch.append(held_back)
  var planner = Planner(side * side)
  planner.apply(batch)
  planner
}

// Moves the goal five times on each. They take turns, so that other work slows both alike.
fn time_moves(edit by_rows: Planner, edit wraps_last: Planner) -> (Duration, Duration) {
  var rows_time = 0s, last_time = 0s
  for move, batch in goal_moves() {
    start = Clock.monotonic()
    listed = by_rows.apply(batch)
    middle = Clock.monotonic()
    expected = wraps_last.apply(batch)
    rows_time += middle - start
    last_time += Clock.monotonic() - middle
    check(listed == expected, "the list for move {move}")
  }

  (rows_time, last_time)
}

// Other work on the machine can only add time, so this takes the best of a few rounds.
fn compare_times(edit by_rows: Planner, edit wraps_last: Planner) {
  var rows_time = 1h, last_time = 1h
  for _ in 0..3 {
    times = time_moves(edit by_rows, edit wraps_last)
    rows_time = min(rows_time, times.0)
    last_time = min(last_time, times.1)
  }

  Console.print("five moves: {rows_time} by rows, {last_time} with the wraps last")
  if rows_time > last_time * 2 { fail Slower { by_rows: rows_time, wraps_last: last_time } }
}

fn main() {
  tasks.isolated(limits: tasks.Limits { memory: 1 << 32 }, () => {
    at_first = memory_left()
    var by_rows = torus(has_wraps_last: false)
    rows_size = at_first - memory_left()
    var wraps_last = torus(has_wraps_last: true)
    last_size = at_first - memory_left() - rows_size
    Console.print("laid: {rows_size} bytes by rows, {last_size} with the wraps last")

    check(by_rows.route(999_999) == Route { distance: 14, next_step: 0 }, "the corner")
    check(by_rows.route(500_500) == Route { distance: 7000, next_step: 499_499 }, "the middle")
    compare_times(edit by_rows, edit wraps_last)
    if rows_size > last_size + last_size / 4 {
      fail Larger { by_rows: rows_size, wraps_last: last_size }
    }
  })
}
