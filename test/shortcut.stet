// Asks about a cheap shortcut on a 1000 by 1000 eight-way map, without building it, and checks that
// later batches are as fast as on a planner that was never asked.
import reroute { Change, Edit, Planner, Route }

const side = 1000
const shortcut: List<Edit> = [:set_edge(999_999, 999_998, 1)]

const its_change = Change {
  node: 999_999,
  kind: :closer,
  before: Route { distance: 140_859, next_step: 998_998 },
  after: Route { distance: 140_819, next_step: 999_998 },
}

data WrongList {}
data SlowerOnceAsked { asked: Duration, never_asked: Duration }

fn grid() -> Planner {
  var planner = Planner(side * side), batch: List<Edit> = [:add_goal(0)]
  for cell in 0..side * side {
    (x, y) = (cell % side, cell / side)
    for to_y in max(y - 1, 0)..=min(y + 1, side - 1) {
      for to_x in max(x - 1, 0)..=min(x + 1, side - 1) {
        if to_x == x and to_y == y { continue }
        cost = if to_x == x or to_y == y { 100 } else { 141 }
        batch.push(:set_edge(cell, to_y * side + to_x, cost))
      }
    }
  }

  planner.apply(batch)
  planner
}

fn time_moves(edit planner: Planner) -> Duration {
  var goal = 0
  start = Clock.monotonic()
  for next in [333_333, 777_123, 120_900, 555_555, 0] {
    planner.apply([:remove_goal(goal), :add_goal(next)])
    goal = next
  }

  Clock.monotonic() - start
}

fn main() {
  var planner = grid()
  var previewed = copy planner, undone = copy planner
  if previewed.preview(shortcut) != [its_change] { fail WrongList {} }
  undone.begin_trial()
  if undone.apply(shortcut) != [its_change] { fail WrongList {} }
  undone.undo_trial()

  // Other work on the machine can only add time, so this takes the best of a few turns.
  var never_asked = 1h, after_preview = 1h, after_undo = 1h
  for _ in 0..4 {
    never_asked = min(never_asked, time_moves(edit planner))
    after_preview = min(after_preview, time_moves(edit previewed))
    after_undo = min(after_undo, time_moves(edit undone))
  }

  Console.print("five moves: {never_asked}, {after_preview} if previewed, {after_undo} if undone")
  asked = max(after_preview, after_undo)
  if asked > never_asked * 2 { fail SlowerOnceAsked { asked, never_asked } }
}
