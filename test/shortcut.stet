// Asks about a cheap shortcut on a 1000 by 1000 eight-way map, without building it, and checks that
// later batches are as fast as on a planner that was never asked.
import reroute { Change, Edit, Planner, Route }
import /support/maps { Grid, goal_moves }

const side = 1000
const grid = Grid { width: side, height: side, straight: 100, diagonal: 141 }
const shortcut: List<Edit> = [:set_edge(999_999, 999_998, 1)]

const its_change = Change {
  node: 999_999,
  kind: :closer,
  before: Route { distance: 140_859, next_step: 998_998 },
  after: Route { distance: 140_819, next_step: 999_998 },
}

data WrongList {}
data SlowerOnceAsked { asked: Duration, never_asked: Duration }

fn time_moves(edit planner: Planner) -> Duration {
  start = Clock.monotonic()
  for batch in goal_moves() { planner.apply(batch) }

  Clock.monotonic() - start
}

fn main() {
  var planner = Planner(side * side)
  planner.apply(grid.floor())
  var previewed = copy planner, undone = copy planner
  if previewed.preview(shortcut) != [its_change] { fail WrongList {} }
  undone.begin_trial()
  if undone.apply(shortcut) != [its_change] { fail WrongList {} }
  undone.undo_trial()

  // Other work on the machine can only add time, so this takes the best of a few turns.
  var never_asked = 1h, after_preview = 1h, after_undo = 1h
  for _ in 0..4 {
    never_asked = min(never_asked, time_moves(edit planner))
    after_preview = min(after_preview, time_moves(edit previewed))
    after_undo = min(after_undo, time_moves(edit undone))
  }

  Console.print("five moves: {never_asked}, {after_preview} if previewed, {after_undo} if undone")
  asked = max(after_preview, after_undo)
  if asked > never_asked * 2 { fail SlowerOnceAsked { asked, never_asked } }
}
