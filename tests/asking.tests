// Checks that a preview or an undo leaves later batches as fast as they were. It counts the steps
// that they take, which don't vary as times do.
import reroute { Edit, Planner, max_cost }
import runtime

const side = 16
const cell_count = side * side

type Cell = Int where 0 <= it < cell_count

// A four-way grid whose costs are spread over a range that starts here.
fn grid(lowest_cost: Int) -> Planner {
  var planner = Planner(cell_count), batch: List<Edit> = [:add_goal(0)]
  for cell in 0..cell_count {
    for next in [cell - side, cell - 1, cell + 1, cell + side] {
      cost = lowest_cost + (cell * 7 + next * 13).floor_mod(lowest_cost)
      if 0 <= next < cell_count { batch.push(:set_edge(cell, next, cost)) }
    }
  }

  planner.apply(batch)
  planner
}

fn steps_so_far() -> Int { runtime.read(:test_steps) else panic("this is a test") }

fn steps_to_move_goal(edit planner: Planner) -> Int {
  start = steps_so_far()
  planner.apply([:remove_goal(0), :add_goal(cell_count - 1)])
  planner.apply([:remove_goal(cell_count - 1), :add_goal(0)])
  steps_so_far() - start
}

type Asking = preview | undo | keep_then_undo | preview_in_kept_trial

fn ask(edit planner: Planner, how: Asking, batch: [Edit]) {
  match how {
    :preview => _ = planner.preview(batch)
    :undo => {
      planner.begin_trial()
      planner.apply(batch)
      planner.undo_trial()
    }
    :keep_then_undo => {
      planner.begin_trial()
      planner.begin_trial()
      planner.apply(batch)
      planner.keep_trial()
      planner.undo_trial()
    }
    :preview_in_kept_trial => {
      planner.begin_trial()
      _ = planner.preview(batch)
      planner.keep_trial()
    }
  }
}

// Edges that are side by side, from one cell on. Enough of them open a pair of lanes.
data Shortcuts {
  from: Cell,
  to: Cell,
  count: Int where 1 <= it <= 40,
  cost_bits: Int where 0 <= it < 22,
}

fn Shortcuts.edits(self) -> List<Edit> {
  List.filled_by(min(@count, cell_count - max(@from, @to)), i => {
    Edit.set_edge(@from + i, @to + i, 1 << @cost_bits)
  })
}

test "edges that were only asked about don't slow later batches" (how: Asking, asked: Shortcuts) {
  var planner = grid(each(10, 100, 1000))
  var never_asked = copy planner
  ask(edit planner, how, asked.edits())
  (steps, expected) = (steps_to_move_goal(edit planner), steps_to_move_goal(edit never_asked))
  expect steps <= expected + expected / 20
}
