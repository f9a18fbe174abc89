// A program that uses the package. It shows the way out from each cell of a floor plan, as doors
// shut and open.
import reroute { Change, Edit, Planner }

// A # is a wall, a D is a door that's open at first, and an X is an exit.
const plan: List<Text> = [
  "###########",
  "#X..#.....#",
  "#...D.....#",
  "#...#.....#",
  "#.#####D###",
  "#.....D...#",
  "###########",
]

const width = 11
const height = 7
const north_door = 2 * width + 4
const south_door = 5 * width + 6

// Cells are numbered row by row, and each is a node.
fn tile(cell: Int) -> u8 { plan[cell / width][cell % width] }

// Returns the edits that let people step into a cell.
fn open(cell: Int) -> List<Edit> { neighbors(cell).map(from => Edit.set_edge(from, cell, 1)) }

// Edges are one-way, so whoever is in the doorway can still step out of it.
fn shut(cell: Int) -> List<Edit> { neighbors(cell).map(from => Edit.remove_edge(from, cell)) }

fn neighbors(cell: Int) -> List<Int> {
  [cell - width, cell - 1, cell + 1, cell + width].filter(other => tile(other) != '#')
}

fn symbol(planner: Planner, cell: Int) -> Str {
  if tile(cell) == '#' { return "#" }
  if planner.is_goal(cell) { return "X" }
  next = planner.next_step(cell) else return "?"
  if next == cell - 1 { return "<" }
  if next == cell + 1 { return ">" }
  if next < cell { "^" } else { "v" }
}

// Draws each cell's next step, and beside that, how the cell changed.
fn show(title: Str, planner: Planner, changes: [Change]) {
  var marks = List.filled_by(width * height, cell => if tile(cell) == '#' { "#" } else { "." })
  for change in changes {
    marks[change.node] = match change.kind {
      :closer => "-"
      :farther => "+"
      :rerouted => "~"
      :cut_off => "?"
    }
  }

  turned = changes.count(change => change.is_step_different())
  Console.print("\n{title}: {changes.size} changed, {turned} with a different step.")
  for row in 0..height {
    steps = List.filled_by(width, column => symbol(planner, row * width + column)).join(" ")
    Console.print("{steps}     {marks[row * width..(row + 1) * width].join(" ")}")
  }
}

fn main() {
  var planner = Planner(width * height), floor = List<Edit>()
  for cell in 0..width * height {
    if tile(cell) != '#' { floor.append(open(cell)) }
    if tile(cell) == 'X' { floor.push(:add_goal(cell)) }
  }

  Console.print("Left: the next step. Right: - closer, + farther, ~ rerouted, ? cut off.")
  var changes = planner.apply(floor)
  show("The floor is laid", planner, changes)

  changes = planner.apply(shut(north_door))
  show("The north door shuts", planner, changes)

  changes = planner.apply(shut(south_door))
  show("The south door shuts too", planner, changes)

  changes = planner.apply(open(north_door) + open(south_door))
  show("Both doors open", planner, changes)
}
