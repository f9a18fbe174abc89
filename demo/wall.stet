// Lets a player build a wall only if it cuts nobody off. README.md shows this program.
import reroute { Edit, Planner }

fn build_wall(edit planner: Planner, a: Int, b: Int) {
  wall: List<Edit> = [:remove_edge(a, b), :remove_edge(b, a)]
  if planner.preview(wall).first_where(change => change.kind == :cut_off) is some(change) {
    Console.print("no wall between {a} and {b}: it would cut off {change.node}")
  } else {
    planner.apply(wall)
    Console.print("built a wall between {a} and {b}")
  }
}

fn main() {
  // Four rooms in a ring, with the exit in room 0.
  var planner = Planner(4)
  planner.apply([:add_goal(0)])
  for (a, b) in [(0, 1), (1, 2), (2, 3), (3, 0)] {
    planner.apply([:set_edge(a, b, 1), :set_edge(b, a, 1)])
  }

  // The player may yet cancel, so the walls go in a trial.
  planner.begin_trial()
  build_wall(edit planner, 0, 1)
  build_wall(edit planner, 1, 2)

  // They confirm, and the units are told once. To cancel, call `undo_trial` instead.
  for change in planner.keep_trial() { Console.print("{change.node} was {change.kind}") }
}
