// A program that makes every call and every kind of edit. slow/callers.sh ships it.
import reroute { Change, Edit, Planner, max_cost }

fn show(title: Str, changes: [Change]) {
  turns = changes.count(change => change.is_step_different())
  Console.print("{title}: {changes.size} changed, {turns} turned")
}

fn main() {
  var planner = Planner(3)
  porch = planner.add_node()
  floor: List<Edit> = [
    :add_goal(0),
    :set_edge(1, 0, 5),
    :set_edge(2, 0, max_cost),
    :set_edge(2, 1, 2),
    :set_edge(porch, 2, 1),
  ]

  show("laid", planner.apply(floor))
  show("previewed", planner.preview([:remove_edge(2, 1)]))

  planner.begin_trial()
  planner.apply([:isolate_node(1)])
  planner.begin_trial()
  planner.apply([:remove_goal(0), :add_goal(2)])
  show("kept", planner.keep_trial())
  show("undone", planner.undo_trial())

  planner.apply([:set_edge(0, 1, 0)]) catch refusal { Console.print("{refusal}") }
  planner.undo_trial() catch refusal { Console.print("{refusal}") }

  Console.print("{planner.node_count()} nodes, {planner.trial_count()} trials")
  if planner.route(porch) is some(route) { Console.print("{route.distance} to go") }
  if planner.distance(2) is some(distance) { Console.print("{distance} from 2") }
  if planner.next_step(2) is some(step) { Console.print("by {step}") }
  if planner.cost(2, 1) is some(cost) { Console.print("for {cost}") }
  if planner.path(porch) is some(path) and planner.is_goal(0) { Console.print("along {path}") }
}
