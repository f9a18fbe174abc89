// What the hand-written cases share. The two models use none of this, so that they stay
// independent.
import reroute { Change, ChangeKind, Planner, Route }

// The map in the README's first example. 0 is the goal, and 3 is as far from it by 1 as by 2. It
// starts out by 1.
pub fn diamond() -> Planner {
  var planner = Planner(4)
  planner.apply([
    :add_goal(0),
    :set_edge(1, 0, 5),
    :set_edge(2, 0, 6),
    :set_edge(3, 1, 2),
    :set_edge(3, 2, 1),
  ])

  planner
}

pub const at_goal = Route { distance: 0, next_step: none }

pub fn via(distance: Size, step: Int) -> Route { Route { distance, next_step: step } }

pub fn change(node: Int, kind: ChangeKind, before: Route?, after: Route?) -> Change {
  Change { node, kind, before, after }
}

pub fn routes(planner: Planner) -> List<Route?> {
  List.filled_by(planner.node_count(), node => planner.route(node))
}
