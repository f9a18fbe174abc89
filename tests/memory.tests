// Checks that the memory that a map needs depends on its size, and not on how long it's been used.
import reroute { Edit, Planner }
import tasks

const crowd = 8000

// A crowd's edges, a batch and its change list take less than half of this.
const allowance = tasks.Limits { memory: 1000 * crowd }

// Nodes 0 and 1 are a goal and a hub, and the rest are the crowd, which all lead to the hub.
fn crowd_edges(cost: Int) -> List<Edit> {
  List.filled_by(crowd, i => Edit.set_edge(2 + i, 1, cost))
}

test "a hub whose way out keeps getting cheaper doesn't use up the memory" {
  tasks.isolated(limits: allowance, () => {
    var planner = Planner(2 + crowd)
    planner.apply(crowd_edges(1) + [Edit.add_goal(0)])
    for cost in reverse 1..100 {
      expect planner.apply([:set_edge(1, 0, cost)]).size == 1 + crowd
    }
  })
}
