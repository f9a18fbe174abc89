// Why isolating a node comes to the same as removing its edges by name.
part of network

// Whether these edits only remove edges at a node, and name each one that it has after the earlier
// edits. They may come in any order.
pub spec fn are_removals_at(
  network: Network,
  earlier: [Edit],
  node: Int,
  removals: [Edit],
) -> Bool {
  (every change in removals {
    change is :remove_edge(from, to)
      and network.has(from)
      and network.has(to)
      and (from == node or to == node)
  })
    and every from: Int {
      every to: Int {
        if (from == node or to == node)
            and cost_after(earlier, from, to, network.edge(from, to)) is not none {
          names_edge(removals, from, to)
        }
      }
    }
}

pub proof fn isolating_is_removing(
  before: Network,
  earlier: [Edit],
  node: Int,
  removals: [Edit],
  later: [Edit],
  after: Network,
) {
  spec isolation = [Edit.isolate_node(node)]

  require are_removals_at(before, earlier, node, removals)
  require is_edited(before, earlier + isolation + later, after)

  claim is_edited(before, earlier + removals + later, after)

  prove every from: Int {
    every to: Int {
      cost_after(earlier + isolation + later, from, to, before.edge(from, to))
        == cost_after(earlier + removals + later, from, to, before.edge(from, to))
    }
  } by {
    costs_follow_on(earlier + isolation, later, from, to, before.edge(from, to))
    costs_follow_on(earlier + removals, later, from, to, before.edge(from, to))
    costs_follow_on(earlier, removals, from, to, before.edge(from, to))
    removals_remove(removals, from, to, cost_after(earlier, from, to, before.edge(from, to)))
  }

  prove every other: Int {
    is_goal_after(earlier + isolation + later, other, before.is_goal(other))
      == is_goal_after(earlier + removals + later, other, before.is_goal(other))
  } by {
    // Each batch makes `later` on the goals that its first part left.
    goals_follow_on(earlier + isolation, later, other, before.is_goal(other))
    goals_follow_on(earlier + removals, later, other, before.is_goal(other))

    // Those are the goals that `earlier` left, since removing an edge touches none.
    goals_follow_on(earlier, removals, other, before.is_goal(other))
  }
}

proof fn removals_remove(removals: [Edit], from: Int, to: Int, at_first: Int?) {
  require every change in removals { change is :remove_edge(_, _) }
  claim cost_after(removals, from, to, at_first)
    == if names_edge(removals, from, to) { none } else { at_first }

  if removals.size > 0 {
    removals_remove(removals[..removals.size - 1], from, to, at_first)
  }
}

proof fn costs_follow_on(first: [Edit], second: [Edit], from: Int, to: Int, at_first: Int?) {
  claim cost_after(first + second, from, to, at_first)
    == cost_after(second, from, to, cost_after(first, from, to, at_first))

  if second.size > 0 {
    costs_follow_on(first, second[..second.size - 1], from, to, at_first)
  }
}

proof fn goals_follow_on(first: [Edit], second: [Edit], node: Int, at_first: Bool) {
  claim is_goal_after(first + second, node, at_first)
    == is_goal_after(second, node, is_goal_after(first, node, at_first))

  if second.size > 0 {
    goals_follow_on(first, second[..second.size - 1], node, at_first)
  }
}
