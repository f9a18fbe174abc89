// Moves a portal that 5,000 nodes lead to along a road, and checks that memory levels off.
import reroute { Change, ChangeKind, Edit, Planner, Route }
import tasks
import /support/checks { check }
import /support/maps { road }

const road_size = 10_000
const crowd = 5000
const first_in_crowd = road_size - crowd
const last_node = road_size - 1
const site_count = 2000

// One round needs about a third of this.
const allowance = tasks.Limits { memory: 16_000_000 }

fn road_map() -> Planner {
  var planner = Planner(road_size)
  planner.apply(road(road_size, 300))
  planner
}

fn opening(site: Int) -> List<Edit> {
  List.filled_by(crowd, i => Edit.set_edge(first_in_crowd + i, site, 5000))
}

fn closing(site: Int) -> List<Edit> {
  List.filled_by(crowd, i => Edit.remove_edge(first_in_crowd + i, site))
}

fn check_crowd(changes: [Change], kind: ChangeKind) {
  check(changes.size == crowd, "the number of changes")
  for i, change in changes {
    check(change.node == first_in_crowd + i and change.kind == kind, "a change")
  }
}

fn open_and_close() {
  var planner = road_map()
  for site in 0..site_count {
    check_crowd(planner.apply(opening(site)), :closer)
    if site == site_count - 1 {
      check(planner.route(last_node) == Route { distance: 604_700, next_step: 1999 }, "the portal")
    }

    check_crowd(planner.apply(closing(site)), :farther)
  }

  check(planner.route(last_node) == Route { distance: 2_999_700, next_step: 9998 }, "the road")
}

fn only_preview() {
  var planner = road_map()
  routes = List.filled_by(road_size, node => planner.route(node))
  for site in 0..site_count {
    check_crowd(planner.preview(opening(site)), :closer)
    for node, route in routes {
      check(planner.route(node) == route, "a route after a preview")
    }
  }
}

fn main() {
  tasks.isolated(limits: allowance, open_and_close)
  tasks.isolated(limits: allowance, only_preview)
}
