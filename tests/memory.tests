// Checks that the memory that a map needs depends on its size, and not on how long it's been used.
import random
import reroute { Edit, Planner }
import tasks
import /support/maps { road }

const crowd = 8000

// A crowd's edges, a batch and its change list take less than half of this.
const allowance = tasks.Limits { memory: 1000 * crowd }

// Nodes 0 and 1 are a goal and a hub, and the rest are the crowd, which all lead to the hub.
fn crowd_edges(cost: Int) -> List<Edit> {
  List.filled_by(crowd, i => Edit.set_edge(2 + i, 1, cost))
}

test "a hub whose way out keeps getting cheaper doesn't use up the memory" {
  tasks.isolated(limits: allowance, () => {
    var planner = Planner(2 + crowd)
    planner.apply(crowd_edges(1) + [Edit.add_goal(0)])
    for cost in reverse 1..100 {
      expect planner.apply([:set_edge(1, 0, cost)]).size == 1 + crowd
    }
  })
}

// The ways to change the whole crowd's routes at once.
type Upset = reprice_hub | reprice_crowd | cut_and_mend | move_goal

fn upset_crowd(edit planner: Planner, upset: Upset, cost: Int) {
  match upset {
    :reprice_hub => planner.apply([:set_edge(1, 0, cost)])
    :reprice_crowd => planner.apply(crowd_edges(cost))
    :cut_and_mend => {
      planner.apply([:remove_edge(1, 0)])
      planner.apply([:set_edge(1, 0, cost)])
    }
    :move_goal => {
      planner.apply([:remove_goal(0), :add_goal(1), :set_edge(1, 0, cost)])
      planner.apply([:remove_goal(1), :add_goal(0)])
    }
  }
}

test "no run of batches needs more memory than the map's size allows" (upset: Upset, seed: u64) {
  tasks.isolated(limits: allowance, () => {
    var rng = random.new(seed), planner = Planner(2 + crowd)
    lowest = [1, 10, 1 << 24][rng.below(3)]
    spread = [64, 200][rng.below(2)]
    planner.apply(crowd_edges(lowest) + [Edit.add_goal(0), Edit.set_edge(1, 0, lowest)])
    for _ in 0..100 {
      upset_crowd(edit planner, upset, lowest * (1 + rng.below(spread)))
    }

    expect planner.distance(1 + crowd) is not none
  })
}

// Each way of trying a batch again and again while one trial stays open.
type Retry = submit | preview | undo_inner | keep_inner

fn retry(edit planner: Planner, how: Retry, batch: [Edit]) {
  match how {
    :submit => planner.apply(batch)
    :preview => _ = planner.preview(batch)
    :undo_inner | :keep_inner => {
      planner.begin_trial()
      planner.apply(batch)
      if how == :undo_inner { planner.undo_trial() } else { planner.keep_trial() }
    }
  }
}

test "an open trial doesn't grow with the number of its batches" {
  how = each(Retry.all)
  tasks.isolated(limits: allowance, () => {
    var planner = Planner(2 + crowd)
    planner.apply(crowd_edges(1) + [Edit.add_goal(0), Edit.set_edge(1, 0, 1)])
    planner.begin_trial()
    for cost in 2..100 { retry(edit planner, how, crowd_edges(cost)) }

    planner.undo_trial()
    expect planner.distance(1 + crowd) == 2
  })
}

test "a deep stack of trials gives its memory back" {
  ending = each(Retry.undo_inner, Retry.keep_inner)
  tasks.isolated(limits: allowance, () => {
    var planners = List.filled_by(50, _ => Planner(1))
    for edit planner in planners {
      for _ in 0..crowd { planner.begin_trial() }
      for _ in 0..crowd {
        if ending == :undo_inner { planner.undo_trial() } else { planner.keep_trial() }
      }
    }

    expect planners.all(planner => planner.trial_count() == 0)
  })
}

const road_size = 600
const hub_size = 256

// A road, one hub and their batches take less than three quarters of this.
const road_allowance = tasks.Limits { memory: 2000 * road_size }

// The ways for a node to lose most of the edges that it had for a while.
type Closing = remove_all | leave_one | remove_one_by_one | isolate | undo | only_preview

// A hub joins its site to the far end of the road, in one direction or in both.
data Hub { cost: Int, leads_in: Bool, leads_out: Bool }

fn Hub.edges(self, site: Int) -> List<(Int, Int)> {
  var edges = List<(Int, Int)>()
  for node in road_size - hub_size..road_size {
    if @leads_in { edges.push((node, site)) }
    if @leads_out { edges.push((site, node)) }
  }

  edges
}

fn visit_site(edit planner: Planner, road_cost: Int, hub: Hub, site: Int, closing: Closing) {
  opening = hub.edges(site).map(((from, to)) => Edit.set_edge(from, to, hub.cost))
  removals = hub.edges(site).map(((from, to)) => Edit.remove_edge(from, to))
  if closing == :undo { planner.begin_trial() }
  if closing != :only_preview { planner.apply(opening) }
  match closing {
    :remove_all => planner.apply(removals)
    :leave_one => planner.apply(removals[1..])
    :remove_one_by_one => for removal in reverse removals { planner.apply([removal]) }
    :isolate => planner.apply([
      :isolate_node(site),
      :set_edge(site, site - 1, road_cost),
      :set_edge(site + 1, site, road_cost),
    ])
    :undo => planner.undo_trial()
    :only_preview => _ = planner.preview(opening)
  }
}

test "a map keeps no room for the hubs that it used to have" {
  set_time_limit(120s)
  (road_cost, cost) = (each(1, 300), each(255, reroute.max_cost))
  (leads_in, leads_out) = each((true, false), (false, true), (true, true))
  closing = each(Closing.all)
  tasks.isolated(limits: road_allowance, () => {
    var planner = Planner(road_size)
    planner.apply(road(road_size, road_cost))
    for site in 1..road_size - hub_size - 1 {
      visit_site(edit planner, road_cost, Hub { cost, leads_in, leads_out }, site, closing)
    }

    expect planner.distance(road_size - 1) is not none
  })
}
