// Compares the package with a model that works everything out afresh after each batch. The model is
// written from the spec, and shares no code with the package.
import random
import reroute { Change, ChangeKind, Edit, NoTrial, Planner, Route }

type Model { routes: List<Route?>, costs: Map<(Int, Int), Int> = Map(), goals: Set<Int> = Set() }

fn Model.new(node_count: Int) -> Model { Model { routes: List.filled(node_count, none) } }

fn Model.apply(edit self, batch: [Edit]) {
  for change in batch {
    match change {
      :set_edge(from, to, cost) => @costs[(from, to)] = cost
      :remove_edge(from, to) => _ = @costs.swap_remove((from, to))
      :add_goal(node) => _ = @goals.add(node)
      :remove_goal(node) => _ = @goals.swap_remove(node)
      :isolate_node(node) => @costs.retain((edge, _) => edge.0 != node and edge.1 != node)
    }
  }

  distances = @distances()
  for node, found in distances {
    best = @best_steps(distances, node)
    old_step = @next_step(node)
    next_step = if old_step is some(step) and best.has(step) { old_step } else { best.min() }
    @routes[node] = found.map(distance => Route { distance, next_step })
  }
}

fn Model.next_step(self, node: Int) -> Int? { (try @routes[node]).next_step }

fn Model.best_steps(self, distances: [Int?], node: Int) -> List<Int> {
  var best = List<Int>()
  for (from, to), cost in @costs {
    if from == node and distances[to] is some(onward) and distances[node] == cost + onward {
      best.push(to)
    }
  }

  best
}

// This is the Bellman-Ford algorithm.
fn Model.distances(self) -> List<Int?> {
  var distances: List<Int?> = List.filled(@routes.size, none)
  for goal in @goals { distances[goal] = 0 }
  loop {
    var is_settled = true
    for (from, to), cost in @costs {
      onward = distances[to] else continue
      if distances[from] is some(known) and known <= cost + onward { continue }
      distances[from] = cost + onward
      is_settled = false
    }

    if is_settled { return distances }
  }
}

// Follows next steps over the model's edges. Returns their total cost if they end at a goal.
fn Model.walk(self, planner: Planner, start: Int) -> Int? {
  var node = start, total = 0, visited = Set<Int>()
  while planner.next_step(node) is some(next) {
    expect not visited.has(node)
    visited.add(node)
    total += @costs[(node, next)]
    node = next
  }

  if @goals.has(node) { total } else { none }
}

fn differences(old_routes: [Route?], new_routes: [Route?]) -> List<Change> {
  var found = List<Change>()
  for node, before in old_routes {
    after = new_routes[node]
    kind: ChangeKind = match (before, after) {
      (none, some(_)) => :closer
      (some(_), none) => :cut_off
      (some(a), some(b)) if b.distance < a.distance => :closer
      (some(a), some(b)) if b.distance > a.distance => :farther
      (some(a), some(b)) if b.next_step != a.next_step => :rerouted
      else => continue
    }

    found.push(Change { node, kind, before, after })
  }

  found
}

fn apply_to_both(edit planner: Planner, edit model: Model, batch: [Edit]) {
  old_routes = copy model.routes
  model.apply(batch)
  expect planner.apply(batch) == differences(old_routes, model.routes)

  for node, route in model.routes {
    expect planner.route(node) == route
    expect model.walk(planner, node) == planner.distance(node)
    expect planner.is_goal(node) == model.goals.has(node)
  }

  for change in batch {
    if change is :set_edge(from, to, _) | :remove_edge(from, to) {
      expect planner.cost(from, to) == model.costs.get((from, to))
    } else if change is :isolate_node(node) {
      for other in 0..model.routes.size {
        expect planner.cost(node, other) == model.costs.get((node, other))
        expect planner.cost(other, node) == model.costs.get((other, node))
      }
    }
  }
}

// With few nodes and few costs, edits often meet each other, and routes often tie.
type SmallNode = Int where 0 <= it < 5
type SmallCost = Int where 1 <= it <= 3

type SmallEdit =
  | set_edge(SmallNode, SmallNode, SmallCost)
  | remove_edge(SmallNode, SmallNode)
  | add_goal(SmallNode)
  | remove_goal(SmallNode)
  | isolate_node(SmallNode)

fn widened(change: SmallEdit) -> Edit {
  match change {
    :set_edge(from, to, cost) => :set_edge(from, to, cost)
    :remove_edge(from, to) => :remove_edge(from, to)
    :add_goal(node) => :add_goal(node)
    :remove_goal(node) => :remove_goal(node)
    :isolate_node(node) => :isolate_node(node)
  }
}

test "a small map agrees with the model" (batches: List<List<SmallEdit>>) {
  var planner = Planner(5), model = Model(5)
  for batch in batches { apply_to_both(edit planner, edit model, batch.map(widened)) }
}

// Edges join nodes with nearby numbers and goals are rare, which makes for long routes.
fn random_edit(edit rng: random.Rng, node_count: Int, highest_cost: Int) -> Edit {
  from = rng.below(node_count)
  if rng.below(40) == 0 { return :isolate_node(from) }
  to = (from + rng.below(7) - 3).floor_mod(node_count)
  match rng.below(20) {
    0 => :add_goal(from - from % 10)
    1..=2 => :remove_goal(from - from % 10)
    3..=11 => :remove_edge(from, to)
    else => :set_edge(from, to, 1 + rng.below(highest_cost))
  }
}

test "a larger map agrees with the model over a long run" (seed: u64) {
  var rng = random.new(seed), planner = Planner(30), model = Model(30)
  highest_cost = [1, 3, 20, reroute.max_cost][rng.below(4)]
  for round in 0..40 {
    var batch = List<Edit>()
    for _ in 0..if round == 0 { 200 } else { rng.below(12) } {
      batch.push(random_edit(edit rng, 30, highest_cost))
    }

    apply_to_both(edit planner, edit model, batch)
  }
}

// A model's trial is a whole copy of it.
type Trials { planner: Planner, model: Model, saved: List<Model> = [] }

type TrialStep = begin | undo | keep | add_node

fn Trials.new(node_count: Int) -> Trials {
  Trials { planner: Planner(node_count), model: Model(node_count) }
}

fn Trials.apply(edit self, batch: [Edit]) { apply_to_both(edit @planner, edit @model, batch) }

fn Trials.preview(edit self, batch: [Edit]) {
  var edited = copy @model
  edited.apply(batch)
  expect @planner.preview(batch) == differences(@model.routes, edited.routes)
  @expect_same_reads()
}

fn Trials.take_step(edit self, step: TrialStep) {
  match step {
    :begin => {
      @planner.begin_trial()
      @saved.push(@model)
    }
    :undo => if @saved.pop() is some(start) {
      expect @planner.undo_trial() == differences(@model.routes, start.routes)
      @model = start
    } else {
      expect @planner.undo_trial() fails NoTrial {}
    }
    :keep => if @saved.pop() is some(start) {
      expect @planner.keep_trial() == differences(start.routes, @model.routes)
    } else {
      expect @planner.keep_trial() fails NoTrial {}
    }
    :add_node => {
      expect @planner.add_node() == @model.routes.size
      @model.routes.push(none)
      for edit start in @saved { start.routes.push(none) }
    }
  }

  @expect_same_reads()
}

fn Trials.expect_same_reads(self) {
  expect @planner.trial_count() == @saved.size and @planner.node_count() == @model.routes.size
  for node, route in @model.routes {
    expect @planner.route(node) == route and @planner.is_goal(node) == @model.goals.has(node)
    for to in 0..@model.routes.size {
      expect @planner.cost(node, to) == @model.costs.get((node, to))
    }
  }
}

type SmallCall = submit(List<SmallEdit>) | preview(List<SmallEdit>) | step(TrialStep)

test "trials on a small map agree with the model" (calls: List<SmallCall>) {
  var trials = Trials(5)
  for call in calls {
    match call {
      :submit(batch) => trials.apply(batch.map(widened))
      :preview(batch) => trials.preview(batch.map(widened))
      :step(step) => trials.take_step(step)
    }
  }

  while not trials.saved.is_empty() { trials.take_step(:undo) }
}

// The first batch is often inside a trial, so lanes open and distances lengthen there too.
test "trials on a larger map agree with the model over a long run" (seed: u64) {
  var rng = random.new(seed), trials = Trials(20)
  highest_cost = [1, 3, 20, 400, reroute.max_cost][rng.below(5)]
  for round in 0..30 {
    for _ in 0..rng.below(3) {
      trials.take_step(
        if rng.below(3) == 0 { :begin } else { TrialStep.all[rng.below(TrialStep.all.size)] }
      )
    }

    batch = List.filled_by(if round % 15 == 0 { 150 } else { rng.below(12) }, _ => {
      random_edit(edit rng, trials.planner.node_count(), highest_cost)
    })

    if rng.below(3) == 0 { trials.preview(batch) } else { trials.apply(batch) }
  }

  while not trials.saved.is_empty() { trials.take_step(:undo) }
}

// The first row's routes go by its wrapping edges, whose lanes a later row then takes.
test "a map that wraps round agrees with the model as it's laid" (seed: u64) {
  var rng = random.new(seed)
  (width, height) = (5 + rng.below(3), 4)
  var trials = Trials(width * height)
  trials.apply([:add_goal(width * height - 1 - rng.below(width))])
  for y in 0..height {
    var row = List<Edit>()
    for x in 0..width {
      for direction in [0, 1, 2, 3, 5, 6, 7, 8] {
        (to_x, to_y) = (x + direction % 3 - 1, y + direction / 3 - 1)
        to = to_y.floor_mod(height) * width + to_x.floor_mod(width)
        row.push(:set_edge(y * width + x, to, 1 + rng.below(3)))
      }
    }

    if rng.below(2) == 0 { trials.take_step(:begin) }
    if rng.below(2) == 0 { trials.preview(row) }
    trials.apply(row)
  }

  while not trials.saved.is_empty() { trials.take_step(:undo) }
}
