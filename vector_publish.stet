// Publishes the routes of a map whose distances are short. The common cases have the same effect as
// `publish_node` in repair.stet, which does whatever is left.
part of repair

// How far ahead memory is fetched.
const blocks_ahead = 4
const changes_ahead = 32

simd fn Repair.publish_short(
  edit self,
  network: Network,
  edit routes: Routes,
  blocks: [Block],
  edit changes: List<Change>,
) {
  require @estimates.short.size == network.lanes.node_count(),
    0 < network.lanes.node_count() <= max_vector_nodes
  proved require @is_publishing(network, routes, changes) and @has_pending(blocks, 0)
  claim @is_publishing(network, routes, changes) and @has_pending(blocks, blocks.size)

  simd.enable_gathers()
  for index, block in blocks {
    invariant @is_publishing(network, routes, changes) and @has_pending(blocks, index)

    if blocks.get(index + blocks_ahead) is some(coming) { @prefetch(network.lanes, routes, coming) }
    var left = copy block
    while left.take_lowest() is some(node) {
      decreases left.bits
      invariant @is_publishing(network, routes, changes) and @is_partway(blocks, index, left)
      invariant @estimates.are_short()

      @publish_short_node(network, edit routes, node, edit changes)
    }
  }
}

inline fn Repair.publish_short_node(
  edit self,
  network: Network,
  edit routes: Routes,
  node: Int,
  edit changes: List<Change>,
) {
  proved require @can_publish_short(network) and @publication(routes).is_next(node, changes)
  claim @publication(routes).has_passed((old self).publication(old routes), node, changes)

  spec before = @publication(routes)
  proof a_pending_node_can_be_published(before, node)
  changes.prefetch(changes.size + changes_ahead)
  if @publish_if_kept(network.lanes, edit routes, node) is some(change) {
    changes.push(change)
  } else if @publish_if_in_lanes(network, edit routes, node) is some(change) {
    changes.push(change)
  } else {
    changes.push(@publish_node(network, edit routes, node))
  }

  proof publishing_goes_on(before, @publication(routes), node, old changes, changes)
}

// Most nodes keep a step that's in a lane, and one look along that lane shows it.
inline fn Repair.publish_if_kept(
  edit self,
  lanes: Lanes,
  edit routes: Routes,
  node: Int,
) -> Change? {
  proved require @can_publish_short(@network) and identical(lanes, @network.lanes)
  proved require @publication(routes).can_publish(node)
  claim if result is some(change) {
    @publication(routes).has_published((old self).publication(old routes), node, change)
  } else {
    identical(self, old self) and identical(routes, old routes) and not @keeps_a_lane(routes, node)
  }

  lane = try Lane.of(routes.steps.codes[node])
  next_step = node + lanes.offsets[lane]
  cost = lanes.cost_out(node, lane)
  distance = short_distance_in(@estimates.short[node])
  onward = short_distance_in(@estimates.short[next_step])
  if cost == no_edge or onward + cost != distance { return none }

  was = routes.distances.short[node]
  @estimates.set_short(node, distance)
  routes.distances.set_short(node, distance)
  change_of(node, Route { distance: was, next_step }, Route { distance, next_step })
}

// Gives a node the lowest-numbered of its best steps, if its old step and its edges are in lanes.
inline fn Repair.publish_if_in_lanes(
  edit self,
  network: Network,
  edit routes: Routes,
  node: Int,
) -> Change? {
  proved require @can_publish_short(network) and @publication(routes).can_publish(node)
  proved require not @keeps_a_lane(routes, node)
  claim if result is some(change) {
    @publication(routes).has_published((old self).publication(old routes), node, change)
  } else {
    identical(self, old self) and identical(routes, old routes)
  }

  distance = short_distance_in(@estimates.short[node])
  if distance == 0 or distance == short_unreachable { return none }
  if routes.steps.codes[node] == loose_step or network.loose.of(node) is not none { return none }

  (step, lane) = lowest_best_step(network, @estimates, node, distance)
  before = routes.get(network, node)
  @estimates.set_short(node, distance)
  routes.distances.set_short(node, distance)
  routes.steps.set_lane(node, lane)
  change_of(node, before, Route { distance, next_step: step })
}

// Returns the lowest-numbered of a node's best steps, and the lane that leads to it.
inline fn lowest_best_step(
  network: Network,
  estimates: Distances,
  node: Int,
  distance: i32,
) -> (Int, Lane) {
  proved require network.has(node) and network.is_all_in_lanes(node)
  proved require estimates.short.size == network.node_count() <= max_vector_nodes
  proved require distance == estimates.of(node) and distance < short_unreachable
  proved require any next in 0..network.node_count() { is_exact(network, estimates, node, next) }
  claim result.0 == node + network.lanes.offsets[result.1]
  claim is_exact(network, estimates, node, result.0)
  claim every next: Int {
    if is_exact(network, estimates, node, next) { result.0 <= next }
  }

  neighbors = network.lanes.neighbors_of(node)
  costs = network.lanes.costs_out(node, neighbors)
  var onward: Row = [0; lane_count]
  for k in 0..lane_count { onward[k] = short_distance_in(estimates.short[neighbors[k]]) }
  best_steps = row_of(k => {
    is_best = (costs[k] != no_edge) & (onward[k] + costs[k] == distance)
    if is_best { neighbors[k] } else { i32.max_value() }
  })

  proof lanes_are_edges(network, node)
  prove every k in 0..lane_count {
    next = node + network.lanes.offsets[k]
    best_steps[k] == if is_exact(network, estimates, node, next) { next } else { i32.max_value() }
  }

  step = least_in(best_steps)
  (step, mask_where(k => best_steps[k] == step).trailing_zeros())
}

// Fetches what a block's nodes will need. On a grid, the row after theirs is the one that no
// earlier block has read.
inline fn Repair.prefetch(self, lanes: Lanes, routes: Routes, block: Block) {
  (lowest, highest) = (block.lowest(), block.highest())
  routes.steps.codes.prefetch(lowest)
  routes.steps.codes.prefetch(highest)
  for at in 0..=block_size by 16 {
    routes.distances.short.prefetch(min(lowest + at, highest))
    @estimates.short.prefetch(min(lowest + at, highest) + lanes.reach)
  }

  for at in 0..=block_size by 8 {
    lanes.from_neighbors.prefetch(min(lowest + at, highest) + lanes.reach)
  }
}

// The rest is only for claims.

spec fn Repair.can_publish_short(self, network: Network) -> Bool {
  identical(@network, network)
    and network.node_count() <= max_vector_nodes
    and @estimates.are_short()
}

// Whether a node's old step is along an edge in a lane, and is still among the best.
spec fn Repair.keeps_a_lane(self, routes: Routes, node: Int) -> Bool {
  routes.steps.way(node) is :along(lane)
    and @network.lanes.edge(node, node + @network.lanes.offsets[lane]) != no_edge
    and is_exact(@network, @estimates, node, node + @network.lanes.offsets[lane])
}
