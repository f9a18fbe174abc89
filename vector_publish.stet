// Publishes the routes of a map whose distances are short. The common cases have the same effect as
// `publish_node` in repair.stet, which does whatever is left.
part of repair

// How far ahead memory is fetched.
const blocks_ahead = 4
const changes_ahead = 32

simd fn Repair.publish_short(
  edit self,
  network: Network,
  edit routes: Routes,
  blocks: [Block],
  edit changes: List<Change>,
) {
  require @estimates.short.size == network.lanes.node_count(),
    0 < network.lanes.node_count() <= max_vector_nodes

  simd.enable_gathers()
  for index, block in blocks {
    if blocks.get(index + blocks_ahead) is some(coming) { @prefetch(network.lanes, routes, coming) }
    var left = copy block
    while left.take_lowest() is some(node) {
      changes.prefetch(changes.size + changes_ahead)
      if @publish_if_kept(network.lanes, edit routes, node) is some(change) {
        changes.push(change)
      } else if @publish_if_in_lanes(network, edit routes, node) is some(change) {
        changes.push(change)
      } else {
        changes.push(@publish_node(network, edit routes, node))
      }
    }
  }
}

// Most nodes keep a step that's in a lane, and one look along that lane shows it.
inline fn Repair.publish_if_kept(
  edit self,
  lanes: Lanes,
  edit routes: Routes,
  node: Int,
) -> Change? {
  lane = try Lane.of(routes.steps.codes[node])
  next_step = node + lanes.offsets[lane]
  cost = lanes.cost_out(node, lane)
  distance = short_distance_in(@estimates.short[node])
  onward = short_distance_in(@estimates.short[next_step])
  if cost == no_edge or onward + cost != distance { return none }

  was = routes.distances.short[node]
  @estimates.set_short(node, distance)
  routes.distances.set_short(node, distance)
  change_of(node, Route { distance: was, next_step }, Route { distance, next_step })
}

// Gives a node the lowest-numbered of its best steps, if its old step and its edges are in lanes.
inline fn Repair.publish_if_in_lanes(
  edit self,
  network: Network,
  edit routes: Routes,
  node: Int,
) -> Change? {
  distance = short_distance_in(@estimates.short[node])
  if distance == 0 or distance == short_unreachable { return none }
  if routes.steps.codes[node] == loose_step or network.loose.of(node) is not none { return none }

  neighbors = network.lanes.neighbors_of(node)
  costs = network.lanes.costs_out(node, neighbors)
  onward = row_of(k => short_distance_in(@estimates.short[neighbors[k]]))
  best_steps = row_of(k => {
    is_best = (costs[k] != no_edge) & (onward[k] + costs[k] == distance)
    if is_best { neighbors[k] } else { i32.max_value() }
  })

  step = least_in(best_steps)
  before = routes.get(network, node)
  @estimates.set_short(node, distance)
  routes.distances.set_short(node, distance)
  routes.steps.set_lane(node, mask_where(k => best_steps[k] == step).trailing_zeros())
  change_of(node, before, Route { distance, next_step: Int(step) })
}

// Fetches what a block's nodes will need. On a grid, the row after theirs is the one that no
// earlier block has read.
inline fn Repair.prefetch(self, lanes: Lanes, routes: Routes, block: Block) {
  (lowest, highest) = (block.lowest(), block.highest())
  routes.steps.codes.prefetch(lowest)
  routes.steps.codes.prefetch(highest)
  for at in 0..=block_size by 16 {
    routes.distances.short.prefetch(min(lowest + at, highest))
    @estimates.short.prefetch(min(lowest + at, highest) + lanes.reach)
  }

  for at in 0..=block_size by 8 {
    lanes.from_neighbors.prefetch(min(lowest + at, highest) + lanes.reach)
  }
}
