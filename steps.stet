// Stores each node's next step in a byte, so that following a path seldom misses the cache.
import ./lanes { Lanes, lane_count }

// A step's code is the lane that leads to it, or one of these.
pub const no_step = lane_count
pub const loose_step = lane_count + 1

pub type Steps {
  pub codes: List<u8>,
  // The next step of each node whose code is loose_step. It only grows as far as the last of those.
  loose: List<u32> = [],
}

pub fn Steps.new(node_count: Size) -> Steps {
  Steps { codes: List.filled(node_count, u8(no_step)) }
}

pub fn Steps.add_node(edit self) { @codes.push(no_step) }

pub inline fn Steps.get(self, lanes: Lanes, node: Int) -> Int? {
  code = @codes[node]
  if code < lane_count { return node + lanes.offsets[code] }
  if code == no_step { none } else { Int(@loose[node]) }
}

pub inline fn Steps.set(edit self, lanes: Lanes, node: Int, step: Int?) {
  next = step else {
    @codes[node] = no_step
    return
  }

  if lanes.between(node, next) is some(lane) {
    @codes[node] = u8(lane)
  } else {
    if node >= @loose.size { @loose.grow_to(node + 1, 0) }
    @codes[node] = loose_step
    @loose[node] = u32(next)
  }
}

// Returns the nodes that the steps lead through, from the start to one that has no step.
pub fn Steps.follow(self, lanes: Lanes, start: Int) -> List<Int> {
  // On a grid, this fetches the rows around the start.
  for rows in -8..=8 { @codes.prefetch(start + rows * lanes.reach) }

  var nodes: List<Int> = [start], node = start
  while @get(lanes, node) is some(next) {
    // A path tends to keep its direction.
    @codes.prefetch(next + (next - node) * 4)
    @codes.prefetch(next + (next - node) * 16)
    nodes.push(next)
    node = next
  }

  nodes
}
