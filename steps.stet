// Stores each node's next step in a byte, so that following a path seldom misses the cache.
import ./lanes { Lane, Lanes, Offsets, lane_count }
import ./limits { max_nodes }

// A step's code is the lane that leads to it, or one of these.
pub const no_step = lane_count
pub const loose_step = lane_count + 1

pub type Steps {
  pub readonly codes: List<u8>,
  // The next step of each node whose code is loose_step. It only grows as far as the last of those.
  loose: List<u32> = [],
}
  claim every node, code in @codes {
    code <= no_step or (code == loose_step and node < @loose.size)
  }

pub fn Steps.new(node_count: Size) -> Steps {
  claim result.codes.size == node_count
  claim every node: Int { result.way(node) is :nowhere }

  Steps { codes: List.filled(node_count, u8(no_step)) }
}

pub fn Steps.add_node(edit self) {
  claim @codes.size == old @codes.size + 1
  claim every node: Int { @way(node) == (old self).way(node) }

  @codes.push(no_step)
}

pub inline fn Steps.get(self, lanes: Lanes, node: Int) -> Int? {
  proved require 0 <= node < @codes.size <= max_nodes
  claim result == @at(lanes.offsets, node)

  code = @codes[node]
  if code < lane_count { return node + lanes.offsets[code] }
  if code == no_step { none } else { Int(@loose[node]) }
}

pub inline fn Steps.set(edit self, lanes: Lanes, node: Int, step: Int?) {
  proved require 0 <= node < @codes.size <= max_nodes
  proved require if step is some(next) { 0 <= next < max_nodes }
  claim @has_only_changed(old self, node) and @at(lanes.offsets, node) == step

  next = step else {
    @codes[node] = no_step
    return
  }

  if lanes.between(node, next) is some(lane) {
    @set_lane(node, lane)
  } else {
    if node >= @loose.size { @loose.grow_to(node + 1, 0) }
    @codes[node] = loose_step
    @loose[node] = u32(next)
  }
}

pub inline fn Steps.set_lane(edit self, node: Int, lane: Lane) {
  proved require 0 <= node < @codes.size
  claim @has_only_changed(old self, node) and @way(node) is :along(stored) and stored == lane

  @codes[node] = u8(lane)
}

// Keeps each step leading to the same node, now that lanes have been given other offsets.
pub fn Steps.recode(edit self, earlier: Offsets, lanes: Lanes) {
  proved require @lead_to_nodes(earlier)
  claim @codes.size == old @codes.size
  claim every node: Int { @at(lanes.offsets, node) == (old self).at(earlier, node) }

  for node in 0..@codes.size {
    invariant every other: Int {
      if 0 <= other < node {
        @at(lanes.offsets, other) == (old self).at(earlier, other)
      } else {
        @way(other) == (old self).way(other)
      }
    }

    lane = Lane.of(@codes[node]) else continue
    if lanes.offsets[lane] != earlier[lane] { @set(lanes, node, node + earlier[lane]) }
  }
}

// The rest is only for claims.

pub spec type Way = nowhere | along(Lane) | to(Int)

pub spec fn Steps.way(self, node: Int) -> Way {
  opaque

  code = @codes.get(node) else return :nowhere
  if code < lane_count { return :along(code) }
  if code == no_step { :nowhere } else { :to(@loose[node]) }
}

// A node's next step, given where the lanes lead.
pub spec fn Steps.at(self, offsets: Offsets, node: Int) -> Int? {
  match @way(node) {
    :nowhere => none
    :along(lane) => node + offsets[lane]
    :to(next) => next
  }
}

// Whether each step leads to some other node, given where the lanes lead.
pub spec fn Steps.lead_to_nodes(self, offsets: Offsets) -> Bool {
  opaque

  @codes.size <= max_nodes and every node: Int {
    if @at(offsets, node) is some(next) { 0 <= next < max_nodes and next != node }
  }
}

pub spec fn Steps.has_only_changed(self, earlier: Steps, node: Int) -> Bool {
  @codes.size == earlier.codes.size
    and every other: Int { other == node or @way(other) == earlier.way(other) }
}
