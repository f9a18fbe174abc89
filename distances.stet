// Stores a distance for each node, in 32 bits until one of them needs more.
import ./limits { max_cost, max_nodes }

// The distance of a node that's cut off. It's more than any route costs, and adding an edge's cost
// to it doesn't overflow.
pub const unreachable = Int.max_value() - max_cost

// The same for a short distance and a lane's cost. Its bits are also those of a short distance.
pub const short_unreachable = (1 << 30) - 1

// The repair marks a distance as revised by setting its sign bit, so that one comparison says
// whether it's either revised or below some limit.
pub inline fn revised(distance: Int) -> Int {
  claim if distance >= 0 { result == distance + Int.min_value() }

  distance | Int.min_value()
}

pub inline fn distance_in(estimate: Int) -> Int {
  claim result == unmarked(estimate)

  estimate & Int.max_value()
}

pub inline fn is_revised(estimate: Int) -> Bool { estimate < 0 }

pub inline fn short_revised(distance: i32) -> i32 {
  claim if distance >= 0 { result == distance + i32.min_value() }

  distance | i32.min_value()
}

pub inline fn short_distance_in(estimate: i32) -> i32 {
  claim if is_short(estimate) { result == short_unmarked(estimate) }

  estimate & short_unreachable
}

pub type Distances { pub readonly short: List<i32>, long: List<Int> = [] }
  claim @short.is_empty() or @long.is_empty()
  claim @short.size <= max_nodes and @long.size <= max_nodes
  claim every estimate in @short { is_short(estimate) }
  claim every estimate in @long { unmarked(estimate) <= unreachable }

pub fn Distances.new(node_count: Size) -> Distances {
  proved require node_count <= max_nodes
  claim result.size() == node_count and result.are_short()
  claim every node: Int { result.at(node) == unreachable }

  Distances { short: List.filled(node_count, i32(short_unreachable)) }
}

pub fn Distances.size(self) -> Int { @short.size + @long.size }

pub inline fn Distances.are_short(self) -> Bool { @long.is_empty() }

pub fn Distances.add_node(edit self) {
  proved require @size() < max_nodes
  claim @size() == (old self).size() + 1 and @are_short() == (old self).are_short()
  claim every node: Int { @at(node) == (old self).at(node) }

  if @are_short() { @short.push(short_unreachable) } else { @long.push(unreachable) }
}

pub inline fn Distances.get(self, node: Int) -> Int {
  proved require 0 <= node < @size()
  claim result == @at(node)

  if @are_short() { lengthened(@short[node]) } else { @long[node] }
}

pub inline fn Distances.set(edit self, node: Int, estimate: Int) {
  proved require 0 <= node < @size() and unmarked(estimate) <= unreachable
  claim @is_set(old self, node, estimate)

  if @are_short() {
    if shortened(estimate) is some(short) {
      @short[node] = short
      return
    }

    @lengthen()
  }

  @long[node] = estimate
}

// Does `set` while the distances are short.
pub inline fn Distances.set_short(edit self, node: Int, estimate: i32) {
  proved require 0 <= node < @short.size and is_short(estimate)
  claim @is_set(old self, node, long_form(estimate)) and @short.size == old @short.size

  @short[node] = estimate
}

fn Distances.lengthen(edit self) {
  proved require @long.is_empty()
  claim @long.size == old @short.size and @short.is_empty()
  claim every node: Int { @at(node) == (old self).at(node) }

  @long = @short.take().map(lengthened)
}

inline fn lengthened(short: i32) -> Int {
  claim if is_short(short) { result == long_form(short) }

  distance = short_distance_in(short)
  mark = Int(short) & Int.min_value()
  mark | (if distance == short_unreachable { unreachable } else { Int(distance) })
}

inline fn shortened(estimate: Int) -> i32? {
  claim if result is some(short) { is_short(short) and long_form(short) == estimate }
  claim (result is not none) == fits_short(estimate)

  distance = distance_in(estimate)
  if short_unreachable <= distance and distance != unreachable { return none }
  short = if distance == unreachable { short_unreachable } else { i32(distance) }
  if is_revised(estimate) { short_revised(short) } else { short }
}

// The rest is only for claims.

// An estimate's distance, without the mark that it may have.
pub spec fn unmarked(estimate: Int) -> Int {
  if estimate < 0 { estimate - Int.min_value() } else { estimate }
}

pub spec fn short_unmarked(estimate: Int) -> Int {
  if estimate < 0 { estimate - i32.min_value() } else { estimate }
}

pub spec fn is_short(estimate: Int) -> Bool { 0 <= short_unmarked(estimate) <= short_unreachable }

pub spec fn long_form(short: Int) -> Int {
  mark = if short < 0 { Int.min_value() } else { 0 }
  mark
    + if short_unmarked(short) == short_unreachable { unreachable } else { short_unmarked(short) }
}

// What's stored for a node, with its mark. A node that isn't on the map is cut off.
pub spec fn Distances.at(self, node: Int) -> Int {
  opaque

  claim 0 <= unmarked(result) <= unreachable
  claim if not 0 <= node < @size() { result == unreachable }
  claim if @are_short() { fits_short(result) }

  if @short.get(node) is some(short) { long_form(short) } else { @long.get(node) else unreachable }
}

// A node's distance, whether or not it's marked.
pub spec fn Distances.of(self, node: Int) -> Int { unmarked(@at(node)) }

pub spec fn fits_short(estimate: Int) -> Bool {
  unmarked(estimate) < short_unreachable or unmarked(estimate) == unreachable
}

// Whether these are the earlier distances, but with this estimate for one node.
pub spec fn Distances.is_set(self, earlier: Distances, node: Int, estimate: Int) -> Bool {
  @size() == earlier.size()
    and @are_short() == (earlier.are_short() and fits_short(estimate))
    and @at(node) == estimate
    and every other: Int { other == node or @at(other) == earlier.at(other) }
}
