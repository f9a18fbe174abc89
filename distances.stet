// Stores a distance for each node, in 32 bits until one of them needs more.
import ./network { max_cost }

// The distance of a node that's cut off. It's more than any route costs, and adding an edge's cost
// to it doesn't overflow.
pub const unreachable = Int.max_value() - max_cost

// The same for a short distance and a lane's cost. Its bits are also those of a short distance.
pub const short_unreachable = (1 << 30) - 1

// The repair marks a distance as revised by setting its sign bit, so that one comparison says
// whether it's either revised or below some limit.
pub inline fn revised(distance: Int) -> Int { distance | Int.min_value() }
pub inline fn distance_in(estimate: Int) -> Int { estimate & Int.max_value() }
pub inline fn is_revised(estimate: Int) -> Bool { estimate < 0 }

pub inline fn short_revised(distance: i32) -> i32 { distance | i32.min_value() }
pub inline fn short_distance_in(estimate: i32) -> i32 { estimate & short_unreachable }

// One of the lists is always empty.
pub type Distances { pub short: List<i32>, long: List<Int> = [] }

pub fn Distances.new(node_count: Size) -> Distances {
  Distances { short: List.filled(node_count, i32(short_unreachable)) }
}

pub fn Distances.size(self) -> Int { @short.size + @long.size }

pub inline fn Distances.are_short(self) -> Bool { @long.is_empty() }

pub fn Distances.add_node(edit self) {
  if @are_short() { @short.push(short_unreachable) } else { @long.push(unreachable) }
}

pub inline fn Distances.get(self, node: Int) -> Int {
  if @are_short() { lengthened(@short[node]) } else { @long[node] }
}

pub inline fn Distances.set(edit self, node: Int, estimate: Int) {
  if @are_short() {
    if shortened(estimate) is some(short) {
      @short[node] = short
      return
    }

    @lengthen()
  }

  @long[node] = estimate
}

fn Distances.lengthen(edit self) { @long = @short.take().map(lengthened) }

inline fn lengthened(short: i32) -> Int {
  distance = short_distance_in(short)
  mark = Int(short) & Int.min_value()
  mark | (if distance == short_unreachable { unreachable } else { Int(distance) })
}

inline fn shortened(estimate: Int) -> i32? {
  distance = distance_in(estimate)
  if short_unreachable <= distance and distance != unreachable { return none }
  short = if distance == unreachable { short_unreachable } else { i32(distance) }
  if is_revised(estimate) { short_revised(short) } else { short }
}
