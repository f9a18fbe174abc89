// Holds the sweep's tasks, and hands them out a bucket at a time, nearest the goals first.
//
// A bucket covers a range of distances that's no wider than the cheapest edge, so none of its nodes
// can be on the best route of another, and its tasks can be done in any order. The next few buckets
// are a ring, and tasks beyond those wait in a heap.

// A step that may bring a node closer, once the distance at its far end can be trusted.
pub data Probe { node: u32, step: u32, cost: u32 }

// A node whose estimate fell to this distance, which may help the nodes before it.
pub data Spread { node: u32, distance: Int }

pub data Bucket {
  // Nodes whose next steps may no longer give them their distances.
  doubts: List<u32> = [],
  probes: List<Probe> = [],
  spreads: List<Spread> = [],
}

type Task = doubt(u32) | probe(Probe) | spread(u32)

data FarTask { distance: Int, task: Task }

fn is_sooner(a: FarTask, b: FarTask) -> Bool { a.distance < b.distance }

// One word has a bit for each bucket in the ring.
const max_ring_size = 64

pub type Agenda {
  // Its size is a power of two. It's no larger than one edge can reach, so that the few lists in it
  // stay in the cache.
  ring: List<Bucket> = [],
  // Bit k is set if the bucket that's k after the current one has tasks.
  busy: u64 = 0,
  far: Heap<FarTask> = Heap(),
  // A distance's bucket is numbered `distance >> shift`.
  shift: Int where 0 <= it < 32 = 0,
  current: Int = 0,
}

pub fn Agenda.new() -> Agenda { Agenda {} }

// Readies an empty agenda for a sweep over edges whose costs are in this range.
pub fn Agenda.start(edit self, lowest_cost: Int, highest_cost: Int) {
  @shift = lowest_cost.bit_width() - 1
  @current = 0
  farthest = (highest_cost >> @shift) + 1
  @ring.grow_to(min(1 << farthest.bit_width(), max_ring_size), Bucket {})
}

// The least distance in the current bucket.
pub inline fn Agenda.reached(self) -> Int { @current << @shift }

pub inline fn Agenda.add_doubt(edit self, distance: Int, node: u32) {
  slot = @claim_slot(distance) else return @add_far(distance, :doubt(node))
  @ring[slot].doubts.push(node)
}

pub inline fn Agenda.add_probe(edit self, distance: Int, probe: Probe) {
  slot = @claim_slot(distance) else return @add_far(distance, :probe(probe))
  @ring[slot].probes.push(probe)
}

pub inline fn Agenda.add_spread(edit self, distance: Int, node: u32) {
  slot = @claim_slot(distance) else return @add_far(distance, :spread(node))
  @ring[slot].spreads.push(Spread { node, distance })
}

// Moves on to the nearest bucket that has tasks, which may be the current one again, and swaps it
// for an empty one. Returns false if there are no tasks.
pub inline fn Agenda.take_next(edit self, edit empty: Bucket) -> Bool {
  ahead = @busy.trailing_zeros()
  if @far.peek() is some(first) and (@busy == 0 or (first.distance >> @shift) - @current <= ahead) {
    @move_to(first.distance >> @shift)
    @bring_far_tasks()
  } else if @busy != 0 {
    @move_to(@current + ahead)
  } else {
    return false
  }

  @busy &= ~u64(1)
  swap(edit @ring[@current & (@ring.size - 1)], edit empty)
  true
}

inline fn Agenda.move_to(edit self, number: Int) {
  if @busy != 0 { @busy >>= number - @current }
  @current = number
}

// Returns the place in the ring for a task at this distance, unless that's too far ahead.
inline fn Agenda.claim_slot(edit self, distance: Int) -> Int? {
  number = distance >> @shift
  ahead = number - @current
  if ahead >= @ring.size { return none }
  @busy |= u64(1) << ahead
  number & (@ring.size - 1)
}

fn Agenda.add_far(edit self, distance: Int, task: Task) {
  @far.push(FarTask { distance, task }, is_sooner)
}

fn Agenda.bring_far_tasks(edit self) {
  while @far.peek() is some(first) and first.distance >> @shift == @current {
    FarTask { distance, task } = @far.pop(is_sooner) else return
    match task {
      :doubt(node) => @add_doubt(distance, node)
      :probe(probe) => @add_probe(distance, probe)
      :spread(node) => @add_spread(distance, node)
    }
  }
}

// The rest is only for claims.

pub spec fn Agenda.is_empty(self) -> Bool {
  @busy == 0 and @far.is_empty() and every bucket in @ring { bucket == Bucket {} }
}
