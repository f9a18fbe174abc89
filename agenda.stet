// Holds the sweep's tasks, and hands them out a bucket at a time, nearest the goals first.
//
// A bucket covers a range of distances that's no wider than the cheapest edge, so none of its nodes
// can be on the best route of another, and its tasks can be done in any order. The next few buckets
// are a ring, and tasks beyond those wait in a heap.
import hint

// A step that may bring a node closer, once the distance at its far end can be trusted.
pub data Probe { node: u32, step: u32, cost: u32 }

// A node whose estimate fell to this distance, which may help the nodes before it.
pub data Spread { node: u32, distance: Int }

pub data Bucket {
  // Nodes whose next steps may no longer give them their distances.
  doubts: List<u32> = [],
  probes: List<Probe> = [],
  spreads: List<Spread> = [],
}

type Task = doubt(u32) | probe(Probe) | spread(u32)

data FarTask { distance: Int, task: Task }

fn is_sooner(a: FarTask, b: FarTask) -> Bool { a.distance < b.distance }

const ring_size = 64

type Slot = Int where 0 <= it < ring_size

pub type Agenda {
  ring: [Bucket; ring_size] = [Bucket {}; ring_size],
  // A bit for each bucket in the ring that has tasks.
  busy: u64 = 0,
  far: Heap<FarTask> = Heap(),
  // A distance's bucket is numbered `distance >> shift`.
  shift: Int where 0 <= it < 32 = 0,
  current: Int = 0,
}

pub fn Agenda.new() -> Agenda { Agenda {} }

// Readies an empty agenda for a sweep over edges that each cost at least this much.
pub fn Agenda.start(edit self, lowest_cost: Int) {
  @shift = lowest_cost.bit_width() - 1
  @current = 0
}

// The least distance in the current bucket.
pub inline fn Agenda.reached(self) -> Int { @current << @shift }

pub inline fn Agenda.add_doubt(edit self, distance: Int, node: u32) {
  slot = @claim_slot(distance) else return @add_far(distance, :doubt(node))
  @ring[slot].doubts.push(node)
}

pub inline fn Agenda.add_probe(edit self, distance: Int, probe: Probe) {
  slot = @claim_slot(distance) else return @add_far(distance, :probe(probe))
  @ring[slot].probes.push(probe)
}

pub inline fn Agenda.add_spread(edit self, distance: Int, node: u32) {
  slot = @claim_slot(distance) else return @add_far(distance, :spread(node))
  @ring[slot].spreads.push(Spread { node, distance })
}

// Moves on to the nearest bucket that has tasks, which may be the current one again, and swaps it
// for an empty one. Returns false if there are no tasks.
pub inline fn Agenda.take_next(edit self, edit empty: Bucket) -> Bool {
  var next = Int.max_value()
  if @busy != 0 {
    next = @current + @busy.rotate_right(@current & (ring_size - 1)).trailing_zeros()
  }

  if @far.peek() is some(first) and first.distance >> @shift <= next {
    @current = first.distance >> @shift
    @bring_far_tasks()
  } else if @busy != 0 {
    @current = next
  } else {
    return false
  }

  slot = @current & (ring_size - 1)
  @busy &= ~(u64(1) << slot)
  swap(edit @ring[slot], edit empty)
  true
}

// Returns the place in the ring for a task at this distance, unless that's too far ahead.
inline fn Agenda.claim_slot(edit self, distance: Int) -> Slot? {
  number = distance >> @shift
  if number - @current >= ring_size { return none }
  slot = number & (ring_size - 1)
  @busy |= u64(1) << slot
  slot
}

fn Agenda.add_far(edit self, distance: Int, task: Task) {
  hint.no_inline()
  @far.push(FarTask { distance, task }, is_sooner)
}

fn Agenda.bring_far_tasks(edit self) {
  hint.no_inline()
  while @far.peek() is some(first) and first.distance >> @shift == @current {
    FarTask { distance, task } = @far.pop(is_sooner) else return
    match task {
      :doubt(node) => @add_doubt(distance, node)
      :probe(probe) => @add_probe(distance, probe)
      :spread(node) => @add_spread(distance, node)
    }
  }
}

// The rest is only for claims.

pub spec fn Agenda.is_empty(self) -> Bool {
  @busy == 0 and @far.is_empty() and every bucket in @ring { bucket == Bucket {} }
}
