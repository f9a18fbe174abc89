// Holds the sweep's tasks, and hands them out a bucket at a time, nearest the goals first.
//
// A bucket covers a range of distances that's no wider than the cheapest edge, so none of its nodes
// can be on the best route of another, and its tasks can be done in any order. The next few buckets
// are a ring, and tasks beyond those wait in a heap.
part proofs/agenda

import ./cost_range { CostRange }
import ./distances { Distances }

// A step that may bring a node closer, once the distance at its far end can be trusted.
pub data Probe { node: u32, step: u32, cost: u32 }

// A node whose estimate fell to this distance, which may help the nodes before it.
pub data Spread { node: u32, distance: Int }

pub data Bucket {
  // Nodes whose next steps may no longer give them their distances.
  doubts: List<u32> = [],
  probes: List<Probe> = [],
  spreads: List<Spread> = [],
}

pub inline fn Bucket.size(self) -> Size { @doubts.size + @probes.size + @spreads.size }

// Buckets are used again, and take turns in every slot of the ring. If large ones kept their room,
// each slot would end up with as much as the largest.
const max_kept_tasks = 1024

pub inline fn Bucket.clear(edit self) {
  claim @is_empty()

  if @size() > max_kept_tasks {
    self = Bucket {}
  } else {
    @doubts.clear()
    @probes.clear()
    @spreads.clear()
  }
}

type Task = doubt(u32) | probe(Probe) | spread(u32)

data FarTask { distance: Int, task: Task }

fn is_sooner(a: FarTask, b: FarTask) -> Bool { a.distance < b.distance }

// One word has a bit for each bucket in the ring.
const max_ring_size = 64

type Shift = Int where 0 <= it < 32

pub type Agenda {
  // Its size is a power of two. It's no larger than one edge can reach, so that the few lists in it
  // stay in the cache.
  ring: List<Bucket> = [],
  // Bit k is set if the bucket that's k after the current one has tasks.
  busy: u64 = 0,
  far: Heap<FarTask> = Heap(),
  // A distance's bucket is numbered `distance >> shift`.
  shift: Shift = 0,
  current: Int = 0,
  // The distances from before the batch, which say when each doubt and probe is due.
  pub readonly old_distances: ProofOnly<Distances>,
  has_taken: ProofOnly<Bool> = proof_only(false),
}
  claim @ring.size is 0 | 2 | 4 | 8 | 16 | 32 | 64
  claim 0 <= @current <= number_of(Int.max_value(), @shift)
  claim @is_ring_sound()
  claim @is_heap_sound()

pub fn Agenda.new() -> Agenda {
  claim result.is_empty()

  Agenda { old_distances: proof_only(Distances(0)) }
}

// Readies an empty agenda for a sweep over edges whose costs are in this range.
pub fn Agenda.start(edit self, cost_range: CostRange, old_distances: ProofOnly<Distances>) {
  proved require @is_empty()
  claim @is_empty() and @is_started() and @front() == 0 and @width() <= cost_range.lowest
  claim @old_distances == old_distances and not @is_past_current()

  @old_distances = old_distances
  @has_taken = proof_only(false)
  @shift = cost_range.lowest.bit_width() - 1
  @current = 0
  farthest = (cost_range.highest >> @shift) + 1
  @ring.grow_to(min(1 << farthest.bit_width(), max_ring_size), Bucket {})
}

// The least distance in the current bucket.
pub inline fn Agenda.reached(self) -> Int {
  claim result == @front()

  @current << @shift
}

pub inline fn Agenda.add_doubt(edit self, distance: Int, node: u32) {
  proved require @can_add(:doubt(node), distance)
  claim @has_added(old self, :doubt(node))
  claim if number_of(distance, @shift) == @current { identical(@far, old @far) }

  slot = @reserve_slot(distance) else return @add_far(distance, :doubt(node))
  @ring[slot].doubts.push(node)
}

pub inline fn Agenda.add_probe(edit self, distance: Int, probe: Probe) {
  proved require @can_add(probe.job(), distance)
  claim @has_added(old self, probe.job())
  claim if number_of(distance, @shift) == @current { identical(@far, old @far) }

  slot = @reserve_slot(distance) else return @add_far(distance, :probe(probe))
  @ring[slot].probes.push(probe)
}

pub inline fn Agenda.add_spread(edit self, distance: Int, node: u32) {
  proved require @can_add(:spread(node, distance), distance)
  claim @has_added(old self, :spread(node, distance))
  claim if number_of(distance, @shift) == @current { identical(@far, old @far) }

  slot = @reserve_slot(distance) else return @add_far(distance, :spread(node))
  @ring[slot].spreads.push(Spread { node, distance })
}

// Moves on to the nearest bucket that has tasks, which may be the current one again, and swaps it
// for an empty one. Returns false if there are no tasks.
pub inline fn Agenda.take_next(edit self, edit empty: Bucket) -> Bool {
  proved require @is_started() and empty.is_empty()
  claim @has_given(old self, empty)

  claim if result { @is_past_current() } else { @is_empty() and empty.is_empty() }
  claim if result and (old self).is_past_current() { @front() > (old self).front() }

  ahead = @busy.trailing_zeros()
  if @far.peek() is some(first) and (@busy == 0 or (first.distance >> @shift) - @current <= ahead) {
    @move_to(first.distance >> @shift)
    @bring_far_tasks()
  } else if @busy != 0 {
    @move_to(@current + ahead)
  } else {
    return false
  }

  prove every job: Job {
    if @ring[slot_of(@current, @ring.size)].has(job) {
      number_of(due(job, @old_distances), @shift) == @current
    }
  } by {
    slots_differ(@current, number_of(due(job, @old_distances), @shift), @ring.size)
  }

  @has_taken = proof_only(true)
  @busy &= ~u64(1)
  swap(edit @ring[@current & (@ring.size - 1)], edit empty)
  true
}

inline fn Agenda.move_to(edit self, number: Int) {
  proved require @current <= number <= number_of(Int.max_value(), @shift)
  proved require @busy == 0 or number - @current <= @busy.trailing_zeros()
  proved require every task in @far.items() { number_of(task.distance, @shift) >= number }
  claim @is_like(old self) and @current == number
  claim identical(@ring, old @ring) and identical(@far, old @far)

  if @busy != 0 { @busy >>= number - @current }
  @current = number
}

// Returns the place in the ring for a task at this distance, and marks its bucket as busy, unless
// that is too far ahead.
inline fn Agenda.reserve_slot(edit self, distance: Int) -> Int? {
  proved require @is_started() and @front() <= distance
  claim identical(self, Agenda { ..old self, busy: @busy })
  claim if result is some(slot) {
    @is_slot_for(slot, number_of(distance, @shift))
      and @busy == old @busy | (u64(1) << (number_of(distance, @shift) - @current))
  } else {
    number_of(distance, @shift) > @current and @busy == old @busy
  }

  number = distance >> @shift
  ahead = number - @current
  if ahead >= @ring.size { return none }
  @busy |= u64(1) << ahead
  number & (@ring.size - 1)
}

fn Agenda.add_far(edit self, distance: Int, task: Task) {
  proved require @can_add(job_of(task, distance), distance)
  claim @has_added(old self, job_of(task, distance))

  @far.push(FarTask { distance, task }, is_sooner)
}

fn Agenda.bring_far_tasks(edit self) {
  proved require @is_started()
  claim terminates
  claim @is_like(old self) and @current == old @current
  claim every job: Job { @has(job) == (old self).has(job) }
  claim every task in @far.items() { number_of(task.distance, @shift) > @current }

  while @far.peek() is some(first) and first.distance >> @shift == @current {
    decreases @far.size
    invariant every job: Job { @has(job) == (old self).has(job) }

    FarTask { distance, task } = @far.pop(is_sooner) else return
    match task {
      :doubt(node) => @add_doubt(distance, node)
      :probe(probe) => @add_probe(distance, probe)
      :spread(node) => @add_spread(distance, node)
    }
  }
}

// The rest is only for claims.

// A task of any kind, as claims name it.
pub spec type Job =
  | doubt(node: Int)
  | probe(node: Int, step: Int, cost: Int)
  | spread(node: Int, distance: Int)

pub spec fn Probe.job(self) -> Job { :probe(@node, @step, @cost) }

pub spec fn Spread.job(self) -> Job { :spread(@node, @distance) }

// The distance that a task is about.
pub spec fn due(job: Job, old_distances: Distances) -> Int {
  match job {
    :doubt(node) => old_distances.at(node)
    :probe(_, step, cost) => old_distances.at(step) + cost
    :spread(_, distance) => distance
  }
}

pub spec fn Bucket.has(self, job: Job) -> Bool {
  opaque

  match job {
    :doubt(node) => any doubt in @doubts { doubt == node }
    :probe(node, step, cost) => any probe in @probes {
      probe.node == node and probe.step == step and probe.cost == cost
    }
    :spread(node, distance) => any spread in @spreads {
      spread.node == node and spread.distance == distance
    }
  }
}

pub spec fn Bucket.is_empty(self) -> Bool {
  @doubts.is_empty() and @probes.is_empty() and @spreads.is_empty()
}

pub spec fn Agenda.has(self, job: Job) -> Bool {
  opaque

  claim if result { @front() <= due(job, @old_distances) and not @is_empty() }

  (any bucket in @ring { bucket.has(job) })
    or any task in @far.items() { job_of(task.task, task.distance) == job }
}

pub spec fn Agenda.is_empty(self) -> Bool { @busy == 0 and @far.is_empty() }

pub spec fn Agenda.is_started(self) -> Bool { @ring.size > 0 }

// What `reached` returns.
pub spec fn Agenda.front(self) -> Int {
  claim 0 <= result <= Int.max_value()

  start_of(@current, @shift)
}

// How many distances a bucket covers.
pub spec fn Agenda.width(self) -> Int {
  claim result >= 1

  start_of(1, @shift)
}

// Whether the current bucket has been taken, and nothing has been put in it since.
pub spec fn Agenda.is_past_current(self) -> Bool {
  opaque

  @has_taken
    and not has_bit(@busy, 0)
    and every task in @far.items() { number_of(task.distance, @shift) > @current }
}

// At most how many more buckets can be taken, unless tasks are put in ones that have been.
pub spec fn Agenda.buckets_left(self) -> Int {
  Int.max_value() - @front() + if @is_past_current() { 0 } else { 1 }
}

// Whether two agendas belong to the same sweep.
pub spec fn Agenda.is_like(self, other: Agenda) -> Bool {
  @shift == other.shift and @ring.size == other.ring.size and @old_distances == other.old_distances
}

pub spec fn Agenda.can_add(self, job: Job, distance: Int) -> Bool {
  @is_started() and distance == due(job, @old_distances) and distance >= @front()
}

pub spec fn Agenda.has_added(self, earlier: Agenda, added: Job) -> Bool {
  @is_like(earlier)
    and @current == earlier.current
    and @is_past_current()
      == (earlier.is_past_current() and due(added, @old_distances) >= @front() + @width())
    and every job: Job { @has(job) == (earlier.has(job) or job == added) }
}

// Whether an agenda is an earlier one that has moved on, and handed out its current bucket.
pub spec fn Agenda.has_given(self, earlier: Agenda, bucket: Bucket) -> Bool {
  @is_like(earlier)
    and @front() >= earlier.front()
    and (every job: Job { earlier.has(job) == (@has(job) or bucket.has(job)) })
    and every job: Job {
      if bucket.has(job) { @front() <= due(job, @old_distances) < @front() + @width() }
    }
}
