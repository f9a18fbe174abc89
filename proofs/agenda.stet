// Where the agenda keeps each task.
part of agenda

spec fn job_of(task: Task, distance: Int) -> Job {
  match task {
    :doubt(node) => :doubt(node)
    :probe(probe) => probe.job()
    :spread(node) => :spread(node, distance)
  }
}

// The number of the bucket that covers a distance.
spec fn number_of(distance: Int, shift: Shift) -> Int { distance >> shift }

// The least distance that a bucket covers.
spec fn start_of(number: Int, shift: Shift) -> Int {
  opaque

  number << shift
}

proof fn buckets_are_in_order(number: Int, distance: Int, shift: Shift) {
  about start_of(number, shift), number_of(distance, shift)
  claim (start_of(number, shift) <= distance) == (number <= number_of(distance, shift))
  claim (distance < start_of(number, shift) + start_of(1, shift))
    == (number_of(distance, shift) <= number)
}

// Whether the bucket with this number is in this slot of the ring, and is marked as busy.
spec fn Agenda.is_slot_for(self, slot: Int, number: Int) -> Bool {
  has_bit(@busy, number - @current) and slot == slot_of(number, @ring.size)
}

spec fn slot_of(number: Int, ring_size: Int) -> Int { number & (ring_size - 1) }

// The buckets that the ring has room for each have their own slot.
proof fn slots_differ(a: Int, b: Int, ring_size: Int) {
  require ring_size is 2 | 4 | 8 | 16 | 32 | 64
  claim if 0 <= a < b < a + ring_size { slot_of(a, ring_size) != slot_of(b, ring_size) }
}

spec fn Agenda.is_ring_sound(self) -> Bool {
  (every ahead in 0..64 {
    if has_bit(@busy, ahead) {
      ahead < @ring.size and @current + ahead <= number_of(Int.max_value(), @shift)
    }
  })
    and every slot, bucket in @ring {
      every job: Job {
        if bucket.has(job) {
          @is_slot_for(slot, number_of(due(job, @old_distances), @shift))
        }
      }
    }
}

spec fn Agenda.is_heap_sound(self) -> Bool {
  is_heap(@far.items(), is_sooner) and every task in @far.items() {
    task.distance == due(job_of(task.task, task.distance), @old_distances)
      and number_of(task.distance, @shift) >= @current
  }
}
