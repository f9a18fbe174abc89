// Holds the neighbors that a group of tasks has looked at, and lists the ones that they chose.
//
// How many neighbors a task chooses can't be predicted, so a loop for each task would mostly be
// waiting on a wrong guess. One loop over the whole group's choices doesn't.
import ./rows { Row, each_column, row_size }

// A byte can then number every neighbor in the group.
pub const group_size = 32
const capacity = group_size * row_size

pub type Member = Int where 0 <= it < group_size

pub type Findings {
  nodes: [i32; capacity] = [0; capacity],
  distances: [i32; capacity] = [0; capacity],
  // The first `count` of these are the places of the neighbors that were chosen.
  chosen: [u8; capacity] = [0; capacity],
  count: Int where 0 <= it <= capacity = 0,
}

pub fn Findings.new() -> Findings { Findings {} }

// Stores a task's neighbors and a distance for each, and lists those that the mask chooses.
pub inline fn Findings.add(edit self, task: Member, nodes: Row, distances: Row, mask: u8) {
  for k in 0..row_size { @nodes[task * row_size + k] = nodes[k] }
  for k in 0..row_size { @distances[task * row_size + k] = distances[k] }
  first_place = u64(task * row_size) * one_in_each_byte
  @chosen.store_le64(@count, columns_in[mask] | first_place)
  @count += mask.count_ones()
}

// Visits and forgets each node that was chosen, with its distance.
pub inline fn Findings.drain(edit self, visit: fn(i32, i32)) {
  for place in @chosen[..replace(edit @count, 0)] { visit(@nodes[place], @distances[place]) }
}

const one_in_each_byte = 0x0101_0101_0101_0101

// For each mask, the columns whose bits are set, in a byte each.
const columns_in: List<u64> = List.filled_by(256, mask => {
  var columns = u64(0), count = 0
  each_column(u8(mask), column => {
    columns |= u64(column) << (8 * count)
    count += 1
  })

  columns
})
