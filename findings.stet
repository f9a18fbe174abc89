// Holds the neighbors that a group of tasks has looked at, and lists the ones that they chose.
//
// How many neighbors a task chooses can't be predicted, so a loop for each task would mostly be
// waiting on a wrong guess. One loop over the whole group's choices doesn't.
import ./rows { Row, each_column, row_size }

// A byte can then number every neighbor in the group.
pub const group_size = 32
const capacity = group_size * row_size

pub type Member = Int where 0 <= it < group_size

pub type Findings {
  nodes: [i32; capacity] = [0; capacity],
  distances: [i32; capacity] = [0; capacity],
  masks: [u8; group_size] = [0; group_size],
  chosen: [u8; capacity] = [0; capacity],
}

pub fn Findings.new() -> Findings { Findings {} }

// Stores a task's neighbors, a distance for each, and a mask of those that it chose.
pub inline fn Findings.set(edit self, task: Member, nodes: Row, distances: Row, mask: u8) {
  for k in 0..row_size { @nodes[task * row_size + k] = nodes[k] }
  for k in 0..row_size { @distances[task * row_size + k] = distances[k] }
  @masks[task] = mask
}

pub inline fn Findings.set_none(edit self, task: Member) { @masks[task] = 0 }

// Visits each node that the first few tasks chose, with its distance.
pub inline fn Findings.each(edit self, task_count: Int, visit: fn(i32, i32)) {
  require 0 <= task_count <= group_size

  var count = 0
  for task in 0..task_count {
    first_place = u64(task * row_size) * one_in_each_byte
    @chosen.store_le64(count, columns_in[@masks[task]] | first_place)
    count += @masks[task].count_ones()
  }

  for place in @chosen[..count] { visit(@nodes[place], @distances[place]) }
}

const one_in_each_byte = 0x0101_0101_0101_0101

// For each mask, the columns whose bits are set, in a byte each.
const columns_in: List<u64> = List.filled_by(256, mask => {
  var columns = u64(0), count = 0
  each_column(u8(mask), column => {
    columns |= u64(column) << (8 * count)
    count += 1
  })

  columns
})
