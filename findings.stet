// Holds the neighbors that a group of tasks has looked at, and lists the ones that they chose.
//
// How many neighbors a task chooses can't be predicted, so a loop for each task would mostly be
// waiting on a wrong guess. One loop over the whole group's choices doesn't.
import ./rows { Column, Row, row_size, take_column }

// A byte can then number every neighbor in the group.
pub const group_size = 32
const capacity = group_size * row_size

pub type Member = Int where 0 <= it < group_size

pub type Findings {
  nodes: [i32; capacity] = [0; capacity],
  distances: [i32; capacity] = [0; capacity],
  // The first `count` of these are the places of the neighbors that were chosen.
  chosen: [u8; capacity] = [0; capacity],
  pub readonly count: Int where 0 <= it <= capacity = 0,
}

pub fn Findings.new() -> Findings { Findings {} }

// Stores a task's neighbors and a distance for each, and lists those that the mask chooses.
pub inline fn Findings.add(edit self, task: Member, nodes: Row, distances: Row, mask: u8) {
  proved require @has_room_for(task)
  claim @has_room_for(task + 1) and @extends(old self)
  claim every index in old @count..@count {
    any k in 0..row_size { has_bit(mask, k) and @at(index) == (nodes[k], distances[k]) }
  }

  claim every k in 0..row_size {
    if has_bit(mask, k) {
      any index in old @count..@count { @at(index) == (nodes[k], distances[k]) }
    }
  }

  store_row(edit @nodes, task, nodes)
  store_row(edit @distances, task, distances)
  list_places(edit @chosen, @count, task, mask)
  @count += mask.count_ones()
  prove every k in 0..row_size {
    if has_bit(mask, k) {
      @at(old @count + rank_of(mask, k)) == (nodes[k], distances[k])
    }
  }
}

// Returns a node that was chosen, with its distance.
pub inline fn Findings.get(self, index: Int) -> (i32, i32) {
  proved require 0 <= index < @count
  claim result == @at(index)

  place = @chosen[index]
  (@nodes[place], @distances[place])
}

pub inline fn Findings.clear(edit self) { @count = 0 }

inline fn store_row(edit items: [i32; capacity], task: Member, row: Row) {
  claim every place in 0..task * row_size { items[place] == (old items)[place] }
  claim every k in 0..row_size { items[task * row_size + k] == row[k] }

  for k in 0..row_size { items[task * row_size + k] = row[k] }
}

// Lists the place of each neighbor that the mask chooses. What it writes after those is junk.
inline fn list_places(edit chosen: [u8; capacity], at: Int, task: Member, mask: u8) {
  proved require 0 <= at <= task * row_size
  claim every index in 0..at { chosen[index] == (old chosen)[index] }
  claim every index in at..at + mask.count_ones() {
    chosen[index] == task * row_size + nth_column(mask, index - at)
  }

  store_bytes(edit chosen, at, places_of(task, columns_in[mask]))
}

// Turns the column in each byte into its place in a task's row.
inline fn places_of(task: Member, columns: u64) -> u64 {
  proved require columns & (7 * one_in_each_byte) == columns
  claim every k in 0..8 { byte_of(result, k) == task * row_size + byte_of(columns, k) } by bits

  columns | (u64(task * row_size) * one_in_each_byte)
}

inline fn store_bytes(edit bytes: [u8; capacity], at: Int, word: u64) {
  proved require 0 <= at <= capacity - 8
  claim every index in 0..at { bytes[index] == (old bytes)[index] }
  claim every index in at..at + 8 { bytes[index] == byte_of(word, index - at) }

  bytes.store_le64(at, word)
}

const one_in_each_byte = 0x0101_0101_0101_0101

// For each mask, the columns whose bits are set, in a byte each.
const columns_in: List<u64> = List.filled_by(256, mask => {
  var columns = u64(0), left = u8(mask)
  for rank in 0..left.count_ones() { columns |= u64(take_column(edit left)) << (8 * rank) }
  columns
})

// The rest is only for claims.

pub spec fn Findings.at(self, index: Int) -> (i32, i32) {
  opaque

  place = @chosen.get(index) else 0
  (@nodes[place], @distances[place])
}

spec fn nth_column(mask: u8, rank: Int) -> Int {
  opaque

  claim if 0 <= rank < mask.count_ones() { 0 <= result < row_size and has_bit(mask, result) }

  if 0 <= rank < row_size { byte_of(columns_in[mask], rank) } else { 0 }
}

spec fn byte_of(word: u64, k: Column) -> Int { Int((word >> (8 * k)) & 255) }

// How many chosen columns come before this one.
spec fn rank_of(mask: u8, column: Column) -> Int {
  opaque

  claim if has_bit(mask, column) {
    0 <= result < mask.count_ones() and nth_column(mask, result) == column
  }

  (mask & u8((1 << column) - 1)).count_ones()
}

pub spec fn Findings.lists(self, node: Int) -> Bool {
  any index in 0..@count { @at(index).0 == node }
}

pub spec fn Findings.extends(self, earlier: Findings) -> Bool {
  @count >= earlier.count and every index in 0..earlier.count { @at(index) == earlier.at(index) }
}

// Whether all that's listed came from earlier tasks.
pub spec fn Findings.has_room_for(self, task: Int) -> Bool {
  @count <= task * row_size and every index in 0..@count { @chosen[index] < task * row_size }
}
