// Small arrays that a `simd fn` keeps in one vector each.

pub const row_size = 8

pub type Row = [i32; row_size]
pub type Column = Int where 0 <= it < row_size

pub inline fn row_of(item: fn(Column) -> i32) -> Row {
  claim every k in 0..row_size { result[k] == item(k) }

  var row: Row = [0; row_size]
  for k in 0..row_size { row[k] = item(k) }
  row
}

// Returns a bit for each column, which is set if the column is chosen.
pub inline fn mask_where(is_chosen: fn(Column) -> Bool) -> u8 {
  claim every k in 0..row_size { has_bit(result, k) == is_chosen(k) }

  var mask: u32 = 0
  for k in 0..row_size {
    mask |= if is_chosen(k) { u32(1) << k } else { 0 }
  }

  u8(mask)
}

// Clears a mask's lowest bit, and returns its column.
pub inline fn take_column(edit mask: u8) -> Column {
  require mask != 0
  claim has_bit(old mask, result) and mask < old mask
  claim every k in 0..row_size { has_bit(mask, k) == (has_bit(old mask, k) and k != result) }

  column = mask.trailing_zeros()
  mask &= mask - 1
  column
}

pub inline fn least_in(row: Row) -> i32 {
  claim every k in 0..row_size { result <= row[k] }
  claim any k in 0..row_size { result == row[k] }

  var least = i32.max_value()
  for k in 0..row_size { least = min(least, row[k]) }
  least
}
