// Why adding up rows a binary digit at a time gives each group's count. A column is one bit's
// position in a row.

part of overlaps

// How many of the members' rows have a bit in this column.
spec fn column_sum(rows: [Row], members: [Member], column: Int) -> Int {
  claim 0 <= result <= members.size

  members.sum(member => row_bit(rows, member, column))
}

spec fn row_bit(rows: [Row], member: Int, column: Int) -> Int {
  claim 0 <= result <= 1

  row = rows.get(member) else return 0
  bit_of(row, column)
}

spec fn bit_of(row: Row, column: Int) -> Int {
  opaque

  claim 0 <= result <= 1

  if 0 <= column < panel_size { byte_bit(row[column % 64], column / 64) } else { 0 }
}

spec fn byte_bit(byte: u8, bit: Int) -> Int {
  require 0 <= bit < 8

  Int((byte >> bit) & 1)
}

// The number that a column of binary digits spells.
spec fn value_of(digits: [Row; 8], column: Int) -> Int { value_below(digits, column, 8) }

spec fn value_below(digits: [Row; 8], column: Int, end: Int) -> Int {
  (if end > 0 { bit_of(digits[0], column) } else { 0 })
    + (if end > 1 { 2 * bit_of(digits[1], column) } else { 0 })
    + (if end > 2 { 4 * bit_of(digits[2], column) } else { 0 })
    + (if end > 3 { 8 * bit_of(digits[3], column) } else { 0 })
    + (if end > 4 { 16 * bit_of(digits[4], column) } else { 0 })
    + (if end > 5 { 32 * bit_of(digits[5], column) } else { 0 })
    + (if end > 6 { 64 * bit_of(digits[6], column) } else { 0 })
    + (if end > 7 { 128 * bit_of(digits[7], column) } else { 0 })
}

// What a binary digit is worth at a power of two.
spec fn worth(power: Int, digit: Int) -> Int {
  require 0 <= power <= 8

  if digit == 0 { 0 } else { [1, 2, 4, 8, 16, 32, 64, 128, 256][power] }
}

spec fn adds_up(digit: u8, a: u8, b: u8, sum: u8, carry: u8) -> Bool {
  sum == digit ^ (a ^ b) and carry == (a & b) | (digit & (a ^ b))
}

proof fn blank_row_has_no_bits() {
  claim every column: Int { bit_of([0; 64], column) == 0 }
}

proof fn mask_reads_bit(row: Row, bit: Int, k: Int) {
  require 0 <= bit < 8, 0 <= k < 64
  claim bit_of(row, 64 * bit + k) == Int(row[k] & (u8(1) << bit) != 0)
}

proof fn eight_more(rows: [Row], members: [Member], at: Int, column: Int) {
  require 0 <= at, at + 8 <= members.size
  claim column_sum(rows, members[..at + 8], column)
    == column_sum(rows, members[..at], column)
      + row_bit(rows, members[at], column)
      + row_bit(rows, members[at + 1], column)
      + row_bit(rows, members[at + 2], column)
      + row_bit(rows, members[at + 3], column)
      + row_bit(rows, members[at + 4], column)
      + row_bit(rows, members[at + 5], column)
      + row_bit(rows, members[at + 6], column)
      + row_bit(rows, members[at + 7], column)
}

proof fn only_one_group_grows(
  before: Overlaps,
  after: Overlaps,
  grown: Int,
  rows: Rows,
  members: [Member],
) {
  require 0 <= grown < before.group_count()
  require after.starts == before.starts,
    identical(after.carried, before.carried),
    after.cells.size == before.cells.size

  spec from = before.starts[grown]

  require every at, cell in after.cells {
    cell
      == before.cells[at]
        + if from <= at < from + before.width(grown) { rows.sum(members, at - from) } else { 0 }
  }

  claim every group in 0..before.group_count() {
    every other in 0..before.width(group) {
      after.count(group, other)
        == before.count(group, other) + if group == grown { rows.sum(members, other) } else { 0 }
    }
  } by {
    at = before.starts[group] + other
    prove at < before.starts[group + 1] <= before.starts[before.starts.size - 1]
    prove if group > grown { before.starts[grown + 1] <= before.starts[group] }
  }
}
