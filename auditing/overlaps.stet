// Counts how many visitors each pair of groups has in common, without visiting each pair.
//
// Each visitor in a batch has a row of bits, which says which groups they've been added to. Adding
// up the rows of a new group's members gives its overlap with all of those at once.

part proofs/overlaps

import cpu/simd512

// The most visitors in a batch. Their rows should stay in the cache, but a larger batch spreads the
// cost of updating the counts.
pub const batch_size = 2048

// A visitor's position in their batch. `nobody` has an empty row, and pads a list of members.
pub type Member = u16

const nobody: Member = batch_size

// A row has the bits of one panel of groups. Group g is bit g / 64 of byte g % 64, so that the same
// bit of every byte stands for 64 groups in order.
const panel_size = 512

type Row = [u8; 64]

// Members are added up eight at a time, and no more at once than a byte can count.
const most_at_once = 248

// Groups are numbered through the whole plan. `cells[starts[g] + other]` is the overlap of g with a
// group of an earlier layer. Few overlaps outgrow a cell, and `carried` has the rest of those.
pub type Overlaps { starts: List<Size>, cells: List<u16>, carried: Map<Size, u32> }
  claim @starts.is_sorted() and @starts.last() == @cells.size - 64

// `carry` leaves this much room in every cell.
const room = 1 << 15

pub const batches_per_carry = room / batch_size

// The rows of a batch's visitors, for each panel. Only the first `group_count` groups have bits.
pub type Rows { pub readonly group_count: Size, panels: List<List<Row>> }
  claim @panels.size == @group_count.ceil_div(panel_size)
  claim every rows in @panels { rows.size == batch_size + 1 }

// `earlier[g]` is how many groups the layers before g's have.
pub fn Overlaps.new(earlier: [Size]) -> Overlaps {
  claim result.group_count() == earlier.size
  claim every group, count in earlier { result.width(group) == count }
  claim every group, count in earlier {
    every other in 0..count { result.count(group, other) == 0 }
  }

  var starts = List<Size>(), size = 0
  for group, count in earlier {
    // Each group's cells follow those of the one before.
    invariant starts.size == group
      and size >= 0
      and starts.is_sorted()
      and every start in starts { start <= size }

    starts.push(size)
    size += count
  }

  starts.push(size)

  // Cells are updated 64 at a time, which may add zeros past the end of a group's own.
  Overlaps { starts, cells: List.filled(size + 64, u16(0)), carried: Map() }
}

pub fn Overlaps.get(self, group: Int, other: Int) -> u32 {
  require 0 <= other < @starts[group + 1] - @starts[group]
  claim result == @count(group, other)

  at = @starts[group] + other
  u32(@cells[at]) + (@carried.get(at) else 0)
}

// This has to be called at least once in `batches_per_carry` batches.
pub simd fn Overlaps.carry(edit self) {
  claim @starts == old @starts and @cells.size == old @cells.size
  claim every at in 0..@cells.size { @total(at) == (old self).total(at) }

  var highest: u16 = 0
  for cell in @cells { highest = max(highest, cell) }
  if highest < room { return }
  for at, edit cell in @cells {
    invariant every i in 0..@cells.size {
      @cells[i] + (@carried.get(i) else 0) == (old self).total(i)
    }

    if cell >= room {
      cell -= room
      @carried.get_or_insert(at, 0) += room
    }
  }
}

pub fn Rows.new(group_count: Size) -> Rows {
  claim result.group_count == group_count

  Rows {
    group_count,
    panels: List.filled_by(
      group_count.ceil_div(panel_size),
      _ => List.filled(batch_size + 1, [u8(0); 64]),
    ),
  }
}

// Starts a new batch.
pub fn Rows.clear(edit self) {
  claim @group_count == old @group_count
  claim every member: Member {
    every group: Size { @bit(member, group) == 0 }
  }

  for edit rows in @panels { rows.fill([0; 64]) }
}

// Counts a group's members in one batch, and empties their list. Groups have to be added in order.
pub fn Overlaps.add(edit self, edit rows: Rows, group: Size, edit members: List<Member>) {
  require group + 1 < @starts.size
  spec listed = old members
  spec earlier = (old self).width(group)
  claim members.size == 0 and @starts == old @starts and rows.group_count == old rows.group_count
  claim every member: Member {
    every other: Size {
      rows.bit(member, other)
        == if other == group and group < rows.group_count and listed.has(member) {
          1
        } else {
          (old rows).bit(member, other)
        }
    }
  }

  claim if (old rows).end_before(listed, earlier) {
    every g in 0..@group_count() {
      every other in 0..@width(g) {
        @count(g, other)
          == (old self).count(g, other) + if g == group { (old rows).sum(listed, other) } else { 0 }
      }
    }
  }

  count = members.size
  members.grow_to(count.round_up(8), nobody)
  @add_panels(rows, group, members)
  proof if rows.end_before(listed, earlier) {
    only_one_group_grows(old self, self, group, rows, listed)
  }

  rows.add(group, members[..count])
  members.clear()
}

// Adds up the members' rows in a group's cells, and in up to 63 after them.
inline fn Overlaps.add_panels(edit self, rows: Rows, group: Size, members: [Member]) {
  require group + 1 < @starts.size
  spec from = (old @starts)[group]
  spec to = from + (old self).width(group).round_up(64)
  claim @starts == old @starts
    and identical(@carried, old @carried)
    and @cells.size == old @cells.size
  claim every at, cell in @cells {
    cell == (old @cells)[at] + if from <= at < to { rows.sum(members, at - from) } else { 0 }
  }

  start = @starts[group]
  earlier = @starts[group + 1] - start
  for panel in 0..earlier.ceil_div(panel_size) {
    invariant every at, cell in @cells {
      cell
        == (old @cells)[at]
          + if from <= at < min(to, from + panel * panel_size) {
            rows.sum(members, at - from)
          } else {
            0
          }
    }

    first = start + panel * panel_size
    width = min(earlier - panel * panel_size, panel_size).round_up(64)
    add_all_rows(edit @cells[first..first + width], rows.panels[panel], members)
  }
}

inline fn add_all_rows(edit cells: [u16], rows: [Row], members: [Member]) {
  claim every at, cell in cells { cell == (old cells)[at] + column_sum(rows, members, at) }

  for from in 0..members.size by most_at_once {
    some_members = members[from..].first_items(most_at_once)
    add_rows(edit cells, rows, some_members)
  }
}

// Gives the members a group's bit.
inline fn Rows.add(edit self, group: Size, members: [Member]) {
  claim @group_count == old @group_count
  claim every member: Member {
    every other: Size {
      @bit(member, other)
        == if other == group and group < @group_count and members.has(member) {
          1
        } else {
          (old self).bit(member, other)
        }
    }
  }

  if group >= @group_count { return }
  edit panel = @panels[group / panel_size]
  spec before = panel
  bit = u8(1) << (group % panel_size / 64)
  for done, member in members {
    invariant every m: Member {
      every column in 0..panel_size {
        m >= panel.size
          or bit_of(panel[m], column)
            == if column == group % panel_size and members[..done].has(m) {
              1
            } else {
              bit_of(before[m], column)
            }
      }
    }

    panel[member][group % 64] |= bit
  }
}

// Adds each bit of the members' rows to its group's cell. The sums are kept as one row for each
// binary digit, so that a few operations add to all 512.
simd fn add_rows(edit cells: [u16], rows: [Row], members: [Member]) {
  require members.size <= most_at_once, members.size % 8 == 0
  require cells.size <= panel_size, cells.size % 64 == 0
  claim every at, cell in cells { cell == (old cells)[at] + column_sum(rows, members, at) }

  simd512.enable()
  var digits = [[u8(0); 64]; 8]
  proof blank_row_has_no_bits()
  for eighth in 0..members.size / 8 {
    invariant every column in 0..panel_size {
      value_of(digits, column) == column_sum(rows, members[..8 * eighth], column)
    }

    m = members.chunk(eighth, 8)
    twos_a = add_two(edit digits[0], rows[m[0]], rows[m[1]])
    twos_b = add_two(edit digits[0], rows[m[2]], rows[m[3]])
    fours_a = add_two(edit digits[1], twos_a, twos_b)
    twos_c = add_two(edit digits[0], rows[m[4]], rows[m[5]])
    twos_d = add_two(edit digits[0], rows[m[6]], rows[m[7]])
    fours_b = add_two(edit digits[1], twos_c, twos_d)
    var carry = add_two(edit digits[2], fours_a, fours_b)
    prove every column in 0..panel_size {
      value_of(digits, column) + 8 * bit_of(carry, column)
        == column_sum(rows, members[..8 * eighth + 8], column)
    } by {
      eight_more(rows, members, 8 * eighth, column)
    }

    for power in 3..8 {
      invariant every column in 0..panel_size {
        value_of(digits, column) + worth(power, bit_of(carry, column))
          == column_sum(rows, members[..8 * eighth + 8], column)
      }

      carry = add_two(edit digits[power], carry, [0; 64])
    }
  }

  for bit in 0..cells.size / 64 {
    invariant every at, cell in cells {
      cell == (old cells)[at] + if at < 64 * bit { value_of(digits, at) } else { 0 }
    }

    sums = read_sums(digits, bit)
    edit out = cells.chunk(bit, 64)
    for k in 0..64 { out[k] += sums[k] }
  }
}

// Returns the sums of the 64 groups that have this bit of each byte.
inline fn read_sums(digits: [Row; 8], bit: Int) -> [u8; 64] {
  require 0 <= bit < 8
  claim every k, sum in result { sum == value_of(digits, 64 * bit + k) }

  mask = u8(1) << bit
  var sums = [u8(0); 64]
  for power in 0..8 {
    invariant every k, sum in sums {
      sum == value_below(digits, 64 * bit + k, power) and sum < worth(power, 1)
    }

    spec before = sums
    for k in 0..64 {
      invariant every i, sum in sums {
        sum == before[i] + if i < k { worth(power, bit_of(digits[power], 64 * bit + i)) } else { 0 }
      }

      proof mask_reads_bit(digits[power], bit, k)
      sums[k] = if digits[power][k] & mask != 0 { sums[k] | (u8(1) << power) } else { sums[k] }
    }
  }

  sums
}

// Adds two rows to a binary digit, and returns the carries.
inline fn add_two(edit digit: Row, a: Row, b: Row) -> Row {
  claim every column in 0..panel_size {
    bit_of(digit, column) + 2 * bit_of(result, column)
      == bit_of(old digit, column) + bit_of(a, column) + bit_of(b, column)
  }

  var carry = [u8(0); 64]
  for k in 0..64 {
    // The bytes before `k` have been added, and the rest are untouched.
    invariant every i in 0..k { adds_up((old digit)[i], a[i], b[i], digit[i], carry[i]) }
    invariant every i in k..64 { digit[i] == (old digit)[i] }

    carry[k] = (a[k] & b[k]) | (digit[k] & (a[k] ^ b[k]))
    digit[k] ^= a[k] ^ b[k]
  }

  carry
}

pub spec fn Overlaps.group_count(self) -> Int { @starts.size - 1 }

// How many groups a group's overlaps are counted with.
pub spec fn Overlaps.width(self, group: Int) -> Int {
  (@starts.get(group + 1) else 0) - (@starts.get(group) else 0)
}

pub spec fn Overlaps.count(self, group: Int, other: Int) -> Int {
  @total((@starts.get(group) else 0) + other)
}

spec fn Overlaps.total(self, at: Int) -> Int {
  if 0 <= at < @cells.size { @cells[at] + (@carried.get(at) else 0) } else { 0 }
}

// This is 1 if a visitor has a group's bit, and 0 if not.
pub spec fn Rows.bit(self, member: Int, group: Int) -> Int {
  if group < 0 { return 0 }
  rows = @panels.get(group / panel_size) else return 0
  row_bit(rows, member, group % panel_size)
}

// How many of the members have a group's bit.
pub spec fn Rows.sum(self, members: [Member], group: Int) -> Int {
  members.sum(member => @bit(member, group))
}

// Whether the members have no bits from `end` on, and the row that pads them has none at all.
pub spec fn Rows.end_before(self, members: [Member], end: Int) -> Bool {
  every group: Size {
    @bit(nobody, group) == 0
      and (group < end or every member in members { @bit(member, group) == 0 })
  }
}
