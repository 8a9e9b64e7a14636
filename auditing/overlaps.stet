// Counts how many visitors each pair of groups has in common, without visiting each pair.
//
// Each visitor in a batch has a row of bits, which says which groups they've been added to. Adding
// up the rows of a new group's members gives its overlap with all of those at once.

import cpu/simd512

// The most visitors in a batch. Their rows should stay in the cache, but a larger batch spreads the
// cost of updating the counts.
pub const batch_size = 2048

// A visitor's position in their batch. `nobody` has an empty row, and pads a list of members.
pub type Member = u16

const nobody: Member = batch_size

// A row has the bits of one panel of groups. Group g is bit g / 64 of byte g % 64, so that the same
// bit of every byte stands for 64 groups in order.
const panel_size = 512

type Row = [u8; 64]

// Members are added up eight at a time, and no more at once than a byte can count.
const most_at_once = 248

// Groups are numbered through the whole plan. `cells[starts[g] + other]` is the overlap of g with a
// group of an earlier layer. Few overlaps outgrow a cell, and `carried` has the rest of those.
pub type Overlaps { starts: List<Size>, cells: List<u16>, carried: Map<Size, u32> }

// `carry` leaves this much room in every cell.
const room = 1 << 15

pub const batches_per_carry = room / batch_size

// The rows of a batch's visitors, for each panel. Only the first `group_count` groups have bits.
pub type Rows { group_count: Size, panels: List<List<Row>> }

// `earlier[g]` is how many groups the layers before g's have.
pub fn Overlaps.new(earlier: [Size]) -> Overlaps {
  var starts = List<Size>(), size = 0
  for count in earlier {
    starts.push(size)
    size += count
  }

  starts.push(size)

  // Cells are updated 64 at a time, which may add zeros past the end of a group's own.
  Overlaps { starts, cells: List.filled(size + 64, u16(0)), carried: Map() }
}

pub fn Overlaps.get(self, group: Int, other: Int) -> u32 {
  require 0 <= other < @starts[group + 1] - @starts[group]

  at = @starts[group] + other
  u32(@cells[at]) + (@carried.get(at) else 0)
}

// This has to be called at least once in `batches_per_carry` batches.
pub simd fn Overlaps.carry(edit self) {
  var highest: u16 = 0
  for cell in @cells { highest = max(highest, cell) }
  if highest < room { return }
  for at, edit cell in @cells {
    if cell >= room {
      cell -= room
      @carried.get_or_insert(at, 0) += room
    }
  }
}

pub fn Rows.new(group_count: Size) -> Rows {
  Rows {
    group_count,
    panels: List.filled_by(
      group_count.ceil_div(panel_size),
      _ => List.filled(batch_size + 1, [u8(0); 64]),
    ),
  }
}

// Starts a new batch.
pub fn Rows.clear(edit self) {
  for edit rows in @panels { rows.fill([0; 64]) }
}

// Counts a group's members in one batch, and empties their list. Groups have to be added in order.
pub fn Overlaps.add(edit self, edit rows: Rows, group: Size, edit members: List<Member>) {
  claim members.size == 0

  (count, start) = (members.size, @starts[group])
  earlier = @starts[group + 1] - start
  members.grow_to(count.round_up(8), nobody)
  for panel in 0..earlier.ceil_div(panel_size) {
    first = start + panel * panel_size
    width = min(earlier - panel * panel_size, panel_size).round_up(64)
    for some_members in members.chunks(most_at_once) {
      add_rows(edit @cells[first..first + width], rows.panels[panel], some_members)
    }
  }

  if group < rows.group_count {
    edit panel = rows.panels[group / panel_size]
    bit = u8(1) << (group % panel_size / 64)
    for member in members[..count] { panel[member][group % 64] |= bit }
  }

  members.clear()
}

// Adds each bit of the members' rows to its group's cell. The sums are kept as one row for each
// binary digit, so that a few operations add to all 512.
simd fn add_rows(edit cells: [u16], rows: [Row], members: [Member]) {
  require members.size <= most_at_once, members.size % 8 == 0
  require cells.size <= panel_size, cells.size % 64 == 0

  simd512.enable()
  var digits = [[u8(0); 64]; 8]
  for eighth in 0..members.size / 8 {
    m = members.chunk(eighth, 8)
    twos_a = add_two(edit digits[0], rows[m[0]], rows[m[1]])
    twos_b = add_two(edit digits[0], rows[m[2]], rows[m[3]])
    fours_a = add_two(edit digits[1], twos_a, twos_b)
    twos_c = add_two(edit digits[0], rows[m[4]], rows[m[5]])
    twos_d = add_two(edit digits[0], rows[m[6]], rows[m[7]])
    fours_b = add_two(edit digits[1], twos_c, twos_d)
    var carry = add_two(edit digits[2], fours_a, fours_b)
    for place in 3..8 { carry = add_two(edit digits[place], carry, [0; 64]) }
  }

  for bit in 0..cells.size / 64 {
    mask = u8(1) << bit
    var sums = [u8(0); 64]
    for place in 0..8 {
      for k in 0..64 {
        sums[k] = if digits[place][k] & mask != 0 { sums[k] | (u8(1) << place) } else { sums[k] }
      }
    }

    edit out = cells.chunk(bit, 64)
    for k in 0..64 { out[k] += sums[k] }
  }
}

// Adds two rows to a binary digit, and returns the carries.
inline fn add_two(edit digit: Row, a: Row, b: Row) -> Row {
  var carry = [u8(0); 64]
  for k in 0..64 {
    carry[k] = (a[k] & b[k]) | (digit[k] & (a[k] ^ b[k]))
    digit[k] ^= a[k] ^ b[k]
  }

  carry
}
