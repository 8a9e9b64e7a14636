// Made-up visitor numbers, in the shapes that real systems hand out and that weak mixers handle
// badly.

pub table Pattern | description: Str {
  sequential      | "0, 1, 2 and so on"
  late_sequential | "a counter that passes 2^63"
  even            | "even numbers"
  round           | "multiples of 10,000"
  high_half       | "a counter in the high 32 bits"
  reversed        | "a counter with its bits reversed"
  doubled         | "the same counter in both halves"
  snowflake       | "a time in milliseconds, a machine and a counter"
  sparse          | "a counter spread over every other bit"
  hex_text        | "eight hexadecimal characters"
}

// Returns one of a pattern's visitors. No two indexes give the same one, since the audit counts
// each as separate evidence.
pub inline fn Pattern.visitor(self, index: u32) -> u64 {
  claim never panics
  claim terminates

  n = u64(index)
  match self {
    :sequential => n
    :late_sequential => (1 << 63) - 1000 + n
    :even => 2 * n
    :round => 10_000 * n
    :high_half => n << 32
    :reversed => n.reverse_bits()
    :doubled => (n << 32) | n
    :snowflake => ((1_700_000_000_000 + (n >> 5)) << 22) | (((n >> 2) & 7) << 12) | (n & 3)
    :sparse => spread_bits(n)
    :hex_text => hex_characters(n)
  }
}

// A pattern's first visitors.
pub spec fn Pattern.first(self, count: Int) -> List<u64> {
  require 0 <= count <= 1 << 32
  claim result.size == count
  claim every i, visitor in result { visitor == @visitor(u32(i)) }

  if count == 0 { [] } else { @first(count - 1) + [@visitor(u32(count - 1))] }
}

fn spread_bits(n: u64) -> u64 {
  var spread: u64 = 0
  for bit in 0..32 { spread |= ((n >> bit) & 1) << (2 * bit) }
  spread
}

fn hex_characters(n: u64) -> u64 {
  var packed: u64 = 0
  for digit in 0..8 {
    packed |= u64("0123456789abcdef".bytes[Int((n >> (4 * digit)) & 15)]) << (8 * digit)
  }

  packed
}

// A visitor who was counted twice would make a fair plan look less likely than it is.
pub proof fn visitors_differ(pattern: Pattern, a: u32, b: u32) {
  require a != b
  claim pattern.visitor(a) != pattern.visitor(b)
}
