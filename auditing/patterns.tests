test "a pattern never repeats a visitor" {
  pattern = each(Pattern.all)
  var seen = Set<u64>()
  for index in u32(0)..5000 {
    seen.add(pattern.visitor(index))
    seen.add(pattern.visitor(u32.max_value() - index))
  }

  expect seen.size == 10_000
}

test "every bit of the index matters" (pattern: Pattern, index: u32) {
  for bit in 0..32 {
    expect pattern.visitor(index) != pattern.visitor(index ^ (u32(1) << bit))
  }
}

test "patterns have the shapes that they describe" {
  expect Pattern.round.visitor(7) == 70_000
  expect Pattern.reversed.visitor(1) == 1 << 63
  expect Pattern.doubled.visitor(5) == 0x5_0000_0005
  expect Pattern.sparse.visitor(0b1011) == 0b100_0101
  expect Pattern.hex_text.visitor(0xc0ffee).be_bytes()[..] == "00c0ffee".bytes
}
