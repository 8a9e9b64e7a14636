// Looks a value up by name, in a fraction of the time that a Map takes.
//
// Only the plan's own names are stored, so the names that callers ask for can't crowd the table.

// An open-addressed table, which is never more than half full. `names` is only read for the long
// names that a digest doesn't identify.
pub type Directory<T: Plain> { entries: List<Entry<T>>, shift: Shift, names: List<Text> }

type Entry<T: Plain> { digest: Digest, long_name: Size, value: T }
type Shift = Int where 1 <= it <= 63

// A name's first, middle and last eight bytes. With its size, they're all of a short name.
data Digest { size: Int, head: u64, middle: u64, tail: u64 }

const longest_short = 24
const unused = Digest { size: -1, head: 0, middle: 0, tail: 0 }

// The names must all differ. `filler` is stored in the unused entries, and is never returned.
pub fn Directory.new(pairs: [(Str, T)], filler: T) -> Directory<T> {
  bits = (2 * pairs.size + 1).bit_width()
  var entries = List.filled(1 << bits, Entry { digest: unused, long_name: 0, value: filler })
  var names = List<Text>()
  for (name, value) in pairs {
    digest = Digest.of(name.bytes)
    var at = Int(digest.hash() >> (64 - bits))
    for _ in 0..entries.size {
      if entries[at].digest == unused { break }
      at = (at + 1) & (entries.size - 1)
    }

    entries[at] = Entry { digest, long_name: names.size, value }
    if name.size > longest_short { names.push(name) }
  }

  Directory { entries, shift: 64 - bits, names }
}

pub inline fn Directory.get(self, name: Str) -> T? {
  digest = Digest.of(name.bytes)
  var at = Int(digest.hash() >> @shift)
  for _ in 0..@entries.size {
    entry = @entries[at]
    if entry.digest == digest and (name.size <= longest_short or @names[entry.long_name] == name) {
      return entry.value
    }

    if entry.digest.size == unused.size { return none }
    at = (at + 1) & (@entries.size - 1)
  }

  none
}

inline fn Digest.of(name: [u8]) -> Digest {
  size = name.size
  if size < 8 {
    return Digest { size, head: name.load_le64_padded(), middle: 0, tail: 0 }
  }

  middle = if size <= longest_short { name.load_le64((size - 8) / 2) } else { hash_middle(name) }
  Digest { size, head: name.load_le64(0), middle, tail: name.load_le64(size - 8) }
}

// Long names often differ only here, so every byte between the ends has to count.
fn hash_middle(name: [u8]) -> u64 {
  var state: u64 = 0
  for at in 8..name.size - 8 by 8 {
    state = ((state ^ name.load_le64(at)) *% 0x9e37_79b9_7f4a_7c15).rotate_left(32)
  }

  state
}

// Its high bits are the best mixed.
inline fn Digest.hash(self) -> u64 {
  @head *% 0x9e37_79b9_7f4a_7c15
    +% @middle *% 0xbf58_476d_1ce4_e5b9
    +% @tail *% 0x94d0_49bb_1331_11eb
}
