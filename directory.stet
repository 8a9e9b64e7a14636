// Looks a value up by name, in a fraction of the time that a Map takes.
//
// Only the plan's own names are stored, so the names that callers ask for can't crowd the table.

import ./product

// An open-addressed table, which is never more than half full. `names` is only read for the long
// names that a digest doesn't identify.
pub type Directory<T: Plain> { entries: List<Entry<T>>, shift: Shift, names: List<Text> }
  claim is_searchable(@entries, @shift, @names)

// `name` is only there for proofs, and takes no room.
type Entry<T: Plain> { digest: Digest, long_name: Size, value: T, name: ProofOnly<Text> }
type Shift = Int where 1 <= it <= 63

// A name's first, middle and last eight bytes. With its size, they're all of a short name.
data Digest { size: Int, head: u64, middle: u64, tail: u64 }

const longest_short = 24
const unused = Digest { size: -1, head: 0, middle: 0, tail: 0 }

// The names must all differ. `filler` is stored in the unused entries, and is never returned.
pub fn Directory.new(pairs: [(Str, T)], filler: T) -> Directory<T> {
  claim every (name, _) in pairs { result.has(name) }
  claim result.is_drawn_from(pairs)

  bits = (2 * pairs.size + 1).bit_width()
  blank = Entry { digest: unused, long_name: 0, value: filler, name: proof_only("") }
  var entries = List.filled(1 << bits, blank), names = List<Text>()
  for done, (name, value) in pairs {
    // The names so far can be found, and leave room for the rest.
    invariant is_searchable(entries, 64 - bits, names)
    invariant entries.count(entry => entry.is_used()) == done

    digest = Digest.of(name.bytes)
    at = first_unused(entries, Int(digest.hash() >> (64 - bits)), proof_only(bits))
    entries[at] = Entry { digest, long_name: names.size, value, name: proof_only(name) }
    if name.size > longest_short { names.push(name) }
  }

  Directory { entries, shift: 64 - bits, names }
}

// Returns the first unused entry from `home` on, in a table of 2^bits entries.
fn first_unused<T: Plain>(entries: [Entry<T>], home: Int, bits: ProofOnly<Int>) -> Int {
  proved require 1 <= bits <= 63 and entries.size == 1 << bits and 0 <= home < entries.size
  proved require any entry in entries { not entry.is_used() }
  claim 0 <= result < entries.size and not entries[result].is_used()
  claim is_used_between(entries, home, result)

  var at = home
  for step in 0..entries.size {
    invariant 0 <= at < entries.size
      and (step == entries.size or distance(home, at, entries.size) == step)

    if entries[at].digest == unused { break }
    proof wraps_around(at, bits)
    at = (at + 1) & (entries.size - 1)
  }

  at
}

pub inline fn Directory.get(self, name: Str) -> T? {
  claim (result is not none) == @has(name)
  claim if result is some(value) { @maps(name, value) }
  claim product.count() <= 3 + if name.size <= longest_short { 0 } else { name.size / 8 }

  digest = Digest.of(name.bytes)
  var at = Int(digest.hash() >> @shift)
  spec home = at
  for step in 0..@entries.size {
    invariant 0 <= at < @entries.size
      and (step == @entries.size or distance(home, at, @entries.size) == step)
    invariant every i, passed in @entries {
      distance(home, i, @entries.size) >= step or not passed.is_for(name)
    }

    entry = @entries[at]
    if entry.digest == digest and (name.size <= longest_short or @names[entry.long_name] == name) {
      proof if name.size <= longest_short { digest_identifies(entry.name, name) }
      return entry.value
    }

    if entry.digest.size == unused.size { return none }
    proof wraps_around(at, 64 - @shift)
    at = (at + 1) & (@entries.size - 1)
  }

  none
}

inline fn Digest.of(name: [u8]) -> Digest {
  claim never panics
  claim result.size == name.size
  claim product.count() <= if name.size <= longest_short { 0 } else { name.size / 8 }

  size = name.size
  if size < 8 {
    return Digest { size, head: name.load_le64_padded(), middle: 0, tail: 0 }
  }

  middle = if size <= longest_short { name.load_le64((size - 8) / 2) } else { hash_middle(name) }
  Digest { size, head: name.load_le64(0), middle, tail: name.load_le64(size - 8) }
}

// Long names often differ only here, so every byte between the ends has to count.
fn hash_middle(name: [u8]) -> u64 {
  claim product.count() <= name.size / 8

  var state: u64 = 0
  for at in 8..name.size - 8 by 8 {
    invariant product.count() <= at / 8 - 1

    state = product.low(state ^ name.load_le64(at), 0x9e37_79b9_7f4a_7c15).rotate_left(32)
  }

  state
}

// Its high bits are the best mixed.
inline fn Digest.hash(self) -> u64 {
  product.low(@head, 0x9e37_79b9_7f4a_7c15)
    +% product.low(@middle, 0xbf58_476d_1ce4_e5b9)
    +% product.low(@tail, 0x94d0_49bb_1331_11eb)
}

pub spec fn Directory.has(self, name: Str) -> Bool {
  any entry in @entries { entry.is_for(name) }
}

pub spec fn Directory.maps(self, name: Str, value: T) -> Bool {
  any entry in @entries { entry.is_for(name) and identical(entry.value, value) }
}

// Whether it has nothing but these pairs.
pub spec fn Directory.is_drawn_from(self, pairs: [(Str, T)]) -> Bool {
  every entry in @entries { not entry.is_used() or entry.is_among(pairs) }
}

spec fn Entry.is_used(self) -> Bool { @digest != unused }
spec fn Entry.is_for(self, name: Str) -> Bool { @is_used() and @name == name }

spec fn Entry.is_among(self, pairs: [(Str, T)]) -> Bool {
  any pair in pairs { @name == pair.0 and identical(@value, pair.1) }
}

// Whether each name can be recognized, and a search for it meets no unused entry on the way.
spec fn is_searchable<T: Plain>(entries: [Entry<T>], shift: Int, names: [Text]) -> Bool {
  1 <= shift <= 63 and entries.size == 1 << (64 - shift) and every at, entry in entries {
    if entry.is_used() {
      entry.name.size <= Size.max_items()
        and entry.digest == Digest.of(entry.name.bytes)
        and (entry.name.size <= longest_short
          or (entry.long_name < names.size and names[entry.long_name] == entry.name))
        and is_used_between(entries, Int(entry.digest.hash() >> shift), at)
    }
  }
}

spec fn is_used_between<T: Plain>(entries: [Entry<T>], from: Int, to: Int) -> Bool {
  every i, entry in entries {
    distance(from, i, entries.size) >= distance(from, to, entries.size) or entry.is_used()
  }
}

// How many steps a search takes from one entry to another, since it wraps around at the end.
spec fn distance(from: Int, to: Int, size: Int) -> Int {
  if from <= to { to - from } else { to + size - from }
}

proof fn wraps_around(at: Int, bits: Int) {
  require 1 <= bits <= 63, 0 <= at < 1 << bits
  claim (at + 1) & ((1 << bits) - 1) == if at + 1 == 1 << bits { 0 } else { at + 1 }
}

// A short name's three words overlap or touch, so they leave out none of its bytes.
proof fn digest_identifies(a: Str, b: Str) {
  require b.size <= longest_short, Digest.of(a.bytes) == Digest.of(b.bytes)
  claim a == b
}
