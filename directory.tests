fn directory_of(names: [Text]) -> Directory<Int> {
  Directory.new(List.filled_by(names.size, i => (names[i][..], i)), -1)
}

test "a directory finds what a search of its names does" (names: Set<Text>, others: List<Text>) {
  listed = names.keys()
  directory = directory_of(listed)
  for name in listed + others { expect directory.get(name) == listed.find(name) }
}

test "every byte of a name counts, and so does its size" {
  names = List.filled_by(70, size => "a".repeat(size))
  directory = directory_of(names)
  for size, name in names {
    expect directory.get(name) == size and directory.get("{name}\0") is none
    for at in 0..size {
      expect directory.get("{name[..at]}b{name[at + 1..]}") is none
    }
  }
}

test "a long name isn't mistaken for another with the same digest" {
  var directory = directory_of(["a".repeat(40)])
  directory.names[0] = "b".repeat(40)
  expect directory.get("a".repeat(40)) is none
}

test "names that are alike don't crowd together" {
  (prefix, suffix) = (each("", "test-", "checkout-page-test-"), each("", "-2027-01-free-shipping"))
  directory = directory_of(List.filled_by(1000, i => "{prefix}{i}{suffix}"))
  var steps = 0
  for at, entry in directory.entries {
    home = Int(entry.digest.hash() >> directory.shift)
    if entry.digest != unused { steps += (at - home).floor_mod(directory.entries.size) }
  }

  expect steps < 2000
}
