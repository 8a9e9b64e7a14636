import ./samples { experiment, weighted }

fn split_of(weights: [u32]) -> Split { Split.new(weighted(experiment("a", 0, 100), weights)) }

test "each version gets exactly its weight's part of the hashes" {
  split = split_of([1, 3])
  expect split.version(0) == 0 and split.version((1 << 62) - 1) == 0
  expect split.version(1 << 62) == 1 and split.version(u64.max_value()) == 1
}

test "a version that weighs nothing is never chosen" (hash: u64) {
  expect split_of([0, 1, 0, 1, 0]).version(hash) is 1 | 3
}

test "only the ratio of the weights matters" (hash: u64) {
  expect split_of([1, 2, 1]).version(hash) == split_of([25, 50, 25]).version(hash)
}

test "the largest weights don't overflow" {
  split = split_of([u32.max_value(), u32.max_value(), u32.max_value()])
  expect split.version(0) == 0 and split.version(1 << 63) == 1
  expect split.version(u64.max_value()) == 2
}

test "an experiment with nothing to show is refused" {
  expect split_of([]) fails :no_weight("a")
  expect split_of([0, 0]) fails :no_weight("a")
}
