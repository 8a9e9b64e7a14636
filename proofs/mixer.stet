// Why no two visitors have the same hash: each step of `mix` can be undone.

part of mixer

// Visitors and hashes pair off, so each ticket is drawn by its share of all visitor numbers.
pub proof fn hashes_differ(a: u64, b: u64, key: u64) {
  require a != b
  claim mix(a, key) != mix(b, key)

  // One hash would lead back to both.
  mix_is_undone(a, key)
  mix_is_undone(b, key)
}

spec fn unmix(hash: u64, key: u64) -> u64 {
  second = product.low(hash ^ (hash >> 31) ^ (hash >> 62), 0x3196_42b2_d24d_8ec3)
  first = product.low(second ^ (second >> 27) ^ (second >> 54), 0x96de_1b17_3f11_9089)
  first ^ (first >> 30) ^ (first >> 60) ^ key
}

proof fn mix_is_undone(visitor: u64, key: u64) {
  claim unmix(mix(visitor, key), key) == visitor

  stirred = u64(stir(visitor ^ key))
  first = product.low(stirred, 0xbf58_476d_1ce4_e5b9)
  product_is_undone(stirred, 0xbf58_476d_1ce4_e5b9, 0x96de_1b17_3f11_9089)
  shifts_are_undone(first)
  product_is_undone(first ^ (first >> 27), 0x94d0_49bb_1331_11eb, 0x3196_42b2_d24d_8ec3)
  shifts_are_undone(scramble(stirred))
}

proof fn shifts_are_undone(n: u64) {
  spec a = n ^ (n >> 30)
  spec b = n ^ (n >> 27)
  spec c = n ^ (n >> 31)
  claim a ^ (a >> 30) ^ (a >> 60) == n
  claim b ^ (b >> 27) ^ (b >> 54) == n
  claim c ^ (c >> 31) ^ (c >> 62) == n
}

proof fn product_is_undone(n: u64, factor: u64, inverse: u64) {
  require product.low(factor, inverse) == 1
  claim product.low(product.low(n, factor), inverse) == n

  wrap = 1 << 64
  lost = Int(n) * factor / wrap
  excess = Int(factor) * inverse / wrap
  prove product.low(n, factor) == Int(n) * factor - lost * wrap
  prove Int(product.low(n, factor)) * inverse == n + (n * excess - lost * inverse) * wrap
}
