// These hashes came from a separate program in Python.
test "hashes don't change from release to release" {
  expect mix(42, layer_key("checkout")) == 0xeb73_6218_2af9_d8ab
  expect mix(42, experiment_key("button")) == 0x7628_a0f6_2524_9fe1
}

// The claims use the same keys as the code, so only these would notice a salt being trimmed or cut
// short, or the library changing how it hashes a long one.
test "the keys of empty, untidy and long salts don't change from release to release" {
  expect layer_key("") == 0xd5af_ba13_36a3_be4b and experiment_key("") == 0x5a68_f3b1_643c_966f
  expect layer_key(" Café ") == 0x3a26_5841_492f_e20d
  expect experiment_key(" Café ") == 0xbb64_e8c8_90bf_cd80

  long = "checkout/free-shipping-threshold/second-run/2027-01-07/returning-visitors"
  expect layer_key(long) == 0x04c5_5a9d_d889_0c28 and experiment_key(long) == 0x298a_ca12_0ce8_ec4f
}

test "a layer and an experiment don't share a key" (salt: Text) {
  expect layer_key(salt) != experiment_key(salt)
}

test "tickets divide the hashes into equal runs" {
  expect ticket(0, 4) == 0
  expect ticket((1 << 62) - 1, 4) == 0 and ticket(1 << 62, 4) == 1
  expect ticket(u64.max_value(), 4) == 3
}

test "each bit of a visitor's number flips each bit of the hash half of the time" {
  key = experiment_key("button")
  for input_bit in 0..64 {
    var flips = [0; 64]
    for visitor in u64(0)..4000 {
      difference = mix(visitor, key) ^ mix(visitor ^ (u64(1) << input_bit), key)
      for output_bit in 0..64 { flips[output_bit] += Int((difference >> output_bit) & 1) }
    }

    expect flips.all(count => 1750 < count < 2250)
  }
}

test "the top bits are those of the whole hash" (visitor: u64, key: u64) {
  for bits in 1..=31 {
    expect top_bits(stir(visitor), stir(key), bits) == mix(visitor, key) >> (64 - bits)
  }
}
