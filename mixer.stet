// Turns a visitor's number and a salt into a ticket, which is a number in a chosen range.
//
// Any change to what this module computes moves the visitors of every running experiment.

part proofs/mixer

import splitmix
import xxh
import ./product

// The seeds differ so that a layer and an experiment that have the same salt aren't linked.
const layer_seed: u64 = 1
const experiment_seed: u64 = 2

// A salt is hashed once, when the plan is made, so that salts that look alike give unrelated keys.
pub fn layer_key(salt: Str) -> u64 { xxh.xxh64(salt, layer_seed) }
pub fn experiment_key(salt: Str) -> u64 { xxh.xxh64(salt, experiment_seed) }

// Takes two multiplications. For any one key, no two visitors have the same hash.
pub inline fn mix(visitor: u64, key: u64) -> u64 {
  claim result == splitmix.mix(visitor ^ key)

  hash = scramble(u64(stir(visitor ^ key)))
  hash ^ (hash >> 31)
}

// A visitor or a key that has been through the first step of `mix`. That step can be done to each
// by itself, so a key is stirred when the plan is made, and a visitor once for all layers.
pub type Stirred = distinct u64

pub inline fn stir(n: u64) -> Stirred { Stirred(n ^ (n >> 30)) }

// Returns the top bits of `mix`, without its last step, which leaves the top 31 as they are.
pub inline fn top_bits(visitor: Stirred, key: Stirred, bits: Int) -> u64 {
  require 1 <= bits <= 31

  scramble(u64(visitor) ^ u64(key)) >> (64 - bits)
}

// The middle of `mix`, which has both of its multiplications.
inline fn scramble(stirred: u64) -> u64 {
  first = product.low(stirred, 0xbf58_476d_1ce4_e5b9)
  product.low(first ^ (first >> 27), 0x94d0_49bb_1331_11eb)
}

pub proof fn top_bits_match(visitor: u64, key: u64, bits: Int) {
  require 1 <= bits <= 31
  claim top_bits(stir(visitor), stir(key), bits) == mix(visitor, key) >> (64 - bits)

  prove u64(stir(visitor)) ^ u64(stir(key)) == u64(stir(visitor ^ key)) by bits
}

// Scales a hash down to `0..count` with one multiplication, where a remainder would need a
// division.
pub inline fn ticket(hash: u64, count: u64) -> u64 {
  require count > 0
  claim result < count
  claim result == Int(hash) * count / (1 << 64)

  product.high(hash, count)
}
