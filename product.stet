// The multiplications that assignment makes. Each is a call of a function here, so that claims can
// count them.

// Returns the low 64 bits of the product.
pub inline fn low(a: u64, b: u64) -> u64 { a *% b }

// Returns the high 64 bits.
pub inline fn high(a: u64, b: u64) -> u64 { a.mul_high(b) }

// How many multiplications the call that a claim is about has made so far.
pub spec fn count() -> Int { low.calls.size + high.calls.size }
