// Measures how unlikely a count is. A surprise of 6 means that fair chance strays so far in that
// direction at most once in 10^6 tries.
//
// An audit makes many checks, so it works far out in the tails, and often with small groups. There
// a chi-square test would raise false alarms. These bounds hold for any counts: each term of a tail
// shrinks faster than the one before, so a geometric series that starts the same way is larger.

// How many visitors were in both of two groups, in only one, or in neither.
pub data Crossing { both: Size, only_first: Size, only_second: Size, neither: Size }

// Returns the surprise of `hits` in `tries`, when each try should hit `part` times in `whole`.
pub fn of_count(hits: Size, tries: Size, part: Int, whole: Int) -> F64 {
  require hits <= tries, 0 <= part <= whole, whole > 0

  (hit_rate, miss_rate) = (F64(part) / F64(whole), F64(whole - part) / F64(whole))
  if i128(hits) * whole == i128(tries) * part {
    0.0
  } else if i128(hits) * whole > i128(tries) * part {
    binomial_excess(hits, tries - hits, hit_rate, miss_rate)
  } else {
    binomial_excess(tries - hits, hits, miss_rate, hit_rate)
  }
}

// Returns the surprise of an overlap between two groups that should be independent, as in Fisher's
// exact test. It takes their sizes as given, so a lopsided group doesn't look like a link.
pub fn of_crossing(counts: Crossing) -> F64 {
  Crossing { both, only_first, only_second, neither } = counts
  if i128(both) * neither >= i128(only_first) * only_second {
    hypergeometric_excess(both, only_first, only_second, neither)
  } else {
    hypergeometric_excess(only_first, both, neither, only_second)
  }
}

// Returns a chi-square below which no crossing of so many visitors has a surprise above `limit`.
//
// A tail is at least its first term. By Stirling's formula, if no count is 0, that term's logarithm
// is at least -G/2 - ln(visitors * pi / 2) / 2 - 1/3, and G/2 is never above chi-square. Taking 1
// for the constants leaves room for rounding.
pub fn harmless_chi_square(limit: F64, visitors: u32) -> F64 {
  limit * F64(10).ln() - F64(visitors).ln() / 2.0 - 1.0
}

// Whether no count is 0 and chi-square is below a bound. This takes a few multiplications, where
// `of_crossing` takes ten logarithms.
pub inline fn Crossing.is_within(self, chi_square: F64) -> Bool {
  (a, b, c, d) = (F64(@both), F64(@only_first), F64(@only_second), F64(@neither))
  skew = a * d - b * c
  a * b * c * d > 0.0
    and (a + b + c + d) * skew * skew < chi_square * (a + b) * (c + d) * (a + c) * (b + d)
}

fn binomial_excess(hits: Int, misses: Int, hit_rate: F64, miss_rate: F64) -> F64 {
  if hit_rate == 0.0 { return F64.infinity() }
  ln_first = ln_ways(hits, misses) + F64(hits) * hit_rate.ln() + F64(misses) * miss_rate.ln()
  of_tail(ln_first, F64(misses) * hit_rate / (F64(hits + 1) * miss_rate))
}

// The table's rows are `a b` and `c d`, and `a` is no smaller than independence would make it.
fn hypergeometric_excess(a: Int, b: Int, c: Int, d: Int) -> F64 {
  ln_first = ln_ways(a, b) + ln_ways(c, d) - ln_ways(a + c, b + d)
  of_tail(ln_first, F64(b) * F64(c) / (F64(a + 1) * F64(d + 1)))
}

// Takes the logarithm of a tail's first term, and the ratio of its second term to its first.
fn of_tail(ln_first: F64, ratio: F64) -> F64 {
  ln_sum = ln_first - (-ratio).log1p()

  // Near the mean the series adds up to more than 1, which no probability does.
  if ln_sum > 0.0 { 0.0 } else { -ln_sum / F64(10).ln() }
}

// Returns the logarithm of the number of ways to choose `chosen` items and leave `left`.
fn ln_ways(chosen: Int, left: Int) -> F64 {
  F64(chosen + left + 1).ln_gamma() - F64(chosen + 1).ln_gamma() - F64(left + 1).ln_gamma()
}
