fn ways(n: Int, k: Int) -> F64 {
  var product = 1.0
  for i in 0..k { product *= F64(n - i) / F64(i + 1) }
  product
}

// The bound must never overstate a surprise, and has to be close once there's a real one.
fn is_tight_bound(bound: F64, tail: F64) -> Bool {
  exact = -tail.log10()
  bound <= exact + 1e-9 and (exact < 3.0 or bound > exact - 0.05)
}

test "a count's surprise is a tight bound on the tail that's summed term by term" {
  (tries, part) = (each(1, 7, 60), each(1, 20, 50, 99))
  rate = F64(part) / 100.0
  terms =
    List.filled_by(tries + 1, k => ways(tries, k) * rate.powi(k) * (1.0 - rate).powi(tries - k))
  for hits in 0..=tries {
    tail = if hits * 100 >= tries * part { terms[hits..].sum() } else { terms[..hits + 1].sum() }
    expect is_tight_bound(of_count(hits, tries, part, 100), tail)
  }
}

test "a crossing's surprise is a tight bound on the tail that's summed term by term" {
  (first, second) = (each(0, 3, 30, 50), each(1, 20, 50))
  most = min(first, second)
  terms = List.filled_by(
    most + 1,
    k => ways(first, k) * ways(100 - first, second - k) / ways(100, second),
  )
  for both in 0..=most {
    tail = if both * 100 >= first * second { terms[both..].sum() } else { terms[..both + 1].sum() }
    neither = 100 - first - second + both
    counts = Crossing { both, only_first: first - both, only_second: second - both, neither }
    expect is_tight_bound(of_crossing(counts), tail)
  }
}

// The exact values came from Python's mpmath.
test "large counts keep their precision" {
  expect of_count(502_600, 1_000_000, 1, 2).is_near(6.999, 0.02)
  expect of_count(55, 1_000_000, 1, 10_000).is_near(6.197, 0.02)
  expect of_count(2_000_170_000, 4_000_000_000, 1, 2).is_near(7.419, 0.02)
  counts = Crossing { both: 251_300, only_first: 248_700, only_second: 248_700, neither: 251_300 }
  expect of_crossing(counts).is_near(6.997, 0.02)
}

test "what's certain is no surprise, and what's impossible is an infinite one" {
  expect of_count(0, 0, 1, 2) == 0.0
  expect of_count(0, 10, 0, 5) == 0.0 and of_count(10, 10, 5, 5) == 0.0
  expect of_count(1, 10, 0, 5) == F64.infinity() and of_count(9, 10, 5, 5) == F64.infinity()
}

// A NaN would pass for fair, since it's never above a limit.
test "a surprise is never NaN" (a: u32, b: u32, c: u32, d: u32) {
  expect of_count(a, Int(a) + b, c, Int(c) + d + 1) >= 0.0
  expect of_crossing(Crossing { both: a, only_first: b, only_second: c, neither: d }) >= 0.0
}

// The tightest limit that a crossing could pass is just under its own surprise.
fn is_never_skipped_wrongly(counts: Crossing) -> Bool {
  visitors = u32(counts.both + counts.only_first + counts.only_second + counts.neither)
  not counts.is_within(harmless_chi_square(of_crossing(counts), visitors))
}

type Quarter = Int where 0 <= it < 1 << 30

test "a crossing that's skipped as harmless is under the limit" (
  a: Quarter,
  b: Quarter,
  c: Quarter,
  d: Quarter,
) {
  expect is_never_skipped_wrongly(Crossing { both: a, only_first: b, only_second: c, neither: d })
}

test "a skipped crossing is under the limit even near independence, where the bound is tightest" {
  visitors = each(10, 1000, 1_000_000, 4_000_000_000)
  (first, second) = (visitors / each(2, 5, 300), visitors / each(2, 3, 10_000))
  expected = Int(i128(first) * second / visitors)
  for step in -200..=200 {
    both = expected + step * (1 + expected.isqrt() / 20)
    if not 0 <= both <= min(first, second) { continue }
    neither = visitors - first - second + both
    expect is_never_skipped_wrongly(Crossing {
      both,
      only_first: first - both,
      only_second: second - both,
      neither,
    })
  }
}

test "an ordinary crossing is skipped" {
  counts = Crossing { both: 1700, only_first: 38_300, only_second: 38_300, neither: 921_700 }
  expect counts.is_within(harmless_chi_square(9.0, 1_000_000))
}
