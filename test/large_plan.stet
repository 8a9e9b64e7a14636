// A plan with more experiments than the fast tables can number has to assign its visitors just as
// the same plan does without those that have no traffic.

import buckets { Experiment, Layer, Percent, Plan, Span, Version }

const empty_count = 65_600

// These are on each side of the last number that the tables can hold, and of their mark for a
// closed cell.
const positions = [65_502, 65_503, 65_534, 65_535, 65_536]

fn experiment(name: Str, from: Int, to: Int) -> Experiment {
  versions: List<Version> = [Version { name: "old" }, Version { name: "new", weight: 2 }]
  Experiment {
    name,
    salt: "same",
    traffic: [Span { from: Percent(from), to: Percent(to) }],
    versions,
  }
}

fn plan_of(take experiments: List<Experiment>) -> Plan {
  Plan.new([Layer { name: "page", salt: "page", experiments }])
}

fn main() -> u8 {
  running = List.filled_by(positions.size, i => experiment("running {i}", 15 * i, 15 * i + 15))
  var crowd = List.filled_by(empty_count, i => experiment("empty {i}", 0, 0))
  for i, position in positions { crowd[position] = running[i] }

  (small, large) = (plan_of(running), plan_of(crowd))
  for visitor in u64(0)..20_000 {
    expected = small.group(0, visitor).map(group => (positions[group.experiment], group.version))
    is_same = large.group(0, visitor).map(group => (group.experiment, group.version)) == expected
      and large.assign(visitor) == small.assign(visitor)
      and running.all(
        asked => large.version(asked.name, visitor) == small.version(asked.name, visitor)
      )
    if not is_same {
      Log.line("visitor {visitor} gets another answer from the large plan")
      return 1
    }
  }

  0
}
