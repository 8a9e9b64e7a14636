// Compares what `audit.run` reports with a slow, plain audit, which only asks `assign` about each
// visitor. It shares the patterns and the measures of surprise, which have tests of their own.

import ./audit { Options, Pattern, Topic }
import ./auditing/surprise { Crossing }
import ./buckets { Layer, Plan }
import ./samples { Sketch, experiment, layer, layers_of, miscounts, shop, weighted }

data Count { topic: Topic, pattern: Pattern, group: Text, seen: Int, expected: F64, surprise: F64 }

// Returns every count that an audit should judge in one pattern.
fn plain_counts(plan: Plan, pattern: Pattern, visitors: u32) -> List<Count> {
  var members = Map<Text, Set<u32>>()
  for index in 0..visitors {
    for entry in plan.assign(pattern.visitor(index)) {
      members.get_or_insert("{entry.experiment}={entry.version}", Set()).add(index)
      members.get_or_insert(entry.experiment, Set()).add(index)
    }
  }

  var counts = List<Count>(), earlier = List<(Text, Text, Set<u32>)>()
  for contents in plan.layers {
    earlier_layers = copy earlier
    for tested in contents.experiments {
      name = tested.name[..]
      var groups = tested.versions.map(version => "{name}={version.name}")
      groups.push(name)
      sets = groups.map(group => members.get(group) else Set<u32>())
      entered = sets[tested.versions.size].size
      traffic = surprise.of_count(entered, visitors, tested.share().units, 10_000)
      counts.push(Count {
        topic: :traffic(name),
        pattern,
        group: name,
        seen: entered,
        expected: F64(visitors) * F64(tested.share().units) / 10_000.0,
        surprise: traffic,
      })

      total = tested.versions.sum(version => Int(version.weight))
      for i, version in tested.versions {
        split = surprise.of_count(sets[i].size, entered, version.weight, total)
        counts.push(Count {
          topic: :split(name),
          pattern,
          group: groups[i],
          seen: sets[i].size,
          expected: F64(entered) * F64(version.weight) / F64(total),
          surprise: split,
        })
      }

      for i, set in sets {
        for (other, other_group, other_set) in earlier_layers {
          seen = set.intersection(other_set).size
          group = "{other_group} and {groups[i]}"
          link = surprise.of_crossing(Crossing {
            both: seen,
            only_first: other_set.size - seen,
            only_second: set.size - seen,
            neither: Int(visitors) - set.union(other_set).size,
          })

          counts.push(Count {
            topic: :link(other, name),
            pattern,
            group,
            seen,
            expected: F64(other_set.size) * F64(set.size) / F64(visitors),
            surprise: link,
          })
        }

        earlier.push((name, groups[i], set))
      }
    }
  }

  counts
}

// Expects a finding for just the topics with a count that's over the limit, each with its strongest
// count. Returns how many there are.
fn check_findings(plan: Plan, options: Options) -> Size {
  counts = Pattern.all.flat_map(pattern => plain_counts(plan, pattern, options.visitors))

  // Each count may be too high or too low, and all of those share the allowance.
  limit = (2.0 * F64(counts.size) * F64(options.false_alarm_one_in)).log10()
  accusing = counts.filter(count => count.surprise > limit)

  findings = miscounts(audit.run(plan, options))
  topics = Set.of(accusing.map(count => count.topic))
  expect Set.of(findings.map(finding => finding.topic)) == topics and findings.size == topics.size
  for i, finding in findings {
    (topic, evidence) = (finding.topic, finding.evidence)
    expect accusing.has(Count {
      topic,
      pattern: evidence.pattern,
      group: evidence.group,
      seen: evidence.seen,
      expected: evidence.expected,
      surprise: evidence.surprise,
    })

    expect accusing.all(count => count.topic != topic or count.surprise <= evidence.surprise)
    expect i == 0 or findings[i - 1].evidence.surprise >= evidence.surprise
  }

  findings.size
}

test "a plan with copied salts gets the findings of a plain audit" {
  var layers = shop() + [layer("search", [weighted(experiment("sort", 30, 100), [2, 0, 1, 4])])]
  layers[1].experiments[0].salt = "button"
  layers[2].experiments[0].salt = "shipping"
  layers[2].salt = "home"
  expect check_findings(Plan.new(layers), Options { visitors: 600 }) == 3
}

// With no allowance to spare, chance puts some counts just over the limit and others just under it.
test "fair plans whose counts are near the limit get the findings of a plain audit" {
  var found = 0
  for round in 0..60 {
    layers = ["a {round}", "b {round}"].map(name => layer(name, [experiment(name, 0, 50)]))
    found += check_findings(Plan.new(layers), Options { visitors: 150, false_alarm_one_in: 1 })
  }

  expect found > 0
}

type FewSketches = [Sketch; 2]
  where it.all(
    sketch => sketch.experiments.size <= 4
      and sketch.experiments.all(outline => outline.first_weights.size <= 4)
  )

test "any plan gets the findings of a plain audit" (sketches: FewSketches, visitors: u8) {
  _ = check_findings(Plan.new(layers_of(sketches)), Options { visitors, false_alarm_one_in: 1 })
}

// Returns the topic of every group that should have visitors, and of every pair of them in
// different layers, with the fraction of all visitors that it should have. Those who are left out
// of a running experiment are a group too.
fn plain_shares(layers: [Layer]) -> List<(Topic, F64)> {
  var shares = List<(Topic, F64)>(), earlier = List<(Int, Text, F64)>()
  for position, contents in layers {
    for tested in contents.experiments {
      total = tested.versions.sum(version => Int(version.weight))
      slots = tested.share().units
      if slots == 0 { continue }
      var groups = tested.versions.map(version => {
        (Topic.split(tested.name), F64(slots) / 10_000.0 * F64(version.weight) / F64(total))
      })

      groups.push((:traffic(tested.name), F64(10_000 - slots) / 10_000.0))
      for (topic, share) in groups {
        if share == 0.0 { continue }
        shares.push((topic, share))
        for (at, other, other_share) in earlier {
          if at < position {
            shares.push((:link(other, tested.name), share * other_share))
          }
        }

        earlier.push((position, tested.name, share))
      }
    }
  }

  shares
}

// Expects a gap for just the topics with a group that should get too few visitors.
fn check_gaps(plan: Plan, visitors: u32) {
  checks = Pattern.all.size * plain_counts(plan, :sequential, 0).size
  enough = 2.0 * (2.0 * F64(checks) * 1000.0).ln()
  small = plain_shares(plan.layers).filter(((_, share)) => share * F64(visitors) < enough)

  gaps = audit.run(plan, Options { visitors, false_alarm_one_in: 1000 }).gaps
  topics = Set.of(small.map(((topic, _)) => topic))
  expect Set.of(gaps.map(gap => gap.topic)) == topics and gaps.size == topics.size
}

test "a plan has a gap for each group and pair that's too small, and no others" {
  layers = shop() + [layer("search", [experiment("sort", 0, 90), experiment("hint", 90, 90.01)])]
  check_gaps(Plan.new(layers), each(0, 100, 300, 700, 1500, 3000))
}

test "any plan has a gap for each group and pair that's too small, and no others" (
  sketches: FewSketches,
  visitors: u8,
) {
  check_gaps(Plan.new(shop() + layers_of(sketches)), 10 * u32(visitors))
}
