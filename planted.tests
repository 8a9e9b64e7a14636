// Plants a fault in any of the groups that a plan divides its visitors into, and expects the audit
// to notice. These tests know nothing of which counts the audit looks at.

import ./audit { Options, Report, Topic }
import ./buckets { Percent, Plan }
import ./mixer
import ./samples { experiment, layer, miscounts, weighted }

// An experiment with equal versions, and one of its groups: a version, or those who are left out.
data Target { percent: Share, versions: VersionCount, is_left_out: Bool }
type Share = Int where 50 <= it <= 90
type VersionCount = Int where 1 <= it <= 6

// The fraction of all visitors who should be in the group.
fn Target.fraction(self) -> F64 {
  inside = F64(@percent) / 100.0
  if @is_left_out { 1.0 - inside } else { inside / F64(@versions) }
}

// Each experiment has a layer of its own, and both are named for their position.
fn plan_of(targets: [Target]) -> Plan {
  Plan.new(List.filled_by(targets.size, i => {
    base = experiment("{i}", 0, Percent(targets[i].percent))
    layer("{i}", [weighted(base, List.filled(targets[i].versions, u32(1)))])
  }))
}

fn is_in_all(plan: Plan, targets: [Target], visitor: u64) -> Bool {
  for i, target in targets {
    wanted: Int? = if target.is_left_out { none } else { target.versions - 1 }
    if plan.group(i, visitor)?.version != wanted { return false }
  }

  true
}

// Audits with a mixer that leaves nobody in all of the groups at once. It moves those who would be
// into the first experiment, or out of it.
fn audit_with_nobody_in(targets: [Target], visitors: u32) -> Report {
  plan = plan_of(targets)
  first_key = mixer.layer_key("0")
  elsewhere = if targets[0].is_left_out { u64(0) } else { u64.max_value() }
  audit.run_with_mixer(plan, Options { visitors }, (visitor, key) => {
    is_moved = key == first_key and is_in_all(plan, targets, visitor)
    if is_moved { elsewhere } else { mixer.mix(visitor, key) }
  })
}

fn whole(visitors: F64) -> u32 { u32(visitors.ceil().to_int() else panic("it's finite")) }

test "two groups that should share 40 visitors, and share none, are linked" (a: Target, b: Target) {
  found = audit_with_nobody_in([a, b], whole(40.0 / (a.fraction() * b.fraction())))
  expect miscounts(found).any(finding => finding.topic == :link("0", "1"))
}

// Returns the fewest visitors with which the audit says that it can judge all of a plan.
fn least_without_gaps(plan: Plan) -> u32 {
  needed = audit.run(plan, Options { visitors: 0 }).gaps[0].visitors_needed
  u32(needed.to_int() else panic("it's a whole number"))
}

// Expects a plan with no planted fault to pass with so many visitors, and not with one fewer.
fn check_is_first_fair(plan: Plan, visitors: u32) {
  expect audit.run(plan, Options { visitors: visitors - 1 }).verdict() == :inconclusive
  expect audit.run(plan, Options { visitors }).verdict() == :fair
}

test "an audit that leaves no gap notices that any group is empty" (target: Target) {
  found = audit_with_nobody_in([target], least_without_gaps(plan_of([target])))
  topic: Topic = if target.is_left_out or target.versions == 1 {
    :traffic("0")
  } else {
    :split("0")
  }

  expect found.gaps == [] and miscounts(found).any(finding => finding.topic == topic)
}

test "an audit that leaves no gap notices that any two groups never meet" (a: Target, b: Target) {
  found = audit_with_nobody_in([a, b], least_without_gaps(plan_of([a, b])))
  expect found.gaps == [] and miscounts(found).any(finding => finding.topic == :link("0", "1"))
}

test "an audit that leaves no gap notices that the rarest version is never shown" {
  share: Percent = each(10, 100)
  weights: List<u32> = each([1, 1], [30, 0, 1], [5, 1, 9])
  plan = Plan.new([layer("home", [weighted(experiment("a", 0, share), weights)])])
  rarest = weights.find_last_where(weight => weight == 1) else panic("each has a 1")
  visitors = least_without_gaps(plan)
  check_is_first_fair(plan, visitors)
  found = audit.run_with_mixer(plan, Options { visitors }, (visitor, key) => {
    is_robbed = key == mixer.experiment_key("a") and plan.group(0, visitor)?.version == rarest
    if is_robbed { 0 } else { mixer.mix(visitor, key) }
  })

  expect found.findings is [:miscount(finding)] and finding.topic == :split("a")
}

test "an audit that leaves no gap notices that two rare groups never meet" {
  share: Percent = each(30, 100)
  plan = Plan.new([
    layer("first", [weighted(experiment("a", 0, share), [4, 1])]),
    layer("second", [weighted(experiment("b", 0, 40), [2, 1])]),
  ])
  visitors = least_without_gaps(plan)
  check_is_first_fair(plan, visitors)
  found = audit.run_with_mixer(plan, Options { visitors }, (visitor, key) => {
    is_in_both = plan.group(0, visitor)?.version == 1 and plan.group(1, visitor)?.version == 1
    if is_in_both and key == mixer.experiment_key("b") { 0 } else { mixer.mix(visitor, key) }
  })

  expect miscounts(found).any(finding => finding.topic == :link("a", "b"))
}
