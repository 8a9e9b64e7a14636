// Plants a fault in any of the groups that a plan divides its visitors into, and expects the audit
// to notice. These tests know nothing of which counts the audit looks at.

import ./audit { Options, Report, Topic }
import ./buckets { Percent, Plan }
import ./mixer
import ./samples { experiment, layer, miscounts, weighted }

// An experiment with equal versions, and one of its groups: a version, or those who are left out.
data Target { percent: Share, versions: VersionCount, is_left_out: Bool }
type Share = Int where 50 <= it <= 90
type VersionCount = Int where 1 <= it <= 6

// The fraction of all visitors who should be in the group.
fn Target.fraction(self) -> F64 {
  inside = F64(@percent) / 100.0
  if @is_left_out { 1.0 - inside } else { inside / F64(@versions) }
}

// Each experiment has a layer of its own, and both are named for their position.
fn plan_of(targets: [Target]) -> Plan {
  Plan.new(List.filled_by(targets.size, i => {
    base = experiment("{i}", 0, Percent(targets[i].percent))
    layer("{i}", [weighted(base, List.filled(targets[i].versions, u32(1)))])
  }))
}

fn is_in_all(plan: Plan, targets: [Target], visitor: u64) -> Bool {
  for i, target in targets {
    wanted: Int? = if target.is_left_out { none } else { target.versions - 1 }
    if plan.group(i, visitor)?.version != wanted { return false }
  }

  true
}

// Audits with a mixer that leaves nobody in all of the groups at once. It moves those who would be
// into the first experiment, or out of it.
fn audit_with_nobody_in(targets: [Target], visitors: u32) -> Report {
  plan = plan_of(targets)
  first_key = mixer.layer_key("0")
  elsewhere = if targets[0].is_left_out { u64(0) } else { u64.max_value() }
  audit.run_with_mixer(plan, Options { visitors }, (visitor, key) => {
    is_moved = key == first_key and is_in_all(plan, targets, visitor)
    if is_moved { elsewhere } else { mixer.mix(visitor, key) }
  })
}

fn whole(visitors: F64) -> u32 { u32(visitors.ceil().to_int() else panic("it's finite")) }

test "two groups that should share 40 visitors, and share none, are linked" (a: Target, b: Target) {
  found = audit_with_nobody_in([a, b], whole(40.0 / (a.fraction() * b.fraction())))
  expect miscounts(found).any(finding => finding.topic == :link("0", "1"))
}

// Returns the fewest visitors with which the audit says that it can judge all of the plan.
fn least_without_gaps(targets: [Target]) -> u32 {
  whole(audit.run(plan_of(targets), Options { visitors: 0 }).gaps[0].visitors_needed)
}

test "an audit that leaves no gap notices that any group is empty" (target: Target) {
  found = audit_with_nobody_in([target], least_without_gaps([target]))
  topic: Topic = if target.is_left_out or target.versions == 1 {
    :traffic("0")
  } else {
    :split("0")
  }

  expect found.gaps == [] and miscounts(found).any(finding => finding.topic == topic)
}

test "and that any two groups never meet" (a: Target, b: Target) {
  found = audit_with_nobody_in([a, b], least_without_gaps([a, b]))
  expect found.gaps == [] and miscounts(found).any(finding => finding.topic == :link("0", "1"))
}
