// Compares a tally with what its plan asked for.

import ../layout { Experiment, Layer, Location, slot_count }
import ./patterns { Pattern }
import ./report { Evidence, Finding, Gap, Miscount, Topic }
import ./surprise
import ./tally { Tally }

type Subject { location: Location, experiment: read Experiment }

// The `size` visitors who got any of an experiment's versions in `from..to`.
type Cohort { subject: Subject, label: Text, from: Size, to: Size, size: Size }

// A count is a finding if its surprise is above `limit`.
pub type Checker { limit: F64, worst: Map<Topic, Evidence> }

pub fn Checker.new(layers: [Layer], false_alarm_one_in: Int) -> Checker {
  // Each count can be too high or too low in each pattern, and all of those share the allowance.
  chances = 2.0 * F64(Pattern.all.size) * F64(count_checks(layers))
  Checker { limit: (chances * F64(false_alarm_one_in)).log10(), worst: Map() }
}

// Returns how many counts `Checker.check` looks at.
fn count_checks(layers: [Layer]) -> Int {
  var checks = 0, earlier_cohorts = 0
  for layer in layers {
    cohorts = layer.experiments.sum(experiment => experiment.versions.size + 1)
    checks += cohorts + earlier_cohorts * cohorts
    earlier_cohorts += cohorts
  }

  checks
}

pub fn Checker.check(edit self, layers: [Layer], tally: Tally) {
  subjects = subjects_of(layers)
  cohorts = subjects.map(subject => cohorts_of(tally, subject))
  harmless = surprise.harmless_chi_square(@limit, tally.visitors)
  for position, subject in subjects {
    @check_traffic(tally, subject)
    @check_split(tally, subject)
    for at, earlier in subjects[..position] {
      if earlier.location.layer == subject.location.layer { continue }
      for a in cohorts[at] {
        for b in cohorts[position] { @check_link(tally, a, b, harmless) }
      }
    }
  }
}

// Adds what another checker of the same plan has found, as if this one had gone on to find it.
pub fn Checker.merge(edit self, later: Checker) {
  for topic, evidence in later.worst { @note(topic, evidence) }
}

// Returns one finding for each topic that failed, the most certain first.
pub fn Checker.findings(self) -> List<Finding> {
  miscounts = @worst.map((topic, evidence) => Miscount { topic, evidence })
  miscounts
    .sorted_by(miscount => -miscount.evidence.surprise)
    .map(miscount => Finding.miscount(miscount))
}

// Returns the topics that have a group too small to judge with so few visitors, the neediest first.
pub fn Checker.gaps(self, layers: [Layer], visitors: u32) -> List<Gap> {
  // A group that should have n visitors is empty by chance once in e^n tries. Asking for twice the
  // n at which that passes the limit leaves room for the other counts to vary.
  enough = 2.0 * @limit * F64(10).ln()
  least_share = enough / F64(visitors)

  running = subjects_of(layers).filter(subject => subject.experiment.share() > 0)
  smallest = running.map(subject => smallest_group(subject.experiment))
  var gaps = List<Gap>()
  for b, subject in running {
    name = subject.experiment.name[..]
    rarest = rarest_version(subject.experiment)
    if rarest < least_share {
      gaps.push(Gap { topic: :split(name), visitors_needed: (enough / rarest).ceil() })
    }

    if left_out(subject.experiment) is some(share) and share < least_share {
      gaps.push(Gap { topic: :traffic(name), visitors_needed: (enough / share).ceil() })
    }

    for a, earlier in running[..b] {
      share = smallest[a] * smallest[b]
      if earlier.location.layer != subject.location.layer and share < least_share {
        topic = Topic.link(earlier.experiment.name, name)
        gaps.push(Gap { topic, visitors_needed: (enough / share).ceil() })
      }
    }
  }

  gaps.sort_by(gap => -gap.visitors_needed)
  gaps
}

fn Checker.check_traffic(edit self, tally: Tally, subject: Subject) {
  (name, slots) = (subject.experiment.name[..], subject.experiment.share().units)
  seen = entrants(tally, subject)
  level = surprise.of_count(seen, tally.visitors, slots, slot_count)
  if level > @limit {
    expected = F64(tally.visitors) * F64(slots) / F64(slot_count)
    @note(:traffic(name), Evidence {
      pattern: tally.pattern,
      group: name,
      seen,
      expected,
      surprise: level,
    })
  }
}

// Versions are judged by those who did enter, so that wrong traffic isn't reported twice.
fn Checker.check_split(edit self, tally: Tally, subject: Subject) {
  experiment = subject.experiment
  (entered, total) = (entrants(tally, subject), total_weight(experiment))
  for index, version in experiment.versions {
    seen = tally.size(subject.location, index)
    level = surprise.of_count(seen, entered, version.weight, total)
    if level > @limit {
      expected = F64(entered) * F64(version.weight) / F64(total)
      group = "{experiment.name}={version.name}"
      @note(:split(experiment.name), Evidence {
        pattern: tally.pattern,
        group,
        seen,
        expected,
        surprise: level,
      })
    }
  }
}

// Each overlap is judged against all visitors, so this sees two experiments that draw the same
// people, or avoid each other's, as well as two whose versions go together.
fn Checker.check_link(edit self, tally: Tally, a: Cohort, b: Cohort, harmless: F64) {
  var seen = 0
  for a_version in a.from..a.to {
    for b_version in b.from..b.to {
      seen += tally.overlap(a.subject.location, a_version, b.subject.location, b_version)
    }
  }

  crossing = surprise.Crossing {
    both: seen,
    only_first: a.size - seen,
    only_second: b.size - seen,
    neither: Int(tally.visitors) - a.size - b.size + seen,
  }

  if crossing.is_within(harmless) { return }
  level = surprise.of_crossing(crossing)
  if level > @limit {
    @note(:link(a.subject.experiment.name, b.subject.experiment.name), Evidence {
      pattern: tally.pattern,
      group: "{a.label} and {b.label}",
      seen,
      expected: F64(a.size) * F64(b.size) / F64(tally.visitors),
      surprise: level,
    })
  }
}

fn Checker.note(edit self, take topic: Topic, take evidence: Evidence) {
  if @worst.get(topic) is some(earlier) and earlier.surprise >= evidence.surprise { return }
  @worst[topic] = evidence
}

fn subjects_of(layers: [Layer]) -> List<Subject> {
  var subjects = List<Subject>()
  for layer, contents in layers {
    for index, experiment in contents.experiments {
      subjects.push(Subject { location: Location { layer, experiment: index }, experiment })
    }
  }

  subjects
}

// Returns a cohort for each version, and one for the whole experiment. A link in who's left out is
// spread over all the versions, and may be too thin to show in any one of them.
fn cohorts_of(tally: Tally, subject: Subject) -> List<Cohort> {
  (name, versions) = (subject.experiment.name[..], subject.experiment.versions[..])
  var cohorts = List<Cohort>()
  for index, version in versions {
    (label, size) = ("{name}={version.name}", tally.size(subject.location, index))
    cohorts.push(Cohort { subject, label, from: index, to: index + 1, size })
  }

  size = entrants(tally, subject)
  cohorts.push(Cohort { subject, label: name, from: 0, to: versions.size, size })
  cohorts
}

fn entrants(tally: Tally, subject: Subject) -> Size {
  var entered = 0
  for version in 0..subject.experiment.versions.size {
    entered += tally.size(subject.location, version)
  }

  entered
}

// An experiment divides all visitors into its versions, and those whom it leaves out. Returns the
// fraction that should be in the smallest of those groups, of the ones that should have anyone.
fn smallest_group(experiment: Experiment) -> F64 {
  rarest = rarest_version(experiment)
  if left_out(experiment) is some(share) { min(rarest, share) } else { rarest }
}

// Returns the fraction of all visitors who should be left out, or none if nobody should.
fn left_out(experiment: Experiment) -> F64? {
  slots = slot_count - experiment.share().units
  if slots == 0 { none } else { F64(slots) / F64(slot_count) }
}

// Returns the fraction of all visitors who should get the rarest version that's in use.
fn rarest_version(experiment: Experiment) -> F64 {
  weights = experiment.versions.map(version => version.weight).filter(weight => weight > 0)
  lightest = weights.min() else panic("a plan's experiments all have some weight")
  F64(experiment.share()) / 100.0 * F64(lightest) / F64(total_weight(experiment))
}

fn total_weight(experiment: Experiment) -> Int {
  experiment.versions.sum(version => Int(version.weight))
}
