// Runs made-up visitors through a plan, and reports lopsided splits, hidden links between
// experiments and copied salts.

pub module

import parallel
import ./auditing/checks
import ./auditing/patterns
import ./auditing/report
import ./auditing/salts
import ./auditing/tally { Tally }
import ./buckets { Experiment, Layer, Plan }
import ./layout { has_copied_salt }
import ./mixer

pub type Pattern = patterns.Pattern
pub type Topic = report.Topic
pub type Finding = report.Finding
pub type Miscount = report.Miscount
pub type Evidence = report.Evidence
pub type Gap = report.Gap
pub type Verdict = report.Verdict
pub type Report = report.Report

pub data Options {
  // How many visitors to make up for each pattern. More of them can show smaller faults.
  visitors: u32 = 1_000_000,
  // With a perfect mixer, at most one plan in this many would get a miscount, however large it is.
  false_alarm_one_in: Int where it >= 1 = 1000,
}

// The same plan and options always give the same report. It looks for shared salts in the whole
// plan, but only counts the running experiments' visitors, and ignores pins.
pub fn run(plan: Plan, options: Options = Options {}) -> Report {
  claim if has_copied_salt(plan.layers) { result.verdict() == :flawed }

  run_with_mixer(plan, options, mixer.mix)
}

// Audits the plan as if it used another mixer. `mix` is given a visitor and a key that's made from
// a salt, and returns a hash whose high bits choose the bucket.
pub fn run_with_mixer(plan: Plan, options: Options, mix: pure fn(u64, u64) -> u64) -> Report {
  claim if has_copied_salt(plan.layers) { result.verdict() == :flawed }

  running = running_part(plan)
  var checker = checks.Checker.new(running.layers, options.false_alarm_one_in)
  results = parallel.map(Pattern.all, pattern => {
    var own = copy checker
    own.check(running.layers, Tally.new(running, pattern, options.visitors, mix))
    own
  })

  for later in take results { checker.merge(later) }

  findings = salts.findings(plan.layers) + checker.findings()
  gaps = checker.gaps(running.layers, options.visitors)
  Report { visitors: options.visitors, findings, gaps }
}

// The others are deleted, and not just skipped, since a tally has a count for every pair of
// versions, and retired experiments pile up for as long as a plan lives. Pins are deleted too,
// since a made-up visitor may have a tester's number.
fn running_part(plan: Plan) -> Plan {
  layers = plan.layers.map(layer => {
    running = layer.experiments.filter(kept => kept.state == :running)
    Layer { ..layer, experiments: running.map(kept => Experiment { ..kept, pins: [] }) }
  })

  Plan.new(layers) catch _ {
    panic("deleting experiments and pins can't add a fault to a plan")
  }
}
