// What an audit found.

import ./patterns { Pattern }

// Something that an audit checks. Each Text is the name of an experiment.
pub type Topic =
  | traffic(Text)     // Whether it gets its share of the layer.
  | split(Text)       // Whether its versions are shown in proportion to their weights.
  | link(Text, Text)  // Whether two in different layers are independent.

// A topic that failed, with the count that was hardest to put down to chance.
pub data Finding { topic: Topic, evidence: Evidence }

// Of a pattern's visitors, `seen` were in `group`, such as "button=green". Fair chance strays that
// far from `expected` at most once in 10^surprise tries.
pub data Evidence { pattern: Pattern, group: Text, seen: Int, expected: F64, surprise: F64 }

pub data Report { findings: List<Finding> }
