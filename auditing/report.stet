// What an audit found.

import ./patterns { Pattern }

// Something that an audit checks. Each Text is the name of an experiment.
pub type Topic =
  | traffic(Text)     // Whether it gets its share of the layer.
  | split(Text)       // Whether its versions are shown in proportion to their weights.
  | link(Text, Text)  // Whether two in different layers are independent.

// A flaw in a plan. Each list names all who have one salt, in the plan's order.
pub type Finding = layer_salt(List<Text>) | experiment_salt(List<Text>) | miscount(Miscount)

// A topic that failed, with the count that was hardest to put down to chance.
pub data Miscount { topic: Topic, evidence: Evidence }

// Of a pattern's visitors, `seen` were in `group`, such as "button=green". Fair chance strays that
// far from `expected` at most once in 10^surprise tries.
pub data Evidence { pattern: Pattern, group: Text, seen: Int, expected: F64, surprise: F64 }

// A topic with a group so small that the audit might have missed even its being empty.
pub data Gap { topic: Topic, visitors_needed: F64 }

// Findings begin with the salts that layers share, then those that experiments do, and then the
// most certain miscount. Gaps begin with the one that needs most visitors.
pub data Report { visitors: u32, findings: List<Finding>, gaps: List<Gap> }

pub type Verdict = fair | flawed | inconclusive

pub fn Report.verdict(self) -> Verdict {
  claim (result == :fair) == (@findings.size == 0 and @gaps.size == 0)
  claim (result == :flawed) == (@findings.size > 0)

  if not @findings.is_empty() {
    :flawed
  } else if not @gaps.is_empty() {
    :inconclusive
  } else {
    :fair
  }
}

pub Topic is Shown {
  fn text(self) -> Text {
    match self {
      :traffic(name) => "the traffic of {name}"
      :split(name) => "the split of {name}"
      :link(first, second) => "the independence of {first} and {second}"
    }
  }
}

pub Finding is Shown {
  fn text(self) -> Text {
    match self {
      :layer_salt(names) => "these layers share a salt: {names.join(", ")}"
      :experiment_salt(names) => "these experiments share a salt: {names.join(", ")}"
      :miscount(miscount) => "{miscount}"
    }
  }
}

pub Miscount is Shown {
  fn text(self) -> Text {
    headline = match @topic {
      :traffic(name) => "{name} has the wrong share of traffic"
      :split(name) => "{name} is lopsided"
      :link(first, second) => "{first} and {second} are linked"
    }

    Evidence { pattern, group, seen, expected, .. } = @evidence
    "{headline}: {seen} visitors got {group}, where {expected.to_fixed(1)} were expected ({pattern.description})"
  }
}

pub Report is Shown {
  fn text(self) -> Text {
    var out = "{@verdict().name}, after {Pattern.all.size} patterns of {@visitors} visitors"
    for finding in @findings { out.add("\n- {finding}") }
    if @gaps.first() is some(neediest) {
      out.add("\n- too few visitors for {@gaps.size.with_noun("check", "checks")}: ")
      out.add("{neediest.topic} needs {neediest.visitors_needed.to_fixed(0)}")
      if neediest.visitors_needed > F64(u32.max_value()) {
        out.add(", which is more than an audit can have")
      }
    }

    out
  }
}
