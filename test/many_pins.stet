// With so many pins that no cell of the fast tables is sure, each pinned visitor still has to get
// their version, and everyone else and the audit just what they would with no pins.

import buckets { Experiment, Layer, Pin, Plan, Span, Version }
import buckets/audit

const pin_count = 200_000

fn plan_of(take pins: List<Pin>) -> Plan {
  versions: List<Version> = [Version { name: "old" }, Version { name: "new", weight: 2 }]
  live = Experiment { name: "live", salt: "live", traffic: [Span { from: 0, to: 60 }], versions }
  preview = Experiment { name: "preview", salt: "preview", traffic: [], versions, pins }
  var plan = Plan.new([Layer { name: "page", salt: "page", experiments: [live, preview] }])
  plan.widen("preview", 20)
  plan
}

fn main() -> u8 {
  // The even visitors are pinned, in falling order. Then calls move 0's pin to visitor 1.
  pins =
    List.filled_by(pin_count, i => Pin { visitor: u64(2 * (pin_count - 1 - i)), version: "old" })
  var pinned = plan_of(pins)
  pinned.unpin("preview", 0)
  pinned.pin("preview", 1, "old")

  plain = plan_of([])
  for visitor in u64(0)..2 * pin_count {
    is_right = if visitor == 1 or (visitor > 0 and visitor % 2 == 0) {
      pinned.version("preview", visitor) == "old" and pinned.version("live", visitor) is none
    } else {
      pinned.assign(visitor) == plain.assign(visitor)
    }

    if not is_right {
      Log.line("visitor {visitor} gets the wrong answer from the plan with pins")
      return 1
    }
  }

  if pinned.room("page") != plain.room("page") or audit.run(pinned) != audit.run(plain) {
    Log.line("the plan with pins has another room or report")
    return 1
  }

  0
}
