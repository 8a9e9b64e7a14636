// Why a layer stays sound when one of its experiments' pins change.

part of pins

// The changed experiment may only pin those whom it did, or whom no other does.
proof fn stay_sound(before: [Experiment], after: [Experiment], index: Int) {
  require have_sound_pins(before), 0 <= index < before.size, after.size == before.size

  spec changed = after[index]

  require after == before.with_item_at(index, changed), changed.state != :retired
  require every m, pin in changed.pins {
    changed.has_version(pin.version)
      and not has_pin(changed.pins[..m], pin.visitor)
      and (has_pin(before[index].pins, pin.visitor) or not is_pinned(before, pin.visitor))
  }

  claim have_sound_pins(after)
}

// Setting or removing one visitor's pin leaves the layer sound, and the other pins as they were.
pub proof fn one_changes(before: Layer, after: Layer, index: Int, visitor: u64, version: Str?) {
  require before.is_sound(), 0 <= index < before.experiments.size
  require after.experiments.size == before.experiments.size

  spec was = before.experiments[index]
  spec changed = after.experiments[index]

  require after.experiments == before.experiments.with_item_at(index, changed)
  require changed == Experiment { ..was, pins: changed.pins }, was.state != :retired
  require if version is some(name) { was.has_version(name) }
  require has_pin(was.pins, visitor) or not is_pinned(before.experiments, visitor)
  require is_edited(changed.pins, was.pins, visitor, version)

  claim after.is_sound()
  claim pinned_version(changed.pins, visitor) == version
  claim every other: u64 {
    other == visitor or pinned_version(changed.pins, other) == pinned_version(was.pins, other)
  }

  stay_sound(before.experiments, after.experiments, index)
}

pub spec fn is_edited(pins: [Pin], earlier: [Pin], visitor: u64, version: Str?) -> Bool {
  match (earlier.find_where(pin => pin.visitor == visitor), version) {
    (some(at), some(name)) => pins == earlier.with_item_at(at, Pin { visitor, version: name })
    (none, some(name)) => pins == earlier + [Pin { visitor, version: name }]
    (some(at), none) => pins == earlier[..at] + earlier[at + 1..]
    (none, none) => pins == earlier
  }
}
