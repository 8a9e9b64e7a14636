// Divides a layer into slots of 0.01%, and records which experiment owns each.

import ./layout { Layer, Overlap, Percent, Refusal, Span }

pub const slot_count = 10_000

pub type Slot = Int where 0 <= it < slot_count

const vacant: i32 = -1

// One load from this table was about twice as fast as searching a layer's spans.
pub type SlotTable { owners: List<i32> } where owners.size == slot_count

pub fn SlotTable.new(layer: Layer) -> SlotTable fails Refusal {
  check_bounds(layer)

  var owners = List.filled(slot_count, vacant)
  for position, experiment in layer.experiments {
    for span in experiment.traffic {
      for slot in span.from.units..span.to.units {
        if owners[slot] != vacant {
          first = layer.experiments[owners[slot]].name
          fail Refusal.overlap(Overlap { first, second: experiment.name, at: Percent.units(slot) })
        }

        owners[slot] = i32(position)
      }
    }
  }

  SlotTable { owners }
}

// Returns the position in its layer of the experiment that owns a slot, if any does.
pub inline fn SlotTable.owner(self, slot: Slot) -> Int? {
  owner = @owners[slot]
  if owner == vacant { none } else { Int(owner) }
}

// Returns the lowest vacant spans that add up to `share`, or none if the layer lacks the room.
pub fn SlotTable.vacant_spans(self, share: Percent) -> List<Span>? {
  require share >= 0

  var spans = List<Span>(), wanted = share.units
  for slot, owner in @owners {
    if wanted == 0 { break }
    if owner != vacant { continue }
    wanted -= 1
    (from, to) = (Percent.units(slot), Percent.units(slot + 1))
    if edit spans.last() is some(last) and last.to == from {
      last.to = to
    } else {
      spans.push(Span { from, to })
    }
  }

  if wanted == 0 { spans } else { none }
}

fn check_bounds(layer: Layer) fails Refusal {
  for experiment in layer.experiments {
    for span in experiment.traffic {
      if not 0 <= span.from <= span.to { fail :bad_span(experiment.name) }
      if span.to > 100 { fail :overfilled(layer.name) }
    }
  }

  // Such a layer has an overlap too, but moving its spans couldn't mend that.
  if layer.share() > 100 { fail :overfilled(layer.name) }
}
