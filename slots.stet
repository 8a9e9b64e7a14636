// Divides a layer into slots of 0.01%, and records which experiment owns each. A stopped experiment
// still owns its slots.

import ./layout {
  Experiment, Layer, Overlap, Percent, Refusal, Span, is_taken_at_most_once, slot_count,
  total_slots,
}

pub type Slot = Int where 0 <= it < slot_count

// The owner of a slot that no experiment takes or holds.
const vacant: i32 = -1

const page_size = 16
const page_count = slot_count / page_size

// The owners of the slots, a page at a time. Neighboring pages that are alike are stored once, so a
// layer takes about two pages for each span, and any slot is still found in two loads.
pub type SlotTable { page_at: [u16; page_count], pages: List<[i32; page_size]> }
  claim every page in @page_at { page < @pages.size }

pub fn SlotTable.new(layer: Layer) -> SlotTable fails Refusal {
  claim succeeds == (layer.fits() and layer.is_exclusive())
  claim if succeeds { result.describes(layer) }

  paged(lay_out(layer))
}

// Returns the owner of every slot.
fn lay_out(layer: Layer) -> List<i32> fails Refusal {
  claim succeeds == (layer.fits() and layer.is_exclusive())
  claim if succeeds {
    result.size == slot_count and records(result, layer.experiments)
  }

  claim if succeeds { result.count_of(vacant) == slot_count - layer.slots() }

  check_bounds(layer)

  var owners = List.filled(slot_count, vacant)
  for position, experiment in layer.experiments {
    // The table is right for the experiments so far, and the inner loops only fill vacant slots.
    invariant records(owners, layer.experiments[..position])

    spec before = owners
    for index, span in experiment.traffic {
      invariant owners.count_of(vacant)
        == before.count_of(vacant) - total_slots(experiment.traffic[..index])
      invariant every slot in 0..slot_count {
        if any done in experiment.traffic[..index] { done.from.units <= slot < done.to.units } {
          before[slot] == vacant and owners[slot] == position
        } else {
          owners[slot] == before[slot]
        }
      }

      invariant every slot in 0..slot_count {
        every m in 0..index {
          every n in 0..m {
            not (experiment.traffic[m].covers(slot) and experiment.traffic[n].covers(slot))
          }
        }
      }

      spec earlier = owners
      for slot in span.from.units..span.to.units {
        invariant owners.count_of(vacant) == earlier.count_of(vacant) - (slot - span.from.units)
        invariant every other in 0..slot_count {
          if span.from.units <= other < slot {
            earlier[other] == vacant and owners[other] == position
          } else {
            owners[other] == earlier[other]
          }
        }

        if owners[slot] != vacant {
          // The slot was taken by an earlier experiment, or by an earlier span of this one.
          prove if before[slot] != vacant {
            0 <= before[slot] < position and layer.experiments[before[slot]].covers(slot)
          } else {
            any n in 0..index { experiment.traffic[n].covers(slot) }
          }

          first = layer.experiments[owners[slot]].name
          fail Refusal.overlap(Overlap { first, second: experiment.name, at: Percent.units(slot) })
        }

        owners[slot] = i32(position)
      }
    }
  }

  owners
}

fn paged(owners: [i32]) -> SlotTable {
  require owners.size == slot_count
  claim every slot in 0..slot_count { result.stored(slot) == owners[slot] }
  claim result.vacancies(slot_count) == owners.count_of(vacant)

  var page_at = [u16(0); page_count], pages = List<[i32; page_size]>()
  for number in 0..page_count {
    var page = [vacant; page_size]
    page.copy_from(owners.chunk(number, page_size))
    if pages.last() != page { pages.push(page) }
    page_at[number] = u16(pages.size - 1)
  }

  slots = SlotTable { page_at, pages }
  prove every end in 0..=slot_count { slots.vacancies(end) == owners[..end].count_of(vacant) }
  slots
}

// Returns the position in its layer of the experiment that owns a slot, if any does.
pub inline fn SlotTable.owner(self, slot: Slot) -> Int? {
  owner = @stored(slot)
  if owner == vacant { none } else { Int(owner) }
}

inline fn SlotTable.stored(self, slot: Slot) -> i32 {
  @pages[@page_at[slot / page_size]][slot % page_size]
}

// Returns the lowest vacant spans that add up to `share`, or none if the layer lacks the room.
pub fn SlotTable.vacant_spans(self, share: Percent) -> List<Span>? {
  require share >= 0
  claim (result is not none) == (share.units <= @vacancies(slot_count))
  claim if result is some(spans) {
    total_slots(spans) == share.units and @has_room_for(spans, slot_count)
  }

  var spans = List<Span>(), wanted = share.units
  for slot in 0..slot_count {
    invariant wanted >= 0 and share.units - wanted == @vacancies(slot)
    invariant total_slots(spans) == share.units - wanted and @has_room_for(spans, slot)

    if wanted == 0 { break }
    if @owner(slot) is not none { continue }
    wanted -= 1
    (from, to) = (Percent.units(slot), Percent.units(slot + 1))
    if edit spans.last() is some(last) and last.to == from {
      last.to = to
    } else {
      spans.push(Span { from, to })
    }
  }

  if wanted == 0 { spans } else { none }
}

fn check_bounds(layer: Layer) fails Refusal {
  claim succeeds == layer.fits()

  for experiment in layer.experiments {
    for span in experiment.traffic {
      if not 0 <= span.from <= span.to { fail :bad_span(experiment.name) }
      if span.to > 100 { fail :overfilled(layer.name) }
    }

    if experiment.state == :retired and experiment.share() > 0 {
      fail :retired_with_traffic(experiment.name)
    }
  }

  // Such a layer has an overlap too, but moving its spans couldn't mend that.
  if layer.share() > 100 { fail :overfilled(layer.name) }
}

// Whether each slot is owned by just the experiment whose traffic includes it.
pub spec fn SlotTable.describes(self, layer: Layer) -> Bool {
  (every slot in 0..slot_count { is_owner(@stored(slot), slot, layer.experiments) })
    and @vacancies(slot_count) == slot_count - layer.slots()
}

// How many of the slots before `end` have no owner.
pub spec fn SlotTable.vacancies(self, end: Int) -> Int {
  require 0 <= end <= slot_count

  if end == 0 { 0 } else { @vacancies(end - 1) + Int(@stored(end - 1) == vacant) }
}

// Whether spans are in order, end by `end`, and have only slots with no owner.
pub spec fn SlotTable.has_room_for(self, spans: [Span], end: Int) -> Bool {
  every i, span in spans {
    0 <= span.from.units <= span.to.units <= end <= slot_count
      and (every slot in span.from.units..span.to.units { @stored(slot) == vacant })
      and every j in 0..i { spans[j].to.units <= span.from.units }
  }
}

spec fn records(owners: [i32], experiments: [Experiment]) -> Bool {
  every slot, owner in owners { is_owner(owner, slot, experiments) }
}

spec fn is_owner(owner: i32, slot: Int, experiments: [Experiment]) -> Bool {
  vacant <= owner < experiments.size
    and every position, experiment in experiments { (owner == position) == experiment.covers(slot) }
}

// A layer stays sound when one of its experiments takes some vacant spans.
pub proof fn vacant_spans_fit(
  slots: SlotTable,
  before: Layer,
  after: Layer,
  grown: Int,
  spans: [Span],
) {
  require before.is_sound(), slots.describes(before), slots.has_room_for(spans, slot_count)
  require total_slots(spans) <= slots.vacancies(slot_count)
  require 0 <= grown < before.experiments.size, after.experiments.size == before.experiments.size

  spec narrow = before.experiments[grown]
  spec wide = after.experiments[grown]

  require after.experiments == before.experiments.with_item_at(grown, wide)
  require wide.traffic == narrow.traffic + spans, wide.versions == narrow.versions
  require wide.state == :running, wide.pins == narrow.pins

  claim after.is_sound() and wide.slots() == narrow.slots() + total_slots(spans)

  prove every slot in 0..slot_count { is_taken_at_most_once(after.experiments, slot) }
}
