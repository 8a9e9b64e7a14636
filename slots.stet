// Divides a layer into slots of 0.01%, and records which experiment owns each.

import ./layout { Experiment, Layer, Overlap, Percent, Refusal, Span, is_taken_at_most_once }

pub const slot_count = 10_000

pub type Slot = Int where 0 <= it < slot_count

const vacant: i32 = -1

const page_size = 16
const page_count = slot_count / page_size

// The owners of the slots, a page at a time. Neighboring pages that are alike are stored once, so a
// layer takes about two pages for each span, and any slot is still found in two loads.
pub type SlotTable { page_at: [u16; page_count], pages: List<[i32; page_size]> }
  claim every page in @page_at { page < @pages.size }

pub fn SlotTable.new(layer: Layer) -> SlotTable fails Refusal {
  claim succeeds == (layer.fits() and layer.is_exclusive())
  claim if succeeds { result.describes(layer) }

  paged(lay_out(layer))
}

// Returns the owner of every slot.
fn lay_out(layer: Layer) -> List<i32> fails Refusal {
  claim succeeds == (layer.fits() and layer.is_exclusive())
  claim if succeeds {
    result.size == slot_count and records(result, layer.experiments)
  }

  check_bounds(layer)

  var owners = List.filled(slot_count, vacant)
  for position, experiment in layer.experiments {
    // The table is right for the experiments so far, and the inner loops only fill vacant slots.
    invariant records(owners, layer.experiments[..position])
    invariant every slot in 0..slot_count {
      is_taken_at_most_once(layer.experiments[..position], slot)
    }

    spec before = owners
    for index, span in experiment.traffic {
      invariant every slot in 0..slot_count {
        if any done in experiment.traffic[..index] { done.from.units <= slot < done.to.units } {
          before[slot] == vacant and owners[slot] == position
        } else {
          owners[slot] == before[slot]
        }
      }

      invariant every slot in 0..slot_count {
        every m in 0..index {
          every n in 0..m {
            not (experiment.traffic[m].covers(slot) and experiment.traffic[n].covers(slot))
          }
        }
      }

      spec earlier = owners
      for slot in span.from.units..span.to.units {
        invariant every other in 0..slot_count {
          if span.from.units <= other < slot {
            earlier[other] == vacant and owners[other] == position
          } else {
            owners[other] == earlier[other]
          }
        }

        if owners[slot] != vacant {
          prove span.covers(slot) and experiment.covers(slot)
          prove if before[slot] != vacant {
            0 <= before[slot] < position and layer.experiments[before[slot]].covers(slot)
          } else {
            any n in 0..index { experiment.traffic[n].covers(slot) }
          }

          prove not is_taken_at_most_once(layer.experiments, slot)
          first = layer.experiments[owners[slot]].name
          fail Refusal.overlap(Overlap { first, second: experiment.name, at: Percent.units(slot) })
        }

        owners[slot] = i32(position)
      }
    }
  }

  owners
}

fn paged(owners: [i32]) -> SlotTable {
  require owners.size == slot_count
  claim every slot in 0..slot_count { result.stored(slot) == owners[slot] }

  var page_at = [u16(0); page_count], pages = List<[i32; page_size]>()
  for number in 0..page_count {
    var page = [vacant; page_size]
    page.copy_from(owners.chunk(number, page_size))
    if pages.last() != page { pages.push(page) }
    page_at[number] = u16(pages.size - 1)
  }

  SlotTable { page_at, pages }
}

// Returns the position in its layer of the experiment that owns a slot, if any does.
pub inline fn SlotTable.owner(self, slot: Slot) -> Int? {
  owner = @stored(slot)
  if owner == vacant { none } else { Int(owner) }
}

inline fn SlotTable.stored(self, slot: Slot) -> i32 {
  @pages[@page_at[slot / page_size]][slot % page_size]
}

// Returns the lowest vacant spans that add up to `share`, or none if the layer lacks the room.
pub fn SlotTable.vacant_spans(self, share: Percent) -> List<Span>? {
  require share >= 0

  var spans = List<Span>(), wanted = share.units
  for slot in 0..slot_count {
    if wanted == 0 { break }
    if @owner(slot) is not none { continue }
    wanted -= 1
    (from, to) = (Percent.units(slot), Percent.units(slot + 1))
    if edit spans.last() is some(last) and last.to == from {
      last.to = to
    } else {
      spans.push(Span { from, to })
    }
  }

  if wanted == 0 { spans } else { none }
}

fn check_bounds(layer: Layer) fails Refusal {
  claim succeeds == layer.fits()

  for experiment in layer.experiments {
    for span in experiment.traffic {
      if not 0 <= span.from <= span.to { fail :bad_span(experiment.name) }
      if span.to > 100 { fail :overfilled(layer.name) }
    }
  }

  // Such a layer has an overlap too, but moving its spans couldn't mend that.
  if layer.share() > 100 { fail :overfilled(layer.name) }
}

// Whether each slot is owned by just the experiment whose traffic includes it.
pub spec fn SlotTable.describes(self, layer: Layer) -> Bool {
  every slot in 0..slot_count { is_owner(@stored(slot), slot, layer.experiments) }
}

spec fn records(owners: [i32], experiments: [Experiment]) -> Bool {
  every slot, owner in owners { is_owner(owner, slot, experiments) }
}

spec fn is_owner(owner: i32, slot: Int, experiments: [Experiment]) -> Bool {
  vacant <= owner < experiments.size
    and every position, experiment in experiments { (owner == position) == experiment.covers(slot) }
}
