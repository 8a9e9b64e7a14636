// Assigns visitors to page experiments by salted hashing, so that nobody has to store who saw what.
//
// This file makes a plan and asks it questions. The calls that change one are in changes.stet.

pub module

part changes, exact

import xxh
import ./layout {
  Location, are_named_apart, has_experiment, has_layer, has_location, has_salt, is_in_state,
  has_pin, is_pinned, only_pin_changed, only_state_changed, slot_count,
}
import ./mixer
import ./names { check_names, check_version_names }
import ./pins
import ./product
import ./router { Router, assignments_for, version_for }
import ./shortcuts {
  Address, Shortcuts, answers_are_right, bank_size, closed, closed_marks_are_right, marks_are_right,
  names_are_found, one_lane_is_enough, versions_are_right,
}
import ./slots { vacant_spans_fit }

pub type Percent = layout.Percent
pub type Span = layout.Span
pub type Version = layout.Version
pub type Pin = layout.Pin
pub type State = layout.State
pub type Experiment = layout.Experiment
pub type Launch = layout.Launch
pub type Layer = layout.Layer
pub type Room = layout.Room
pub type Overlap = layout.Overlap
pub type WrongState = layout.WrongState
pub type Tie = layout.Tie
pub type Refusal = layout.Refusal
pub type Assignment = layout.Assignment
pub type Group = router.Group

// Layers that have been checked, and are ready to assign visitors. Make one at startup, and keep
// it.
pub type Plan {
  pub readonly layers: List<Layer>,
  internal readonly routers: List<Router>,
  internal readonly shortcuts: Shortcuts,
} where routers.size == layers.size
  claim every i, layer in @layers { layer.is_sound() and @routers[i].describes(layer) }
  claim are_named_apart(@layers)
  claim @shortcuts.describes(@layers)

pub fn Plan.new(take layers: List<Layer>) -> Plan fails Refusal {
  claim succeeds == (are_named_apart(layers) and every layer in layers { layer.is_sound() })
  claim if succeeds { result.layers == old layers }

  check_names(layers)

  var routers = List<Router>()
  for position, layer in layers {
    invariant routers.size == position
    invariant every i, done in routers { layers[i].is_sound() and done.describes(layers[i]) }

    routers.push(Router.new(layer))
  }

  shortcuts = Shortcuts.new(layers)
  Plan { layers, routers, shortcuts }
}

// Returns the version of an experiment to show a visitor, or none if they aren't in it. A name that
// the plan doesn't have is a failure, since a misspelled experiment would otherwise never run.
pub inline fn Plan.version(self, experiment: Str, visitor: u64) -> Str? fails Refusal {
  claim if has_experiment(@layers, experiment) {
    succeeds
  } else {
    fails :unknown_experiment(experiment)
  }

  claim if succeeds {
    every layer in @layers {
      every asked in layer.experiments {
        if asked.name == experiment { result == version_for(layer, asked, visitor) }
      }
    }
  }

  claim never panics

  // Finding the name takes three multiplications, and one more for each eight bytes of a long one.
  spec lookup = 3 + if experiment.size <= 24 { 0 } else { experiment.size / 8 }
  claim product.count()
    <= lookup + if @shortcuts.doubts_version(experiment, visitor) { 10 } else { 4 }
  claim never uses xxh.xxh64

  proof names_are_found(@shortcuts, @layers, experiment)
  address = @address(experiment)
  proof layout.name_is_unique(@layers, @shortcuts.location(address))
  proof versions_are_right(@shortcuts, @layers, experiment, address, visitor)
  match @shortcuts.version(address, visitor) {
    :outside => none
    :inside(name) => name
    :unsure => @exact_version(@shortcuts.location(address), visitor)
  }
}

// Returns each experiment that a visitor is in, in the order of the layers.
pub fn Plan.assign(self, visitor: u64) -> List<Assignment> {
  claim result == assignments_for(@layers, visitor)
  claim product.count() <= 10 * @layers.size
  claim if @shortcuts.is_sure_of(visitor) { product.count() <= 4 * @layers.size }
  claim never uses xxh.xxh64
  claim never panics

  stirred = mixer.stir(visitor)
  var assignments = List<Assignment>(), marks = [closed; bank_size]

  // This size doesn't depend on the hashes, so the allocation needn't wait for them.
  assignments.reserve_exact(min(@layers.size, bank_size))
  for start in 0..@layers.size by bank_size {
    invariant assignments == assignments_for(@layers[..min(start, @layers.size)], visitor)
    invariant assignments.size <= start
    invariant product.count() <= 10 * min(start, @layers.size)
    invariant if @shortcuts.is_sure_of(visitor) { product.count() <= 4 * min(start, @layers.size) }

    count = @shortcuts.list_marks(edit marks, start, stirred)
    spec end = min(start + bank_size, @layers.size)
    spec open = @shortcuts.open_layers(start, end, stirred)
    spec before = assignments
    for i, mark in marks[..count] {
      invariant assignments
        == before + open[..i].filter_map(at => router.assignment_at(@layers, at, visitor))
      invariant assignments.size <= start + i
      invariant product.count() <= 10 * start + 2 * (end - start) + 8 * i
      invariant if @shortcuts.is_sure_of(visitor) {
        product.count() <= 4 * start + 2 * (end - start) + 2 * i
      }

      proof marks_are_right(@shortcuts, @layers, start, open[i], visitor)
      prove if @shortcuts.is_sure_of(visitor) { not @shortcuts.doubts(open[i], visitor) }
      prove open[..i + 1] == open[..i] + [open[i]]
      if @shortcuts.assignment(mark, stirred) is some(assignment) {
        assignments.push(assignment)
      } else if @exact_assignment(@shortcuts.layer(mark, start), visitor) is some(assignment) {
        assignments.push(assignment)
      }
    }

    proof closed_marks_are_right(@shortcuts, @layers, start, end, visitor)
  }

  assignments
}

// Returns a visitor's group in `@layers[layer]`, or none if they're in none of its experiments.
pub inline fn Plan.group(self, layer: Int, visitor: u64) -> Group? {
  require 0 <= layer < @layers.size
  claim every group: Group {
    (result == group) == router.belongs(@layers[layer], visitor, group)
  }

  claim product.count() <= if @shortcuts.doubts(layer, visitor) { 10 } else { 4 }
  claim never uses xxh.xxh64
  claim never allocates
  claim terminates
  claim never panics

  proof answers_are_right(@shortcuts, @layers, layer, visitor)
  found: Group? = match @shortcuts.group(layer, visitor) {
    :outside => none
    :inside(group) => group
    :unsure => @exact_group(layer, visitor)
  }

  prove found == @exact_group(layer, visitor)
  found
}

// Returns how much of a layer is running, held by stopped experiments, and vacant.
pub fn Plan.room(self, layer: Str) -> Room fails Refusal {
  claim if has_layer(@layers, layer) { succeeds } else { fails :unknown_layer(layer) }
  claim if succeeds { result.running + result.held + result.vacant == 100 }
  claim if succeeds {
    every asked in @layers {
      if asked.name == layer {
        result.running.units == asked.slots_in(:running)
          and result.held.units == asked.slots_in(:stopped)
          and result.vacant.units == slot_count - asked.slots()
      }
    }
  }

  found = @layers[@layer_position(layer)]
  (running, held) = (found.share_in(:running), found.share_in(:stopped))
  Room { running, held, vacant: 100 - running - held }
}

fn Plan.layer_position(self, name: Str) -> Int fails Refusal {
  @layers.find_where(layer => layer.name == name) else fail :unknown_layer(name)
}

inline fn Plan.address(self, experiment: Str) -> Address fails Refusal {
  @shortcuts.find(experiment) else fail :unknown_experiment(experiment)
}
