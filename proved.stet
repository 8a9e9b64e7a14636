// The package's laws, each of which is about several calls. This file is only here for its proofs.

import ./buckets { Group, Percent, Plan }
import ./layout { Place }
import ./router { belongs }

// Two plans that are made from the same layers agree about every visitor.
pub proof fn same_plan_same_versions(a: Plan, b: Plan, layer: Int, visitor: u64) {
  require a.layers == b.layers, 0 <= layer < a.layers.size

  claim a.group(layer, visitor) == b.group(layer, visitor)
}

// No visitor meets the conditions of two experiments in one layer, or of two of their versions.
pub proof fn one_group_in_a_layer(plan: Plan, layer: Int, visitor: u64, a: Group, b: Group) {
  require 0 <= layer < plan.layers.size
  require belongs(plan.layers[layer], visitor, a), belongs(plan.layers[layer], visitor, b)

  claim a == b and plan.group(layer, visitor) == a
}

// However else two plans differ, a visitor stays in their version of an experiment that has lost
// none of its traffic. `from` and `to` say where the experiment is in each.
pub proof fn widening_keeps_versions(
  before: Plan,
  from: Place,
  after: Plan,
  to: Place,
  visitor: u64,
  version: Int,
) {
  require 0 <= from.layer < before.layers.size, 0 <= to.layer < after.layers.size
  require before.layers[from.layer].salt == after.layers[to.layer].salt
  require before.layers[from.layer].experiments.get(from.experiment) is some(narrow)
    and after.layers[to.layer].experiments.get(to.experiment) is some(wide)
    and wide.includes(narrow)
  require before.group(from.layer, visitor) == Group { experiment: from.experiment, version }

  claim after.group(to.layer, visitor) == Group { experiment: to.experiment, version }

  prove belongs(before.layers[from.layer], visitor, Group { experiment: from.experiment, version })
  prove belongs(after.layers[to.layer], visitor, Group { experiment: to.experiment, version })
}

// Nobody who's in any experiment is moved by a call of `widen`, whether or not it's refused.
pub fn widen_moves_nobody(
  edit plan: Plan,
  name: Str,
  share: Percent,
  layer: Int,
  visitor: u64,
) -> Bool {
  require 0 <= layer < plan.layers.size
  claim result

  before = plan.group(layer, visitor) else return true
  spec old_plan = plan
  plan.widen(name, share) catch _ {}
  place = Place { layer, experiment: before.experiment }
  proof widening_keeps_versions(old_plan, place, plan, place, visitor, before.version)
  plan.group(layer, visitor) == before
}
