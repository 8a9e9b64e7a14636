// Why a visitor's group decides the names that they're given.

part of router

// Going by names gives the same answer as going by positions.
pub proof fn version_follows_group(layer: Layer, index: Int, visitor: u64, found: Group?) {
  require layer.is_sound(), 0 <= index < layer.experiments.size
  require is_group_of(layer, visitor, found)

  spec experiment = layer.experiments[index]
  claim if found is some(group) and group.experiment == index {
    version_for(layer, experiment, visitor) == experiment.versions[group.version].name
  } else {
    version_for(layer, experiment, visitor) is none
  }

  first = range_list(0, experiment.versions.size).find_where(at => shows(experiment, visitor, at))
  if found is some(group) {
    if group.experiment == index {
      prove range_list(0, experiment.versions.size)[group.version] == group.version
      if first is some(version) {
        shows_one_version(experiment, visitor, version, group.version)
      }
    }
  } else if first is some(version) {
    prove not belongs(layer, visitor, Group { experiment: index, version })
  }
}

pub proof fn assignment_follows_group(layer: Layer, visitor: u64, found: Group?) {
  require layer.is_sound()
  require is_group_of(layer, visitor, found)

  claim match found {
    some(group) => assignment_for(layer, visitor) is some(assignment)
      and assignment.experiment == layer.experiments[group.experiment].name
      and assignment.version == layer.experiments[group.experiment].versions[group.version].name
    none => assignment_for(layer, visitor) is none
  }

  prove every index in 0..layer.experiments.size {
    (version_for(layer, layer.experiments[index], visitor) is not none)
      == (found is some(group) and group.experiment == index)
  } by {
    version_follows_group(layer, index, visitor, found)
  }
}

pub proof fn shows_one_version(experiment: Experiment, visitor: u64, a: Int, b: Int) {
  require shows(experiment, visitor, a), shows(experiment, visitor, b)
  claim a == b

  prove experiment.weight_before(min(a, b) + 1) <= experiment.weight_before(max(a, b)) or a == b
}

pub proof fn is_in_no_other(layer: Layer, entered: Int, other: Int, visitor: u64) {
  require layer.is_sound(),
    0 <= entered < layer.experiments.size,
    0 <= other < layer.experiments.size
  require owns(layer, layer.experiments[entered], visitor), other != entered

  claim not owns(layer, layer.experiments[other], visitor)
  claim version_for(layer, layer.experiments[other], visitor) is none
}

pub proof fn router_is_right(router: Router, layer: Layer, visitor: u64) {
  require router.describes(layer), layer.is_sound()
  claim is_group_of(layer, visitor, router.group(visitor, mixer.mix))
}

pub proof fn router_is_exact(router: Router, layer: Layer, visitor: u64) {
  require router.describes(layer), layer.is_sound()
  claim every group: Group {
    (router.group(visitor, mixer.mix) == group) == belongs(layer, visitor, group)
  } by {
    router_is_right(router, layer, visitor)
    if router.group(visitor, mixer.mix) is some(found) and belongs(layer, visitor, group) {
      has_one_group(layer, visitor, found, group)
    }
  }
}

pub proof fn has_one_group(layer: Layer, visitor: u64, a: Group, b: Group) {
  require layer.is_sound(), belongs(layer, visitor, a), belongs(layer, visitor, b)
  claim a == b

  if a.experiment != b.experiment { is_in_no_other(layer, a.experiment, b.experiment, visitor) }
  shows_one_version(layer.experiments[a.experiment], visitor, a.version, b.version)
}
