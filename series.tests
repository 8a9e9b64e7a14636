// Makes any series of calls on a plan, and compares it with a plain model that tracks who owns each
// whole percent of a layer.

import json
import ./buckets { Launch, Layer, Percent, Plan, Refusal, Room, State, Tie, Version, WrongState }
import ./plain
import ./samples { Saved, save, shop, shown }

// There are few names, so that calls often meet. The plan starts with the first three experiments,
// and never has a cart. An experiment's salt is one of these names too.
type Name = button | shipping | banner | price | sort
type Page = checkout | home | cart
type Share = Int where -1 <= it <= 101
type Tester = u64 where it <= 4
type Choice = old | new | v0

type Call =
  | launch(Page, Name, Name, Share)
  | widen(Name, Share)
  | stop(Name)
  | resume(Name)
  | retire(Name)
  | pin(Name, Tester, Choice)
  | unpin(Name, Tester)
  | save_and_load

fn make(edit plan: Plan, call: Call) -> Refusal? {
  versions: List<Version> = [Version { name: "old" }, Version { name: "new", weight: 2 }]
  {
    match call {
      :launch(page, name, salt, share) => plan.launch(page.name, Launch {
        name: name.name,
        salt: salt.name,
        versions,
        share: Percent(share),
      })
      :widen(name, share) => plan.widen(name.name, Percent(share))
      :stop(name) => plan.stop(name.name)
      :resume(name) => plan.resume(name.name)
      :retire(name) => plan.retire(name.name)
      :pin(name, visitor, choice) => plan.pin(name.name, visitor, choice.name)
      :unpin(name, visitor) => plan.unpin(name.name, visitor)
      :save_and_load => {
        loaded = json.try_decode<Saved>(save(plan.layers)) else panic("saved layers can be read")
        plan = Plan.new(loaded.layers)
      }
    }
  } catch refusal {
    return refusal
  }

  none
}

data Entry {
  layer: Text,
  name: Text,
  salt: Text,
  state: State,
  percents: Set<Int>,
  pins: Map<u64, Text> = Map(),
}

data Model { entries: List<Entry> }

fn Model.of(layers: [Layer]) -> Model {
  var entries = List<Entry>()
  for layer in layers {
    for experiment in layer.experiments {
      percents = Set.of(List.filled_by(100, at => at).filter(at => {
        experiment.traffic.any(span => span.from <= Percent(at) < span.to)
      }))

      (name, salt, state) = (experiment.name[..], experiment.salt[..], experiment.state)
      pins = Map.of(experiment.pins, pin => (pin.visitor, pin.version))
      entries.push(Entry { layer: layer.name, name, salt, state, percents, pins })
    }
  }

  Model { entries }
}

fn Model.make(edit self, call: Call) -> Refusal? {
  match call {
    :launch(page, name, salt, share) => {
      if page == :cart { return :unknown_layer("cart") }
      if @entries.any(entry => entry.name == name.name) { return :repeated_name(name.name) }
      if @entries.first_where(entry => entry.salt == salt.name) is some(first) {
        return :repeated_salt(first.name)
      }

      if share < 0 { return :negative_share(name.name) }
      if @lack_of_room(page.name, share) is some(refusal) { return refusal }
      percents = Set.of(@vacant(page.name)[..share])
      @entries.push(Entry {
        layer: page.name,
        name: name.name,
        salt: salt.name,
        state: :running,
        percents,
      })

      @entries.sort_by(entry => entry.layer == "home")
    }
    :widen(name, _)
        | :stop(name)
        | :resume(name)
        | :retire(name)
        | :pin(name, _, _)
        | :unpin(name, _) => {
      at = @entries.find_where(entry => entry.name == name.name)
        else return :unknown_experiment(name.name)
      return @change(at, call)
    }
    :save_and_load => {}
  }

  none
}

fn Model.change(edit self, at: Int, call: Call) -> Refusal? {
  entry = copy @entries[at]
  match (call, entry.state) {
    (:widen(_, share), :running) => {
      extra = share - entry.percents.size
      if extra < 0 { return :narrowed(entry.name) }
      if @lack_of_room(entry.layer, extra) is some(refusal) { return refusal }
      gained = @vacant(entry.layer)
      @entries[at].percents.extend(gained[..extra])
    }
    (:stop(_), :running | :stopped) => @entries[at].state = :stopped
    (:resume(_), :running | :stopped) => @entries[at].state = :running
    (:retire(_), :stopped | :retired) => @entries[at] = Entry {
      ..entry,
      state: :retired,
      percents: Set(),
      pins: Map(),
    }
    (:pin(_, visitor, choice), :running) => {
      // Only the shipping experiment has other versions than "old" and "new".
      if (choice == :v0) != (entry.name == "shipping") { return :unknown_version(choice.name) }
      if not entry.pins.has(visitor) {
        if @entries.first_where(other => other.layer == entry.layer and other.pins.has(visitor))
            is some(first) {
          return :already_pinned(Tie { visitor, experiment: first.name })
        }
      }

      @entries[at].pins[visitor] = choice.name
    }
    (:unpin(_, visitor), :running | :stopped) =>
      @entries[at].pins.retain((other, _) => other != visitor)
    else => return :wrong_state(WrongState { experiment: entry.name, state: entry.state })
  }

  none
}

fn Model.vacant(self, layer: Str) -> List<Int> {
  List.filled_by(100, at => at).filter(at => {
    not @entries.any(entry => entry.layer == layer and entry.percents.has(at))
  })
}

fn Model.taken(self, layer: Str, state: State) -> Int {
  @entries
    .filter(entry => entry.layer == layer and entry.state == state)
    .sum(entry => entry.percents.size)
}

fn Model.lack_of_room(self, layer: Str, wanted: Int) -> Refusal? {
  vacant = @vacant(layer).size
  if wanted <= vacant { return none }
  if wanted <= vacant + @taken(layer, :stopped) { :room_held(layer) } else { :overfilled(layer) }
}

// Each series starts with the button in any state, since few would get it there by themselves.
fn with_opening(state: State, calls: [Call]) -> List<Call> {
  opening: List<Call> = [:stop(:button), :retire(:button)]
  opening[..Int(state)] + calls
}

// Nor would they often meet a pin. Visitors 1 to 3 have their places in the button's spans, and
// visitor 4 in shipping's.
fn pinned_shop(pins: [Bool; 3]) -> Plan {
  var plan = Plan.new(shop())
  if pins[0] { plan.pin("button", 2, "new") }
  if pins[1] { plan.pin("shipping", 3, "v0") }
  if pins[2] { plan.pin("button", 4, "old") }
  plan
}

fn is_pinned(layer: Layer, visitor: u64) -> Bool {
  layer.experiments.any(experiment => experiment.pins.any(pin => pin.visitor == visitor))
}

// Whether a call was meant to add or drop a visitor's pin in a layer, and did.
fn repins(call: Call, before: Layer, after: Layer, visitor: u64) -> Bool {
  is_meant = match call {
    :pin(_, tester, _) | :unpin(_, tester) => tester == visitor
    :retire(name) => before.experiments.any(ended => {
      ended.name == name.name and ended.pins.any(pin => pin.visitor == visitor)
    })
    else => false
  }

  is_meant and is_pinned(before, visitor) != is_pinned(after, visitor)
}

test "any series of calls does what the model does" (
  pins: [Bool; 3],
  state: State,
  calls: List<Call>,
) {
  var plan = pinned_shop(pins), model = Model.of(plan.layers)
  for call in with_opening(state, calls) {
    expect make(edit plan, call) == model.make(call)
    expect Model.of(plan.layers) == model
    for layer in plan.layers {
      expect plan.room(layer.name) == Room {
        running: Percent(model.taken(layer.name, :running)),
        held: Percent(model.taken(layer.name, :stopped)),
        vacant: Percent(model.vacant(layer.name).size),
      }
    }

    for visitor in u64(0)..20 {
      expect shown(plan, visitor) == plain.assign(plan.layers, visitor)
    }
  }
}

test "a stopped experiment's visitors enter nothing else, and then get their versions back" (
  pins: [Bool; 3],
  calls: List<Call>,
) {
  start = pinned_shop(pins)
  var visitors = List.filled_by(50, n => u64(n)), plan = copy start
  plan.stop("button")
  for call in calls {
    if call is :resume(:button) | :retire(:button) { continue }
    before = copy plan.layers[0]
    _ = make(edit plan, call)
    visitors.retain(visitor => not repins(call, before, plan.layers[0], visitor))
    for visitor in visitors {
      expect start.version("button", visitor) is none or plan.group(0, visitor) is none
    }
  }

  plan.resume("button")
  for visitor in visitors {
    expect plan.version("button", visitor) == start.version("button", visitor)
  }
}

test "a call only changes the experiment that it names, and those whose pins it adds or drops" (
  pins: [Bool; 3],
  state: State,
  calls: List<Call>,
) {
  var plan = pinned_shop(pins)
  for call in with_opening(state, calls) {
    before = copy plan
    is_refused = make(edit plan, call) is not none
    expect not is_refused or plan.layers == before.layers
    target: Str? = match call {
      :launch(_, name, _, _) | :widen(name, _) | :stop(name) | :resume(name) | :retire(name) =>
        name.name
      :pin(_, _, _) | :unpin(_, _) | :save_and_load => none
    }

    for i, layer in before.layers {
      for visitor in u64(0)..20 {
        if repins(call, layer, plan.layers[i], visitor) { continue }
        for other in layer.experiments {
          if other.name == target { continue }
          if call is :pin(name, tester, _) and name.name == other.name and tester == visitor {
            continue
          }

          expect plan.version(other.name, visitor) == before.version(other.name, visitor)
        }
      }
    }
  }
}

test "a pinned visitor gets their version after any calls that leave it running and pinned" (
  tester: Tester,
  calls: List<Call>,
) {
  var plan = Plan.new(shop())
  plan.pin("shipping", tester, "v0")
  for call in calls {
    if call is :stop(:shipping) or call == :unpin(:shipping, tester) { continue }
    _ = make(edit plan, call)
    expect plan.version("shipping", tester) == "v0"
    for other in plan.layers[0].experiments {
      expect other.name == "shipping" or plan.version(other.name, tester) is none
    }
  }
}

test "after any calls, any experiment can be ended, and visitors get what they would without it" (
  pins: [Bool; 3],
  state: State,
  calls: List<Call>,
) {
  var plan = pinned_shop(pins)
  for call in with_opening(state, calls) { _ = make(edit plan, call) }
  for ending in plan.layers.flat_map(layer => layer.experiments) {
    var ended = copy plan, without = copy plan.layers
    if ending.state == :running { ended.stop(ending.name) }
    ended.retire(ending.name)
    for edit layer in without { layer.experiments.retain(kept => kept.name != ending.name) }
    for visitor in u64(0)..20 {
      expect shown(ended, visitor) == plain.assign(without, visitor)
    }
  }
}

test "after any calls, a tester can be unpinned, and then preview any running experiment" (
  pins: [Bool; 3],
  state: State,
  calls: List<Call>,
  tester: Tester,
) {
  var plan = pinned_shop(pins)
  for call in with_opening(state, calls) { _ = make(edit plan, call) }
  experiments = plan.layers.flat_map(layer => layer.experiments)
  for pinner in experiments {
    if pinner.pins.any(pin => pin.visitor == tester) { plan.unpin(pinner.name, tester) }
  }

  for previewed in experiments.filter(experiment => experiment.state == :running) {
    version = previewed.versions[0].name
    plan.pin(previewed.name, tester, version)
    expect plan.version(previewed.name, tester) == version
    plan.unpin(previewed.name, tester)
  }
}
