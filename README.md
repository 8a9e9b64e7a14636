# buckets

This Stet package divides a site's visitors among the versions of a page, for A/B tests. You give it a visitor's anonymous number, and it tells you which version to show them. The answer comes from a hash, so a visitor gets the same one on every server and at every visit, and nobody has to store who saw what. The package can also audit your experiments, and report lopsided splits, hidden links between experiments and copied salts.

## Run an experiment
Make a program, and add this package to it:

```sh
stet new my-shop tool empty
cd my-shop
stet add PATH/TO/THIS/FOLDER shop/buckets
```

Put this in src/main.stet. It shows a button test to 20% of visitors, three quarters of whom get the blue button. Then it audits the plan.

```stet
import shop/buckets { Experiment, Layer, Plan, Span, Version }
import shop/buckets/audit

fn main() {
  button = Experiment {
    name: "button",
    salt: "button-2027-01",
    traffic: [Span { from: 0, to: 20 }],  // The first 20% of the layer.
    versions: [Version { name: "blue", weight: 3 }, Version { name: "green", weight: 1 }],
  }

  // This fails if the layer is overfilled. Make a plan once, and keep it.
  plan = Plan.new([Layer { name: "checkout", salt: "checkout-2027", experiments: [button] }])

  for visitor in [u64(3), 6, 7] {
    version = plan.version("button", visitor) else "not in the experiment"
    Console.print("visitor {visitor}: {version}")
  }

  Console.print("{audit.run(plan)}")
}
```

`stet run src/main.stet` then prints this:

```text
visitor 3: blue
visitor 6: green
visitor 7: not in the experiment
fair, after 10 patterns of 1000000 visitors
```

For a longer example, run `stet run demo/main.stet` in this folder.

## Plans
A *plan* is a list of *layers*, and each layer holds experiments. Nobody is in two experiments of one layer, so put tests that would disturb each other in the same one. Experiments in different layers overlap independently.

Each visitor has a *place* in each layer, from 0 to 100%. An experiment takes *spans* of those places, in steps of 0.01%, and gets the visitors who are there. Its spans add up to its *share*, and changing or removing one experiment never moves another's. A span is *vacant* if no running or stopped experiment has it. Within an experiment, a visitor's *draw* chooses their version, in proportion to the weights.

A *salt* is any text. A layer's salt decides the places, and an experiment's decides the draws. Give every layer and experiment a salt of its own, and don't change it once it's in use.

| Call | What it does |
|-|-|
| `Plan.new(layers)` | Checks the layers. It refuses an overfilled layer, overlapping or backward spans, an experiment with no weight, a retired one with traffic, a repeated name, and a [bad pin](#pins). |
| `plan.version(name, visitor)` | Returns the name of the version to show, or none. It fails for an unknown experiment. |
| `plan.assign(visitor)` | Lists every experiment that the visitor is in, with its version. |
| `plan.group(layer, visitor)` | Takes a layer's position, and returns the positions of the visitor's experiment and version in it, or none. |
| `plan.launch(layer, launch)` | Adds a running experiment to the end of a named layer, in its lowest vacant spans. |
| `plan.widen(name, share)` | Raises a running experiment to `share` percent of its layer, from the lowest vacant spans. It refuses a smaller share than the experiment has. |
| `plan.stop(name)` | Shows an experiment to nobody, and holds its spans. |
| `plan.resume(name)` | Gives a stopped experiment its visitors back. |
| `plan.retire(name)` | Ends a stopped experiment for good, makes its spans vacant and drops its pins. |
| `plan.pin(name, visitor, version)` | Gives one visitor a version of a running experiment, and replaces any pin that they have in it. |
| `plan.unpin(name, visitor)` | Removes that pin, if there is one, even if the experiment is stopped. |
| `plan.room(layer)` | Returns a named layer's `running`, `held` and `vacant` shares, which add up to 100. |

You can also widen an experiment by hand, by extending its span or adding another. An experiment may have no traffic, and a version may weigh 0. Nobody gets those without a [pin](#pins).

## An experiment's life
This program launches an experiment, widens it, stops and resumes it, and ends it. After each step, it prints what visitor 6 gets.

```stet
import json { Json }
import shop/buckets { Launch, Layer, Plan, Version }

data Saved is Json { layers: List<Layer> }

fn show(step: Str, plan: Plan) {
  version = plan.version("button", 6) else "none"
  room = plan.room("checkout")
  Console.print("{step}: {version}, with {room.running}% running and {room.held}% held")
}

fn main() {
  var plan = Plan.new([Layer { name: "checkout", salt: "checkout-2027", experiments: [] }])
  plan.launch("checkout", Launch {
    name: "button",
    salt: "button-2027-01",
    versions: [Version { name: "blue", weight: 3 }, Version { name: "green", weight: 1 }],
    share: 20,
  })

  show("launched", plan)
  plan.widen("button", 30)
  show("widened", plan)
  plan.stop("button")
  show("stopped", plan)

  // Save the layers after each change, and start from them next time.
  saved = json.encode(Saved { layers: plan.layers })
  plan = Plan.new(json.decode_strict<Saved>(saved).layers)

  plan.resume("button")
  show("resumed", plan)
  plan.stop("button")
  plan.retire("button")
  show("retired", plan)
}
```
```text
launched: green, with 20.00% running and 0.00% held
widened: green, with 30.00% running and 0.00% held
stopped: none, with 0.00% running and 30.00% held
resumed: green, with 30.00% running and 0.00% held
retired: none, with 0.00% running and 0.00% held
```

Each experiment in `plan.layers` has a `state`, which is `running` if it's left out.

| State | Its spans | `stop` | `resume` | `retire` | `widen`, `pin` | `unpin` |
|-|-|-|-|-|-|-|
| `running` | Have its visitors | Stops it | Changes nothing | Refused | Changes it | Changes it |
| `stopped` | Are held, and their visitors enter nothing in the layer | Changes nothing | Runs it | Retires it | Refused | Changes it |
| `retired` | It has none | Refused | Refused | Changes nothing | Refused | Refused |

Those refusals are `wrong_state`, with the experiment's name and state. Pages may go on asking for a stopped or retired experiment, and get none. It keeps its position, and its name and salt stay in use.

A launch is refused for the first of these that applies: `unknown_layer`, `repeated_name` for the experiment and then for a version, `no_weight`, `repeated_salt` with the first experiment that has it, `negative_share`, and too little room. A launch or a widening that lacks the room is `room_held` if it would fit with the held spans too, and otherwise `overfilled`. No refusal changes anything.

### Saving the layers
After each change, save `plan.layers` and start from that next time, since it records the states, the pins and which spans were taken. It's plain data, so a record of yours that holds it can be `Json` or `Bytes`. In JSON, a pin's visitor is written in quotes, as in `"visitor":"6"`, since JavaScript and some other tools round long numbers. It's read with or without them.

Read JSON with `json.decode_strict`, as above, which refuses a field that it doesn't know. `json.decode` skips one, so a misspelled "weight" would silently be 1, and a misspelled "state" would be running. If any of your programs has an older copy of this package, see [Older copies](#older-copies).

## Pins
A pin lets a tester see a version on the real site. It works outside the experiment's spans, and for a version that weighs 0.

```stet
import shop/buckets { Launch, Layer, Plan, Version }

fn show(step: Str, plan: Plan, tester: u64) {
  Console.print("{step}: {plan.version("price", tester) else "none"}")
}

fn main() {
  var plan = Plan.new([Layer { name: "checkout", salt: "checkout-2027", experiments: [] }])
  plan.launch("checkout", Launch {
    name: "price",
    salt: "price-2027-02",
    versions: [Version { name: "low" }, Version { name: "high" }],
    share: 0,  // Nobody but a pinned visitor gets it yet.
  })

  tester: u64 = 2
  show("launched", plan, tester)
  for version in ["low", "high"] {
    plan.pin("price", tester, version)
    show("pinned", plan, tester)
  }

  plan.unpin("price", tester)
  show("unpinned", plan, tester)
}
```
```text
launched: none
pinned: low
pinned: high
unpinned: none
```

Each experiment in `plan.layers` lists its `pins`, as `Pin { visitor, version }`. They take no room. A pinned visitor is in no other experiment of that layer, even if their place is in its spans, or it's launched or widened over their place later. A stopped experiment keeps its pins, and those visitors enter nothing in the layer until it's resumed or they're unpinned.

`pin` is refused for the first of these that applies, and `unpin` only for the first two.

| Refusal | When |
|-|-|
| `unknown_experiment` | No experiment has that name. |
| `wrong_state` | It's retired, or for `pin`, it's stopped. |
| `unknown_version` | It lacks the version to pin. |
| `already_pinned` | Another experiment in the layer pins the visitor, even a stopped one. Nobody may be in two. |

Retiring an experiment drops its pins. A visitor who loses a pin gets what they would with none, so they may enter another experiment in the layer. A stopped experiment resumes with the pins as they are then, so it may gain or lose a tester, but nobody else.

`Plan.new` refuses a visitor who's pinned twice in a layer (`already_pinned`), a pin to a version that its experiment lacks (`unknown_version`), and a retired experiment with pins (`retired_with_pins`).

## Audits
An audit checks that a plan would divide visitors fairly. `audit.run(plan)` makes up a million visitors in each of ten patterns, such as counters, round numbers and timestamps. It checks each experiment's traffic and split, and every pair of experiments in different layers, both version by version and as a whole. Stopped and retired experiments are left out of those counts, as if they'd been deleted, and so are pins. An experiment at 0% has no visitors, so to check its counts before it goes live, widen it in a copy of the plan and audit that. The audit also looks for shared salts, whatever the states and shares. The report prints as text, and its `verdict()` is one of these:

- `flawed`: `findings` has a shared salt, or counts that chance doesn't explain.
- `inconclusive`: nothing was found, but `gaps` lists checks whose groups were too small to judge, and how many visitors each needs. Those who are left out of an experiment count as a group, so a very small holdout needs many visitors too. The report prints the gap that needs most. An audit has at most 4,294,967,295 visitors in each pattern, and if that gap needs more, as one between two A/B tests of 0.01% does, its line ends with ", which is more than an audit can have".
- `fair`: neither. A bias that's smaller than the sample can show may remain, and a small experiment can hide a large one. At a million visitors, an even split may be off by about 0.3 points at a share of 100%, by 1 at 1%, and by 15 at 0.01%. Each version is judged by itself, so a slight tilt that's spread over many versions may remain too.

Each finding is one of these cases, and they come in this order:

| Finding | There's one for | It prints as |
|-|-|-|
| `layer_salt(names)` | Each salt that two or more layers share. | these layers share a salt: checkout, search |
| `experiment_salt(names)` | Each salt that two or more experiments share, unless all of them are retired. | these experiments share a salt: button, button2 |
| `miscount(Miscount { topic, evidence })` | Each traffic, split or pair whose counts are off, the most certain first. | button and banner are linked: 0 visitors got button=green and banner=photo, where 1034.7 were expected |

Salts come in the order of their first use, and `names` lists all who have one, in the plan's order. A layer and an experiment may have the same salt.

`audit.Options { visitors, false_alarm_one_in }` sets the sample's size, and how seldom a fair plan may be called flawed, which is one in 1,000 by default, however large the plan. `audit.run_with_mixer` tries a plan with a hash function, or *mixer*, of your own.

## Limits
- **A long list of pins belongs in the layers.** Each call of `pin` rebuilds its layer's tables, so it's slower than the last. A thousand calls take a few hundredths of a second, and ten thousand take seconds. If you put the pins in the experiment's `pins`, `Plan.new` takes 30,000 faster than those thousand calls.
- **A launch may inherit a retired experiment's visitors.** It takes the lowest vacant spans, as a widening does, and retiring an experiment or deleting it by hand frees its spans at once. The next one to take them gets the same visitors, along with any lasting effect of what they saw. An audit doesn't report that.
- **Changing versions or weights by hand moves visitors, and nothing warns of it.** That includes reordering the versions, and giving some weight to one that had none. `Plan.new` accepts the changed layers, and an audit can still say `fair`. Retire the experiment and launch another instead.
- **An audit doesn't compare one visitor with the next.** It can pass a mixer of your own that always gives visitors 2n and 2n + 1 the same versions.
- **The hash isn't cryptographic.** Someone who knows the salts and picks their own number can pick their version.

## What's proved
The compiler proves these for every plan and visitor. The names in brackets say where each is stated. One such as `Plan.widen` is a function with claims of its own, and one such as `pins_last` is a law in proved.stet, unless another file is given.

**Assignment**
- A visitor who has no pin in a layer is in the running experiment whose spans include their place, if there is one. They get the version that their draw falls on. [`Plan.group`]
- A visitor who has a pin gets its experiment and version while that's running, and nothing else in the layer. [`Plan.group`, `pins_are_shown`]
- `group`, `version` and `assign` each give just those answers, and `assign` lists them in the order of the layers. [`Plan.group`, `Plan.version`, `Plan.assign`]
- Two plans made from the same layers give a visitor the same versions. [`same_plan_same_groups`, `same_plan_same_names`]
- `version` and `assign` always agree. [`version_agrees_with_assign`]
- Nobody is in two experiments in one layer. [`one_group_in_a_layer`, `one_version_in_a_layer`]
- `version` finds every experiment by its name, and fails for any other name. [`Plan.version`]
- `version` and `assign` never panic. Nor does `group` for a layer that exists, and it never allocates. [`Plan.version`, `Plan.assign`, `Plan.group`]
- For any one salt, no two visitors have the same hash. [`hashes_differ` in proofs/mixer.stet]

**Plans and widening**
- `Plan.new` accepts just the layers that have none of these faults: a span that runs backward or lies outside 0 to 100%, spans that overlap or add up to more than 100%, an experiment with no weight, a retired one with traffic or pins, a visitor who's pinned twice in a layer, a pin to a version that its experiment lacks, or a repeated name. A stopped experiment's spans and pins count like any others. [`Plan.new`]
- `widen` gives the named experiment exactly the share that was asked for, keeps all of its old traffic, and changes nothing else in `plan.layers`. It's refused just when the name is unknown, the experiment isn't running, the share is smaller, the room is held or the layer would be overfilled. It then says which, and changes nothing. [`Plan.widen`]
- A call of `widen` moves nobody who's in any experiment. [`widen_keeps_groups`, `widen_keeps_names`]
- Widening an experiment by hand never changes the version of anyone in it, if the layer's pins are left alone. [`wider_plan_keeps_groups`, `wider_plan_keeps_names`]

**Launching, stopping, resuming and retiring**
- `launch` adds a running experiment to the end of the named layer, with just the name, salt, versions and share that were asked for, and changes nothing else in `plan.layers`. It's refused for just [the reasons listed](#an-experiments-life), in that order, and then changes nothing. [`Plan.launch`]
- `stop`, `resume` and `retire` do what the table of states says. They change nothing in `plan.layers` but that experiment's state, and its traffic and pins when it's retired. [`Plan.stop`, `Plan.resume`, `Plan.retire`]
- Nobody is shown a stopped or retired experiment, and the visitors in a stopped one's spans enter nothing in its layer, unless another experiment pins them. [`only_running_is_shown`, `held_visitors_enter_nothing`]
- Launching, widening, stopping, resuming or retiring an experiment never changes who's in any other, or their versions, apart from those whose pins are dropped by retiring it. Saving the layers as JSON and loading them moves nobody. [`calls_move_nobody_else`]
- An experiment that's stopped and later resumed has just the visitors and versions that it had, whatever calls were made on the others meanwhile, whoever was unpinned from it, and even if the layers were saved and loaded. That leaves out a visitor whose own pin in its layer was added or dropped meanwhile. [`resuming_restores_visitors`]
- Any running or stopped experiment can be ended by `stop` and then `retire`, whoever it pins. [`any_experiment_can_end`]
- After any series of calls, a plan still has none of the faults that `Plan.new` refuses, so no layer is overfilled and nobody is in two of its experiments. [the claims on the type `Plan`]
- `room` gives the shares of a layer's running and stopped experiments, and what's left of 100%. It fails just for an unknown layer. [`Plan.room`]

**Pins**
- `pin` and `unpin` set or remove that visitor's pin in that experiment. Every other visitor's pin, and the rest of `plan.layers`, stay as they were. They're refused for just [the reasons listed](#pins), in that order, and then change nothing. Unpinning a visitor who has no pin there changes nothing either. [`Plan.pin`, `Plan.unpin`]
- Any pin can be removed, and a visitor who has none in a layer can be pinned to any version of any experiment that's running there. [`any_pin_can_be_removed`, `anyone_can_preview`]
- Pinning or unpinning a visitor never changes what `version`, `assign` or `group` gives any other. [`pins_move_nobody_else`]
- While their experiment runs, a pinned visitor keeps their version when any experiment is widened, and when the layers are saved as JSON and loaded. [`pins_last`]

**Multiplications**
- `group`, `version` and `assign` take at most ten for each layer that they look at, and never hash a salt. They take at most four for each if the lookup tables have the visitor's answer in all of those layers. [`Plan.group`, `Plan.version`, `Plan.assign`]
- Finding an experiment by name adds at most three, and for a name of over 24 bytes, one more for each eight. [`Plan.version`]
- Only the multiplications that go through product.stet are counted, and test/products_are_counted.sh checks that the package multiplies hashes in no other way. Neither would notice a plain `*`, one inside another library, or one that the compiler adds to find an item in a list.

**The audit**
- `audit.run` calls a plan `flawed` if two layers share a salt, or an experiment that isn't retired shares one with another, whatever the shares or the sample. [`run` in audit.stet]
- The audit's counting step agrees with `group`, when it uses the package's own mixer. It finds just how many made-up visitors get each version, and each pair of versions in different layers. What `audit.run` gives that step, and the report that it makes from the counts, are only tested. [`audit_counts_real_groups`, `audit_counts_real_overlaps`]
- No pattern repeats a visitor, and a report's verdict is `fair` just when it has no findings and no gaps. [`visitors_differ` in auditing/patterns.stet, `Report.verdict`]

## What's only tested
- A salt's key stays the same from release to release. That's tested by known answers, and the claims take the keys as given.
- Real visitors, who are numbered in patterns, get each share and weight evenly and independently.
- The lookup tables have the answer for nearly every visitor in an ordinary plan, and finding a name takes few steps.
- Tests check which refusal `Plan.new` gives, which repeated version or salt's owner a refused launch names, which visitor and experiment a refusal about a pin names, the order of an experiment's pins, and that `launch` and `widen` take the lowest vacant spans. Series of calls are compared with a plain model.
- `json.decode_strict` reads back what was saved, and refuses a misspelled field. The proofs about saving load with `json.try_decode`.
- Saved layers keep their exact form in JSON and in `Bytes`. That's tested on one sample, which is also the only test of `Bytes`.
- Layers that were saved as JSON without states or pins, or with visitors that aren't in quotes, still load.
- A pin's visitor is written in quotes, and saved layers survive a tool that rounds numbers.
- An audit counts the right plan, patterns and number of visitors. Pins, and stopped and retired experiments, make no difference to its counts.
- An audit's findings about salts have the right names and order, and there are none if no salt is shared. They're compared with a plain search, with other mixers too.
- The audit's judgments are tested: which counts it looks at, its sums for whole experiments, its limit for false alarms, and its findings and gaps. Its reports are compared with a slow, plain audit that asks `assign` about each visitor, and its statistics with exact sums. It's also run on planted faults and on fair plans.
- The audit's counts with a mixer of your own are compared with a plain count.

## What's checked at run time
The position that's given to `group` is checked on every call. The proofs about `Plan.new`, `room`, the calls that change a plan and the audit cover the calls that return or are refused. Some of their indexes and sums are checked as they run, so a slip there would panic, and not give a wrong answer.

## How visitors are hashed
A visitor's place in a layer and their draw in an experiment are each `splitmix.mix(visitor ^ key) * count >> 64`. For the place, the key is the XXH64 of the layer's salt with seed 1, and the count is 10,000. For the draw, it's that of the experiment's salt with seed 2, and the count is the total weight.

A layer usually takes at most four multiplications, two for each hash, whose top bits are looked up in a table. The few visitors who are near a boundary between spans or versions are worked out in full, for at most ten in all. `version` also has to find its experiment, which takes three more, and for a name of over 24 bytes, up to one more for each eight. With hundreds of versions in an experiment, or thousands of spans in a layer, most visitors are near one, and a call takes 25 to 35 ns a layer. Each pin adds about one in 2,048 of its layer's visitors to those who are worked out in full, so with thousands of pins in a layer most are, and a call takes about 50 ns.

## Speed and memory
| Call | Time |
|-|-|
| `plan.version` | 5 to 15 ns |
| `plan.assign` | 20 ns, and 4 to 7 for each further layer |
| `plan.group` | 5 ns |

The times are from bench/main.stet, on one core of a shared machine. A plan takes about 6 KB for each layer, and under 1 KB for each experiment. bench/shop.stet is a large shop's load: it asks a plan of 25 layers and 119 experiments about 10 million visitors, and then audits it. That takes about 2 s on four cores, and 3 MB.

An audit's time and memory grow with the number of pairs. It runs the patterns side by side, with a tally for each core, and `STET_CORES` limits how many it uses. The report is the same on any number. At the default size and on four cores, it takes about 0.2 s for 10 layers of 4 experiments, and 1 s for 50.

## Older copies
Layers that were saved before experiments had states still load, with every experiment running, and so do those without pins.

**Pins that were saved as `Bytes` by a copy of this package that wrote visitors without quotes no longer load,** and nor do the layers that hold them. Load those with that copy, and save them as JSON, which this one reads. Layers without pins still load from `Bytes`. Only JSON and `Bytes` have been tried, so convert pins in any other format in the same way.

Update every program that reads the layers before you save them with a newer copy of this package. With `json.decode`, an older one would skip "state" and "pins", and go on showing a stopped experiment. With `json.decode_strict`, it would refuse the layers, which have "pins" even if there are none. One that has pins but writes visitors without quotes refuses a short number that's in quotes.

## Changing this package
AGENTS.md says where the code, the proofs and the tests are, and NOTES.md lists the rules that must always hold.
