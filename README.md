# buckets

A Stet package that assigns visitors to page experiments by salted hashing, so that nobody has to store who saw what. It also audits a plan for lopsided splits and hidden links between experiments.

Add it to a program with `stet add PATH/TO/THIS/FOLDER shop/buckets`. To see it at work first, build the demo with `stet build demo/main.stet -o tmp/demo`, and run `tmp/demo`.

```stet
import shop/buckets { Experiment, Layer, Plan, Span, Version }
import shop/buckets/audit

fn main() {
  button = Experiment {
    name: "button",
    salt: "button-2027-01",
    traffic: [Span { from: 0, to: 20 }],  // The first 20% of the layer.
    versions: [Version { name: "blue", weight: 3 }, Version { name: "green", weight: 1 }],
  }

  // This fails if the layer is overfilled. Make a plan once, and keep it.
  plan = Plan.new([Layer { name: "checkout", salt: "checkout-2027", experiments: [button] }])

  visitor: u64 = 6
  Console.print(plan.version("button", visitor) else "not in the experiment")
  Console.print("{audit.run(plan)}")
}
```
```text
green
fair, after 10 patterns of 1000000 visitors
```

## Plans
A plan is a list of layers. Experiments in one layer exclude each other, and those in different layers overlap independently. Each experiment names the spans of its layer that it takes, in steps of 0.01%, so changing or removing one never moves another. Give every layer and experiment a salt of its own, and don't change a salt, or an experiment's versions or weights, while it runs.

| Call | What it does | Time |
|-|-|-|
| `Plan.new(layers)` | Checks the layers. It refuses an overfilled layer, overlapping or backward spans, an experiment with no weight, and a repeated name. | |
| `plan.version(name, visitor)` | Returns the name of the version to show, or none. It fails for an unknown experiment. | 5 to 15 ns |
| `plan.assign(visitor)` | Lists every experiment that the visitor is in, with its version. | 20 ns, and 4 to 7 for each further layer |
| `plan.group(layer, visitor)` | Returns the positions of the visitor's experiment and version in one layer, or none. | 5 ns |
| `plan.widen(name, share)` | Raises an experiment to `share` percent of its layer, from the vacant spans. | |

The times are from bench/main.stet, on one core of a shared machine. A plan takes about 6 KB for each layer, and under 1 KB for each experiment. bench/shop.stet is a large shop's load: it asks a plan of 25 layers and 119 experiments about 10 million visitors, and then audits it. That takes about 2 s on four cores, and 3 MB.

To widen an experiment, extend its span or add another, or call `widen`. After `widen`, save `plan.layers` and start from that next time, since it records which spans were taken. It's plain data, so a record of yours that holds it can be `Json`.

A visitor has a place in each layer, and a draw for their version. Each is `splitmix.mix(visitor ^ key) * count >> 64`. For the place, the key is the XXH64 of the layer's salt with seed 1, and the count is 10,000. For the version, it's that of the experiment's salt with seed 2, and the count is the total weight. The mixer isn't cryptographic, so someone who knows the salts and picks their own number can pick their version.

A layer usually takes at most four multiplications, two for each hash, whose top bits are looked up in a table. The few visitors who are near a boundary between spans or versions are worked out in full, for at most ten in all. With hundreds of versions in an experiment, or thousands of spans in a layer, most visitors are near one, and a call takes 25 to 35 ns a layer.

## Audits
`audit.run(plan)` makes up a million visitors in each of ten patterns, such as counters, round numbers and timestamps. It checks each experiment's traffic and split, and every pair of experiments in different layers. The report prints as text, and its `verdict()` is one of these:

- `flawed`: `findings` has counts that chance doesn't explain, as in "button and banner are linked: 0 visitors got button=green and banner=photo, where 1034.7 were expected".
- `inconclusive`: nothing was found, but `gaps` lists checks whose groups were too small to judge, and how many visitors each needs.
- `fair`: neither. A bias that's smaller than the sample can show may remain: at a million visitors, that's an even split that's off by about 0.3 points.

`audit.Options { visitors, false_alarm_one_in }` sets the sample's size, and how seldom a fair plan may be called flawed, which is one in 1,000 by default, however large the plan. `audit.run_with_mixer` tries a plan with a mixer of your own.

An audit's time and memory grow with the number of pairs. It runs the patterns side by side, with a tally for each core, and `STET_CORES` limits how many it uses. The report is the same on any number. At the default size and on four cores, it takes about 0.2 s for 10 layers of 4 experiments, and 1 s for 50.

## What's proved
These hold for every plan and visitor, and are stated of `plan.group` (see proved.stet):
- Two plans made from the same layers give a visitor the same versions.
- A visitor is in just the experiment whose spans include their place, and gets just the version whose weight includes their draw. So nobody is in two experiments in one layer.
- Widening an experiment by hand never changes the version of anyone in it. A call of `widen` moves nobody who's in any experiment, and changes nothing if it's refused.
- No plan has a layer whose spans pass 100%, or add up to more.
- For a layer that exists, `group` never panics or allocates.

## What's only tested
- That `version` and `assign` give `group`'s answer, with the right names. They read the same proved tables by their own code, and are compared with a slow, plain version, on generated plans and on the visitors beside each boundary. Finding an experiment by its name is only tested too, in `widen` as well.
- That good plans are accepted, that the other faults are refused, and that `widen` reaches the share that was asked for.
- That hashes stay the same from release to release, by known answers, and that the mixer is even.
- All of the audit. It's run on planted faults and on fair plans, its counts are compared with a plain count, and its statistics with exact sums.

The multiplications were counted by reading the code. A layer's position is checked at run time.
