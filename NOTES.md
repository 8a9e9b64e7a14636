# Notes

## Open questions
None.

## Rules that must always hold
1. The same visitor and plan always give the same versions, on every machine and in every release.
2. Widening an experiment never changes the version of anyone already in it, or in any other experiment.
3. Nobody enters two experiments in one layer.
4. A plan that overfills a layer is refused.
5. Each experiment gets its share of visitors, and each version its weight, however the visitors are numbered. Pinned visitors get their pins instead.
6. Assigning a visitor takes only a few multiplications: usually four for each layer, and never more than ten. Finding an experiment by name takes three, and for a name of over 24 bytes, up to one more for each eight.
7. The audit reports lopsided splits and linked experiments, seldom accuses a fair plan, and never passes what it had too few visitors to check.
8. While an experiment is stopped, its visitors enter nothing in its layer. Once it's resumed, it has just the visitors and versions that it had, whatever calls were made on other experiments, and even if the layers were saved and loaded meanwhile. This leaves out just a visitor whose own pin in that layer is added or dropped.
9. No call changes what a visitor gets in any other experiment, unless it adds or drops that visitor's own pin in that layer.
10. No series of calls overfills a layer, or puts anyone in two of its experiments.
11. A refused call changes nothing, and no call changes an experiment's position.
12. Pinning or unpinning a visitor never changes what any other visitor gets.
13. A pinned visitor keeps their version when the experiment is widened, and when the layers are saved and loaded, even if a JSON tool that rounds long numbers rewrites them.
14. Any running or stopped experiment can be ended by `stop` and then `retire`. Those whom it pinned then get what they would with no pin.
15. Any pin can be removed, and a visitor who has none in a layer can be pinned to any experiment that's running there.
16. An audit never says "fair" while two layers share a salt, or while an experiment that isn't retired shares one with another experiment.

## Other rules
- Layer and experiment names are unique in a plan, and version names in an experiment. Names never affect assignment.
- An experiment may have no traffic, and a version may weigh 0. Nobody gets them without a pin, and they leave no gap in an audit.
- A pin takes its visitor out of any other experiment in that layer, even one that's launched or widened over their place later. While the pin's experiment is stopped, they enter nothing in the layer.
- An experiment lists its pins in the order that they were made, and a replaced one keeps its position.
- `widen` takes the lowest vacant spans first. It accepts the share that an experiment already has, and refuses a smaller one.
- Spans rest only while their experiment is stopped. Retiring it, or deleting it by hand, frees them at once, so the next one to take them gets the same visitors.
- Only `launch` refuses a repeated salt, and it only looks at experiments' salts. `Plan.new` accepts one, and the audit reports it.
- Only calls are held to the order of states. `Plan.new` can't know what came before, so it accepts layers in which a state or a pin was changed by hand.
- An audit gives one miscount for each topic, with its strongest evidence from any pattern. An experiment that's too small to judge is listed as a gap in its split, which stands for its traffic too.
- The visitors whom a running experiment leaves out are a group like any other. If there are some, but too few to judge, that's a gap in its traffic or its links.
