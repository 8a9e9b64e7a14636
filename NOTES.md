# Notes

## Rules that must always hold
1. The same visitor and plan always give the same versions, on every machine and in every release.
2. A change moves nobody by accident. No call changes what a visitor gets in an experiment that it doesn't name, unless it adds or drops that visitor's own pin in that layer. Widening an experiment never changes the version of anyone who's already in it or in any other, pinned or not. Pinning or unpinning a visitor never changes what any other visitor gets.
3. No layer is overfilled, and nobody enters two experiments in one layer, after any series of calls. A plan that overfills a layer is refused.
4. Each experiment gets its share of visitors, and each version its weight, however the visitors are numbered. Pinned visitors get their pins instead.
5. Assigning a visitor takes only a few multiplications: usually four for each layer, and never more than ten. Finding an experiment by name takes three, and for a name of over 24 bytes, up to one more for each eight.
6. The audit reports lopsided splits and linked experiments, and seldom accuses a fair plan. It never passes what it had too few visitors to check, and never says "fair" while two layers share a salt, or while an experiment that isn't retired shares one with another experiment.
7. While an experiment is stopped, its visitors enter nothing in its layer. Once it's resumed, it has just the visitors and versions that it had, whatever calls were made on other experiments, and even if the layers were saved and loaded meanwhile. This leaves out just a visitor whose own pin in that layer is added or dropped.
8. A refused call changes nothing, and no call changes an experiment's position.
9. A pinned visitor keeps their version when the layers are saved and loaded, even if a JSON tool that rounds long numbers rewrites them.
10. No experiment or tester gets stuck. Any running or stopped experiment can be ended by `stop` and then `retire`, and those whom it pinned then get what they would with no pin. Any pin can be removed, and a visitor who has none in a layer can be pinned to any experiment that's running there.

## Other rules
- Layer and experiment names are unique in a plan, and version names in an experiment. Names never affect assignment.
- An experiment lists its pins in the order that they were made, and a replaced one keeps its position.
- Only `launch` refuses a repeated salt, and it only looks at experiments' salts.
- Only calls are held to the order of states. `Plan.new` can't know what came before, so it accepts layers in which a state or a pin was changed by hand.
- A miscount has its topic's strongest evidence from any of the audit's patterns.
- An experiment that's too small to judge is listed as a gap in its split, which stands for its traffic too. If it leaves out some visitors, but too few to judge, that's a gap in its traffic or its links. An experiment with no traffic, or a version that weighs 0, leaves no gap.
