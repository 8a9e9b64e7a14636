# Notes

## Open questions
- **What if layers written by hand give a retired experiment some traffic?** The plan is refused, since a retired experiment has none, and those spans would be neither running, held nor vacant. The alternative is to ignore them, and then `plan.layers` would show spans that others may take.

## Rules that must always hold
1. The same visitor and plan always give the same versions, on every machine and in every release.
2. Widening an experiment never changes the version of anyone already in it, or in any other experiment.
3. Nobody enters two experiments in one layer.
4. A plan that overfills a layer is refused.
5. Each experiment gets its share of visitors, and each version its weight, however the visitors are numbered.
6. Assigning a visitor takes only a few multiplications: usually four for each layer, and never more than ten. Finding an experiment by name takes three, and for a name of over 24 bytes, up to one more for each eight.
7. The audit reports lopsided splits and linked experiments, seldom accuses a fair plan, and never passes what it had too few visitors to check.
8. While an experiment is stopped, its visitors enter nothing in its layer. Once it's resumed, it has just the visitors and versions that it had, whatever calls were made on other experiments, and even if the layers were saved and loaded meanwhile.
9. Launching, stopping, resuming or retiring an experiment never changes who's in any other, or their versions.
10. No series of calls overfills a layer, or puts anyone in two of its experiments.
11. A refused call changes nothing, and no call changes an experiment's position.

## Other rules
- Layer and experiment names are unique in a plan, and version names in an experiment. Names never affect assignment.
- An experiment may have no traffic, and a version may weigh 0. Nobody gets them, and they leave no gap in an audit.
- `widen` takes the lowest vacant spans first. It accepts the share that an experiment already has, and refuses a smaller one.
- Spans rest only while their experiment is stopped. Retiring it, or deleting it by hand, frees them at once, so the next one to take them gets the same visitors.
- Only `launch` refuses a repeated salt, and it only looks at experiments' salts. `Plan.new` accepts one, and the audit reports the links that it causes.
- Only calls are held to the order of states. `Plan.new` can't know what came before, so it accepts layers in which a state was changed by hand.
- An audit has at most 2^32 - 1 visitors in each pattern. A gap may ask for more, as one between two A/B tests of 0.01% does, and then it can't be closed.
- An audit gives one finding for each topic, with its strongest evidence from any pattern. An experiment that's too small to judge is listed as a gap in its split, which stands for its traffic too.
- The visitors whom a running experiment leaves out are a group like any other. If there are some, but too few to judge, that's a gap in its traffic or its links.
