# Notes

## Open questions
- **Should a plan with a repeated salt be refused?** The spec only refuses overfilled layers, and gives links to the audit. So such a plan is accepted, and the audit reports the links that it causes.
- **Does "widening" cover a change of weights?** Here it only means more of a layer's traffic. No stateless scheme can change the weights and keep everyone's version, so new weights, versions or salts make a new experiment.
- **Are ten multiplications "a few"?** A layer takes four for most visitors, and up to ten for one who's near a boundary, where it took six before the tuning. Ten is kept as the limit, since getting back to six would mean saving every layer's hash on the fast path, for the sake of those few.
- **Should the audit judge a split as a whole?** It judges each version by itself. So at the default size it passes a mixer that gives the first 50 of 100 equal versions 50.5% of the visitors, which a test of the whole split could see. Such a test would need its own bound on false alarms.
- **Should a removed experiment's spans rest before they're used again?** They don't, so an experiment that widens into them gets the very people who saw the old one, and the audit can't know. The alternative is to keep retired spans in the plan.

## Rules that must always hold
1. The same visitor and plan always give the same versions, on every machine and in every release.
2. Widening an experiment never changes the version of anyone already in it, or in any other experiment.
3. Nobody enters two experiments in one layer.
4. A plan that overfills a layer is refused.
5. Each experiment gets its share of visitors, and each version its weight, however the visitors are numbered.
6. Assigning a visitor takes only a few multiplications: usually four for each layer, and never more than ten. Finding an experiment by name takes three, and for a name of over 24 bytes, up to one more for each eight.
7. The audit reports lopsided splits and linked experiments, seldom accuses a fair plan, and never passes what it had too few visitors to check.

## Other rules
- Layer and experiment names are unique in a plan, and version names in an experiment. Names never affect assignment.
- An experiment may have no traffic, and a version may weigh 0. Nobody gets them, and they leave no gap in an audit.
- `widen` takes the lowest vacant spans first. It accepts the share that an experiment already has, and refuses a smaller one.
- Spans that a removed experiment leaves are vacant at once, so the next one to take them gets the same visitors.
- An audit has at most 2^32 - 1 visitors in each pattern. A gap may ask for more, as one between two A/B tests of 0.01% does, and then it can't be closed.
- An audit gives one finding for each topic, with its strongest evidence from any pattern. An experiment that's too small to judge is listed as a gap in its split, which stands for its traffic too.
- The visitors whom a running experiment leaves out are a group like any other. If there are some, but too few to judge, that's a gap in its traffic or its links.
