# Reviews

## 2027-01-07, at e359d83
No bug was found in the program. One sentence in README.md promised too much of an audit.

### What was tried
All of it was from a program that imports the package.
- 32,000 random calls on plans of up to 34 layers, with odd names and salts, 300 versions, the largest weights and visitors, and saving and loading. Every answer and kind of refusal matched a separate model with its own hashes. README.md's examples print what it says.
- Saved layers that were cut short, or had misspelled, repeated, null, fractional or huge fields. `json.decode_strict` or `Plan.new` refused each bad one.
- Audits of copied salts at shares from 0.01% to 99.99%, of up to 1,000 layers, on one to four cores, and of 0 to 2^32 - 1 visitors. Of 1,500 fair plans, 2 were accused at one in 1,000. Of another 1,500, 122 were at one in 10.
- Visitors numbered by shifted, doubled, reversed and round counters, beyond the audit's patterns. None showed a tilt or a link.
- 5,000 experiments launched and retired, 50,000 similar names, and a layer filled by 10,000 widenings.

### What README.md got wrong
It said that a `fair` audit of a million visitors may miss an even split that's off by about 0.3 points. That only holds for a large share. With a mixer that was tilted on purpose, `fair` was the verdict on 51 to 49 at a share of 1%, on 53 to 47 at 0.1%, and on 65 to 35 at 0.01%. So few entrants can show little more, so it's README.md that is corrected.

### For the owner to decide
README.md or NOTES.md names all but the last of these gaps. The cases start from the checkout layer in TICKET.md, and "price" is launched at 0% unless a share is given.
1. **A previewed experiment often can't be retired.** Pin visitor 6 to price, stop it and retire it. The ticket says that retiring drops the pins, but it's refused: "visitor 6 would enter button, so unpin them first". Unpinning is then refused too, since price is stopped, and neither message says to resume it. It happens for as large a part of the testers as other experiments have of the layer, so always in a full one. It can also begin after the stop: pin visitor 7, stop price, and widen banner to 80%.
2. **A stopped experiment blocks pins in its neighbors.** Stop button, and pinning visitor 6 to price is refused as `visitor_held`, which the ticket doesn't list. That tester can preview nothing in the layer until button is resumed or retired.
3. **An audit before going live says `fair` without checking the new experiment.** Add a layer "search" with checkout's salt, and launch price in it. The report is "fair, after 10 patterns of 1000000 visitors", with no gap. Widen price to 20%, and it gets just button's visitors, and the report is `flawed`. Stopped experiments are passed over too.
4. **A launch can inherit all of a retired experiment's visitors.** Stop and retire button, and launch price at 20%. Of visitors 0 to 9,999, price gets just the 1,945 who were in button, so any lasting effect of that test is in its sample. The audit says `fair`.
5. **A rounded pin moves to someone else without warning.** Pin visitor 1234567890123456789 to button, and save the layers. Change the number to 1234567890123456800, as JavaScript would write it. The layers load, the tester is in banner, and the other visitor has the pin. The number can't be saved in quotes to protect it.
6. **Pinning a long list by calls is slow.** 1,000 calls of `pin` took 0.05 s, 10,000 took 7 s and 30,000 took 90 s, where `Plan.new` takes 30,000 pins in 0.02 s. That's no trouble for testers, but would be for a list of customers.

## 2027-01-07, at 1295f40
No bug was found. This review looked where the one above didn't, and didn't check README.md's proofs again.

### What was tried
All of it was from programs that import the package.
- **Other targets.** 12 random plans of up to 67 layers gave the same versions and the same audit reports in a plain, development, small and release build, without AVX-512, under valgrind, and as JavaScript and Wasm. No ARM machine was tried.
- **Older releases.** Those plans give the same versions at fc5acfe, 8b21227 and 196dbf8. JSON that 196dbf8 and 58ef009 really wrote loads today, and they treat today's as README.md says.
- **Other ways to hold a plan.** As a constant, as a copy that's changed, saved as `Bytes`, and asked and audited from eight tasks at once. Calls took the plan's own names as arguments, and a CPU limit stopped a long audit on time. A caller can't edit `plan.layers` or build a plan around `Plan.new`.
- **Odd shares and states.** 13 ways to write a share in JSON, 5 to write a state, and the largest and smallest shares in `widen` and `launch`. Each was read exactly or refused.
- **The edge of a gap.** 2,999 random pairs of experiments were audited with just the visitors that their gap asked for. That always closed it, and one fewer never did. The 1,000 sound pairs were `fair`, and all that had a copied layer's or experiment's salt were `flawed`.
- **Mixers and numbers.** 14 weak mixers, of which the audit passed four: one that multiplies by the key, one that uses 8 bits of it, and two that ignore a bit of the visitor (see 5 below). The package's own showed no tilt or link on floats' bits, IP addresses, decimal text, a countdown or multiples of the golden ratio.
- **Wide audits.** 2,000 small experiments in 20 layers took 13 s, and two experiments of 5,000 versions took 29 s, in about 200 MB.

### For the owner to decide
These are in addition to the six above, and start from the same layer, with "price" as in the ticket's case 3. README.md or NOTES.md names the gap behind all but the last.
1. **Giving a previewed draft some weight moves half of the visitors, without warning.** No call does it, so it's done by hand. With price at 25%, change draft's weight from 0 to 1. `Plan.new` accepts that and the audit says `fair`, but 1,233 of its 2,533 visitors change version, and 407 of those go from low to high. Just listing banner's versions in the other order moves all 3,062 of its visitors. README.md says not to change a running experiment's versions, but nothing checks.
2. **A pin can get stuck.** Pin visitor 6 to price's draft, and stop button. Unpinning is refused as `visitor_held`, and they go on seeing the draft, though price is running. Or pin visitor 7 to button and stop it: pinning them to price is refused as `already_pinned`, and unpinning them because button is stopped. Either way, button has to be resumed or retired first. The ticket lists neither `visitor_held` nor `already_pinned`.
3. **A rerun that's written by hand can repeat the first run's groups.** Stop and retire button, and add a copy called "button2" to the layers. `launch` would refuse its salt, but `Plan.new` accepts it, and the audit says `fair`. The same 1,945 visitors each get the version that they had. NOTES.md says that the audit reports the links that a repeated salt causes, which holds only among running experiments.
4. **A report can ask for more visitors than an audit can have.** Two A/B tests of 0.01% in different layers give "the independence of a and b needs 10089230203", where `Options.visitors` stops at 4,294,967,295. The report doesn't say so, and it's `inconclusive` whether or not their salts are the same.
5. **The audit doesn't compare one visitor with the next.** `run_with_mixer` says `fair` of `splitmix.mix((visitor >> 1) ^ key)` on two experiments at 50%, though visitors 2n and 2n + 1 then always get the same versions. That only matters to someone who judges a mixer of their own by it.
