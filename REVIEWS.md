# Reviews

## 2027-01-07, at e359d83
No bug was found in the program. One sentence in README.md promised too much of an audit.

### What was tried
All of it was from a program that imports the package.
- 32,000 random calls on plans of up to 34 layers, with odd names and salts, 300 versions, the largest weights and visitors, and saving and loading. Every answer and kind of refusal matched a separate model with its own hashes. README.md's examples print what it says.
- Saved layers that were cut short, or had misspelled, repeated, null, fractional or huge fields. `json.decode_strict` or `Plan.new` refused each bad one.
- Audits of copied salts at shares from 0.01% to 99.99%, of up to 1,000 layers, on one to four cores, and of 0 to 2^32 - 1 visitors. Of 1,500 fair plans, 2 were accused at one in 1,000. Of another 1,500, 122 were at one in 10.
- Visitors numbered by shifted, doubled, reversed and round counters, beyond the audit's patterns. None showed a tilt or a link.
- 5,000 experiments launched and retired, 50,000 similar names, and a layer filled by 10,000 widenings.

### What README.md got wrong
It said that a `fair` audit of a million visitors may miss an even split that's off by about 0.3 points. That only holds for a large share. With a mixer that was tilted on purpose, `fair` was the verdict on 51 to 49 at a share of 1%, on 53 to 47 at 0.1%, and on 65 to 35 at 0.01%. So few entrants can show little more, so it's README.md that is corrected.

### For the owner to decide
README.md or NOTES.md names all but the last of these gaps. The cases start from the checkout layer in TICKET.md, and "price" is launched at 0% unless a share is given.
1. **A previewed experiment often can't be retired.** Pin visitor 6 to price, stop it and retire it. The ticket says that retiring drops the pins, but it's refused: "visitor 6 would enter button, so unpin them first". Unpinning is then refused too, since price is stopped, and neither message says to resume it. It happens for as large a part of the testers as other experiments have of the layer, so always in a full one. It can also begin after the stop: pin visitor 7, stop price, and widen banner to 80%.
2. **A stopped experiment blocks pins in its neighbors.** Stop button, and pinning visitor 6 to price is refused as `visitor_held`, which the ticket doesn't list. That tester can preview nothing in the layer until button is resumed or retired.
3. **An audit before going live says `fair` without checking the new experiment.** Add a layer "search" with checkout's salt, and launch price in it. The report is "fair, after 10 patterns of 1000000 visitors", with no gap. Widen price to 20%, and it gets just button's visitors, and the report is `flawed`. Stopped experiments are passed over too.
4. **A launch can inherit all of a retired experiment's visitors.** Stop and retire button, and launch price at 20%. Of visitors 0 to 9,999, price gets just the 1,945 who were in button, so any lasting effect of that test is in its sample. The audit says `fair`.
5. **A rounded pin moves to someone else without warning.** Pin visitor 1234567890123456789 to button, and save the layers. Change the number to 1234567890123456800, as JavaScript would write it. The layers load, the tester is in banner, and the other visitor has the pin. The number can't be saved in quotes to protect it.
6. **Pinning a long list by calls is slow.** 1,000 calls of `pin` took 0.05 s, 10,000 took 7 s and 30,000 took 90 s, where `Plan.new` takes 30,000 pins in 0.02 s. That's no trouble for testers, but would be for a list of customers.
