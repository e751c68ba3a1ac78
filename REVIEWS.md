# Reviews

## 2027-01-08, at 4cf5811
There are four bugs, all in which links are trusted. None was found in `--step`.

Below, "b-d 2 ±0.5" means that b sends `REPORT obs d 2 0.5`. An uncertainty is 0.1 unless it's given. The reference is a, the scale and the step are the defaults, and the rules are those of NOTES.md.

### Bugs, worst first
**1. An exact tie is settled by the antennas' names, and the result is called `checked`.**
- Input: a-b, a-c and b-c 0; a-d 0 ±1; b-d 2; c-d -2.
- Right answer: b-d and c-d are disputed, and d gets a `WARN`, as it does without a-d. One puts d at 2 and the other at -2, and a-d lies just halfway, two of its deviations from each. Rule 4 says that no link is set aside on a guess.
- The program calls b-d `faulty`, and gives d `OK -1.967 0.128 a checked`. With only the names b and c swapped (b-d -2, c-d 2), d gets `OK 1.967 0.128 a checked`, which is 30 uncertainties away.
- Equal uncertainties do it too: with a-d 0, b-d 0.5 and c-d -0.5, b-d is `faulty`, whichever way the signs go.

**2. One clear fault gets a good link set aside in the place of another fault.**
- Input: every true delay is 0. a-b, b-c and b-d 0 ±0.05; a-c 0; a-d, b-e and c-e 0 ±0.5; a-e 0 ±1; c-d 2 ±0.05. So far c-d is `faulty`, and d gets `OK 0.000 0.067 a checked`. Now add d-e -10 ±0.05.
- Right answer: c-d and d-e are `faulty`, and d's reply stays as it was, since a link that's clearly at fault moves nobody's correction (rule 4). Without those two every loop closes exactly, which is true of no other two. README.md's limit on the vote doesn't cover this: every pair is measured, and the faults neither are equal nor add up.
- The program calls d-e and the good link b-d `faulty`, accepts c-d, and gives d `OK 1.954 0.075 a checked`, which is 26 uncertainties out.
- A good link was set aside in 160 of 20,000 such arrays. They had five or six antennas, every pair, uncertainties from 0.05 to 1, no noise, one fault of 2 to 4 ns and one of 10 or 20 ns.

**3. A `checked` correction can take its delay and its uncertainty from disputed links.**
- Input: all six pairs of a, c, d and e 0; a-b and b-c 0 ±50. So far b gets `OK 0.000 35.355 a checked`. Now add two bad receivers: a-f 0, b-f 100, c-f 1000, d-f -2000, f-g 1, a-g 0, c-g 0, d-g 3000 and e-g -4000.
- Right answer: b's reply hardly moves, or else it's a `WARN`. README.md says that a disputed link hardly moves the sound part of the array. Rule 5 asks for a warning when the only cross-check is over ten times coarser than the correction claims to be.
- The program disputes all nine new links, and yet gives b `OK -100.270 1.272 a checked`. b's accepted links still say 0, and are 28 times coarser than that.

**4. A link that's set aside moves a disputed correction.** This does little harm, as the reply has its warning.
- Input: a-c, a-e, b-c, b-e and d-e 0; b-d 100; c-d -500. So far d gets `WARN 42.466 542.466 a disputed`. Now add c-e 2.
- Right answer: c-e is `faulty`, and d's reply stays as it was (rule 4).
- The program calls c-e `faulty`, and gives d `WARN 39.216 539.216 a disputed`. That's 3.25 ns, where the open question in NOTES.md allows a picosecond.

### For the owner to decide
README.md or NOTES.md names each of these gaps, and each could hurt a user.
- **Heavy noise escapes the warning often in a small array.** With five antennas, every pair and ten times the stated noise, 191 of 500 observations had an `OK` correction that was over ten uncertainties out. With four antennas and twenty times the noise, 227 did.
- **`auto` takes faults for noise.** With every pair of a to e at 0, but a-b 3 and c-d 4, its factor is 20, both faults are accepted, and d gets `OK 1.400 1.265 a checked`. Scale 1 sets both aside.
- **Equal faults can win the vote.** README.md's example gives `OK 30.000 0.092 a checked`, where the truth is 0.
- **A pair's two ends aren't compared.** After b-a 10, the sign error a-b 10 gets `OK replaced`, and b's delay goes from -10 to 10. Nothing shows that they disagreed.
- **A delay can jump a step though its exact value stays put.** With `--step 0.5`, the reference b and c-b 0.2, c gets 0.000. After b-a 0.1, it gets -0.500. The rounding tie in NOTES.md's open question moves a delay by a step too, as it says.
- **One agent can fill the store.** It opened 100,000 observations in four seconds, and another's new one got `ERR full` until a FORGET.

### What else was tried, on the built server
- **Steps:** 24 spellings of `--step`, and 300 stored observations with odd names, under five steps and three references. Each delay was a whole number of steps and under a step from the exact one, ANTENNAS matched CORRECTION, and a restart without the step restored every answer.
- **Text and callers:** odd numbers, cut and overlong lines, an agent that sends and hangs up, wrong tokens, each role's commands from the other, and 100 callers who don't read their replies.
- **The store:** 23 agents reporting and asking at once through a `kill -9`, a second server on one folder, a linked folder, a folder replaced while in use, and each file cut short or removed. Either every confirmed report was kept, or the server refused to start.
- **Size:** twelve arrays of 32,640 pairs, with noise, dead receivers or thousands of equal faults, each took under ten seconds. 3,200 sparse arrays of up to 256 antennas, with extreme figures, brought no panic and cut no antenna off.
- **Known answers:** about 300,000 small arrays with planted faults, many of them again without the links that were set aside. These led to the bugs above.

## 2027-01-08, a second review, at 5cf875c
There are two more bugs, also in which links are trusted. The code is the same, so the four above still stand. Inputs are written as above.

### Bugs, worst first
**5. A chain that's too coarse to settle a dispute gets a good link set aside, and the fault is then called `checked`.** Unlike bug 1, it needs no exact tie: one fault and honest noise will do.
- Input: every true delay is 0. a-b and b-c 0, and the fault a-c 1.5. So far all three are disputed, and c gets `WARN 1.000 1.227 a disputed`. Now add a-d, d-e, e-f and f-b, each 0.2 ±0.4, which is only half a deviation out.
- Right answer: the dispute stands, and c gets a `WARN`. The chain says that a-b is 0.8 ±0.8, about one deviation from both 0 and 1.5, so choosing between them is a guess (rule 4). The program does keep the dispute when the same evidence comes as a-d 0.8 ±0.8 and d-b 0 ±0.001.
- The program calls the good link a-b `faulty`, accepts a-c, and gives c `OK 1.489 0.099 a checked`, which is 15 uncertainties out. Nobody gets a warning.
- With the stated noise drawn afresh on every link, a-b was set aside and c got `OK` in 218 of 2,000 observations, and in none with the two-link chain. Equal uncertainties do it too: with a-c 1.2 and a chain of 24 links, it was 220 of 2,000.

**6. Links that are set aside in one group of antennas move corrections in another, which no measurement joins to it.** The replies have their warning.
- Input: a-b, b-c, c-d, d-e and a-e 0; b-d 820. So far b-d is `faulty`, and d gets `OK 0.000 0.110 a checked`. Now add a second group: m-n, m-o, m-r, n-o, o-p, o-r, p-q, p-r and q-r 0; m-p 950, n-p 760, n-q 720 and o-q 970. Those last four are `faulty`, with or without the first group.
- Right answer: b-d stays `faulty`, and d's reply stays as it was, since a link that's clearly at fault moves nobody's correction (rule 4). The faults differ by 20 ns or more, so they don't tell the same story, and each group alone is judged rightly.
- The program disputes b-d and the good links b-c, c-d and d-e, and gives d `WARN 328.000 518.614 a disputed`. Nobody but the reference gets `OK` any more.
- Verdicts changed in 776 of 399,000 pairs of faulty groups that were each judged rightly alone, though some of those may be equal faults voting together. None of them gave a wrong `OK`.

### For the owner to decide
README.md or NOTES.md allows each of these, and each could hurt a user.
- **An agent that sends its reports and hangs up loses all but about the first 8 KB.** One sent 255 lines like `REPORT 20270108 dish-001 123456.789 0.1` and closed its socket. In each of three tries 204 were stored, and nothing was logged. They weren't confirmed, so rule 6 holds, but test/full_array.py expects such reports to be kept, and tries only 20. An agent that closes just its sending side and reads its replies loses none.
- **One noisy antenna hides among quiet ones,** since the misfit covers the whole observation. With 27 antennas, every pair, and five times the stated noise on one antenna's links, it got `OK` in all of 200 observations, and was over five uncertainties out in 68. An unjoined group does it too: add all ten pairs of f to j at 0 to README.md's observation 8, at scale 1, and b's `WARN 0.167 0.068 a noisy` becomes `OK` and `checked`.
- **A coarse link "tells the same story" as a far smaller fault, even in an unjoined group.** With every pair of a to d at 0, but a-b 2, that link is `faulty`. After g-h 88, g-i 0 and h-i 0, all ±10, it's disputed, and b gets `WARN 0.668 1.332 a disputed`.

### What else was tried, on the built server
- **Work during a slow fit:** a REFERENCE, a FORGET and a new report under the same number, 256 agents that each report and then ask, and a shutdown. Every caller got a reply, which at the shutdown was `ERR busy`. Four slow fits held up a three-antenna observation for 7.5 seconds. 256 callers who asked at once for the largest LINKS had it in four.
- **The slowest fits:** eight full arrays of noise, most with unequal uncertainties, each took under 16 seconds.
- **Arithmetic:** 10,600 arrays with extreme figures, under four scales, were set beside exact fractions. `loops`, the misfit, `auto`'s factor and the tenfold limit agreed, and so did the delays and uncertainties of those with no dispute.
- **Layouts:** 358,000 grids, bands, hubs, clusters and other arrays of up to 24 antennas, each with one fault, led to bug 5. In eight, a `checked` correction was over 55 uncertainties out, where README.md says about 50.
- **Callers and the store:** 1,100 strangers against a limit of 1,024 open files, CRLF, a blank line, half a line after a report, the first and last observation numbers, a write that the disk refuses, the reference removed from the array, and a store from before scales through a `kill -9`. None showed a bug.
