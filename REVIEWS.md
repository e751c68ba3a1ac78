# Reviews

## 2027-01-08, at 4cf5811
There are four bugs, all in which links are trusted. None was found in `--step`.

Below, "b-d 2 ±0.5" means that b sends `REPORT obs d 2 0.5`. An uncertainty is 0.1 unless it's given. The reference is a, the scale and the step are the defaults, and the rules are those of NOTES.md.

### Bugs, worst first
**1. An exact tie is settled by the antennas' names, and the result is called `checked`.**
- Input: a-b, a-c and b-c 0; a-d 0 ±1; b-d 2; c-d -2.
- Right answer: b-d and c-d are disputed, and d gets a `WARN`, as it does without a-d. One puts d at 2 and the other at -2, and a-d lies just halfway, two of its deviations from each. Rule 4 says that no link is set aside on a guess.
- The program calls b-d `faulty`, and gives d `OK -1.967 0.128 a checked`. With only the names b and c swapped (b-d -2, c-d 2), d gets `OK 1.967 0.128 a checked`, which is 30 uncertainties away.
- Equal uncertainties do it too: with a-d 0, b-d 0.5 and c-d -0.5, b-d is `faulty`, whichever way the signs go.

**2. One clear fault gets a good link set aside in the place of another fault.**
- Input: every true delay is 0. a-b, b-c and b-d 0 ±0.05; a-c 0; a-d, b-e and c-e 0 ±0.5; a-e 0 ±1; c-d 2 ±0.05. So far c-d is `faulty`, and d gets `OK 0.000 0.067 a checked`. Now add d-e -10 ±0.05.
- Right answer: c-d and d-e are `faulty`, and d's reply stays as it was, since a link that's clearly at fault moves nobody's correction (rule 4). Without those two every loop closes exactly, which is true of no other two. README.md's limit on the vote doesn't cover this: every pair is measured, and the faults neither are equal nor add up.
- The program calls d-e and the good link b-d `faulty`, accepts c-d, and gives d `OK 1.954 0.075 a checked`, which is 26 uncertainties out.
- A good link was set aside in 160 of 20,000 such arrays. They had five or six antennas, every pair, uncertainties from 0.05 to 1, no noise, one fault of 2 to 4 ns and one of 10 or 20 ns.

**3. A `checked` correction can take its delay and its uncertainty from disputed links.**
- Input: all six pairs of a, c, d and e 0; a-b and b-c 0 ±50. So far b gets `OK 0.000 35.355 a checked`. Now add two bad receivers: a-f 0, b-f 100, c-f 1000, d-f -2000, f-g 1, a-g 0, c-g 0, d-g 3000 and e-g -4000.
- Right answer: b's reply hardly moves, or else it's a `WARN`. README.md says that a disputed link hardly moves the sound part of the array. Rule 5 asks for a warning when the only cross-check is over ten times coarser than the correction claims to be.
- The program disputes all nine new links, and yet gives b `OK -100.270 1.272 a checked`. b's accepted links still say 0, and are 28 times coarser than that.

**4. A link that's set aside moves a disputed correction.** This does little harm, as the reply has its warning.
- Input: a-c, a-e, b-c, b-e and d-e 0; b-d 100; c-d -500. So far d gets `WARN 42.466 542.466 a disputed`. Now add c-e 2.
- Right answer: c-e is `faulty`, and d's reply stays as it was (rule 4).
- The program calls c-e `faulty`, and gives d `WARN 39.216 539.216 a disputed`. That's 3.25 ns, where the open question in NOTES.md allows a picosecond.

### For the owner to decide
README.md or NOTES.md names each of these gaps, and each could hurt a user.
- **Heavy noise escapes the warning often in a small array.** With five antennas, every pair and ten times the stated noise, 191 of 500 observations had an `OK` correction that was over ten uncertainties out. With four antennas and twenty times the noise, 227 did.
- **`auto` takes faults for noise.** With every pair of a to e at 0, but a-b 3 and c-d 4, its factor is 20, both faults are accepted, and d gets `OK 1.400 1.265 a checked`. Scale 1 sets both aside.
- **Equal faults can win the vote.** README.md's example gives `OK 30.000 0.092 a checked`, where the truth is 0.
- **A pair's two ends aren't compared.** After b-a 10, the sign error a-b 10 gets `OK replaced`, and b's delay goes from -10 to 10. Nothing shows that they disagreed.
- **A delay can jump a step though its exact value stays put.** With `--step 0.5`, the reference b and c-b 0.2, c gets 0.000. After b-a 0.1, it gets -0.500. The rounding tie in NOTES.md's open question moves a delay by a step too, as it says.
- **One agent can fill the store.** It opened 100,000 observations in four seconds, and another's new one got `ERR full` until a FORGET.

### What else was tried, on the built server
- **Steps:** 24 spellings of `--step`, and 300 stored observations with odd names, under five steps and three references. Each delay was a whole number of steps and under a step from the exact one, ANTENNAS matched CORRECTION, and a restart without the step restored every answer.
- **Text and callers:** odd numbers, cut and overlong lines, an agent that sends and hangs up, wrong tokens, each role's commands from the other, and 100 callers who don't read their replies.
- **The store:** 23 agents reporting and asking at once through a `kill -9`, a second server on one folder, a linked folder, a folder replaced while in use, and each file cut short or removed. Either every confirmed report was kept, or the server refused to start.
- **Size:** twelve arrays of 32,640 pairs, with noise, dead receivers or thousands of equal faults, each took under ten seconds. 3,200 sparse arrays of up to 256 antennas, with extreme figures, brought no panic and cut no antenna off.
- **Known answers:** about 300,000 small arrays with planted faults, many of them again without the links that were set aside. These led to the bugs above.
