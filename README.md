# Antenna Delay Consensus
A radio telescope's antennas must line up their signals, but each can measure only its delay relative to another. This TCP server takes those measurements from the antennas' agents, and gives each antenna one correction, which is the delay that lines it up with a reference antenna.

Each measured pair is a *link*, and the delays around any loop of links should cancel. The server uses the loops that don't to set aside the links that are clearly at fault, and fits the rest by weighted least squares. It warns where a correction has no cross-check, or the links are noisier than they say.

## Running it
Build the server, and start it with a token for each antenna's agent. The names in ANTENNA_TOKENS are the array's antennas. Real tokens should be random, and there's no encryption, so keep the server on the array's own network.

```sh
stet build
export ANTENNA_TOKENS=a:demo-token-for-a,b:demo-token-for-b,c:demo-token-for-c,d:demo-token-for-d,e:demo-token-for-e
export OPERATOR_TOKENS=ops:demo-token-for-ops   # optional
tmp/main --listen 127.0.0.1:7400 --reference a --data data
```

Then run this in bash, in another terminal. `ask` signs in as an antenna, sends one request, and prints the first line of the reply, which is shown in the comment. In the first request, c reports for observation 7 that its signal arrives 5 ns later than b's, give or take 0.1 ns.

```bash
ask() ( exec 3<>/dev/tcp/127.0.0.1/7400; printf 'HELLO demo-token-for-%s\n%s\n' "$@" >&3; sed -n '2{p;q;}' <&3 )

ask c 'REPORT 7 b 5 0.1'     # OK added
ask c 'CORRECTION 7'         # NONE a
ask b 'REPORT 7 a 10 0.1'    # OK added
ask c 'CORRECTION 7'         # WARN -15.000 0.141 a unchecked

# This is 30 ns out. The loop a-b-c fails, but any of its links could be the cause.
ask c 'REPORT 7 a 45 0.1'    # OK added
ask c 'CORRECTION 7'         # WARN -35.000 24.495 a disputed

# A third route, through d, shows which it is.
ask d 'REPORT 7 a 1 0.1'     # OK added
ask d 'REPORT 7 c -14 0.1'   # OK added
ask c 'CORRECTION 7'         # OK -15.000 0.100 a checked
```

The last reply tells c to add -15 ns, give or take 0.1 ns, to line up with a, and says that a second route has checked that. The reports are kept in the folder `data`, so start with an empty one to get these replies again.

## The protocol
A request is one line of words. Times are in nanoseconds, with up to three decimals, and an uncertainty is one standard deviation. `obs` is an observation's number, and each observation has its own readings, reference and scale. A connection begins with `HELLO token` or `HELLO OPERATOR token`, which gets `OK name`.

| Request | From | Meaning | Reply |
|-|-|-|-|
| `REPORT obs other delay uncertainty` | an agent | My signal arrives `delay` later than `other`'s. This replaces the pair's earlier report, from either end. | `OK added`, `OK replaced` or `OK unchanged`, once it's on disk |
| `CORRECTION obs` | an agent | What delay should I add, to line up with the reference? | `OK` or `WARN`, and then `delay uncertainty reference support`. With no chain to the reference, `NONE reference` |
| `ANTENNAS obs` | anyone | List the corrections. | `OK n`, and n lines of a name and its reply to CORRECTION |
| `LINKS obs` | anyone | List the pairs. | `OK n`, and n lines of `first second delay uncertainty residual verdict`. The uncertainty is as reported |
| `QUALITY obs` | anyone | Show how well the links agree, and whose are bad. | `OK n mode factor loops misfit`, and n lines of `name accepted disputed faulty`, which count each measured antenna's links. The mode is `fixed` or `auto`, and the misfit is `-` if there's none |
| `REFERENCE obs antenna` | an operator | Use this reference in place of `--reference`. | `OK` |
| `SCALE obs value` | an operator | Use this [scale](#when-uncertainties-are-understated) in place of `--scale`. | `OK`, once it's on disk |
| `OBSERVATIONS` | an operator | List what's stored, without waiting for any fit. | `OK n`, and n lines of `obs reference pairs`, in rising order of number. `pairs` counts the stored pairs, whatever their verdicts |
| `FORGET obs` | an operator | Delete the observation. | `OK` |

A refusal is `ERR word`, and changes nothing. [src/rejection.stet](src/rejection.stet) lists the words. After `ERR down` or no reply, a write may or may not have been saved, and can be sent again. The server closes the connection after `ERR hello_first`, `ERR denied`, `ERR unknown_command` and `ERR too_long`, and turns a connection away with `ERR busy` when it has no room.

### A link's verdict
LINKS gives each link a residual, which is its measured delay less the fitted one, and one of three verdicts.
- An **`accepted`** link isn't contradicted, and counts in full.
- A **`faulty`** link is set aside. The others contradict it, by over five standard deviations, and outvote it, and no one accepted link could as well take the blame.
- A **`disputed`** link is one of several that could be why a loop fails, as each link of a lone loop is. It stays in the fit, with its uncertainty widened by what the loop fails by, so it hardly moves the well-measured part of the array.

**The vote** is on a shift. If a contradicted link were right, a group of antennas at one end of it would all have to shift. So each link between that group and the rest votes for the shift or against it.

**An accepted link could as well take the blame** for another if both of these hold:
- Without that accepted link, the others put the blamed one within five standard deviations, or don't join its ends any more.
- Swapping the two raises the sum of (residual / scaled uncertainty)², in a fit of the accepted links alone, by less than 9, or lowers it.

Both links are then disputed. But if the swap lowers the sum by over 9, the other link is usually blamed instead.

**Groups that no measurement joins** each get the verdicts that they would alone, with their uncertainties scaled by the same factor. The misfit and `auto`'s factor, which are both described below, still cover them all.

### A correction's support
A correction ends with a word that says what stands behind it. The reply begins with `OK` for the first two of these, and with `WARN` for the rest.
- **`reference`** means that the antenna is the reference.
- **`checked`** means that it has two chains of accepted links to the reference, which share no link. Whichever one accepted link is left out, the rest give it an uncertainty at most ten times what they all do, which is called the tenfold limit. The accepted links also back its figures: apart from rounding and the [step](#corrections-in-whole-steps), its delay is within its own uncertainty of what they alone give, and its uncertainty is at least half of theirs.
- **`noisy`** means that it would be `checked`, but the observation's misfit is over its limit.
- **`unchecked`** means that it depends on a link that no loop of accepted links checks, or that only far coarser ones do. That includes having accepted links, but figures that come from disputed ones.
- **`disputed`** means that it has no chain to the reference but through disputed links.

A `disputed` correction's uncertainty is the larger of the fit's own and the largest residual, without its sign, of any disputed link that a chain of measurements joins to the reference. That's a guide, and no bound: nobody can know the true error.

**The misfit** says how well the links agree, and is about 1 if their uncertainties are right. It covers the whole observation, joined to the reference or not. It's the root of the sum of (residual / scaled uncertainty)² / `loops`, in a fit of the accepted links alone, where `loops` counts their independent loops. With no loops there's none. It's over its limit if it exceeds both 1.5 and 1 + 3/√`loops`.

## When uncertainties are understated
An array's real noise is often several times what its agents report. Good links are then set aside, and corrections come back `noisy`. An operator can scale the observation's uncertainties to suit. This example uses the server and `ask` from above.

```bash
ask a 'REPORT 8 b 0.3 0.1';  ask a 'REPORT 8 c -0.3 0.1'; ask a 'REPORT 8 d 0.2 0.1'
ask a 'REPORT 8 e -0.2 0.1'; ask b 'REPORT 8 c 0.5 0.1';  ask b 'REPORT 8 d -0.3 0.1'
ask b 'REPORT 8 e 0.1 0.1';  ask c 'REPORT 8 d 0.3 0.1';  ask c 'REPORT 8 e -0.1 0.1'
ask d 'REPORT 8 e 0.2 0.1'
ask b 'CORRECTION 8'         # WARN 0.167 0.068 a noisy

# Like ask, this prints only a reply's first line. QUALITY's ends with the misfit, which should be about 1.
ops() ( exec 3<>/dev/tcp/127.0.0.1/7400; printf 'HELLO OPERATOR demo-token-for-ops\n%s\n' "$1" >&3; sed -n '2{p;q;}' <&3 )
ops 'QUALITY 8'              # OK 5 fixed 1.0 5 2.58
ops 'SCALE 8 auto'           # OK
ops 'QUALITY 8'              # OK 5 auto 2.6 6 1.36
ask b 'CORRECTION 8'         # OK 0.000 0.164 a checked
```

**The scale** is `auto`, or a fixed factor from 1 to 20 in steps of 0.1. Verdicts, residuals and corrections are worked out as if every uncertainty had been multiplied by the factor. No reading changes, so setting the scale back restores every answer. `--scale` gives new observations theirs, and is 1 by default.

**`auto`** takes the factor from the latest readings, whatever their verdicts. A triangle's miss is what its three delays fail to cancel by, over the root of the sum of their squared uncertainties, as reported. Misses over 50 are faults, and are left out. The factor is 1.5 times the median of the rest (the lower of two middle ones), rounded to a tenth and kept within 1 to 20. If fewer than ten remain, it's 1.

## Corrections in whole steps
A delay line shifts its signal only by whole samples. With `--step 0.5`, each delay in a reply to CORRECTION or ANTENNAS is a whole number of 0.5 ns steps, and less than one step from the exact delay. The step is a time from 0.001 to 1,000 ns. The default is 0.001, which gives the exact delays.

**It isn't always the nearer step.** The steps are chosen so that changing the reference still changes no difference between two antennas' delays. If b is 0.2 ns later than a, and c is 0.4 ns later, then a, b and c get 0, 0 and -0.5. They get the same with b as the reference, though c's exact delay is then -0.2.

**The uncertainty is the fit's,** and leaves out what the step adds. Nothing but the delay depends on the step, and reports are still taken and stored to the picosecond.

**The step isn't stored.** After a restart with another one, or with none, every observation is answered in the new one.

## Limits
In the examples here, "b-d reads 2" means that b sends `REPORT obs d 2 0.1`. The reference is a, every true delay is 0, and uncertainties are 0.1 unless they're given.

### Sizes and callers
**An array can have 256 antennas.** Delays have to be within ±1 s, uncertainties from 0.001 to 1,000 ns, and lines at most 1,024 bytes. The store holds 100,000 observations and a million pairs in all, and then answers `ERR full` until some are forgotten. There's no quota or expiry, so one agent can fill it, and an operator then finds what to forget by OBSERVATIONS.

**A fit can take seconds.** All 32,640 pairs of the largest array are fitted in about half a second if 1,500 are faulty, and in 10 to 20 seconds if all are noise. With 1,500 faults and five times the stated noise, they take about five seconds at scale 1, and under a second with `auto`.

**An agent must read its replies before it hangs up,** or its unconfirmed reports can be lost. Of 255 that were sent that way, 204 were stored.

**Callers** who have signed in are trusted to read their replies, and can slow the others if they don't.

**Going back** to a release without scales takes a backup of the data, since it can't read what this one writes.

### Faults
**`checked` is no guarantee.** A fault that's too small for its loops to show can still hide, and can put a correction up to about 50 of its uncertainties out, besides what the step adds. Two faults that cancel can hide at any size.

**Accepted links don't always quite agree.** Beside disputed links, an accepted link can be just over five standard deviations from the other accepted ones.

**The vote** weighs one shift of one group of antennas at a time, and the blame is tried on one link at a time. Neither tries every explanation. So in a sparse array whose faults are equal or add up, a good link can be set aside with no warning, and clear faults can stay in dispute.
- a-f and c-e read -30, b-c reads 30 with an uncertainty of 0.05, and a-c, a-d, a-e, a-g, b-e, b-g, c-f, d-e and e-f read 0. The good link a-c is set aside, and c gets `OK 30.000 0.092 a checked`.
- a-c and b-e read -30, d-g reads 30, and a-b, a-d, a-e, b-f, b-g, c-f, c-g, d-e, d-f and e-f read 0. No other three faults would explain that, yet those three stay in dispute, with four good links.

**A faulty link is in no fit, but it can change how the others in its joined group are judged.** Where nothing is disputed, the delays are exactly those that the accepted links would get alone. But one more faulty link can change which those are, or how far a dispute's links are widened, and so it can move a disputed correction too.
- Every pair of a to h is measured but b-c. a-b reads -0.683, b-f reads 0.683, and the rest read 0. The two faults hide each other, and b gets `OK -0.285 0.052 a checked`. After b-c reads -0.683, all three are set aside, and b gets `OK 0.000 0.065 a checked`.
- a-c, a-e, b-c, b-e and d-e read 0, b-d reads 100, and c-d reads -500. d's three links are disputed, and it gets `WARN 42.466 542.466 a disputed`. After c-e reads 2, that link is `faulty`, the same three are disputed, and d gets `WARN 39.216 539.216 a disputed`.

### Noise
**Heavy noise often escapes the warning in a small array.** The misfit counts only accepted links, so it understates heavy noise. In an array of any size, it can miss noise that's so great that few links are accepted.

**One noisy antenna can hide among quiet ones,** since the misfit covers the whole observation. Even a quiet group that isn't joined to the rest can end the `noisy` warning.
- In observation 8 above, at scale 1, b gets `WARN 0.167 0.068 a noisy`. After all ten pairs of five more antennas, f to j, read 0, it gets `OK 0.167 0.068 a checked`.

**`auto` needs triangles,** so a ring or a square grid stays at 1 however noisy it is, and needs a fixed factor. It can also take moderate faults for noise, above all in a small array, and then accepts them.
- Every pair of a to e reads 0, but a-b reads 3 and c-d reads 4. At scale 1 those two are `faulty`, and d gets `OK 0.000 0.073 a checked`. Under `auto` the factor is 20, all ten are accepted, and d gets `OK 1.400 1.265 a checked`.

## What's proved, and what's only tested
`stet prove` checks the proofs, and `stet test --scripts` runs the tests. The proofs hold for the calls that return, and trust Stet's store to keep what it's given.

Three jobs bear on several rules, and are only tested:
- **The arithmetic is only tested.** That covers the fitted delays, their uncertainties, the residuals, the tenfold limit, the swaps of one link for another, whether accepted links back a correction's figures, the misfit, `loops` and `auto`'s factor.
- **It's only tested that an answer is up to date,** with the observation's latest readings, scale and reference. Rules 6 and 11 have the parts that are proved.
- **Reading requests and options, and writing and sending replies, are only tested.** Of a reply's text, only CORRECTION's first word is proved. So it's only tested that each line of ANTENNAS is that antenna's reply to CORRECTION.

The numbers below are those of the rules in [NOTES.md](NOTES.md). **Rules 4 and 5 are only partly proved, and rule 13 is only tested.**

1. **A pair counts once.**
   - It's proved that either end's report makes the same measurement, and that storing it replaces that pair's reading and no other. A fit is made from each of the observation's stored readings once, and from no others.
   - It's only tested that the reply rightly says `added`, `replaced` or `unchanged`.
2. **A correction takes a chain.**
   - It's proved that an antenna gets a correction exactly when it's the reference, or a chain of readings joins it to the reference. Otherwise it gets `NONE`.
   - It's only tested, and checked at run time, that setting links aside never cuts an antenna off.
3. **The reference doesn't matter.**
   - It's proved that in one fit and at any one step, two antennas' corrections differ by exactly the same amount under any reference that gives both of them one. QUALITY's reply, with its factor and misfit, depends only on the list of readings and the scale.
   - It's only tested that the store lists the same readings in the same order, and that fitting again gives the same result.
4. **Faults are set aside.**
   - It's proved that the corrections' delays come from a fit that has every link but the faulty ones. A link is faulty only if it's over five scaled standard deviations from a fit of other links, which has every accepted link and no faulty one. If the accepted links join its ends, it's also checked in every fit that they contradict it, and that no swap was found that would pass on the blame.
   - It's only tested that every such swap is found, and that where nothing is disputed, every correction is the same to the picosecond with all the faulty links taken away. It's also only tested that the right links are set aside or disputed, which [doesn't always hold](#faults).
5. **No cross-check means a warning.**
   - It's proved that, apart from the reference, an antenna gets `OK` only if it has two chains of accepted links to the reference, which share no link. It also has to pass the server's checks of the tenfold limit, and of its figures against a fit of the accepted links alone. A correction is `disputed` exactly when no chain of accepted links reaches the reference.
   - It's only tested that a sound correction does get `OK`, and that an accepted link is within five standard deviations of the other links that weren't suspected. Some of those may end up disputed, so the accepted links alone [needn't agree quite so well](#faults).
6. **A confirmed report counts.**
   - It's proved that a write is confirmed only after the store has made it. A reading is removed only with its whole observation, and FORGET removes nothing of another. A fit is never reused for a request that came after its readings changed.
   - It's only tested that reports survive crashes, power failures and a failing disk.
7. **An agent speaks for itself.**
   - It's proved that each request runs for whoever signed in on its connection, and that only requests change the store. The store records just the measurement that an agent asked for, with its own antenna at one end. Only an operator's request changes a reference or a scale, or forgets an observation.
   - It's only tested that a token signs in its owner, and nobody else.
8. **A dispute isn't understated.**
   - It's proved that a `disputed` correction's uncertainty is at least the residual, early or late, of each disputed link that a chain joins to the reference.
   - It's only tested that it's exactly the larger of that and the fit's own.
9. **Every observation can be found.**
   - It's proved that an operator's OBSERVATIONS is never refused and asks for no fit, and that an agent's is always refused. The reply is made from a list that has every stored observation and no other, each with its reference and its number of pairs.
   - It's only tested that each is listed once and in order, and that it's quick on a full store.
10. **Noise means a warning.**
    - It's proved that the misfit is taken from a fit of the accepted links alone. When it's over its limit, only the reference gets `OK`, and otherwise no correction is `noisy`.
    - It's only tested that the misfit and `loops` are worked out rightly.
11. **A confirmed scale counts.**
    - It's proved that SCALE is confirmed only after the store has set that scale, which changes no reading, no reference and no other observation. Storing a report or a reference keeps the scale. A fit is never reused for a request that came after its scale changed. It multiplies every uncertainty by one factor from 1 to 20, which under a fixed scale is the one that was set.
    - It's only tested that setting a scale back restores every answer, that a scale survives a crash, and that a new observation gets `--scale` and an old store gets 1.
12. **Delays are whole steps, and the step alters nothing stored.**
    - It's proved that CORRECTION's delay is a whole number of the server's steps, and less than one step from the exact delay. The step changes neither its uncertainty nor its support. Asking for a correction or a listing never changes the store, and a report is stored unrounded, whatever the step.
    - It's only tested which of the two neighbouring steps a delay gets, and that restarting without the step restores every answer.
13. **Unjoined groups are judged alone.**
    - It's only tested that each group gets the verdicts that it would get alone. None of this rule is proved.

It's also proved that a connection's earlier replies are sent before it waits for a fit. Two rules of the store are proved of every change and also checked at run time: a pair is stored under one spelling, and only for an observation that exists.

The tests set whole replies, with their uncertainties, beside a plain model (src/model.tests), for arrays of up to seven antennas with noise on every link. The model gives the verdicts for noise alone and for one gross fault. With several faults, understated noise or a scale, it takes the program's verdicts and checks the rest, including `auto`'s factor, the misfit, and that each faulty link loses the vote for every group of antennas. It also fits again without each accepted link, to check that none could take the blame for a faulty one. The tenfold limit and the swaps are set beside a new fit without each link, over the whole range of uncertainties. In arrays of up to 13 with every pair measured, gross faults on up to a quarter of each antenna's links must all be set aside. Drawn requests to the server, one by one and at the same time, are compared with a model of it too (src/model_server.tests), and those sent one by one also under drawn steps.

## How it's built
The modules are in src/. The mathematics does no input or output, and **solution** runs it in this order:
1. **numbering** turns the measurements into a graph of links, and **scaling** multiplies their uncertainties.
2. **judging** gives each link its verdict, in stages that are in src/judging/. The **screening** finds suspects. The **trial** puts each to a **vote**, by a quick **poll** and a **recount**, and asks whether another link could take the **blame**. The **retrial** asks that again once the disputes are known. **subnetworks** divides the array into parts that can be judged alone.
3. **selection** chooses the links for two fits. One gives the corrections, and **cross_check** and **scatter** examine the other, which has the accepted links alone.
4. **answers** reads each correction out of the solution, and **delay_line** puts it in whole steps.

All of those build on **network**, **triangles** and **fit**, and src/proofs/ has the lemmas about chains.

**measurement** and **state** are what's stored, and **solver** shares each solution among its callers. **talk**, **roster**, **protocol**, **commands** and **replies** serve a connection.

A module's tests are beside it. Those in src/scenes/ run the whole server on a simulated network and disk, and the scripts in test/ run the built server at its largest sizes.
