# Antenna Delay Consensus
A TCP server that turns pairwise timing measurements into one correction for each antenna of a radio telescope. It checks that the delays cancel around loops, sets aside the links that are clearly at fault, fits the rest by weighted least squares, and warns where a correction has no cross-check or the links are noisier than they say.

## Running it
Build it with `stet build`, and give each antenna's agent a token. Real tokens should be random.

```sh
export ANTENNA_TOKENS=a:demo-token-for-a,b:demo-token-for-b,c:demo-token-for-c,d:demo-token-for-d,e:demo-token-for-e
export OPERATOR_TOKENS=ops:demo-token-for-ops   # optional
tmp/main --listen 127.0.0.1:7400 --reference a --data data
```

Then, in bash:

```bash
ask() ( exec 3<>/dev/tcp/127.0.0.1/7400; printf 'HELLO demo-token-for-%s\n%s\n' "$@" >&3; sed -n '2{p;q;}' <&3 )

ask c 'REPORT 7 b 5 0.1'     # OK added
ask c 'CORRECTION 7'         # NONE a
ask b 'REPORT 7 a 10 0.1'    # OK added
ask c 'CORRECTION 7'         # WARN -15.000 0.141 a unchecked

# This is 30 ns out. The loop a-b-c fails, but any of its links could be the cause.
ask c 'REPORT 7 a 45 0.1'    # OK added
ask c 'CORRECTION 7'         # WARN -35.000 24.495 a disputed

# A third route, through d, shows which it is.
ask d 'REPORT 7 a 1 0.1'     # OK added
ask d 'REPORT 7 c -14 0.1'   # OK added
ask c 'CORRECTION 7'         # OK -15.000 0.100 a checked
```

There's no encryption, so keep it on the array's own network.

## When uncertainties are understated
An array's real noise is often several times what its agents report. Good links are then set aside, and corrections come back `noisy`. An operator can scale the observation's uncertainties to suit:

```bash
ask a 'REPORT 8 b 0.3 0.1';  ask a 'REPORT 8 c -0.3 0.1'; ask a 'REPORT 8 d 0.2 0.1'
ask a 'REPORT 8 e -0.2 0.1'; ask b 'REPORT 8 c 0.5 0.1';  ask b 'REPORT 8 d -0.3 0.1'
ask b 'REPORT 8 e 0.1 0.1';  ask c 'REPORT 8 d 0.3 0.1';  ask c 'REPORT 8 e -0.1 0.1'
ask d 'REPORT 8 e 0.2 0.1'
ask b 'CORRECTION 8'         # WARN 0.167 0.068 a noisy

# Like ask, this prints only a reply's first line. QUALITY's ends with the misfit, which should be about 1.
ops() ( exec 3<>/dev/tcp/127.0.0.1/7400; printf 'HELLO OPERATOR demo-token-for-ops\n%s\n' "$1" >&3; sed -n '2{p;q;}' <&3 )
ops 'QUALITY 8'              # OK 5 fixed 1.0 5 2.58
ops 'SCALE 8 auto'           # OK
ops 'QUALITY 8'              # OK 5 auto 2.6 6 1.36
ask b 'CORRECTION 8'         # OK 0.000 0.164 a checked
```

**The scale** is `auto`, or a fixed factor from 1 to 20 in steps of 0.1. Verdicts, residuals and corrections are worked out as if every uncertainty had been multiplied by the factor. No reading changes, so setting the scale back restores every answer. `--scale` gives new observations theirs, and is 1 by default.

**`auto`** takes the factor from the latest readings, whatever their verdicts. A triangle's miss is what its three delays fail to cancel by, over the root of the sum of their squared uncertainties, as reported. Misses over 50 are faults, and are left out. The factor is 1.5 times the median of the rest (the lower of two middle ones), rounded to a tenth and kept within 1 to 20. If fewer than ten remain, it's 1.

**The misfit** covers the whole observation, joined to the reference or not. It's the root of the sum of (residual / scaled uncertainty)² / `loops`, in a fit of the accepted links alone, where `loops` counts their independent loops. With no loops there's none. It's over its limit if it exceeds both 1.5 and 1 + 3/√`loops`.

## Corrections in whole steps
A delay line shifts its signal only by whole samples. With `--step 0.5`, each delay in a reply to CORRECTION or ANTENNAS is a whole number of 0.5 ns steps, and less than one step from the exact delay. The step is a time from 0.001 to 1,000 ns. The default is 0.001, which gives the exact delays.

**It isn't always the nearer step.** The steps are chosen so that changing the reference still changes no difference between two antennas' delays. If b is 0.2 ns later than a, and c is 0.4 ns later, then a, b and c get 0, 0 and -0.5. They get the same with b as the reference, though c's exact delay is then -0.2.

**The uncertainty is the fit's,** and leaves out what the step adds. Nothing but the delay depends on the step, and reports are still taken and stored to the picosecond.

**The step isn't stored.** After a restart with another one, or with none, every observation is answered in the new one.

## The protocol
A request is one line of words. Times are in nanoseconds, with up to three decimals, and an uncertainty is one standard deviation. `obs` is an observation's number. A connection begins with `HELLO token` or `HELLO OPERATOR token`, which gets `OK name`.

| Request | From | Meaning | Reply |
|-|-|-|-|
| `REPORT obs other delay uncertainty` | an agent | My signal arrives `delay` later than `other`'s. This replaces the pair's earlier report, from either end. | `OK added`, `OK replaced` or `OK unchanged`, once it's on disk |
| `CORRECTION obs` | an agent | What delay should I add, to line up with the reference? | `OK` or `WARN`, and then `delay uncertainty reference support`. With no chain to the reference, `NONE reference` |
| `ANTENNAS obs` | anyone | List the corrections. | `OK n`, and n lines of a name and its reply to CORRECTION |
| `LINKS obs` | anyone | List the pairs. | `OK n`, and n lines of `first second delay uncertainty residual verdict`. The uncertainty is as reported |
| `QUALITY obs` | anyone | Show how well the links agree, and whose are bad. | `OK n mode factor loops misfit`, and n lines of `name accepted disputed faulty`, which count each measured antenna's links. The mode is `fixed` or `auto`, and the misfit is `-` if there's none |
| `REFERENCE obs antenna` | an operator | Use this reference in place of `--reference`. | `OK` |
| `SCALE obs value` | an operator | Use this scale in place of `--scale`. | `OK`, once it's on disk |
| `OBSERVATIONS` | an operator | List what's stored, without waiting for any fit. | `OK n`, and n lines of `obs reference pairs`, in rising order of number. `pairs` counts the stored pairs, whatever their verdicts |
| `FORGET obs` | an operator | Delete the observation. | `OK` |

| Verdict | The link |
|-|-|
| `accepted` | isn't contradicted, and counts in full. |
| `faulty` | is contradicted and outvoted, and no one accepted link could as well take the blame, so it's set aside. |
| `disputed` | is one of several that could be why a loop fails. It stays in the fit, with its uncertainty widened by what the loop fails by, so it hardly moves the well-measured part of the array. |

**An accepted link could as well take the blame** for another if both of these hold:
- Without that accepted link, the others put the blamed one within five standard deviations, or don't join its ends any more.
- Swapping the two raises the sum of (residual / scaled uncertainty)², in a fit of the accepted links alone, by less than 9, or lowers it.

Both links are then disputed. But if the swap lowers the sum by over 9, the other link is usually blamed instead.

**Groups that no measurement joins** each get the verdicts that they would alone, at the same factor. The misfit and `auto`'s factor still cover them all.

| Support | First word | The antenna |
|-|-|-|
| `reference` | `OK` | is the reference. |
| `checked` | `OK` | has two chains of accepted links to the reference, which share no link. Whichever one accepted link is left out, the rest give it an uncertainty at most 10 times what they all do. Apart from rounding and the step, its delay is within its own uncertainty of what the accepted links alone give, and its uncertainty is at least half of theirs. |
| `noisy` | `WARN` | would be `checked`, but the observation's misfit is over its limit. |
| `unchecked` | `WARN` | depends on a link that no loop of accepted links checks, or that only far coarser ones do. That includes having accepted links, but figures that come from disputed ones. |
| `disputed` | `WARN` | has no chain to the reference but through disputed links. |

`checked` is no guarantee. A fault that's too small for its loops to show can still hide, and can put a correction up to about 50 of its uncertainties out, besides what the step adds. Two faults that cancel can hide at any size.

A `disputed` correction's uncertainty is the larger of the fit's own and the largest residual, without its sign, of any disputed link that a chain of measurements joins to the reference. That's a guide, and no bound: nobody can know the true error.

A refusal is `ERR word`, and changes nothing. [src/rejection.stet](src/rejection.stet) lists the words. After `ERR down` or no reply, a write may or may not have been saved, and can be sent again. The server closes the connection after `ERR hello_first`, `ERR denied`, `ERR unknown_command` and `ERR too_long`, and turns a connection away with `ERR busy` when it has no room.

## Limits
**Sizes:** 256 antennas, delays within ±1 s, uncertainties from 0.001 to 1,000 ns, and lines of 1,024 bytes. The store holds 100,000 observations and a million pairs in all, and then answers `ERR full` until some are forgotten. There's no quota or expiry, so one agent can fill it, and an operator then finds what to forget by OBSERVATIONS. All 32,640 pairs of the largest array are fitted in about half a second if 1,500 are faulty, and in 10 to 20 seconds if all are noise. With 1,500 faults and five times the stated noise, they take about five seconds at scale 1, and under a second with `auto`.

**The vote** weighs one shift of one group of antennas at a time, and the blame is tried on one link at a time. Neither tries every explanation. So in a sparse array whose faults are equal or add up, a good link can be set aside with no warning, and clear faults can stay in dispute. In these examples a is the reference, every true delay is 0, and uncertainties are 0.1 unless given.
- a-f and c-e read -30, b-c reads 30 with an uncertainty of 0.05, and a-c, a-d, a-e, a-g, b-e, b-g, c-f, d-e and e-f read 0. The good link a-c is set aside, and c gets `OK 30.000 0.092 a checked`.
- a-c and b-e read -30, d-g reads 30, and a-b, a-d, a-e, b-f, b-g, c-f, c-g, d-e, d-f and e-f read 0. No other three faults would explain that, yet those three stay in dispute, with four good links.

**A faulty link is in no fit, but it can change how the others in its joined group are judged.** Where nothing is disputed, the delays are exactly those that the accepted links would get alone. But one more faulty link can change which those are, or how far a dispute's links are widened.
- Every pair of a to h is measured but b-c. a-b reads -0.683, b-f reads 0.683, and the rest read 0. The two faults hide each other, and b gets `OK -0.285 0.052 a checked`. After b-c reads -0.683, all three are set aside, and b gets `OK 0.000 0.065 a checked`.

**Scales and the warning.** `auto` needs triangles, so a ring or a square grid stays at 1 however noisy it is, and needs a fixed factor. It can also take moderate faults for noise, above all in a small array, and then accepts them. The misfit counts only accepted links, so it understates heavy noise, and noise so great that few links are accepted can escape the warning.

**Going back** to a release without scales takes a backup of the data, since it can't read what this one writes.

**Callers** who have signed in are trusted to read their replies, and can slow the others if they don't.

## What's proved
The numbers are those of the rules in [NOTES.md](NOTES.md). **Rules 4 and 5 are only partly proved, and rule 13 is only tested.** Limits, above, has the gaps that are known in rule 4.

The proofs hold for the calls that return, and trust Stet's store to keep what it's given. These jobs bear on several rules, and are only tested:
- **The arithmetic** of the fitted delays, their uncertainties, the residuals, the tenfold limit, the swaps of one link for another, the limits on what accepted links back, the misfit, `loops` and `auto`'s factor.
- **That an answer is up to date,** with the observation's latest readings, scale and reference. Rule 6 has the part that's proved.
- **Reading requests and options, and writing and sending replies.** Of a reply's text, only CORRECTION's first word is proved. So it's only tested that each line of ANTENNAS is that antenna's reply to CORRECTION.

| Rule | Proved | Only tested |
|-|-|-|
| 1. A pair counts once | Either end's report makes the same measurement. Storing it replaces that pair's reading, and no other. A fit is made from each of the observation's stored readings once, and from no others. | Whether the reply says `added`, `replaced` or `unchanged`. |
| 2. A correction takes a chain | An antenna gets a correction exactly when it's the reference, or a chain of readings joins it to the reference. Otherwise it gets `NONE`. | That setting links aside never cuts an antenna off, which is also checked at run time. |
| 3. The reference doesn't matter | In one fit and at any one step, two antennas' corrections differ by exactly the same amount under any reference that gives both of them one. Setting the reference changes no reading, and no other observation. QUALITY's reply, with its factor and misfit, depends only on the list of readings and the scale. | That fitting again gives the same result, and that the store lists the same readings in the same order. |
| 4. Faults are set aside | The corrections' delays come from a fit that has every link but the faulty ones. A link is faulty only if it's over five scaled standard deviations from a fit of other links, which has every accepted link and no faulty one. If the accepted links join its ends, it's also checked in every fit that they contradict it, and that no swap was found that would pass on the blame. | That every such swap is found, and that the right links are set aside or disputed. That last doesn't always hold. That where nothing is disputed, every correction is the same to the picosecond without the faulty links. |
| 5. No cross-check means a warning | Apart from the reference, an antenna gets `OK` only if it has two chains of accepted links to the reference, which share no link, and the accepted links pass the test of the tenfold limit. The fit that gives its figures also has to pass the test against a fit of the accepted links alone. A correction is `disputed` exactly when no chain of accepted links reaches the reference. | That the loops of accepted links close, and that a sound correction does get `OK`. |
| 6. A confirmed report counts | A write is confirmed only after the store has made it. A reading is removed only with its whole observation, and FORGET removes nothing of another. A fit is never reused for a request that came after its readings changed. | That reports survive crashes, power failures and a failing disk. |
| 7. An agent speaks for itself | Each request runs for whoever signed in on its connection, and only requests change the store. The store records just the measurement that an agent asked for, with its own antenna at one end. Only an operator's request changes a reference or a scale, or forgets an observation. | That a token signs in its owner, and nobody else. |
| 8. A dispute isn't understated | A `disputed` correction's uncertainty is at least the residual, early or late, of each disputed link that a chain joins to the reference. | That it's exactly the larger of that and the fit's own. |
| 9. Every observation can be found | An operator's OBSERVATIONS is never refused and asks for no fit, and an agent's is always refused. The reply is made from a list that has every stored observation and no other, each with its reference and its number of pairs. | That each is listed once and in order, and that it's quick on a full store. |
| 10. Noise means a warning | The misfit is taken from a fit of the accepted links alone. When it's over its limit, only the reference gets `OK`. Otherwise no correction is `noisy`. | Just the jobs above. |
| 11. A confirmed scale counts | SCALE is confirmed only after the store has set that scale, which changes no reading, no reference and no other observation. Storing a report or a reference keeps the scale. A fit is never reused for a request that came after its scale changed. It multiplies every uncertainty by one factor from 1 to 20, which under a fixed scale is the one that was set. | That setting a scale back restores every answer, that a scale survives a crash, and that a new observation gets `--scale` and an old store gets 1. |
| 12. Delays are whole steps | CORRECTION's delay is a whole number of the server's steps, and less than one step from the exact delay. The step changes neither its uncertainty nor its support. Asking for a correction or a listing never changes the store, and a report is stored unrounded, whatever the step. | Which of the two neighbouring steps it gets, and that restarting without the step restores every answer. |
| 13. Unjoined groups are judged alone | Nothing. | All of it. |

It's also proved that a connection's earlier replies are sent before it waits for a fit. Two rules of the store are proved of every change and also checked at run time: a pair is stored under one spelling, and only for an observation that exists.

The tests set whole replies, with their uncertainties, beside a plain model (src/model.tests), for arrays of up to seven antennas with noise on every link. The model gives the verdicts for noise alone and for one gross fault. With several faults, understated noise or a scale, it takes the program's verdicts and checks the rest, including `auto`'s factor, the misfit, and that each faulty link loses the vote for every group of antennas. It also fits again without each accepted link, to check that none could take the blame for a faulty one. The tenfold limit and the swaps are set beside a new fit without each link, over the whole range of uncertainties. In arrays of up to 13 with every pair measured, gross faults on up to a quarter of each antenna's links must all be set aside. Drawn requests to the server, one by one and at the same time, are compared with a model of it too (src/model_server.tests), and those sent one by one also under drawn steps.

## How it's built
- **network**, **subnetworks**, **scaling**, **fit**, **cross_check**, **blame**, **screening**, **recount**, **verdicts**, **scatter**, **delay_line** and **solution** in src/ are the mathematics, in that order, and do no input or output.
- **measurement** and **state** are what's stored, and **solver** shares each fit among its callers.
- **talk**, **roster**, **protocol**, **commands** and **replies** serve a connection.
- **proofs/** in src/ has the lemmas about chains.
