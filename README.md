# Antenna Delay Consensus
A TCP server that turns pairwise timing measurements into one correction for each antenna of a radio telescope. It checks that the delays cancel around loops, sets aside the links that are clearly at fault, fits the rest by weighted least squares, and warns where a correction has no cross-check.

## Running it
Build it with `stet build`, and give each antenna's agent a token. Real tokens should be random.

```sh
export ANTENNA_TOKENS=a:demo-token-for-a,b:demo-token-for-b,c:demo-token-for-c,d:demo-token-for-d
export OPERATOR_TOKENS=ops:demo-token-for-ops   # optional
tmp/main --listen 127.0.0.1:7400 --reference a --data data
```

Then, in bash:

```bash
ask() ( exec 3<>/dev/tcp/127.0.0.1/7400; printf 'HELLO demo-token-for-%s\n%s\n' "$@" >&3; sed -n '2{p;q;}' <&3 )

ask c 'REPORT 7 b 5 0.1'     # OK added
ask c 'CORRECTION 7'         # NONE a
ask b 'REPORT 7 a 10 0.1'    # OK added
ask c 'CORRECTION 7'         # WARN -15.000 0.141 a unchecked

# This is 30 ns out. The loop a-b-c fails, but any of its links could be the cause.
ask c 'REPORT 7 a 45 0.1'    # OK added
ask c 'CORRECTION 7'         # WARN -35.000 24.495 a disputed

# A third route, through d, shows which it is.
ask d 'REPORT 7 a 1 0.1'     # OK added
ask d 'REPORT 7 c -14 0.1'   # OK added
ask c 'CORRECTION 7'         # OK -15.000 0.100 a checked
```

There's no encryption, so keep it on the array's own network.

## The protocol
A request is one line of words. Times are in nanoseconds, with up to three decimals, and an uncertainty is one standard deviation. `obs` is an observation's number. A connection begins with `HELLO token` or `HELLO OPERATOR token`, which gets `OK name`.

| Request | From | Meaning | Reply |
|-|-|-|-|
| `REPORT obs other delay uncertainty` | an agent | My signal arrives `delay` later than `other`'s. This replaces the pair's earlier report, from either end. | `OK added`, `OK replaced` or `OK unchanged`, once it's on disk |
| `CORRECTION obs` | an agent | What delay should I add, to line up with the reference? | `OK` or `WARN`, and then `delay uncertainty reference support`. With no chain to the reference, `NONE reference` |
| `ANTENNAS obs` | anyone | List the corrections. | `OK n`, and n lines of a name and its reply to CORRECTION |
| `LINKS obs` | anyone | List the pairs. | `OK n`, and n lines of `first second delay uncertainty residual verdict` |
| `REFERENCE obs antenna` | an operator | Use this reference in place of `--reference`. | `OK` |
| `OBSERVATIONS` | an operator | List what's stored, without waiting for any fit. | `OK n`, and n lines of `obs reference pairs`, in rising order of number. `pairs` counts the stored pairs, whatever their verdicts |
| `FORGET obs` | an operator | Delete the observation. | `OK` |

| Verdict | The link |
|-|-|
| `accepted` | isn't contradicted, and counts in full. |
| `faulty` | is contradicted and outvoted, so it's set aside. |
| `disputed` | is one of several that could be why a loop fails. It stays in the fit, with its uncertainty widened by what the loop fails by, so it hardly moves the sound part of the array. |

| Support | First word | The antenna |
|-|-|-|
| `reference` | `OK` | is the reference. |
| `checked` | `OK` | has two chains of accepted links to the reference, which share no link. Whichever one accepted link is left out, the rest give it an uncertainty at most 10 times what they all do. |
| `unchecked` | `WARN` | depends on a link that no loop of accepted links checks, or that only far coarser ones do. |
| `disputed` | `WARN` | depends on disputed links. |

`checked` is no guarantee. A fault that's too small for its loops to show can still hide, and can put a correction up to about 50 of its uncertainties out. Two faults that cancel can hide at any size.

A `disputed` correction's uncertainty is the larger of the fit's own and the largest residual, without its sign, of any disputed link that a chain of measurements joins to the reference. That's a guide, and no bound: nobody can know the true error.

A refusal is `ERR word`, and changes nothing. [src/rejection.stet](src/rejection.stet) lists the words. After `ERR down` or no reply, a write may or may not have been saved, and can be sent again. The server closes the connection after `ERR hello_first`, `ERR denied`, `ERR unknown_command` and `ERR too_long`, and turns a connection away with `ERR busy` when it has no room.

## Limits
**Sizes:** 256 antennas, delays within ±1 s, uncertainties from 0.001 to 1,000 ns, and lines of 1,024 bytes. The store holds 100,000 observations and a million pairs in all, and then answers `ERR full` until some are forgotten. There's no quota or expiry, so one agent can fill it, and an operator then finds what to forget by OBSERVATIONS. All 32,640 pairs of the largest array are fitted in about half a second if 1,500 are faulty, and in 10 to 20 seconds if all are noise.

**The vote** weighs one shift of one group of antennas at a time, and doesn't try every explanation. So in a sparse array whose faults are equal or add up, a good link can be set aside with no warning, and clear faults can stay in dispute. In these examples a is the reference, every true delay is 0, and uncertainties are 0.1 unless given.
- a-f and c-e read -30, b-c reads 30 with an uncertainty of 0.05, and a-c, a-d, a-e, a-g, b-e, b-g, c-f, d-e and e-f read 0. The good link a-c is set aside, and c gets `OK 30.000 0.092 a checked`.
- a-c and b-e read -30, d-g reads 30, and a-b, a-d, a-e, b-f, b-g, c-f, c-g, d-e, d-f and e-f read 0. No other three faults would explain that, yet those three stay in dispute, with four good links.

**Callers** who have signed in are trusted to read their replies, and can slow the others if they don't.

## What's proved
The numbers are those of the rules in [NOTES.md](NOTES.md). The proofs hold for the calls that return, and take the store's word for what its tables and changes do.

| Rule | Proved | Only tested |
|-|-|-|
| 1. A pair counts once | Either end's report makes the same measurement. Storing it replaces that pair's reading, and no other. A fit is made from each of the observation's stored readings once, and from nothing else. | Whether the reply says `added`, `replaced` or `unchanged`. |
| 2. A correction takes a chain | An antenna gets a correction exactly when it's the reference, or a chain of those readings joins it to the reference. Otherwise its reply to CORRECTION begins with `NONE`. | That setting links aside never cuts an antenna off, which is also checked at run time. |
| 3. The reference doesn't matter | In one fit, two antennas' corrections differ by exactly the same amount under any reference that gives both of them one. Setting the reference changes no reading, and no other observation. | That an answer uses the observation's current reference, and that fitting again gives the same result. |
| 4. Faults are set aside | The fit that gives the corrections' delays has each accepted link as it was measured, each disputed link widened, and no faulty link. A link is faulty only if it's over five standard deviations from a fit of other links, which has every accepted link and no faulty one. | That faults are found, that a faulty link was outvoted, which links are disputed and by how much, and the arithmetic of both fits. |
| 5. No cross-check means a warning | `checked` means two chains of accepted links to the reference, which share no link, and that the test of the tenfold limit was run on the accepted links and passed. Any other correction but the reference's own begins with `WARN` in the reply to CORRECTION. It's `disputed` exactly when no chain of accepted links reaches the reference. | The arithmetic of the tenfold limit, that meeting both conditions is enough for `checked`, and that the loops of accepted links close. |
| 6. A confirmed report counts | A write is confirmed only after the store has made it. No change removes a reading unless it removes its whole observation, and FORGET removes all of one and nothing of another. If an observation's readings change, so does its revision, and it never gets an old one back. A fit is remembered under its readings' revision, and is recalled only if that's at least the revision that the request read from the store. | That the fit which was recalled or made is the one that reaches the reply, and that reports survive crashes, power failures and a failing disk. |
| 7. An agent speaks for itself | Each request runs for whoever signed in on its connection, and only requests change the store. The store records just the measurement that an agent asked for, with its own antenna at one end. Only an operator's request changes a reference or forgets an observation. | That a token signs in its owner, and nobody else. |
| 8. A dispute isn't understated | A `disputed` correction's uncertainty is at least the residual, early or late, of each disputed link that a chain joins to the reference. | That it's exactly the larger of that and the fit's own, and the arithmetic of the residuals. |
| 9. Every observation can be found | An operator's OBSERVATIONS is never refused and asks for no fit, and an agent's is always refused. The reply is made from a list that has every stored observation and no other, each with its reference and its number of pairs. | That each is listed once and in order, the reply's text, and that it's quick on a full store. |

It's also proved that a connection's earlier replies are sent before it waits for a fit. Parsing a request, sending its reply or its refusal, the rest of each reply's text, and the ANTENNAS and LINKS listings are only tested. Two rules of the store are proved of every change and also checked at run time: a pair is stored under one spelling, and only for an observation that exists.

The tests set whole replies, with their uncertainties, beside a plain model (src/model.tests), for arrays of up to seven antennas with noise on every link. The model gives the verdicts for noise alone and for one gross fault. With several faults, it takes the program's verdicts and checks the rest, including that each faulty link loses the vote for every group of antennas. The tenfold limit is also set beside a new fit without each link, over the whole range of uncertainties. In arrays of up to 13 with every pair measured, gross faults on up to a quarter of each antenna's links must all be set aside. Drawn requests to the server, one by one and at the same time, are compared with a model of it too (src/model_server.tests).

## How it's built
- **network**, **fit**, **screening**, **recount**, **verdicts**, **cross_check** and **solution** in src/ are the mathematics, in that order, and do no input or output.
- **measurement** and **state** are what's stored, and **solver** shares each fit among its callers.
- **talk**, **roster**, **protocol**, **commands** and **replies** serve a connection.
- **proofs/** in src/ has the lemmas about chains.
