# Notes

## Open questions
- Is it enough for rule 17 that the faulty links, taken together, move no delay? One of several can still change the verdicts on the others, and so move a delay with nothing disputed. README.md has an example. That's rare, and ruling it out would take a new search without each faulty link, so it's left.
- Should a link stay `faulty` when it takes disputed links to join its ends? It does, if it was clearly at fault before those were disputed, since no accepted link bears on it. Either way, the corrections across that gap are `disputed`.

## Rules that must always hold
1. A pair counts once in an observation, whichever end reports it and however often.
2. An antenna gets a correction if a chain of measurements joins it to the reference, and never otherwise.
3. Changing the reference never changes the difference between two antennas' corrections, whatever the step.
4. A link that's clearly at fault is left out of every correction's fit, and no link is set aside on a guess. A link is clearly at fault when it's over five standard deviations out, at the observation's scale, loses the vote, which weighs one shift of one group of antennas at a time, and has no accepted link that could as well take the blame. The server searches no harder, and README.md gives the limit of that.
5. A correction always comes with a warning if it has no cross-check, or if its only one is over ten times coarser than it claims to be.
6. A report that was confirmed is never lost, and counts in every answer that's asked for afterwards.
7. An agent can report only its own antenna's pairs.
8. A disputed correction's uncertainty is never less than the residual of a disputed link that's joined to it.
9. An operator can always find every stored observation.
10. When the accepted links' misfit is over its limit, nobody but the reference gets an `OK` correction.
11. A confirmed scale counts in every later answer, and alters no reading, so setting it back restores every answer.
12. Changing the reference changes neither the factor nor the misfit.
13. Every correction's delay is a whole number of steps, and less than one step from the exact delay.
14. The step alters nothing that's stored, so restarting without it restores every answer.
15. An `OK` correction's figures are backed by accepted links. Apart from rounding and the step, it's within its own uncertainty of what they alone give, and its uncertainty is at least half of theirs.
16. At any one factor, each unjoined group gets the verdicts that it would get alone.
17. At a fixed scale, where nothing is disputed, a faulty link moves nobody's delay at all.

## Other rules
- A pair's latest report counts, from either end. So two ends that disagree aren't compared, and a late retry replaces a newer report from the other end.
- The reference belongs to the observation, and only an operator changes it.
- A lone loop that fails shows a fault but not where, so its links are disputed.
- A link that could as well take the blame for another is disputed even if that one is disputed already. So a chain that's too coarse to settle a dispute clears none of its links.
- A link is disputed, and not `faulty`, if other disputes leave accepted links that agree with it, or just one that closes its loop.
- Links that tell the same wrong story vote together, wherever they are in their joined group: two against two is a dispute, and three against two sets the two aside. A link that's too coarse to tell the stories apart has only part of a vote.
- A vote that's close and hard to count is a dispute. The count takes short cuts if a joined group has thousands of suspect links, or if over 16 that agree have nothing to answer them, and it could then miss a tie.
- A link that's caught up in several disputes is widened by the smallest of their misses.
- If most of an antenna's links disagree with the fit, all of them are disputed, since the rest may agree by chance.
- The limit on a cross-check compares two unrounded uncertainties, both from accepted links alone. Within 0.1% of it, or of either limit on taking the blame, either answer will do.
- Within a millionth of a limit or a rounding tie in the misfit, in `auto`'s factor or in rule 15, either answer will do.
- Verdicts and `auto`'s factor aren't stored. They're worked out afresh from the latest readings, whatever order those came in.
- An answer's readings, reference and scale are those of one moment between the request and its reply, even if it had to wait for a fit.
- An observation is opened by its first REPORT, REFERENCE or SCALE, and lasts until FORGET. It keeps its reference and its scale if the server restarts with another `--reference` or `--scale`. One that was stored before there were scales has a scale of 1.
- Rules 3 and 4 decide which neighbouring step a delay gets, so it isn't always the nearer. Among antennas that are joined, each one's lateness behind the first by name goes to the nearest step, with a half going up. A delay is the reference's figure less the antenna's. So when an earlier name joins them, their delays can move by a step.
- The reference's own correction is zero, even if nobody has measured it.
- The array's antennas are the names in ANTENNA_TOKENS: 1 to 32 letters, digits, `-` or `_`, and case matters. Removing one leaves its stored readings in their observations.
- A time that's finer than a picosecond is refused, and not rounded. So is a factor that's finer than a tenth, but `2.50` is 2.5.
- Requests may be sent without waiting, and are answered in order. The replies to a run of writes may come together, but no reply waits for a later request's fit.
- A connection that's silent for an hour is closed.
