# Notes

## Rules that must always hold
1. A pair counts once in an observation, whichever end reports it and however often.
2. An antenna gets a correction if a chain of measurements joins it to the reference, and never otherwise.
3. Changing the reference never changes the difference between two antennas' corrections, whatever the step. Nor does it change the factor or the misfit.
4. A link that's clearly at fault is left out of every correction's fit, and no link is set aside on a guess. So at a fixed scale, where nothing is disputed, the faulty links, taken together, move nobody's delay at all. A link is clearly at fault when it's over five standard deviations out, at the observation's scale, loses the vote, which weighs one shift of one group of antennas at a time, and has no accepted link that could as well take the blame. The server searches no harder, and README.md gives the limit of that.
5. A correction always comes with a warning if it has no cross-check, if its only one is over ten times coarser than it claims to be, or if accepted links don't back its figures. They back them when, apart from rounding and the step, it's within its own uncertainty of what they alone give, and its uncertainty is at least half of theirs.
6. A report that was confirmed is never lost, and counts in every answer that's asked for afterwards.
7. An agent can report only its own antenna's pairs.
8. A disputed correction's uncertainty is never less than the residual of a disputed link that's joined to it.
9. An operator can always find every stored observation.
10. When the accepted links' misfit is over its limit, nobody but the reference gets an `OK` correction.
11. A confirmed scale counts in every later answer, and alters no reading, so setting it back restores every answer.
12. Every correction's delay is a whole number of steps, and less than one step from the exact delay. The step alters nothing that's stored, so restarting without it restores every answer.
13. At any one factor, each unjoined group gets the verdicts that it would get alone.

## Other rules

### Reports and observations
- A pair's two ends aren't compared, even if they disagree. So a late retry replaces a newer report from the other end.
- A time that's finer than a picosecond is refused, and not rounded. So is a factor that's finer than a tenth, but `2.50` is 2.5.
- An observation is opened by its first REPORT, REFERENCE or SCALE, and lasts until FORGET. It keeps its reference and its scale if the server restarts with another `--reference` or `--scale`. One that was stored without a scale has a scale of 1.
- An antenna's name is 1 to 32 letters, digits, `-` or `_`. Case matters, and listings go in ASCII order, so `B` comes before `a`.
- An antenna that's taken out of ANTENNA_TOKENS can't sign in, be reported against or be made the reference. Its stored readings still count, and it's still listed.

### Verdicts
- Verdicts and `auto`'s factor aren't stored. They're worked out afresh from the latest readings, whatever order those came in.
- Links that tell the same wrong story vote together, wherever they are in their joined group: two against two is a dispute, and three against two sets the two aside. A link that's too coarse to tell the stories apart has only part of a vote.
- A vote that's close and hard to count is a dispute. The count takes short cuts if a joined group has thousands of suspect links, or if over 16 that agree have nothing to answer them, and it could then miss a tie.
- If most of an antenna's links disagree with the fit, all of them are disputed, since the rest may agree by chance.
- A link that could as well take the blame for another is disputed even if that one is disputed already. So a chain that's too coarse to settle a dispute clears none of its links.
- A link is disputed, and not `faulty`, if other disputes leave accepted links that agree with it, or just one that closes its loop. But it stays `faulty` when it takes disputed links to join its ends.
- A link that's caught up in several disputes is widened by the smallest of their misses.

### Corrections
- The reference's own correction is zero, even if nobody has measured it.
- An answer's readings, reference and scale are those of one moment between the request and its reply, even if it had to wait for a fit.
- Among antennas that are joined, each one's lateness behind the first by name goes to the nearest step, with a half going up. A delay is the reference's figure less the antenna's, which keeps rules 3 and 4. So when an earlier name joins them, their delays can move by a step.
- The tenfold limit on a cross-check compares two unrounded uncertainties, both from accepted links alone.
- Close to a limit, either answer will do. That's within 0.1% of the tenfold limit, or of either limit on taking the blame. It's within a millionth of a limit or a rounding tie in the misfit, in `auto`'s factor, or in whether accepted links back a correction's figures (rule 5).

### Connections
- Requests may be sent without waiting, and are answered in order. The replies to a run of writes may come together, but no reply waits for a later request's fit.
- A connection that's silent for an hour is closed.
