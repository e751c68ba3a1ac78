# Notes

## Open questions
- **Which report of a pair counts?** The spec says only that one does. The latest is taken, so that an agent can mend a bad measurement. So two ends that disagree aren't compared, and a late retry replaces a newer report from the other end.
- **When is a link "clearly at fault"?** Here, when it misses what the other links say by over five standard deviations, and they outvote it. A lone loop that fails shows a fault but not where, so its links stay in the fit and the callers are warned.
- **Who chooses the reference?** Corrections only line up if all callers share one, so it belongs to the observation, and only an operator may change it.

## Rules that must always hold
1. A pair counts once in an observation, whichever end reports it and however often.
2. An antenna gets a correction if a chain of measurements joins it to the reference, and never otherwise.
3. Changing the reference never changes the difference between two antennas' corrections.
4. A link that's clearly at fault moves nobody's correction, and no link is set aside on a guess.
5. A correction that has no cross-check always comes with a warning.
6. A report that was confirmed is never lost, and counts in every answer that's asked for afterwards.
7. An agent can report only its own antenna's pairs.
