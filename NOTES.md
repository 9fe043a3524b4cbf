# Notes

## Open questions about the spec
- **Does a disqualified attempt keep the steps that it had already reached?** We took it that it doesn't. It counts for nothing, not even the first step, though the person's other attempts still count.
- **Are typical delays among "the totals" that a viewer may see?** We took it that they aren't, since the median of a small group is one person's own timing. A viewer gets the counts alone.
- **What if two accounts claim one visitor, as on a shared computer?** The first claim stands for good, and the second is refused. An application should start a new visitor ID when someone signs out.

## Rules that must always hold
1. A person counts at most once per step, however many devices, tries or repeated events they have.
2. No step has more people than the one before it.
3. One event never satisfies two steps, even if it's sent twice.
4. An abandoned first attempt never hides a later one that succeeded. Each person counts by their furthest valid attempt.
5. Nobody is counted for steps that were out of order, too late or disqualified.
6. An event or a link that was acknowledged is never lost or changed, so a visitor's activity never moves from one account to another.
7. A viewer token sees only the totals, and changes nothing.
