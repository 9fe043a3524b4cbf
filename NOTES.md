# Notes

## Open questions about the spec
None.

## Rules that must always hold
1. A person counts at most once per step, however many devices, tries or repeated events they have.
2. No step has more people than the one before it.
3. One event never satisfies two steps, even if it's sent twice, by whichever applications, in any order or at once.
4. An abandoned first attempt never hides a later one that succeeded. Each person counts by their furthest valid attempt.
5. Nobody is counted for steps that were out of order, too late or disqualified.
6. An event or a link that was acknowledged is never lost or changed, so a visitor's activity never moves from one account to another.
7. A different event is never passed over as a repeat, whichever `id` it has.
8. An event or a link is never refused for how many requests its application has made.
9. A viewer changes nothing and sees only the totals, which are counts, including `pending`, for a period or for each of its days, weeks or months. They never see a delay or a property's value.
10. A viewer and an analyst who ask the same thing at the same moment never get different counts for a group.
11. Each person whom the totals count is in exactly one of a breakdown's groups, or in its `other`. At every step, their `people` and `dropped` add up to the totals and the report for that period, whoever asks.
12. A step's `pending` is never more than its `dropped`, and nobody is `pending` just because of an attempt that starts more than 24 hours ahead.
13. Someone whose events all come after a period never changes its result, or makes it run out of memory.
14. A result is never given for a query that was partly misspelt.

## Other rules that a user would notice
Events and people:
- Events are ordered by their own `time`, to the microsecond, and anything finer is dropped. Those with the same time go by when they arrived, or by their place in a batch.
- A `time` needs a `Z` or an offset, and counts on its day in UTC.
- An event may be dated in the past or the future, and counts as soon as it's saved. So a late event or link can change an earlier day's totals.
- Names, IDs and texts are compared exactly, including their case. Numbers are compared by exact value, so 1 is 1.0, and neither is "1".
- A property that's null is the same as one that's missing. A missing property passes only `not_equals` and `is_not_set`.
- A visitor and an account that have the same ID are different people, unless they're linked.
- On a shared computer, a second person's visits count for the account that first claimed the visitor. So an application should start a new visitor ID when someone signs out.

Attempts and results:
- A step that comes exactly at the time limit is in time, and so is a disqualifying event.
- An event that matches a disqualifier satisfies no step, not even the first.
- An attempt that still has time left counts as far as it has got, so it's among the `dropped` until it goes on.
- Someone is `pending` only at the step where they `dropped`, however far their other attempts have got.
- An attempt that's more than 24 hours ahead starts to make its person `pending` once the clock has come within 24 hours of its start. Its later steps don't matter.
- The median of an even number of delays is halfway between the middle two. It's rounded down to a millisecond, and left out if nobody reached the step.
- A group's number has one spelling, however it was posted, so 1.0 is shown as `1`, and 1E21 as `1e+21`.
- A group's first day may be just outside the years 0 to 9999, and is then written as in `"-0001-12-27"` or `"+10000-01-01"`.

Callers and refusals:
- An application is the name of its token. One that's renamed starts with no `id` used up, but its retries are still repeats.
- All applications share the same visitors and accounts, and all analysts the same funnels.
- The server won't start if one token is listed for two roles.
- An unknown query name is refused ahead of a bad value or an unknown funnel. So is a value with no name, as in `?=x`, whose error has no `field`.
- A breakdown's bad query is refused ahead of an unknown funnel, except for a `step` that some funnel could have, and a `from` that's after `through`. A viewer's 403 for `property` comes last, just where an analyst would get a result, even an empty one.
