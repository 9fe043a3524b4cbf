# Reviews

## 2027-01-07, a second review, of commit 58fbc49
**One bug found.** I saw no wrong count, lost data or panic.

### Bug: later visitors make a single day's result fail, and there's no way to ask for less
- **Input.** On each day of January 2026, 300,000 new visitors have one `visit`, evenly spread, and one in twenty has a `done` a minute later. No event has properties. The funnel is `visit`, `done`, with `time_limit_seconds` 2592000 (30 days). Ask for `totals?from=2026-01-01&through=2026-01-01`.
- **The right answer** is 200, with `people` 300,000 and 15,000. The other 9 million visitors first came after that day, so none of them can count. README.md says that a result for a million people takes about 300 MB, and that the way to get one that's too large is to "ask for fewer days". A day is the least that anyone can ask for.
- **What it did.** 507 `over_memory`, "ask for less at a time", on an idle server with 23 GB, and again after a restart. The report and `breakdown?every=day` did the same, and so did a funnel of just `visit`. Events are never erased, so that funnel can never show that day again.
- **For comparison,** January 31 has the same counts and took 0.7 s, January 15 took 14 s, and January 5 took 21 s. With a limit of an hour, January 1 took 1.9 s.
- **To see it quickly,** start with `STET_MEMORY=256M`, and use the same funnel and query. One visitor has a `visit` and a `done` on January 1, and the totals are 1 and 1. Then post one `visit` each for a million other visitors, a second apart from the start of January 2. The same request now gets 507.

### What I tried, on the built server
I left out what the first review covered.
- 48 clients posting 3.5 million events at once, with UUIDs and 23 properties each, while results were read. Every result that came had whole batches, and added up. Also 500,000 links, and one account with 30,000 visitors.
- Memory limits from 256 MB to 2 GB, with up to 16 breakdowns at once. Those that didn't fit got 507, and posting went on. Also 150 totals at once, callers who hang up, and half a body.
- Paging through 400 funnels while deleting them, and replacing a funnel while its results were read.
- SIGTERM during writes, a disk that refuses writes and then recovers, a flipped bit in each data file, and a folder swapped while in use.
- A folder from the first release (6217c96) with every filter operator, killed at six points in its upgrade, and then taken back to that release and forward again.
- 1,400 number filters, and the order of 491 groups, against exact fractions. Also the worst texts for `contains`.
- Repeated JSON names, half surrogates, stray filter fields, other ways to write a time, odd paths and methods, `idempotency-key`, and two tokens with one name.

### For the owner to decide
1. **An application that sends `idempotency-key` has a quota, though NOTES.md says that tokens have none.** I posted single events, each with a new key, as some HTTP clients do by themselves. After 100,000, every event or link with a new key got 429 `too_many`, with a `retry-after` of over 23 hours, even after a restart. Posts with no key still worked. It's the server library's way of holding off callers, so I don't count it as a bug. But it's little more than one request a second, README.md doesn't mention the header, and a client that gives up loses those events. Should the quota go, or be written down?
2. **Ordinary events make results far slower than README.md's 4 seconds.** With 1.15 million people who each had 3 events of 23 properties, the totals took 28 to 36 s on an idle server, though the funnel had no filter. A breakdown by a property took 51 s, and up to a minute while 1,000 events a second were posted. At that rate, the 2 minutes run out at 2 to 4 million people. Is that enough?

### Seen, and not counted as bugs
- **A long result can get 503 while the store compacts its files.** One of 59 did, after 17 s, while the 48 clients were posting. The next try worked, and none of 18 failed at 1,000 events a second.
- **A made-up `cursor`, such as `x`, gives the first page of funnels,** and not 400.
- **`PUT /funnels/:id` ignores `if-match`,** so of two analysts' edits the later one wins. Nothing promises otherwise.

## 2027-01-07, of commit 1f1fe05
**No bug found.**

### What I tried, on the built server
- 10,800 totals, reports and breakdowns of 400 random funnels, for viewers and analysts, against a brute-force model written for this review, before and after a kill. They had ties, every operator, offsets, days before 1970, attempts with time left and NULs in names. Each batch was posted four times at once, and two accounts raced for each link. All agreed.
- Repeated, empty, misspelt and badly escaped queries, malformed bodies, the wrong role, leap seconds, the years 0 and 9999, time limits up to 2^63 - 1, and numbers with 15-digit exponents or a million digits.
- 30 breakdowns of a million people at once, while events were posted. Also 6 million people, one person with a million events, and values of 1 MB.
- Ten kills during writes, which lost nothing that was acknowledged and split no batch. Also a second server on one folder, a folder reached through a link, each data file cut short or removed, and a folder from commit 8b0284a.

### For the owner to decide
README.md or NOTES.md names each of these gaps, and I saw each one happen.
1. **A viewer can find out when one person arrived.** With a limit of an hour and one visitor, I polled `breakdown?every=day` as a viewer until `pending` fell. That time, less the hour, was the visit's time to within 3 ms. The viewer has to know the limit, and be asking when it runs out. Periods are whole days just to hide this (src/reports.stet). Should a viewer's `pending` go by a coarser clock? Rule 13 would then need it for analysts too.
2. **One wrong clock keeps a person pending for years.** Someone dropped out on 2024-01-01, and then had a first step dated 2099. `every=month` shows them as `pending` under January 2024, and the event can't be erased. Giving `through` avoids it, but README.md's weekly trend has none. Should events far in the future be refused?
3. **Totals can fit where the trend doesn't.** With 6 million people and 3 steps, a viewer's totals took 26 s, and `every=week` got 507. With 4 million, both worked. Asking for shorter periods gives groups that don't add up to the whole. Is that enough people?
4. **One viewer can take much of the machine.** Thirty breakdowns of a million people at once took 7 GB, and up to 55 s each instead of 5. Posting still took under 0.2 s. You chose to have no quota, before viewers' dashboards could call this route.

You've already accepted these, and they behave as written: a visitor's and an account's copies of one event satisfy two steps, so do two copies in an older folder, and a second person on a shared computer loses their signup.

### Seen, and not counted as bugs
- **A reply of over about 300 MB sometimes gets 500 `over_cpu`,** well within README.md's 2 minutes and 2 GiB. With 20 steps and one person a day, `every=day` failed in 2 to 4 s for 300,000 and 500,000 days, and worked for 200,000 and 400,000. That's centuries of days, so no real user should meet it.
- **A journal that's cut short after a kill loses acknowledged events, and the server still starts.** I halved state.0, and 203,400 people became 172,600. The log mentioned only 5,568 bytes of incomplete lines. After a clean stop, the same damage is refused. That's how the store's library starts, but it matters to anyone who copies a folder by hand.
