# Reviews

## 2027-01-07, of commit 1f1fe05
**No bug found.**

### What I tried, on the built server
- 10,800 totals, reports and breakdowns of 400 random funnels, for viewers and analysts, against a brute-force model written for this review, before and after a kill. They had ties, every operator, offsets, days before 1970, attempts with time left and NULs in names. Each batch was posted four times at once, and two accounts raced for each link. All agreed.
- Repeated, empty, misspelt and badly escaped queries, malformed bodies, the wrong role, leap seconds, the years 0 and 9999, time limits up to 2^63 - 1, and numbers with 15-digit exponents or a million digits.
- 30 breakdowns of a million people at once, while events were posted. Also 6 million people, one person with a million events, and values of 1 MB.
- Ten kills during writes, which lost nothing that was acknowledged and split no batch. Also a second server on one folder, a folder reached through a link, each data file cut short or removed, and a folder from commit 8b0284a.

### For the owner to decide
README.md or NOTES.md names each of these gaps, and I saw each one happen.
1. **A viewer can find out when one person arrived.** With a limit of an hour and one visitor, I polled `breakdown?every=day` as a viewer until `pending` fell. That time, less the hour, was the visit's time to within 3 ms. The viewer has to know the limit, and be asking when it runs out. Periods are whole days just to hide this (src/reports.stet). Should a viewer's `pending` go by a coarser clock? Rule 13 would then need it for analysts too.
2. **One wrong clock keeps a person pending for years.** Someone dropped out on 2024-01-01, and then had a first step dated 2099. `every=month` shows them as `pending` under January 2024, and the event can't be erased. Giving `through` avoids it, but README.md's weekly trend has none. Should events far in the future be refused?
3. **Totals can fit where the trend doesn't.** With 6 million people and 3 steps, a viewer's totals took 26 s, and `every=week` got 507. With 4 million, both worked. Asking for shorter periods gives groups that don't add up to the whole. Is that enough people?
4. **One viewer can take much of the machine.** Thirty breakdowns of a million people at once took 7 GB, and up to 55 s each instead of 5. Posting still took under 0.2 s. You chose to have no quota, before viewers' dashboards could call this route.

You've already accepted these, and they behave as written: a visitor's and an account's copies of one event satisfy two steps, so do two copies in an older folder, and a second person on a shared computer loses their signup.

### Seen, and not counted as bugs
- **A reply of over about 300 MB sometimes gets 500 `over_cpu`,** well within README.md's 2 minutes and 2 GiB. With 20 steps and one person a day, `every=day` failed in 2 to 4 s for 300,000 and 500,000 days, and worked for 200,000 and 400,000. That's centuries of days, so no real user should meet it.
- **A journal that's cut short after a kill loses acknowledged events, and the server still starts.** I halved state.0, and 203,400 people became 172,600. The log mentioned only 5,568 bytes of incomplete lines. After a clean stop, the same damage is refused. That's how the store's library starts, but it matters to anyone who copies a folder by hand.
