# Signup Funnel Counter

This HTTP service shows product managers where people give up on signing up. Applications post events, and link anonymous visitors to the accounts that claim them. Analysts define funnels, which are ordered steps with a time limit, and get each step's count and median delays. Viewers get just the counts.

## Running it
This builds the server, and starts it with a token for each role:

```bash
stet build
export APP=$(openssl rand -hex 16) ANALYST=$(openssl rand -hex 16) VIEWER=$(openssl rand -hex 16)
APPLICATION_TOKENS=web:$APP ANALYST_TOKENS=ana:$ANALYST VIEWER_TOKENS=vic:$VIEWER tmp/main &
```

Two people then visit, one of them signs up, and an analyst asks for the report:

```bash
call() { curl -s --retry 5 --retry-connrefused -w '\n' -H "authorization: Bearer $1" "127.0.0.1:8080$2" "${@:3}"; }

call $APP /events --json '{"events": [
  {"id": "1", "name": "visit", "time": "2027-01-04T09:00:00Z", "visitor": "v1", "properties": {"page": "/pricing"}},
  {"id": "2", "name": "visit", "time": "2027-01-04T09:01:00Z", "visitor": "v2", "properties": {"page": "/pricing"}},
  {"id": "3", "name": "signed_up", "time": "2027-01-04T09:02:00Z", "account": "ann"}]}'
call $APP /links --json '{"visitor": "v1", "account": "ann"}'

ID=$(call $ANALYST /funnels --json '{"name": "Signup", "time_limit_seconds": 3600,
  "steps": [
    {"event": "visit", "filters": [{"property": "page", "op": "equals", "value": "/pricing"}]},
    {"event": "signed_up"}],
  "disqualifiers": [{"event": "bot_detected"}]}' | cut -d'"' -f4)
call $ANALYST /funnels/$ID/report
```

Those calls print:

```json
{"added":3,"repeated":0}
{"visitor":"v1","account":"ann"}
{"name":"Signup","steps":[{"event":"visit","people":2,"dropped":0},{"event":"signed_up","people":1,"dropped":1,"median_ms_since_previous":120000,"median_ms_since_start":120000}]}
```

Each token setting is a list of `name:token` pairs with commas between, or `{}` for none. To revoke a token, remove it and restart. `HOST` (127.0.0.1) and `PORT` (8080) say where the server listens, `HOSTS` lists the names that it answers to, and `DATA` (data) is its folder.

Copy a data folder only after a clean stop, such as SIGTERM gives. After the server is killed outright, a journal that's cut short still opens, without some acknowledged events.

## The API
| Route | Who | What it does |
|-|-|-|
| `POST /events` | application | Saves a whole batch or none of it, and says how many events were `added` and `repeated` |
| `POST /links` | application | Gives a visitor's events, past and future, to an account. It's 201, or 200 for a repeat, or 409 if another account has that visitor |
| `POST /funnels` | analyst | Saves a funnel, and returns its `id` |
| `GET`, `PUT`, `DELETE /funnels/:id` | analyst | Shows, replaces or removes a funnel. Of two edits, the later one wins |
| `GET /funnels` | analyst, viewer | Lists ids and names, 100 at a time. Pass `next` back as `?cursor=`, which still works after deletions or a restart |
| `GET /funnels/:id/totals` | analyst, viewer | Gives the `people` who reached each step, and how many `dropped` out just before it |
| `GET /funnels/:id/report` | analyst | Gives the same, with the median delays of those who reached each step after the first |
| `GET /funnels/:id/breakdown` | analyst, viewer | Gives the report for everyone and for each group of them, with how many may still go on |
| `GET /healthz` | anyone | Says that it's up |

The totals, the report and the breakdown are called *results*. Each takes `from` and `through`, which are optional days in UTC, and counts the attempts that started on those days, whenever they ended. NOTES.md has the finer points of what follows.

### Events
An event has an `id`, a `name`, an RFC 3339 `time`, and either a `visitor` or an `account`. Its optional `properties` are texts, numbers and booleans.

A repeat matches an event that any application has saved in all of those parts. It saves nothing, and doesn't use up its `id` for the application that repeated it. Any other event is added, unless its own application has saved one under that `id`, which gets 409.

Copies that differ at all are separate events and can satisfy two steps, even if one names a visitor and the other the account that claimed them. So to send one event from both a browser and a server, give both the same parts. Copies that an earlier release saved for each application also count separately.

### Funnels
An attempt starts at any event that matches the first step. Each further step needs a later event, within the time limit of that start. If a disqualifying event comes before the attempt is complete or out of time, it counts for no step at all. A person counts by the valid attempt that went furthest, and then by the one that started first, with the earliest event for each step.

An event has to pass all of a step's or a disqualifier's filters. A filter has a `property` and an `op`:

| `op` | Takes |
|-|-|
| `equals`, `not_equals` | a `value` |
| `one_of` | a list of `values` |
| `contains` | a text `value` |
| `less_than`, `at_most`, `greater_than`, `at_least` | a number `value` |
| `is_set`, `is_not_set` | nothing |

### Breakdowns
A breakdown puts each person in one group, by the attempt that they count by. It takes exactly one of `property` and `every`, and an empty value is the same as leaving that name out. Anything that doesn't fit this table gets 400.

| Query | What it does |
|-|-|
| `property=NAME` | Groups by that property's value on the attempt's first event, or under `null` if it has none. The largest groups come first, and ties go `false`, `true`, numbers ascending, texts by their bytes, and `null` |
| `step=N`, with `property` | Reads the value from the event that satisfied step N, counted from 1. Those who didn't reach that step are in `null` |
| `limit=N`, with `property` | Keeps that many groups, from 1 to 1,000 and 20 by default. Everyone else is pooled in `other`, which is left out if there's nobody |
| `every=day`, `week` or `month` | Groups by when the attempt started, in UTC, with weeks from Monday. A group's `value` is its first day, even if that's before `from`. All that have somebody are given, oldest first |

    {"name":"Signup","steps":[…],"groups":[{"value":"ads","steps":[…]}],"other":{"steps":[…]}}

The outer `steps` are for everyone. Each step has the report's fields, and also `pending`, which is how many of its `dropped` may still go on. That's anyone with a valid attempt that started in the period and has time left by the server's clock, even if it isn't the one that they count by. An attempt that starts more than 24 hours after that clock makes nobody `pending`, though it counts in every other way.

A day's group can be smaller than that day's own report, and can shrink later. Someone who gives up on Monday and signs up on Tuesday is in each day's report, but a breakdown of both days has them only under Tuesday.

### Viewers
A viewer sees funnels' names, their steps' event names and the counts, however small, but no filters or medians. They can break a result down by `every`, but get 403 for `property`. One who keeps asking can see `pending` fall at the moment when one person's time runs out.

### Errors and retries
An error is JSON, with an `error` code, a `message` and often a `field`. These come in order:

1. A caller gets 401 without a known token, and 403 if their role can't use the route.
2. The results and the list of funnels refuse any query name that they don't take, with or without a value, and case matters. The reply is 400 `unknown_name`, with one such name as its `field`. The other routes ignore a query.
3. A `cursor` that no page could have given gets 400, with the `field` `cursor`. An empty one means the first page.

A long result can get 503 while the store compacts its files, and can be asked for again.

Any request that saves something may have an `idempotency-key` header. For a day, the same request under that key gets its first reply and saves nothing, and a different one gets 409 `key_reused`. A request that was refused doesn't use up its key, and each application and each analyst has its own keys.

## Limits
| What | At most |
|-|-|
| A batch | 1,000 events, in 1 MiB |
| Any other body | 64 KiB |
| A request's address and headers | 32 KiB |
| A funnel | 20 steps and 20 disqualifiers, each with 20 filters |
| A name or an ID | 256 bytes |
| A result, with its reply | 2 minutes and 2 GiB. If it fails for either, ask for fewer days |

There's no quota on a token's requests or keys. Events and links are kept on disk for good, and there's no way to erase a person.

A result is worked out on each request. It reads, whole, every event that has one of the funnel's names, from the period's start until one time limit after its end. These were measured on 4 cores:

| Job | Took |
|-|-|
| Posting 100,000 events | About a second, or 13 times that when 200 applications share their ids |
| Totals of a million people with 3 events each | 5 to 6 seconds, and 700 MB |
| The same, with 23 properties on each event | 18 seconds, and 700 MB |
| A million people, with all 800 filters or a number of 60,000 digits. A long `one_of` list adds nothing | 75 seconds |
| A breakdown of a million people who each have their own value | 1.3 to 1.9 times the report's time, or 2.3 times and 1.1 GB with values of 700 bytes |
| A breakdown into a million days | It fits in memory with 3 steps, but not with 20 |
| Totals of a day's 300,000 visitors, with a limit of an hour | 1 second, and 160 MB |
| The same day with a limit of 30 days, in which 9 million others came | 6 to 8 seconds, and 200 MB |

People who only come after the period still take time, so enough of them can use up the 2 minutes. A million of their events take about 0.6 seconds, or 5 with 23 properties each, and a million stored links add up to a second. They hold only about 20 MB of their own. But reading their events fills the store's cache, which can tip a result that only just fits into 507.

## What's proved, and what's only tested
These are **proved**, for any funnel, period, events and links. src/meaning.stet defines the terms.

- Each person counts once, by their furthest valid attempt among their own events and their claimed visitors'. Its steps are in order, in time and not disqualified, and each uses a different stored event.
- The counts and the medians are those of exactly these attempts, so no step has more people than the one before it.
- A breakdown has each of those people in exactly one group or in `other`. A group's counts, medians and `pending` are those of just its own people, and at every step the groups and `other` add up to the totals.
- A viewer's breakdown has no medians, and is refused for a `property`. The totals give away only whether the funnel exists, its name, its steps' event names and the counts.
- A result is refused only for an unknown funnel, a `from` after `through`, a `step` that the funnel lacks, or a viewer's `property`.
- An event that's recorded is saved as it was posted, and one is passed over as a repeat only if the same event is stored. No route changes or removes an event or a link.

The proofs start once the caller and the request have been read, and stop before the reply is written. They don't cover how long a reply takes, or rule out a panic or running out of memory. They assume that Stet's store and libraries work as documented, and that only this server has written the data folder.

Everything else is **only tested**, often against a slow model on generated input:

- The proofs take as given which events match a filter, which values are equal, which moments a period's days stand for, and which steps a `step` may name.
- Tests check which group a person is in, the groups' values and order, and that a viewer gets an analyst's groups and never sees a property's value.
- They check that every repeat is caught, that a batch is recorded whole and in order, that links and funnels are saved as posted, and that all of these outlast crashes, disk faults and races. That an application never has two events under one `id` is also checked on every write.
- They check what each role may do, JSON, times with offsets, bad queries, cursors and idempotency keys.
- Scripts check speed, and that later people can't use up a result's memory.

`stet prove --thorough` runs the proofs, and `stet test --thorough --scripts` runs the tests. slow/a_million_later_people.py is run by hand in an empty folder, with `PROGRAM` and `PORT` set.
