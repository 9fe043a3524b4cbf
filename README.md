# Signup Funnel Counter

An HTTP service that counts how many people complete ordered steps within a time limit. Applications post events, and link anonymous visitors to the accounts that claim them. Analysts define funnels, and get each step's count and median delays, for everyone or broken down by a property or over time. Viewers get just the counts, for everyone or over time.

## Running it
Build it with `stet build`, which writes tmp/main. Then start it with the tokens of each role:

    export APP=$(openssl rand -hex 16) ANALYST=$(openssl rand -hex 16) VIEWER=$(openssl rand -hex 16)
    APPLICATION_TOKENS=web:$APP ANALYST_TOKENS=ana:$ANALYST VIEWER_TOKENS=vic:$VIEWER tmp/main &

Each of those settings is a list of `name:token` pairs with commas between, or `{}` for none. To revoke a token, remove it and restart. `HOST` (127.0.0.1) and `PORT` (8080) say where it listens, `HOSTS` lists the names that it answers to, and `DATA` (data) is its folder.

    call() { curl -s -H "authorization: Bearer $1" "127.0.0.1:8080$2" "${@:3}"; }

    call $APP /events --json '{"events": [
      {"id": "1", "name": "visit", "time": "2027-01-04T09:00:00Z", "visitor": "v1", "properties": {"page": "/pricing"}},
      {"id": "2", "name": "visit", "time": "2027-01-04T09:01:00Z", "visitor": "v2", "properties": {"page": "/pricing"}},
      {"id": "3", "name": "signed_up", "time": "2027-01-04T09:02:00Z", "account": "ann"}]}'
    call $APP /links --json '{"visitor": "v1", "account": "ann"}'

    ID=$(call $ANALYST /funnels --json '{"name": "Signup", "time_limit_seconds": 3600,
      "steps": [
        {"event": "visit", "filters": [{"property": "page", "op": "equals", "value": "/pricing"}]},
        {"event": "signed_up"}],
      "disqualifiers": [{"event": "bot_detected"}]}' | cut -d'"' -f4)
    call $VIEWER "/funnels/$ID/totals?from=2027-01-01&through=2027-01-31"
    call $ANALYST /funnels/$ID/report

The last of those prints:

    {"name":"Signup","steps":[{"event":"visit","people":2,"dropped":0},{"event":"signed_up","people":1,"dropped":1,"median_ms_since_previous":120000,"median_ms_since_start":120000}]}

A viewer can get a weekly trend in one request:

    call $VIEWER "/funnels/$ID/breakdown?every=week&from=2027-01-01"

That has the steps for everyone, and then for each week:

    {"name":"Signup","steps":[…],"groups":[{"value":"2027-01-04","steps":[{"event":"visit","people":2,"dropped":0,"pending":0},{"event":"signed_up","people":1,"dropped":1,"pending":0}]}]}

## The API
| Route | Who | What it does |
|-|-|-|
| `POST /events` | application | Saves a whole batch or none of it, and says how many events were `added` and `repeated`. A new event under an `id` that its application has used gets 409 |
| `POST /links` | application | Gives a visitor's events, past and future, to an account. It's 201, or 200 for a repeat, or 409 if another account has that visitor |
| `POST /funnels` | analyst | Saves a funnel, and returns its `id` |
| `GET`, `PUT`, `DELETE /funnels/:id` | analyst | Shows, replaces or removes a funnel |
| `GET /funnels` | analyst, viewer | Lists ids and names, 100 at a time. Pass `next` back as `?cursor=` |
| `GET /funnels/:id/totals` | analyst, viewer | For each step, the `people` who reached it, and how many `dropped` out just before it |
| `GET /funnels/:id/report` | analyst | The same, with the median delays of those who reached each step after the first |
| `GET /funnels/:id/breakdown` | analyst, viewer | The report for everyone and for each group of them, with how many may still go on. A viewer can only group over time, and gets no delays |
| `GET /healthz` | anyone | Says that it's up |

All three results take `from` and `through`, which are optional days in UTC. They count the attempts that started on those days, whenever they ended. An error is JSON, with an `error` code, a `message` and often a `field`.

The results and the list of funnels refuse any query name that they don't take, with or without a value, and case matters. The reply is 400, with the `error` `unknown_name` and one such name as its `field`. A 401, or a 403 for a role that can't use the route, comes first. The other routes ignore a query.

A `cursor` that no page could have given gets 400, with the `field` `cursor`, after those refusals. An empty one means the first page. A real `next` goes on working after funnels are deleted or the server restarts.

**An event** has an `id`, a `name`, an RFC 3339 `time`, and either a `visitor` or an `account`. Its optional `properties` are texts, numbers and booleans.

**A repeat** has the same `id`, name, time, visitor or account, and properties as an event that any application has saved. It counts as `repeated`, saves nothing, and doesn't use up its `id` for the application that repeated it. Any other event gets 409 if its own application has saved one under that `id`. Otherwise it's added, even if another application uses that `id`.
- Copies that differ in any of those parts are separate events, and can satisfy two steps. That's so even if one names a visitor and the other the account that claimed them. So to send one event from both a browser and a server, give both copies the same parts.
- Earlier releases saved a copy for each application that sent an event. A data folder that holds such copies still opens, and they go on counting as separate events.

**An `idempotency-key` header** is optional on any request that saves something. For a day, the same request under that key gets its first reply and saves nothing, and a different one gets 409, with the `error` `key_reused`. A request that was refused doesn't use up its key. Each application and each analyst has its own keys, and may use any number of them.

**A filter** has a `property` and an `op`, and an event has to pass all of a step's or a disqualifier's filters.

| `op` | Takes |
|-|-|
| `equals`, `not_equals` | a `value` |
| `one_of` | a list of `values` |
| `contains` | a text `value` |
| `less_than`, `at_most`, `greater_than`, `at_least` | a number `value` |
| `is_set`, `is_not_set` | nothing |

**An attempt** starts at any event that matches the first step. Each further step needs a later event, within the time limit of that start. If a disqualifying event comes before the attempt is complete or out of time, the attempt counts for nothing, not even for the steps that it had reached. A person counts by the valid attempt that went furthest. NOTES.md has the finer points.

**A breakdown** puts each person in one group, by the attempt that the report counts for that period. That's their furthest valid one, then the first started, with the earliest event for each step. Equal times go by arrival. It takes exactly one of `property` and `every`, and an empty value is the same as leaving that name out. Anything that doesn't fit this table gets 400.

| Query | What it does |
|-|-|
| `property=NAME` | Groups by that property's value on the attempt's first event. 1 and 1.0 are one group, and "1" is another. Those who have no value are the group `null` |
| `step=N`, with `property` | Reads it from the event that satisfied step N, counted from 1. Those who didn't reach that step are in `null` |
| `limit=N`, with `property` | Keeps that many groups, from 1 to 1,000 and 20 by default. Everyone else is pooled in `other`, which is left out if there's nobody |
| `every=day`, `week` or `month` | Groups by when the attempt started, in UTC. Weeks start on Monday. A group's `value` is its first day, even if that's before `from`. All that have somebody are given, oldest first |

    {"name":"Signup","steps":[…],"groups":[{"value":"ads","steps":[…]}],"other":{"steps":[…]}}

- A property's largest groups come first. Ties go `false`, `true`, numbers ascending, texts by their bytes, and `null`.
- The outer `steps` are for everyone. Each list of steps has the report's fields, worked out from just its own people, and their `people` and `dropped` add up to the report's.
- Each step also has `pending`, which is how many of its `dropped` may still go on. That's anyone with a valid attempt that started in the period and has time left by the server's clock, even if it isn't the one that they count by. An attempt that starts more than 24 hours after that clock makes nobody `pending`, though it counts in every other way.
- **A viewer** gets the same groups and counts for `every` as an analyst, including `pending`, but no medians. They get 403 for `property`, since its groups would show a property's values. They see a funnel's name and its steps' event names, but not its filters, and small counts aren't hidden from them.
- **A day's group can be smaller than that day's own report.** Say that someone visits on Monday and gives up, and then visits again on Tuesday and signs up. A report for Monday alone counts them, and so does one for Tuesday. A breakdown of both days counts them once, under Tuesday, since that attempt went further. That's why the groups add up and daily reports don't. It's also why a day's group can shrink when its people come back, or when you ask for a longer period.

**Limits.** A batch has up to 1,000 events in 1 MiB, and any other body 64 KiB. A request's address and headers have up to 32 KiB. A funnel has up to 20 steps and 20 disqualifiers, each with up to 20 filters. A name or an ID has up to 256 bytes. Tokens have no quota. Events and links are kept on disk for good, and there's no way to erase a person.

**A result's time** depends on how many events it reads, how large they are, and how many people they belong to. It's worked out on each request, from every event that has one of the funnel's names, from the period's start until one time limit after its end. Each is read whole, so its properties take time even if the funnel has no filter. One that needs over 2 minutes or 2 GiB fails, so ask for fewer days. These were measured on 4 cores:

| Totals of | Took |
|-|-|
| A million people with 3 events each, and no properties | 5 to 6 seconds, and 700 MB |
| The same, with 23 properties on each event | 18 seconds, and 700 MB |
| A day's 300,000 visitors, with a limit of an hour | 1 second, and 160 MB |
| The same day with a limit of 30 days, in which 9 million others came | 6 to 8 seconds, and 200 MB |

- **Filters.** A `one_of` list's length adds nothing, but each filter does, and so does each digit of a number that's compared. With all 800 filters, or a number of 60,000 digits, a million people took about 75 seconds.
- **People whose events all come after the period** add about 0.6 seconds for each million of their events that are read, or 5 seconds with 23 properties on each. Telling them from the period's people adds up to about a second for each million links that are stored. So enough of them can use up the 2 minutes. But however many there are, they take no memory beyond the store's own cache and about 20 MB.

A breakdown of a million people who each had a different value took 1.3 to 1.9 times as long as the report. It holds each different value in memory, so with values of 700 bytes it took 2.3 times as long, and 1.1 GB. The 2 GiB also covers its reply, so a million different days fit with 3 steps, but not with 20. A viewer's breakdown costs about as much as an analyst's.

Posting 100,000 events took about a second, whether or not they shared a name and a time. An event is compared with the others that have its `id`, so it took nearly twice as long when 10 applications used all the same ids, names and times, and 13 times as long when 200 did. The first start on a folder from an earlier release rebuilds an index, which took under 2 seconds for a million events.

## What's proved, and what's tested
**Proved of the totals and the report,** for any funnel, period, stored events and links. src/meaning.stet defines the terms.
- Each person counts by their furthest valid attempt among all of their stored events, and nobody who made one is left out. So an abandoned attempt never hides a later one that succeeded.
- That attempt starts in the period. Its steps are in order, within the time limit and not disqualified, and each uses a different stored event.
- Of the attempts that go equally far, the one that counts has the earliest event for each step. Equal times go by arrival.
- Someone whose events all come after the period isn't counted, and their events aren't among those that are gathered for the search. That they can't make a result run out of memory is only tested.
- An account's events are its own and its claimed visitors', each just once, and nobody else's. A claimed visitor is never counted beside their account.
- A step's count is the number of people who reached it, so nobody counts twice. No step has more people than the one before it, and `dropped` is the difference.
- The delays are the medians of those same attempts, rounded down to a millisecond.
- They're refused only for an unknown funnel, or a `from` that's after `through`.
- `/totals` gives away only whether the funnel exists, its name, its steps' event names and the counts. That doesn't cover how long a reply takes. It isn't proved of a viewer's breakdown, whose `pending` can show someone who keeps asking when one person's time runs out.

**Proved of a breakdown:**
- Its outer steps have the report's counts, and for an analyst its medians.
- Each person whom the report counts is in exactly one group or in `other`, with the same attempt, and nobody else is. `other` is left out just when it has nobody. Which group a person is in, and each group's `value`, are only tested.
- Each group, and `other`, has the counts of just its own people, and for an analyst their medians. At every step, their `people` and `dropped` add up to the outer ones.
- A step's `pending` counts those who dropped out just before it and have a valid attempt, started in the period and at most 24 hours after the clock, with time left. It's never more than `dropped`, and the whole reply goes by one reading of the clock.
- A viewer never gets a median, and is refused if they ask to group by a property. That their groups show only dates, and never a property's value, is only tested.
- A viewer's `people` and `dropped` add up to the totals for that period at every step, if nothing was saved between the two requests.
- It's refused only where the totals are, or for a `step` that the funnel lacks, or for a viewer's `property`.

**What those proofs leave out:**
- A request can still fail. It may run out of time or memory, and nothing proves that it can't panic. A breakdown needs more memory than the totals, so it can fail where they don't.
- They start once the caller's role and the query have been read, and stop before the reply is written as JSON.
- They take as given whether an event matches a step or a disqualifier, which moments a period's days stand for, and the check that a funnel has the `step` that's asked for.

**Proved of what's saved:**
- No route changes or removes a saved event or link. This is also checked on every write.
- When an event is recorded, it's saved with the name, time, person, ID and properties that were posted.
- An event is only passed over as a repeat if one with the same ID, name, time, person and properties is stored. That every repeat is caught, and which values are equal, are only tested.
- No route gives two events the same place in the order of arrival, which the proofs of the results rely on. That holds for a data folder that only this server has written, and isn't checked when one is opened.

All of the proofs assume that Stet's store and libraries work as documented.

**Checked on every write, and tested:** an application never has two events with one `id`.

**Only tested:**
- Matching an event against filters, the days of a period, reading times with offsets, and the JSON of requests and replies. Tests compare whole replies with a plain model, on generated funnels, events and links, and try times a microsecond to each side of a limit.
- Which group of a breakdown each person is in, the groups' values and order, `limit`, and the refusals of a bad query. Tests compare whole replies with the model, with the clock a microsecond to each side of a time limit, and of 24 hours before an event. A script checks that a breakdown takes under three times as long as the report.
- That a viewer and an analyst get the same groups, with the same counts, on generated funnels and events.
- That a `one_of` list passes just its own values, however a number is written, and that a long list or text in a filter doesn't slow a result.
- That one day's results still come when the people who came later wouldn't fit in memory. `stet test --scripts` tries 390,000 of them. slow/a_million_later_people.py tries a million, and is run by hand in an empty folder, with `PROGRAM` and `PORT` set.
- That a batch's events are all recorded, in its order.
- That an event is saved just once, whichever applications send it, in any order or at once, which values are equal, and which events get 409. Tests compare the replies to generated batches from three applications with a plain model.
- That an `idempotency-key` gets its first reply for a day, and that an application isn't refused after 100,000 of them.
- That a query with an unknown name is refused, on generated queries.
- That a made-up or damaged `cursor` is refused, and that a real one outlasts deletions and a restart.
- That links and funnels are saved as they were posted.
- Which role a token has, which routes each role may call, and that a viewer changes nothing.
- That a breakdown, the list of funnels, headers and refusals show a viewer no person's ID, property, filter or delay. A test calls every route under two histories that differ in IDs, properties, filters, links and delays, and compares the replies.
- Keeping what was acknowledged through crashes, power failures, disk faults and requests that race.
