# Signup Funnel Counter

An HTTP service that counts how many people complete ordered steps within a time limit. Applications post events, and link anonymous visitors to the accounts that claim them. Analysts define funnels, and get each step's count and median delays. Viewers get just the counts.

## Running it
Build it with `stet build`, which writes tmp/main. Then start it with the tokens of each role:

    export APP=$(openssl rand -hex 16) ANALYST=$(openssl rand -hex 16) VIEWER=$(openssl rand -hex 16)
    APPLICATION_TOKENS=web:$APP ANALYST_TOKENS=ana:$ANALYST VIEWER_TOKENS=vic:$VIEWER tmp/main &

Each of those settings is a list of `name:token` pairs with commas between, or `{}` for none. To revoke a token, remove it and restart. `HOST` (127.0.0.1) and `PORT` (8080) say where it listens, `HOSTS` lists the names that it answers to, and `DATA` (data) is its folder.

    call() { curl -s -H "authorization: Bearer $1" "127.0.0.1:8080$2" "${@:3}"; }

    call $APP /events --json '{"events": [
      {"id": "1", "name": "visit", "time": "2027-01-04T09:00:00Z", "visitor": "v1", "properties": {"page": "/pricing"}},
      {"id": "2", "name": "visit", "time": "2027-01-04T09:01:00Z", "visitor": "v2", "properties": {"page": "/pricing"}},
      {"id": "3", "name": "signed_up", "time": "2027-01-04T09:02:00Z", "account": "ann"}]}'
    call $APP /links --json '{"visitor": "v1", "account": "ann"}'

    ID=$(call $ANALYST /funnels --json '{"name": "Signup", "time_limit_seconds": 3600,
      "steps": [
        {"event": "visit", "filters": [{"property": "page", "op": "equals", "value": "/pricing"}]},
        {"event": "signed_up"}],
      "disqualifiers": [{"event": "bot_detected"}]}' | cut -d'"' -f4)
    call $VIEWER "/funnels/$ID/totals?from=2027-01-01&through=2027-01-31"
    call $ANALYST /funnels/$ID/report

The last of those prints:

    {"name":"Signup","steps":[{"event":"visit","people":2,"dropped":0},{"event":"signed_up","people":1,"dropped":1,"median_ms_since_previous":120000,"median_ms_since_start":120000}]}

## The API
| Route | Who | What it does |
|-|-|-|
| `POST /events` | application | Saves a whole batch or none of it, and says how many events were `added` and `repeated`. A different event under a used `id` gets 409 |
| `POST /links` | application | Gives a visitor's events, past and future, to an account. It's 201, or 200 for a repeat, or 409 if another account has that visitor |
| `POST /funnels` | analyst | Saves a funnel, and returns its `id` |
| `GET`, `PUT`, `DELETE /funnels/:id` | analyst | Shows, replaces or removes a funnel |
| `GET /funnels` | analyst, viewer | Lists ids and names, 100 at a time. Pass `next` back as `?cursor=` |
| `GET /funnels/:id/totals` | analyst, viewer | For each step, the `people` who reached it, and how many `dropped` out just before it |
| `GET /funnels/:id/report` | analyst | The same, with the median delays of those who reached each step after the first |
| `GET /healthz` | anyone | Says that it's up |

Both results take `from` and `through`, which are optional days in UTC. They count the attempts that started on those days, whenever they ended. An error is JSON, with an `error` code, a `message` and often a `field`.

**An event** has an `id`, a `name`, an RFC 3339 `time`, and either a `visitor` or an `account`. Its optional `properties` are texts, numbers and booleans.

**A filter** has a `property` and an `op`, and an event has to pass all of a step's or a disqualifier's filters.

| `op` | Takes |
|-|-|
| `equals`, `not_equals` | a `value` |
| `one_of` | a list of `values` |
| `contains` | a text `value` |
| `less_than`, `at_most`, `greater_than`, `at_least` | a number `value` |
| `is_set`, `is_not_set` | nothing |

**An attempt** starts at any event that matches the first step. Each further step needs a later event, within the time limit of that start. If a disqualifying event comes before the attempt is complete or out of time, the attempt counts for nothing. A person counts by the valid attempt that went furthest. NOTES.md has the finer points.

**Limits.** A batch has up to 1,000 events in 1 MiB, and any other body 64 KiB. A funnel has up to 20 steps and 20 disqualifiers, each with up to 20 filters. A name or an ID has up to 256 bytes. Events and links are kept on disk. A result is worked out on each request, and one for a million people took about 4 seconds and 300 MB. One that needs over 2 minutes or 2 GiB fails, so ask for fewer days.

## What's proved, and what's tested
These are proved:
- Given a person's events, and which steps each one matches, the attempt that's found is valid. Its steps are in order, within the time limit and not disqualified, and each uses a different one of those events.
- No valid attempt among those events goes further, so an abandoned attempt never hides a later one that succeeded.
- No delay within an attempt is negative, or over the time limit.
- Given how far each person got, a step's count is the number who reached it, so nobody counts twice. No step has more people than the one before it, and `dropped` is the difference.
- A claimed visitor is never counted beside their account.
- No route changes or removes a saved event or link. This assumes that the store works as documented, and it's also checked on every write.

These are only tested:
- Finding a person's events, each just once, matching them against filters, and passing each person's attempt on to the totals. Tests compare the results with a plain model, on generated events and links.
- Saving an event once however often it's sent, which the store also checks on every write.
- The medians, the days of a period, and the JSON of requests and replies.
- What each role may see and do, including that a viewer sees only the totals.
- Keeping what was acknowledged through crashes, power failures, disk faults and requests that race.
