import json
import random
import tasks
import server/scenarios { power_loss, start }
import ./clients {
  act, add_funnel, analyst, applications, client, event_json, post_events, post_link, with_server,
}
import ./model { midnight }

with scenarios

const signup = `{"name":"Signup","steps":[{"event":"visit"},{"event":"form","filters":[{"property":"ok","op":"equals","value":true}]},{"event":"done"}],"time_limit_seconds":600,"disqualifiers":[{"event":"bot"}]}`

// The `people` at each step of the totals.
fn totals_of(path: Str, query: Str = "") -> List<Int> {
  reply = analyst().get("{path}/totals{query}")
  List.filled_by(reply.int_at("steps.size"), step => reply.int_at("steps.{step}.people"))
}

test "the totals say where people gave up" {
  with_server(() => {
    path = add_funnel(signup)
    expect totals_of(path) == [0, 0, 0]
    act("visitor twice", [
      ("visit", 0),
      ("form", 1),
      ("done", 2),
      ("visit", 3),
      ("form", 4),
      ("done", 5),
    ])
    act("visitor late", [("visit", 0), ("form", 1), ("done", 601)])
    act("visitor robot", [("visit", 0), ("form", 1), ("bot", 2), ("done", 3)])
    act("visitor skipped", [("form", 1), ("done", 2)])
    act("visitor filtered", [("visit", 0), ("done", 2)])
    _ = post_events([event_json("bad form", "form", "visitor filtered", 1, `{"ok":false}`)])
    expect client("vic").get("{path}/totals").body
      == `{"name":"Signup","steps":[{"event":"visit","people":3,"dropped":0},{"event":"form","people":2,"dropped":1},{"event":"done","people":1,"dropped":1}]}`
  })
}

test "a link joins a visitor's earlier and later events to the account" {
  with_server(() => {
    path = add_funnel(signup)
    act("visitor laptop", [("visit", 0)])
    act("visitor phone", [("visit", 1)])
    act("account ann", [("done", 9)])
    expect totals_of(path) == [2, 0, 0]
    _ = post_link("laptop", "ann")
    _ = post_link("phone", "ann")
    expect totals_of(path) == [1, 0, 0]
    act("visitor phone", [("form", 5)])
    expect totals_of(path) == [1, 1, 1]
  })
}

test "a visitor isn't the account that has the same id" {
  with_server(() => {
    path = add_funnel(signup)
    act("visitor 7", [("visit", 0)])
    act("account 7", [("visit", 0), ("form", 1)])
    expect totals_of(path) == [2, 1, 0]
    _ = post_link("7", "8")
    expect totals_of(path) == [2, 1, 0]
  })
}

test "an event that's sent twice satisfies one step" {
  with_server(() => {
    path = add_funnel(
      `{"name":"Back","steps":[{"event":"visit"},{"event":"visit"}],"time_limit_seconds":9}`
    )
    visit = event_json("1", "visit", "visitor v1", 0)
    for _ in 0..2 { expect post_events([visit]).status() == 200 }

    expect totals_of(path) == [1, 0]
    act("visitor v1", [("visit", 1)])
    expect totals_of(path) == [1, 1]
  })
}

const submit_twice =
  `{"name":"Twice","steps":[{"event":"submit"},{"event":"submit"}],"time_limit_seconds":3600}`

fn submit(id: Str, visitor: Str, properties: Str = `{}`) -> Text {
  event_json(id, "submit", "visitor {visitor}", "2027-01-04T09:00:00Z", properties)
}

test "an event that two applications send satisfies one step, and a different one another" {
  with_server(() => {
    path = add_funnel(submit_twice)
    (added, repeated) = (`{"added":1,"repeated":0}`, `{"added":0,"repeated":1}`)
    first = `{"id":"e1","name":"submit","time":"2027-01-04T09:00:00Z","visitor":"v1"}`
    expect post_events([first], "web").body == added
    expect post_events([first], "phone").body == repeated
    expect totals_of(path) == [1, 0]

    power_loss()
    start([])
    respelt = submit("e1", "v1", `{"plan":null}`).replace("09:00:00Z", "10:00:00+01:00")
    expect post_events([respelt], "phone").body == repeated
    expect totals_of(path) == [1, 0]

    // Those repeats didn't use up the phone's "e1".
    later = first.replace("09:00", "09:05")
    expect post_events([later], "phone").body == added
    expect totals_of(path) == [1, 1]
    expect analyst().get("{path}/report").json_at("steps.1")
      == `{"event":"submit","people":1,"dropped":0,"median_ms_since_previous":300000,"median_ms_since_start":300000}`

    // Each application has saved one of these, under the id of the other.
    for sender in ["phone", "web"] {
      expect post_events([first, later], sender).body == `{"added":0,"repeated":2}`
    }

    refused = post_events([submit("e2", "v2"), submit("e1", "v1", `{"plan":"pro"}`)], "web")
    expect refused.status() == 409
    expect refused.text_at("error") == "id_reused" and refused.text_at("field") == "events[1]"
    expect totals_of(path) == [1, 1]

    expect post_events([submit("e2", "v2", `{"n":1}`)], "web").body == added
    expect post_events([submit("e2", "v2", `{"n":1.0}`)], "phone").body == repeated
    expect totals_of(path) == [2, 1]
    expect post_events([submit("e2", "v2", `{"n":"1"}`)], "phone").body == added
    expect totals_of(path) == [2, 2]
      and totals_of(path, "?from=2027-01-04&through=2027-01-04") == [2, 2]
  })
}

test "events of one batch that have the same time count in the batch's order" {
  with_server(() => {
    path = add_funnel(signup)
    act("visitor forward", [("visit", 0), ("form", 0), ("done", 0)])
    expect totals_of(path) == [1, 1, 1]
    act("visitor backward", [("done", 0), ("form", 0), ("visit", 0)])
    expect totals_of(path) == [2, 1, 1]
  })
}

test "totals that race a batch and a link count each of those whole or not at all" {
  with_server(() => {
    path = add_funnel(signup)
    act("visitor v1", [("visit", 0)])
    _ = simulate(only: [], () => tasks.map_index(3, caller => match caller {
      0 => act("account ann", [("visit", 1), ("form", 2), ("done", 3)])
      1 => { expect post_link("v1", "ann").status() == 201 }
      else => { expect totals_of(path) is [1, 0, 0] | [2, 1, 1] | [1, 1, 1] }
    }))

    expect totals_of(path) == [1, 1, 1]
  })
}

test "a period has the attempts that started on its days, whenever they ended" {
  with_server(() => {
    path = add_funnel(signup)
    act("visitor before", [("visit", -1), ("form", 1)])
    act("visitor first", [("visit", 0)])
    act("visitor last", [("visit", 86_399), ("form", 86_400), ("done", 86_999)])
    act("visitor after", [("visit", 86_400)])
    expect totals_of(path, "?from=2027-01-01&through=2027-01-01") == [2, 1, 1]
    expect totals_of(path, "?from=2027-01-01") == [3, 1, 1]
    expect totals_of(path, "?through=2026-12-31") == [1, 1, 0]
    for query in ["from=2027-01-02&through=2027-01-01", "from=2027-02-30"] {
      expect analyst().get("{path}/totals?{query}").status() == 400
    }

    expect analyst().get("/funnels/unknown/totals").status() == 404
  })
}

test "the longest time limit spans the earliest time and the latest" {
  with_server(() => {
    path = add_funnel(signup.replace("600", "{Int.max_value()}"))
    act("visitor v1", [("visit", -63_965_980_800), ("form", 251_603_539_199)])
    expect totals_of(path) == [1, 1, 0]
    expect totals_of(path, "?from=0000-01-01&through=9999-12-31") == [1, 1, 0]
  })
}

test "the report has the median delays of each person's furthest attempt" {
  with_server(() => {
    path = add_funnel(signup)
    expect analyst().get("{path}/report").json_at("steps.1")
      == `{"event":"form","people":0,"dropped":0}`
    act("visitor quick", [("visit", 0), ("form", 1), ("done", 3)])
    act("visitor returned", [
      ("visit", 0),
      ("form", 500),
      ("visit", 900),
      ("form", 904),
      ("done", 909),
    ])
    act("visitor slow", [("visit", 0), ("form", 300)])
    act("visitor left", [("visit", 0)])
    report = analyst().get("{path}/report")
    expect report.json_at("steps.0") == `{"event":"visit","people":4,"dropped":0}`
    expect report.json_at("steps.1")
      == `{"event":"form","people":3,"dropped":1,"median_ms_since_previous":4000,"median_ms_since_start":4000}`
    expect report.json_at("steps.2")
      == `{"event":"done","people":2,"dropped":1,"median_ms_since_previous":3500,"median_ms_since_start":6000}`
  })
}

test "events a microsecond apart count in order of time, even after a power loss" {
  (early, late, expected) = each(("visit", "form", [1, 1, 0]), ("form", "visit", [1, 0, 0]))

  with_server(() => {
    path = add_funnel(signup)
    act("visitor v1", [
      (late, "2027-01-01T00:00:00.000002Z"),
      (early, "2027-01-01T00:00:00.000001Z"),
    ])
    expect totals_of(path) == expected
    power_loss()
    start([])
    expect totals_of(path) == expected
  })
}

test "events in one microsecond count in order of arrival, across devices and a power loss" {
  (first, second, expected) = each(("visit", "form", [1, 1, 0]), ("form", "visit", [1, 0, 0]))

  with_server(() => {
    path = add_funnel(signup)
    _ = post_link("v1", "ann")
    act("visitor v1", [(first, "2027-01-01T00:00:00.000001999Z")])
    power_loss()
    start([])
    act("account ann", [(second, "2027-01-01T00:00:00.000001001Z")])
    expect totals_of(path) == expected
  })
}

test "a step or a disqualifier a microsecond past the time limit is too late" {
  (name, time, expected) = each(
    ("form", "2027-01-02T00:09:59.999999Z", [1, 1, 0]),
    ("form", "2027-01-02T00:10:00.000000Z", [1, 0, 0]),
    ("bot", "2027-01-02T00:09:59.999999Z", [0, 0, 0]),
    ("bot", "2027-01-02T00:10:00.000000Z", [1, 0, 0]),
  )

  with_server(() => {
    path = add_funnel(signup)
    act("visitor v1", [("visit", "2027-01-01T23:59:59.999999Z"), (name, time)])
    expect totals_of(path) == expected
    expect totals_of(path, "?through=2027-01-01") == expected
    expect totals_of(path, "?from=2027-01-02") == [0, 0, 0]
  })
}

test "a time with an offset counts as the moment that it stands for, on that day in UTC" {
  with_server(() => {
    path = add_funnel(signup)

    // As texts, these are in the opposite order. In UTC, they're at 23:55, 23:57 and 00:02.
    act("visitor v1", [
      ("done", "2027-01-01T16:02:00-08:00"),
      ("form", "2027-01-01T23:57:00Z"),
      ("visit", "2027-01-02T05:40:00+05:45"),
    ])
    expect totals_of(path, "?from=2027-01-01&through=2027-01-01") == [1, 1, 1]
    expect totals_of(path, "?from=2027-01-02") == [0, 0, 0]
    expect analyst().get("{path}/report").json_at("steps.2")
      == `{"event":"done","people":1,"dropped":0,"median_ms_since_previous":300000,"median_ms_since_start":420000}`
  })
}

// Rounding each time or each delay first, or rounding to the nearest, would give another answer.
test "a median is rounded down to a millisecond, and nothing is rounded before it" {
  (one, other, expected) = each(
    ("001899", "001899", 0),  // 0.999 ms each
    ("001900", "001900", 1),
    ("001400", "002400", 1),  // 0.5 and 1.5 ms
    ("001899", "001900", 0),  // 0.9995 ms
    ("001900", "002900", 1),  // 1.5 ms
  )

  with_server(() => {
    path = add_funnel(signup)
    for person, micros in [one, other] {
      formed = "2027-01-01T00:00:00.{micros}Z"
      act("visitor {person}", [("visit", "2027-01-01T00:00:00.000900Z"), ("form", formed)])
    }

    report = analyst().get("{path}/report")
    expect report.int_at("steps.1.median_ms_since_previous") == expected
    expect report.int_at("steps.1.median_ms_since_start") == expected
  })
}

// Sends the events in batches of any size, with repeats, and the links at any point among them.
fn post_case(case: model.Case, edit rng: random.Rng) {
  var links = case.links.entry_list(), sent = List<Text>(), batch = List<Text>()
  for id, act in case.acts {
    sent.push(event_json("{id}", act.name, act.person, "{act.time}", act.properties_json()))
    batch.push(sent[id])
    if rng.below(4) == 0 { batch.push(sent[rng.below(sent.size)]) }
    if rng.below(8) == 0 { expect post_events(replace(edit batch, [])).status() == 200 }
    if rng.below(16) == 0 and links.pop() is some(link) {
      expect post_link(link.key, link.value).status() == 201
    }
  }

  expect post_events(batch).status() == 200
  for link in links { expect post_link(link.key, link.value).status() == 201 }
}

test "in any funnel and period, the totals and the medians are the model's" (seed: u64) {
  with_server(() => {
    var rng = random.new(seed)
    case = model.random_case(edit rng)
    path = add_funnel(case.funnel_json())
    post_case(case, edit rng)
    for (query, opens, closes) in [
      ("", midnight - 24h, midnight + 24h),
      ("?through=2027-01-01", midnight - 24h, midnight),
      ("?from=2027-01-02", midnight, midnight + 24h),
    ] {
      expect client("vic").get("{path}/totals{query}").body == case.reply(opens, closes, false)
      expect analyst().get("{path}/report{query}").body == case.reply(opens, closes, true)
    }
  })
}

// Writes its time and its properties in any of the ways that mean the same.
fn any_spelling(posted: model.Posted, edit rng: random.Rng) -> Text {
  act = posted.act
  times = ["{act.time}", "{act.time + 1h}".replace("Z", "+01:00")]
  plain = act.properties_json()
  respelt = if act.size is some(size) { "\{\"x\":null,\"size\":{size}.0}" } else { `{"size":null}` }
  properties = if rng.below(2) == 0 { plain } else { respelt }
  event_json("{posted.id}", act.name, act.person, times[rng.below(2)], properties)
}

test "whichever applications send them, each different event counts just once" (seed: u64) {
  with_server(() => {
    var rng = random.new(seed), ledger = model.Ledger {}, sent = List<model.Posted>()
    for _ in 0..30 {
      sender = applications[rng.below(applications.size)]
      first = sent.size
      for _ in 0..1 + rng.below(3) { sent.push(model.random_posted(edit rng, sent)) }

      reply = post_events(sent[first..].map(posted => any_spelling(posted, edit rng)), sender)
      match ledger.post(sender, sent[first..]) {
        :accepted(added, repeated) => {
          expect reply.body == json.object().put("added", added).put("repeated", repeated).finish()
        }
        :id_reused(at) => {
          expect reply.status() == 409
          expect reply.text_at("error") == "id_reused" and reply.text_at("field") == "events[{at}]"
        }
      }
    }

    acts = ledger.events.map(posted => posted.act)
    case = model.Case { ..model.random_case(edit rng), acts, links: Map() }
    expect analyst().get("{add_funnel(case.funnel_json())}/report").body
      == case.reply(midnight - 24h, midnight + 24h, true)
  })
}

test "an event that several applications send at once satisfies one step" {
  with_server(() => {
    path = add_funnel(submit_twice)
    replies = simulate(only: [], () => tasks.map(applications, sender => {
      post_events([submit("e1", "v1")], sender)
    }))

    expect replies.map(reply => reply.int_at("added")).sorted() == [0, 0, 1]
    expect totals_of(path) == [1, 0]
  })
}

const open_then_pay = `{"name":"K","steps":[{"event":"open"},{"event":"pay"}],"time_limit_seconds":600,"disqualifiers":[{"event":"quit"}]}`

fn on_march_3(clock: Str) -> Text { "2025-03-03T{clock}Z" }

// The people at both steps of the report, and both medians at the second.
fn people_and_medians(path: Str) -> List<Int> {
  report = analyst().get("{path}/report")
  ["0.people", "1.people", "1.median_ms_since_previous", "1.median_ms_since_start"].map(
    field => report.int_at("steps.{field}")
  )
}

test "a funnel's results follow its events, a link, an edit and a refused batch, until it's gone" {
  with_server(() => {
    path = add_funnel(open_then_pay)
    for n in 1..=4 { act("visitor k{n}", [("open", on_march_3("09:00:00"))]) }
    act("visitor k1", [("pay", on_march_3("09:10:00"))])
    act("visitor k2", [("pay", on_march_3("09:10:00.000001"))])
    act("visitor k3", [("quit", on_march_3("09:10:00"))])
    act("visitor k4", [("pay", on_march_3("09:00:01.001")), ("quit", on_march_3("09:00:02"))])
    expect people_and_medians(path) == [3, 2, 300_500, 300_500]

    act("visitor k3", [("open", on_march_3("10:00:00"))])
    act("account k3", [("pay", on_march_3("10:00:30"))])
    expect totals_of(path) == [4, 2]
    expect post_link("k3", "k3").status() == 201 and post_link("k3", "k3").status() == 200
    claimed = post_link("k3", "kim")
    expect claimed.status() == 409 and claimed.text_at("error") == "visitor_claimed"
    expect people_and_medians(path) == [4, 3, 30_000, 30_000]

    longer = open_then_pay.replace("600", "601")
    expect client("vic").put(path, longer).status() == 403 and totals_of(path) == [4, 3]
    expect analyst().put(path, longer).status() == 204
    expect people_and_medians(path) == [4, 4, 315_000, 315_000]

    // A request that's refused doesn't use up its key.
    web = client("web").with_header("idempotency-key", "once")
    good = event_json("good", "open", "visitor k5", on_march_3("11:00:00"))
    bad = good.replace("good", "bad").replace(`"visitor"`, `"account":"kim","visitor"`)
    refused = web.post("/events", `{"events":[` + "{good},{bad}]}")
    expect refused.status() == 400 and refused.text_at("field") == "events[1]"
    expect totals_of(path) == [4, 4]
    expect web.post("/events", `{"events":[` + "{good}]}").int_at("added") == 1
    expect totals_of(path) == [5, 4]

    expect analyst().delete(path).status() == 204
    expect analyst().get(path).status() == 404 and analyst().put(path, longer).status() == 404
    expect analyst().get("{path}/totals").status() == 404 and analyst().delete(path).status() == 404
    ana = analyst().with_header("idempotency-key", "once")
    (first, again) = (ana.post("/funnels", open_then_pay), ana.post("/funnels", open_then_pay))
    expect first.status() == 201 and again.status() == 201
    expect first.text_at("id") == again.text_at("id")
    expect totals_of("/funnels/{first.text_at("id")}") == [5, 3]
  })
}

test "a filter tells a number from a text, and takes a null for a missing property" {
  with_server(() => {
    for n, properties in [`{"seats":2}`, `{"seats":10}`, `{"seats":"10"}`, `{"seats":null}`, `{}`] {
      act("visitor {n}", [("pick", on_march_3("12:00:00"))], properties)
    }

    for (condition, expected) in [
      (`"op":"at_least","value":10`, 1),
      (`"op":"less_than","value":10`, 1),
      (`"op":"not_equals","value":10`, 4),
      (`"op":"one_of","values":[2.0,"10"]`, 2),
      (`"op":"contains","value":"1"`, 1),
      (`"op":"is_not_set"`, 2),
    ] {
      step = `{"event":"pick","filters":[{"property":"seats",` + condition + "}]}"
      path = add_funnel(`{"name":"Seats","time_limit_seconds":600,"steps":[` + step + "]}")
      expect totals_of(path) == [expected]
    }
  })
}
