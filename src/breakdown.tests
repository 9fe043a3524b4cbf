import random
import tasks
import server/scenarios { Reply, anonymous, power_loss, start, wait }
import ./clients { act, add_funnel, analyst, client, post_link, with_server }
import ./model { midnight }
import ./stored { stored }

with scenarios

const signup = `{"name":"Signup","steps":[{"event":"visit"},{"event":"form"},{"event":"done"}],"time_limit_seconds":3600,"disqualifiers":[{"event":"bot"}]}`

// The server starts just after 09:00 on this day.
const a_minute_ago = "2027-03-01T08:59:00Z"

// Posts a few days of signups, and returns their funnel's path.
fn add_trial() -> Text {
  expect post_link("a", "ann").status() == 201
  for (person, name, when, properties) in [
    ("visitor a", "visit", "01-28T09:00", `{"campaign":"ads"}`),
    ("visitor a", "visit", "01-29T09:00", `{"campaign":"mail"}`),
    ("visitor a", "form", "01-29T09:01", `{"plan":"pro"}`),
    ("account ann", "done", "01-29T09:03", `{}`),
    ("visitor b", "visit", "01-28T23:59", `{"campaign":"ads"}`),
    ("visitor b", "form", "01-29T00:01", `{"plan":"free"}`),
    ("visitor c", "visit", "01-29T10:00", `{"campaign":"ads"}`),
    ("visitor c", "visit", "01-29T10:00", `{"campaign":"mail"}`),
    ("visitor c", "form", "01-29T10:04", `{"plan":"pro"}`),
    ("visitor c", "form", "01-29T10:05", `{"plan":"free"}`),
    ("visitor d", "visit", "02-01T09:00", `{"campaign":1}`),
    ("visitor d", "form", "02-01T09:10", `{}`),
    ("visitor e", "visit", "02-01T09:00", `{"campaign":1.0}`),
    ("visitor f", "visit", "02-01T09:00", `{"campaign":"1"}`),
    ("visitor g", "visit", "02-01T09:00", `{}`),
    ("visitor h", "visit", "02-01T09:00", `{"campaign":"spam"}`),
    ("visitor h", "bot", "02-01T09:01", `{}`),
  ] {
    act(person, [(name, "2024-{when}:00Z")], properties)
  }

  add_funnel(signup)
}

fn ask(path: Str, asked: Str, caller: Str = "ana") -> Reply {
  client(caller).get("{path}/breakdown?{asked}")
}

// One of the counts at each step, as in "2/1/0".
fn counts(part: json.Node, name: Str) -> Text {
  part.at("steps").items().map(step => "{step.at(name).int()}").join("/")
}

fn people(part: json.Node) -> Text { counts(part, "people") }

// The people of everyone, and then of each group.
fn outline(path: Str, asked: Str, caller: Str = "ana") -> Text {
  reply = json.parse(ask(path, asked, caller).body)
  var parts: List<Text> = [people(reply.root())]
  for group in reply.at("groups").items() {
    parts.push("{group.at("value").json()} {people(group)}")
  }

  if reply.at("other").has_value() { parts.push("other {people(reply.at("other"))}") }
  parts.join(", ")
}

test "each person is in the day, week or month when the attempt that counts started" {
  with_server(() => {
    path = add_trial()
    expect outline(path, "every=day")
      == `7/4/1, "2024-01-28" 1/1/0, "2024-01-29" 2/2/1, "2024-02-01" 4/1/0`
    expect outline(path, "every=week") == `7/4/1, "2024-01-22" 1/1/0, "2024-01-29" 6/3/1`
    expect outline(path, "every=month&from=2024-01-29")
      == `6/3/1, "2024-01-01" 2/2/1, "2024-02-01" 4/1/0`
    expect outline(path, "every=day&through=2023-12-31") == `0/0/0`

    // On its own, this day also has the visitor who did better on the next.
    expect outline(path, "every=day&through=2024-01-28") == `2/1/0, "2024-01-28" 2/1/0`
  })
}

test "the earliest and the latest event that can be posted each have their own day" {
  with_server(() => {
    path = add_funnel(signup.replace("3600", "{Int.max_value()}"))
    act("visitor last", [("visit", "9999-12-31T23:59:59-23:59")])
    act("visitor first", [("visit", "0000-01-01T00:00:00+23:59")])
    expect outline(path, "every=day") == `2/0/0, "-0001-12-31" 1/0/0, "+10000-01-01" 1/0/0`
    expect ask(path, "every=day").int_at("steps.1.pending") == 1
  })
}

test "each person has the value of the event that counts, even after a link and a restart" {
  with_server(() => {
    path = add_trial()
    expect outline(path, "property=campaign")
      == `7/4/1, 1 2/1/0, "ads" 2/2/0, "1" 1/0/0, "mail" 1/1/1, null 1/0/0`
    reply = ask(path, "property=campaign")
    expect reply.json_at("groups.1.steps.1")
      == `{"event":"form","people":2,"dropped":0,"median_ms_since_previous":180000,"median_ms_since_start":180000,"pending":0}`
    expect reply.json_at("groups.2.steps.1")
      == `{"event":"form","people":0,"dropped":1,"pending":0}`
    expect outline(path, "property=plan&step=2") == `7/4/1, null 4/1/0, "pro" 2/2/1, "free" 1/1/0`
    expect outline(path, "property=campaign&through=2024-01-28") == `2/1/0, "ads" 2/1/0`
    expect outline(path, "property=campaign&step=3&from=2024-02-01") == `4/1/0, null 4/1/0`
    expect outline(path, "property=campaign&through=2023-12-31") == `0/0/0`

    act("visitor d", [("visit", "2999-01-01T00:00:00Z")], `{"campaign":"ads"}`)
    expect ask(path, "property=campaign").body == reply.body
    expect ask(path, "property=campaign&through=2024-12-31").body == reply.body

    // A new attempt may go on, though it isn't the one that this visitor counts by.
    act("visitor d", [("visit", a_minute_ago)], `{"campaign":"ads"}`)
    after = ask(path, "property=campaign")
    expect after.int_at("steps.2.pending") == 1 and after.int_at("groups.0.steps.2.pending") == 1
    expect reply.body.count(`"pending":0`) == 18 and after.body.count(`"pending":0`) == 16
    expect after.body.replace(`"pending":1`, `"pending":0`) == reply.body
    expect ask(path, "property=campaign&through=2024-12-31").body == reply.body

    expect post_link("b", "ann").status() == 201
    power_loss()
    start([])
    expect outline(path, "property=campaign")
      == `6/3/1, 1 2/1/0, "1" 1/0/0, "ads" 1/1/0, "mail" 1/1/1, null 1/0/0`
    for route in ["report", "totals"] {
      body = analyst().get("{path}/{route}").body
      expect people(json.parse(body).root()) == "6/3/1" and not body.contains("pending")
    }
  })
}

test "the people beyond the limit are pooled, and have their own medians" {
  with_server(() => {
    path = add_trial()
    expect outline(path, "property=campaign&limit=1") == `7/4/1, 1 2/1/0, other 5/3/1`
    expect ask(path, "property=campaign&limit=1").json_at("other.steps.1")
      == `{"event":"form","people":3,"dropped":2,"median_ms_since_previous":120000,"median_ms_since_start":120000,"pending":0}`
    for same in ["limit=5", "limit=1000", "step=1", "every=&step=&limit=&from=&through="] {
      expect ask(path, "property=campaign&{same}").body == ask(path, "property=campaign").body
    }
  })
}

test "people are pending until their time runs out, or a disqualifier ends the attempt" {
  with_server(() => {
    path = add_funnel(signup)

    // The server starts just after 09:00 on this day.
    act("visitor early", [("visit", "2027-03-01T08:10:00Z")])
    for person in ["visitor twice", "visitor robot"] {
      act(person, [("visit", "2027-03-01T06:00:00Z")])
      act(person, [("visit", "2027-03-01T08:50:00Z")])
    }

    expect ask(path, "every=day").int_at("steps.1.pending") == 3
    act("visitor robot", [("bot", "2027-03-01T08:51:00Z")])
    for expected in [2, 1, 0] {
      expect ask(path, "every=day").int_at("steps.1.pending") == expected
      wait(30m)
    }
  })
}

test "an attempt that starts over a day ahead counts, but makes nobody pending" {
  with_server(() => {
    path =
      add_funnel(`{"name":"H","steps":[{"event":"try"},{"event":"buy"}],"time_limit_seconds":3600}`)
    act("visitor w", [("try", "2024-01-01T00:00:00Z")])
    act("visitor w", [("try", "2099-01-01T00:00:00Z")])
    for pending in ["0/0", "0/1"] {
      if pending == "0/1" { act("visitor w", [("try", a_minute_ago)]) }
      for caller in ["vic", "ana"] {
        expect outline(path, "every=month", caller) == `1/0, "2024-01-01" 1/0`
        months = json.parse(ask(path, "every=month", caller).body)
        january = months.at("groups").item(0)
        expect counts(january, "dropped") == "0/1" and counts(january, "pending") == pending
      }
    }

    act("visitor x", [("try", "2027-03-02T08:00:00Z")])
    act("visitor y", [("try", "2027-03-02T10:00:00Z")])
    months = json.parse(ask(path, "every=month").body)
    expect ["people", "dropped", "pending"].map(name => counts(months.root(), name))
      == ["3/0", "0/3", "0/2"]

    // By now, w's time has run out, and y's attempt is under a day ahead.
    wait(2h)
    later = json.parse(ask(path, "every=month").body)
    expect later.at("groups").items().map(month => counts(month, "pending")) == ["0/0", "0/2"]
  })
}

test "a group's value keeps its type, and a number its exact value" {
  with_server(() => {
    for n, value in [
      `""`,
      `"null"`,
      "null",
      "100e999999999999999",
      "9007199254740993",
      "-0.0",
      "true",
      "false",
    ] {
      act("visitor {n}", [("visit", "2024-01-01T00:00:00Z")], "\{\"p\":{value}}")
    }

    expect outline(add_funnel(signup), "property=p").replace(" 1/0/0", "")
      == `8/0/0, false, true, 0, 9007199254740993, 1e+1000000000000001, "", "null", null`
  })
}

test "twenty groups are shown unless there's a limit" {
  with_server(() => {
    for n in 0..22 {
      act("visitor {n}", [("visit", "2024-01-01T00:00:00Z")], "\{\"a b\":{n}}")
    }

    expect outline(add_funnel(signup), "property=a%20b")
      .ends_with("18 1/0/0, 19 1/0/0, other 2/0/0")
  })
}

test "a breakdown is refused for its caller, then its query, and then an unknown funnel" {
  with_server(() => {
    path = add_trial()
    for asked in ["every=day", "property=campaign", "by=campaign", ""] {
      target = "{path}/breakdown?{asked}"
      expect anonymous().get(target).status() == 401
      expect client("web").get(target).status() == 403
    }

    for funnel in [path[..], "/funnels/unknown"] {
      misspelt = ask(funnel, "by=campaign")
      expect misspelt.status() == 400
      expect misspelt.text_at("error") == "unknown_name" and misspelt.text_at("field") == "by"
      expect analyst().get("{funnel}/breakdown").status() == 400
      expect ask(funnel, "property=p{"%C3%A9".repeat(128)}").status() == 400
      for asked in [
        "property=", "property=campaign&every=day", "every=year", "every=Day", "every=day&limit=5",
        "every=day&step=1", "property=plan&step=0", "property=plan&step=x", "property=plan&limit=0",
        "property=plan&limit=1001", "property=plan&limit=1.5", "every=day&from=2024-02-30",
      ] {
        expect ask(funnel, asked).status() == 400
      }
    }

    for asked in ["property=plan&step=4", "every=day&from=2024-01-02&through=2024-01-01"] {
      expect ask(path, asked).status() == 400 and ask("/funnels/unknown", asked).status() == 404
    }

    expect ask("/funnels/unknown", "every=day").status() == 404
    expect ask(path, "property={"%C3%A9".repeat(128)}").status() == 200
    expect ask(path, "every=day&property=&step=&limit=").body == ask(path, "every=day").body
  })
}

// The trial, once `d` has a visit in the far future, and `ann` has claimed `b`.
fn add_later_trial() -> Text {
  path = add_trial()
  act("visitor d", [("visit", "2999-01-01T00:00:00Z")], `{"campaign":"ads"}`)
  expect post_link("b", "ann").status() == 201
  path
}

test "a viewer gets the counts of each day, week or month, with how many are pending" {
  with_server(() => {
    path = add_later_trial()
    for (asked, expected) in [
      ("every=day", `6/3/1, "2024-01-29" 2/2/1, "2024-02-01" 4/1/0`),
      ("every=week", `6/3/1, "2024-01-29" 6/3/1`),
      ("every=week&property=&step=&limit=", `6/3/1, "2024-01-29" 6/3/1`),
      ("every=week&through=2024-01-28", `1/1/0, "2024-01-22" 1/1/0`),
      ("every=month&through=2024-12-31", `6/3/1, "2024-01-01" 2/2/1, "2024-02-01" 4/1/0`),
      ("every=day&through=2023-12-31", `0/0/0`),
    ] {
      expect outline(path, asked, "vic") == expected
      expect not ask(path, asked, "vic").contains("median")
    }

    expect ask(path, "every=day", "vic").body.count(`"pending":0`) == 9
    act("visitor d", [("visit", a_minute_ago)])
    days = json.parse(ask(path, "every=day", "vic").body)
    expect counts(days.root(), "dropped") == "0/3/2" and counts(days.root(), "pending") == "0/0/1"
    expect days.at("groups").items().map(day => counts(day, "pending")) == ["0/0/0", "0/0/1"]
    expect ask(path, "every=month&through=2024-12-31", "vic").body.count(`"pending":0`) == 9
    totals = client("vic").get("{path}/totals").body
    expect people(json.parse(totals).root()) == "6/3/1" and not totals.contains("pending")
  })
}

test "someone who finishes a later attempt moves to its month, for a viewer as for an analyst" {
  with_server(() => {
    path = add_later_trial()
    act("visitor d", [("form", "2999-01-01T00:01:00Z")])
    act("visitor d", [("done", "2999-01-01T00:02:00Z")])
    power_loss()
    start([])
    for caller in ["ana", "vic"] {
      expect outline(path, "every=month", caller)
        == `6/3/2, "2024-01-01" 2/2/1, "2024-02-01" 3/0/0, "2999-01-01" 1/1/1`
      reply = ask(path, "every=month", caller)
      expect reply.body.count(`"pending":0`) == 12
      expect reply.contains("median") == (caller == "ana")
    }
  })
}

test "a viewer can't group by a property, whether or not anyone has it" {
  with_server(() => {
    path = add_later_trial()
    refusal = ask(path, "property=campaign", "vic")
    expect refusal.status() == 403
    expect refusal.text_at("error") == client("vic").get("{path}/report").text_at("error")
    for asked in [
      "property=plan&step=2", "property=campaign&limit=1", "property=campaign&every=",
      "%70roperty=campaign", "property=unused", "property=campaign&through=2023-12-31",
    ] {
      expect ask(path, asked).status() == 200 and ask(path, asked, "vic").body == refusal.body
    }
  })
}

test "a viewer's bad query or unknown funnel is refused as an analyst's is" {
  with_server(() => {
    path = add_later_trial()
    misspelt = ask(path, "every=day&to=2024-12-31", "vic")
    expect misspelt.text_at("error") == "unknown_name" and misspelt.text_at("field") == "to"
    for asked in [
      "", "by=campaign", "every=day&to=2024-12-31", "every=year", "every=day&limit=5",
      "every=day&from=2024-02-01&through=2024-01-01", "every=day&from=2024-01-29T09:00:00Z",
      "every=day&property=campaign", "property=campaign&to=2024-12-31", "property=plan&step=4",
      "property=campaign&from=2024-02-01&through=2024-01-01",
    ] {
      reply = ask(path, asked, "vic")
      expect reply.status() == 400 and reply.body == ask(path, asked).body
    }

    for asked in ["every=day", "property=campaign"] {
      expect ask("/funnels/unknown", asked, "vic").status() == 404
    }
  })
}

test "in any funnel and period, and at any time, a breakdown is the model's" (seed: u64) {
  var rng = random.new(seed)
  case = model.random_case(edit rng)
  var state = stored(case)
  state.funnels.insert("f", json.decode<Funnel>(case.funnel_json()))
  edge = each(1s * case.limit_seconds, -24h)
  for (period, opens, closes) in [
    (Period {}, midnight - 24h, midnight + 24h),
    (Period { through: Date.of(2027, 1, 1) }, midnight - 24h, midnight),
    (Period { from: Date.of(2027, 1, 2) }, midnight, midnight + 24h),
  ] {
    // The clock is within a microsecond of where an attempt from some event would run out of time,
    // or would be 24 hours ahead.
    started = rng.choice(case.acts)?.time else midnight
    now = started + edge + 1us * (rng.below(3) - 1)
    expect json.encode(breakdown_for(state, "f", period, :time(:day), now, :analyst))
      == case.breakdown(opens, closes, :day, now, has_delays: true)
    expect json.encode(breakdown_for(state, "f", period, :time(:day), now, :viewer))
      == case.breakdown(opens, closes, :day, now, has_delays: false)
    for step in 0..case.steps.size {
      size = Property { name: "size", step, limit: 1 + rng.below(4) }
      expect json.encode(breakdown_for(state, "f", period, :property(size), now, :analyst))
        == case.breakdown(opens, closes, :size(step + 1, size.limit), now, has_delays: true)
      expect breakdown_for(state, "f", period, :property(size), now, :viewer) fails error.Error {
        status: 403,
        ..,
      }
    }
  }
}

fn remove_delays(edit steps: List<Step>) {
  steps = steps.map(step => Step {
    ..step,
    report: format.Flat(StepReport {
      ..step.report.value,
      median_ms_since_previous: none,
      median_ms_since_start: none,
    }),
  })
}

test "any viewer's breakdown is the analyst's without delays, and adds up to the totals" (
  seed: u64,
) {
  var rng = random.new(seed)
  var case = model.random_case(edit rng)

  // These days put some events on each side of the start of a week, and of a month.
  for edit act in case.acts { act.time += 24h * [-1, 0, 2][rng.below(3)] }

  var state = stored(case)
  state.funnels.insert("f", json.decode<Funnel>(case.funnel_json()))
  now = rng.choice(case.acts)?.time else midnight
  day = Date.of(2027, 1, 1 + rng.below(4))
  for period in [Period {}, Period { from: day }, Period { through: day }] {
    totals = reports.totals_for(state, "f", period)
    for interval in Interval.all {
      seen = breakdown_for(state, "f", period, :time(interval), now, :viewer)
      var full = breakdown_for(state, "f", period, :time(interval), now, :analyst)
      remove_delays(edit full.steps)
      for edit group in full.groups { remove_delays(edit group.steps) }
      expect json.encode(seen) == json.encode(full)
      for at, total in totals.steps {
        parts = seen.groups.map(group => group.steps[at].report.value)
        expect parts.sum(part => part.people) == total.people
        expect parts.sum(part => part.dropped) == total.dropped
      }
    }
  }
}

test "a breakdown that races an event and a link counts each of those whole or not at all" {
  with_server(() => {
    path = add_funnel(signup)
    act("visitor v1", [("visit", "2024-01-01T09:00:00Z")], `{"n":1}`)
    _ = simulate(only: [], () => tasks.map_index(4, caller => match caller {
      0 => act("account ann", [("visit", "2024-01-01T08:00:00Z")], `{"n":2}`)
      1 => { expect post_link("v1", "ann").status() == 201 }
      2 => {
        expect outline(path, "every=day", "vic") is `1/0/0, "2024-01-01" 1/0/0`
          | `2/0/0, "2024-01-01" 2/0/0`
      }
      else => {
        expect outline(path, "property=n") is "1/0/0, 1 1/0/0" | "2/0/0, 1 1/0/0, 2 1/0/0"
          | "1/0/0, 2 1/0/0"
      }
    }))

    expect outline(path, "property=n") == "1/0/0, 2 1/0/0"
  })
}
