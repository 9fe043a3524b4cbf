import json
import server/access_test { Customer }
import server/request_search
import server/scenarios { Reply, anonymous }
import server/two_worlds
import ./clients { add_funnel, analyst, client, event_json, post_events, post_link, with_server }

with scenarios

const one_step = `{"name":"Visits","steps":[{"event":"visit"}],"time_limit_seconds":60}`

test "each route admits just the roles that it's for" {
  with_server(() => {
    path = add_funnel(one_step)
    (totals, report) = ("{path}/totals", "{path}/report")
    (by_day, by_plan) = ("{path}/breakdown?every=day", "{path}/breakdown?property=plan")
    for (method, target, body, allowed) in [
      ("POST", "/events", `{"events":[]}`, "web"),
      ("POST", "/links", `{"visitor":"v1","account":"ann"}`, "web"),
      ("GET", "/funnels", "", "ana vic"),
      ("POST", "/funnels", one_step, "ana"),
      ("GET", path[..], "", "ana"),
      ("GET", totals[..], "", "ana vic"),
      ("GET", report[..], "", "ana"),
      ("GET", by_day[..], "", "ana vic"),
      ("GET", by_plan[..], "", "ana"),
      ("PUT", path[..], one_step, "ana"),
      ("DELETE", path[..], "", "ana"),
    ] {
      expect anonymous().call(method, target, body).status() == 401
      for name in ["web", "ana", "vic"] {
        status = client(name).call(method, target, body).status()
        expect if allowed.contains(name) { 200 <= status <= 204 } else { status == 403 }
      }
    }
  })
}

const filters = `[`
  + [
    `{"property":"n","op":"equals","value":1}`,
    `{"property":"n","op":"not_equals","value":true}`,
    `{"property":"n","op":"one_of","values":[1,"a",true]}`,
    `{"property":"s","op":"contains","value":"a"}`,
    `{"property":"n","op":"less_than","value":2}`,
    `{"property":"n","op":"at_most","value":2}`,
    `{"property":"n","op":"greater_than","value":0}`,
    `{"property":"n","op":"at_least","value":0}`,
    `{"property":"n","op":"is_set"}`,
    `{"property":"x","op":"is_not_set"}`,
  ].join(",")
  + `]`

// Everyone shares one set of data, so a "customer" here is just some more of it.
fn set_up_customer(name: Str) -> Customer {
  definition = one_step.replace("Visits", name).replace(`"visit"`, `"visit","filters":` + filters)
  path = add_funnel(definition)
  _ = analyst().put(path, definition)
  _ = post_events([event_json(name, "visit", "visitor {name}", 0, `{"n":1,"s":"a"}`)])
  _ = post_link(name, name)
  _ = analyst().get("/funnels?cursor=")
  for asked in ["every=day", "property=s&step=1&limit=1"] {
    _ = analyst().get("{path}/breakdown?{asked}&from=2027-01-01&through=2027-01-01")
  }

  Customer {
    people: [analyst(), client("web"), client("vic")],
    refused: [
      (client("vic"), "POST PUT DELETE /*"),
      (client("vic"), "GET /* except /funnels /funnels/:id/totals /funnels/:id/breakdown /healthz"),
      (client("web"), "/* except /events /links /healthz"),
    ],
  }
}

// This finds the routes by itself, so it covers those that are added later.
test "no route lets in a stranger, or gives a viewer more than the totals" {
  set_time_limit(5m)
  access_test.run(with_server, set_up_customer, [:shared("/*")])
}

test "no sequence of requests breaks a rule or gets a 500" (seed: request_search.Seed) {
  request_search.run(with_server, seed, set_up_customer)
}

// In each of these two histories, on 1 January, two people visit and one of them signs up. They
// differ in every ID, property, filter, link and delay, and in the number of events.
fn one_history(path: Str) -> Reply {
  _ = post_events([
    event_json("e1", "visit", "visitor laptop", 0, `{"plan":"pro"}`),
    event_json("e2", "visit", "visitor tablet", 5, `{"plan":"pro"}`),
    event_json("e3", "done", "account ann", 30, `{"email":"ann@example.com"}`),
  ])
  _ = post_link("laptop", "ann")
  analyst().put(
    path,
    `{"name":"Signup","time_limit_seconds":60,"steps":[{"event":"visit","filters":[{"property":"plan","op":"equals","value":"pro"}]},{"event":"done"}]}`,
  )
}

fn other_history(path: Str) -> Reply {
  _ = post_events(
    events: [
      event_json("a", "visit", "account bo", 7_000),
      event_json("b", "visit", "visitor kiosk", 7_100),
      event_json("c", "visit", "visitor kiosk", 9_000),
      event_json("d", "done", "visitor kiosk", 9_400, `{"age":41}`),
      event_json("e", "visit", "visitor robot", 100),
      event_json("f", "banned", "visitor robot", 101),
      event_json("g", "search", "visitor other", 86_400),
    ],
    sender: "phone",
  )
  _ = post_link("spare", "bo")
  _ = post_link("unused", "cy")
  analyst().put(
    path,
    `{"name":"Signup","time_limit_seconds":900,"steps":[{"event":"visit"},{"event":"done","filters":[{"property":"age","op":"at_least","value":18}]}],"disqualifiers":[{"event":"banned"}]}`,
  )
}

// This finds the routes by itself too, and compares whole replies, including refusals and headers.
test "a viewer can't tell apart two histories that have the same totals" {
  set_time_limit(5m)
  two_worlds.run(with_server, worlds => {
    path = add_funnel(one_step)
    _ = worlds.secretly_either(
      owner: analyst(),
      outsiders: [client("vic"), anonymous()],
      () => one_history(path),
      () => other_history(path),
    )

    // A new funnel's id mustn't count the changes before it.
    _ = add_funnel(one_step.replace("visit", "done"))
    expect client("vic").get("{path}/totals").json_at("steps.1")
      == `{"event":"done","people":1,"dropped":1}`
    worlds.also_get([
      "{path}/totals?from=2027-01-01&through=2027-01-01",
      "{path}/totals?from=2027-01-02",
      "{path}/totals?from=2027-01-02&through=2027-01-01",
      "{path}/totals?from=2027-01-01T01:00:00Z",
      "{path}/totals?to=2027-01-01",
      "{path}/totals?property=plan",
      "{path}/breakdown?every=day",
      "{path}/breakdown?every=week&from=2027-01-01",
      "{path}/breakdown?every=month&through=2027-01-01",
      "{path}/breakdown?every=day&property=plan",
      "{path}/breakdown?property=&property=plan",
      "{path}/breakdown?property=plan",
      "{path}/breakdown?property=email&step=2",
    ])
  })
}

test "a misspelt query is refused, after the caller's token and role" {
  with_server(() => {
    path = add_funnel(one_step)
    _ = post_events([event_json("1", "visit", "visitor v1", 3 * 86_400)])
    for (caller, target, name) in [
      ("vic", "{path}/totals?to=2020-01-01", "to"),
      ("ana", "{path}/report?from=2027-01-04&Through=2027-01-04", "Through"),
      ("vic", "{path}/totals?cursor", "cursor"),
      ("vic", "/funnels?from=2027-01-04", "from"),
      ("vic", "{path}/totals?from=yesterday&to=", "to"),
      ("vic", "/funnels/unknown/totals?to", "to"),
    ] {
      reply = client(caller).get(target)
      expect reply.status() == 400
      expect reply.text_at("error") == "unknown_name" and reply.text_at("field") == name
      expect anonymous().get(target).status() == 401 and client("web").get(target).status() == 403
    }

    expect client("vic").get("{path}/totals?=2020-01-01").text_at("error") == "unknown_name"
    expect client("vic").get("{path}/report?to=2020-01-01").status() == 403
    totals = client("vic").get("{path}/totals?from=2027-01-04&through=2027-01-04")
    expect totals.int_at("steps.0.people") == 1

    // The other routes ignore a query.
    expect anonymous().get("/healthz?probe=1").status() == 200
    expect analyst().get("{path}?probe=1").status() == 200
    expect client("web").post("/events?probe=1", `{"events":[]}`).status() == 200
  })
}

test "a very long unknown name is refused by name, or past 32 KiB for its size" {
  with_server(() => {
    totals = "{add_funnel(one_step)}/totals"
    expect analyst().get("{totals}?{"a".repeat(32_000)}").text_at("field") == "a".repeat(32_000)
    expect analyst().get("{totals}?{"a".repeat(32_768)}").status() == 414
  })
}

// These bounds keep a query within the 32 KiB that a request's head may have, even if it's escaped.
type QueryParts = List<QueryPart> where it.size <= 30
type Word = Text where it.size <= 300

// One part of a query. Its name is one that some route takes, a slip in one of those, or any text.
data QueryPart { name: QueryName, value: QueryValue, is_escaped: Bool }

type QueryName =
  | right(Taken)
  | capitals(Taken)
  | cut_short(Taken)
  | longer(Taken, Word)
  | other(Word)

type Taken = from | through | cursor | property | step | limit | every

table QueryValue | written: Str {
  missing        | ""
  empty          | "="
  day            | "=2027-01-04"
  wrong          | "=a=b?c"
}

fn QueryName.text(self) -> Text {
  match self {
    :right(taken) => taken.name
    :capitals(taken) => taken.name.upper_ascii()
    :cut_short(taken) => taken.name.first_bytes(3)
    :longer(taken, ending) => taken.name + ending
    :other(text) => text
  }
}

fn QueryPart.written(self) -> Text {
  name = @name.text()
  escaped = name.bytes.map(byte => "%{Int(byte).hex(2)}").join("")
  "{if @is_escaped { escaped } else { name.percent_encode() }}{@value.written}"
}

test "a query is refused for a name just when its route doesn't take that name" (
  parts: QueryParts,
) {
  with_server(() => {
    path = add_funnel(one_step)
    query = parts.map(part => part.written()).join("&")
    names = parts.filter(part => part.written() != "").map(part => part.name.text())
    for (route, taken) in [
      ("{path}/totals", "from through"),
      ("{path}/report", "from through"),
      ("{path}/breakdown", "from through property step limit every"),
      ("/funnels", "cursor"),
    ] {
      unknown = names.filter(name => not taken.words().has(name))
      reply = analyst().get("{route}?{query}")
      if unknown.is_empty() {
        expect reply.status() is 200 | 400 and not reply.contains("unknown_name")
      } else {
        expect reply.status() == 400 and reply.text_at("error") == "unknown_name"

        // An error leaves out a `field` that's empty.
        expect unknown.has(json.parse(reply.body).at("field").opt_text() else "")
      }
    }
  })
}
