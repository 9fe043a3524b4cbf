import tasks
import server/scenarios { anonymous, power_loss, start, wait }
import ./clients { client, event_json, post_events, post_link, with_server }

with scenarios

fn visit(id: Str) -> Text { event_json(id, "visit", "visitor v1", 0) }

test "an event that's sent again is saved once, even after a power loss" {
  with_server(() => {
    expect post_events([visit("1"), visit("2"), visit("1")]).body == `{"added":2,"repeated":1}`
    power_loss()
    start([])
    expect post_events([visit("2"), visit("3")]).body == `{"added":1,"repeated":1}`
  })
}

test "a repeat may reorder its properties, and a null is no property" {
  with_server(() => {
    first = event_json("1", "visit", "visitor v1", 0, `{"a":1,"b":"x","c":true,"d":null}`)
    again = event_json("1", "visit", "visitor v1", 0, `{"c":true,"b":"x","a":1.0}`)
    expect post_events([first, again]).body == `{"added":1,"repeated":1}`
  })
}

test "a repeat may not change, rename or drop a property" {
  with_server(() => {
    _ = post_events([event_json("1", "visit", "visitor v1", 0, `{"a":1}`)])
    for changed in [`{"a":2}`, `{"a":"1"}`, `{"b":1}`, `{"a":null}`] {
      reply = post_events([event_json("1", "visit", "visitor v1", 0, changed)])
      expect reply.text_at("error") == "id_reused"
    }
  })
}

test "a repeat may have another offset, but not be a microsecond later" {
  with_server(() => {
    first = event_json("1", "visit", "visitor v1", "2027-01-01T00:00:00.000001Z")
    again = event_json("1", "visit", "visitor v1", "2026-12-31T19:00:00.000001-05:00")
    expect post_events([first, again]).body == `{"added":1,"repeated":1}`
    expect post_events([first.replace("000001Z", "000002Z")]).text_at("error") == "id_reused"
  })
}

test "each application has its own event ids" {
  with_server(() => {
    for sender in ["web", "phone"] {
      own = event_json("1", "visit", "visitor on {sender}", 0)
      expect post_events([own], sender).int_at("added") == 1
    }
  })
}

test "an id that starts another isn't the same id" {
  with_server(() => {
    expect post_events([visit("10"), visit(`1\u0000`), visit(`1\u0000web`)]).int_at("added") == 3
    expect post_events([visit("1")], "phone").int_at("added") == 1
  })
}

test "a different event under a used id is refused, with the rest of its batch" {
  with_server(() => {
    _ = post_events([visit("1")])
    for other in [
      event_json("1", "leave", "visitor v1", 0),
      event_json("1", "visit", "account v1", 0),
      event_json("1", "visit", "visitor v1", 1),
      event_json("1", "visit", "visitor v1", 0, `{"a":1}`),
    ] {
      reply = post_events([visit("2"), other])
      expect reply.status() == 409 and reply.text_at("field") == "events[1]"
    }

    expect post_events([visit("2")]).int_at("added") == 1
  })
}

test "a malformed event is refused, with the rest of its batch" {
  with_server(() => {
    for bad in [
      `{"id":"2","name":"visit","time":"2027-01-01T00:00:00Z"}`,
      `{"id":"2","name":"visit","time":"2027-01-01T00:00:00Z","visitor":"v","account":"a"}`,
      `{"id":"2","name":"visit","time":"yesterday","visitor":"v"}`,
      `{"id":"2","name":"visit","time":"2027-01-01T00:00:00","visitor":"v"}`,
      `{"id":"2","name":"visit","time":1798761600,"visitor":"v"}`,
      `{"id":"2","name":"visit","time":"+17000-01-01T00:00:00Z","visitor":"v"}`,
      event_json("", "visit", "visitor v1", 0),
      event_json("2", "x".repeat(257), "visitor v1", 0),
      event_json("2", "visit", "visitor v1", 0, `{"nested":{}}`),
      event_json("2", "visit", "visitor v1", 0, `{"huge":1e9999999999999999}`),
    ] {
      reply = post_events([visit("1"), bad])
      expect reply.status() == 400 and reply.text_at("field").starts_with("events[1]")
    }

    expect post_events(List.filled_by(1_001, n => visit("{n}"))).status() == 400
    expect post_events(List.filled_by(1_000, n => visit("{n}"))).int_at("added") == 1_000
  })
}

test "for a day, a key gets its own token's first reply, and refuses a different request" {
  with_server(() => {
    (added, repeated) = (`{"added":1,"repeated":0}`, `{"added":0,"repeated":1}`)
    (first, other) = (`{"events":[` + visit("1") + "]}", `{"events":[` + visit("2") + "]}")
    web = client("web").with_header("idempotency-key", "k")
    expect web.post("/events", first).body == added
    wait(23h)
    expect web.post("/events", first).body == added
    refused = web.post("/events", other)
    expect refused.status() == 409 and refused.text_at("error") == "key_reused"
    phone = client("phone").with_header("idempotency-key", "k")
    expect phone.post("/events", first).body == repeated
    wait(2h)
    expect web.post("/events", other).body == added
  })
}

test "posting events takes a known token" {
  with_server(() => {
    expect anonymous().post("/events", `{"events":[]}`).status() == 401
    expect client("stranger").post("/events", `{"events":[]}`).status() == 401
  })
}

test "of two requests that post one event at once, just one adds it" {
  with_server(() => {
    replies = simulate(only: [], () => tasks.map_index(2, _ => post_events([visit("1")])))
    expect replies.sum(reply => reply.int_at("added")) == 1
  })
}

test "whatever fails, a batch is saved whole or not at all, and is kept once acknowledged" {
  with_server(() => {
    batch = [visit("1"), visit("2")]
    first = simulate(() => post_events(batch))
    repeated = post_events(batch).int_at("repeated")
    expect repeated == 2 or (repeated == 0 and first.end is not :status(200))
  })
}

test "an account may claim several visitors, and the first claim on each one stands" {
  with_server(() => {
    expect post_link("v1", "ann").status() == 201 and post_link("v2", "ann").status() == 201
    power_loss()
    start([])
    expect post_link("v1", "bo").text_at("error") == "visitor_claimed"
    expect post_link("v1", "ann").status() == 200
  })
}

test "of two accounts that claim one visitor at once, just one gets it" {
  with_server(() => {
    statuses = simulate(only: [], () => tasks.map_index(2, n => post_link("v1", "a{n}").status()))
    expect statuses.sorted() == [201, 409]
  })
}

test "whatever fails, an acknowledged link is kept" {
  with_server(() => {
    first = simulate(() => post_link("v1", "ann"))
    if first.end is :status(201) { expect post_link("v1", "bo").status() == 409 }
  })
}
