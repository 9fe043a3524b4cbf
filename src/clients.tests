// The server, callers and requests that the scenario tests share.
import json
import server/scenarios { Reply, TestClient, as_user }
import ./main

const token_settings: List<Text> = [
  "APPLICATION_TOKENS=web:web-token-0123456789,phone:phone-token-0123456789,api:api-token-0123456789",
  "ANALYST_TOKENS=ana:ana-token-0123456789",
  "VIEWER_TOKENS=vic:vic-token-0123456789",
]

pub fn with_server(scene: fn()) { scenarios.run(main.main, settings: token_settings, scene) }

pub const applications: List<Text> = ["web", "phone", "api"]

pub fn client(name: Str) -> TestClient {
  as_user(name).with_header("authorization", "Bearer {name}-token-0123456789")
}

pub fn analyst() -> TestClient { client("ana") }

// Returns the new funnel's path.
pub fn add_funnel(definition: Str) -> Text {
  "/funnels/{analyst().post("/funnels", definition).text_at("id")}"
}

// A test gives a time as a number of seconds into 2027, or as an application would write it.
pub trait When { written(self) -> Text }

pub Int is When {
  fn written(self) -> Text { "{Moment.from_seconds(1_798_761_600 + self)}" }
}

pub Str is When {
  fn written(self) -> Text { self }
}

pub Text is When {
  fn written(self) -> Text { self }
}

// `person` is as in "visitor v1" or "account ann".
pub fn event_json<T: When>(
  id: Str,
  name: Str,
  person: Str,
  when: T,
  properties: Str = `{}`,
) -> Text {
  time = when.written()
  (kind, who) = person.cut(' ')
  "\{\"id\":\"{id}\",\"name\":\"{name}\",\"time\":\"{time}\",\"{kind}\":\"{who else ""}\",\"properties\":{properties}}"
}

pub fn post_events(events: [Text], sender: Str = "web") -> Reply {
  client(sender).post("/events", `{"events":[` + events.join(",") + "]}")
}

// Posts a person's new events in one batch, each given as its name and its time. They have a
// property to filter on, unless they're given others.
pub fn act<T: When>(person: Str, events: [(Str, T)], properties: Str = `{"ok":true}`) {
  batch = events.map(((name, when)) => {
    id = "{person} {name} {when.written()} {properties.percent_encode()}"
    event_json(id, name, person, when, properties)
  })

  expect post_events(batch).int_at("added") == events.size
}

pub fn post_link(visitor: Str, account: Str) -> Reply {
  client("web")
    .post("/links", json.object().put("visitor", visitor).put("account", account).finish())
}
