// The server, callers and requests that the scenario tests share.
import json
import server/scenarios { Reply, TestClient, as_user }
import ./main

const token_settings: List<Text> = [
  "APPLICATION_TOKENS=web:web-token-0123456789,phone:phone-token-0123456789,api:api-token-0123456789",
  "ANALYST_TOKENS=ana:ana-token-0123456789",
  "VIEWER_TOKENS=vic:vic-token-0123456789",
]

pub fn with_server(scene: fn()) { scenarios.run(main.main, settings: token_settings, scene) }

pub const applications: List<Text> = ["web", "phone", "api"]

pub fn client(name: Str) -> TestClient {
  as_user(name).with_header("authorization", "Bearer {name}-token-0123456789")
}

pub fn analyst() -> TestClient { client("ana") }

// Returns the new funnel's path.
pub fn add_funnel(definition: Str) -> Text {
  "/funnels/{analyst().post("/funnels", definition).text_at("id")}"
}

// An event that happened this many seconds into 2027. `person` is "visitor v1" or "account ann".
pub fn event_json(id: Str, name: Str, person: Str, second: Int, properties: Str = `{}`) -> Text {
  event_json_at(id, name, person, "{Moment.from_seconds(1_798_761_600 + second)}", properties)
}

// The same, with its time as an application wrote it.
pub fn event_json_at(id: Str, name: Str, person: Str, time: Str, properties: Str = `{}`) -> Text {
  (kind, who) = person.cut(' ')
  "\{\"id\":\"{id}\",\"name\":\"{name}\",\"time\":\"{time}\",\"{kind}\":\"{who else ""}\",\"properties\":{properties}}"
}

pub fn post_events(events: [Text], sender: Str = "web") -> Reply {
  client(sender).post("/events", `{"events":[` + events.join(",") + "]}")
}

pub fn post_link(visitor: Str, account: Str) -> Reply {
  client("web")
    .post("/links", json.object().put("visitor", visitor).put("account", account).finish())
}
