import server/access_test { Customer }
import server/request_search
import server/scenarios { anonymous }
import ./clients { add_funnel, analyst, client, event_json, post_events, post_link, token_settings }

with scenarios

fn with_server(scene: fn()) { scenarios.run(main, settings: token_settings, scene) }

const one_step = `{"name":"Visits","steps":[{"event":"visit"}],"time_limit_seconds":60}`

test "each route admits just the roles that it's for" {
  with_server(() => {
    path = add_funnel(one_step)
    (totals, report) = ("{path}/totals", "{path}/report")
    for (method, target, body, allowed) in [
      ("POST", "/events", `{"events":[]}`, "web"),
      ("POST", "/links", `{"visitor":"v1","account":"ann"}`, "web"),
      ("GET", "/funnels", "", "ana vic"),
      ("POST", "/funnels", one_step, "ana"),
      ("GET", path[..], "", "ana"),
      ("GET", totals[..], "", "ana vic"),
      ("GET", report[..], "", "ana"),
      ("PUT", path[..], one_step, "ana"),
      ("DELETE", path[..], "", "ana"),
    ] {
      expect anonymous().call(method, target, body).status() == 401
      for name in ["web", "ana", "vic"] {
        status = client(name).call(method, target, body).status()
        expect if allowed.contains(name) { 200 <= status <= 204 } else { status == 403 }
      }
    }
  })
}

const filters = `[`
  + [
    `{"property":"n","op":"equals","value":1}`,
    `{"property":"n","op":"not_equals","value":true}`,
    `{"property":"n","op":"one_of","values":[1,"a",true]}`,
    `{"property":"s","op":"contains","value":"a"}`,
    `{"property":"n","op":"less_than","value":2}`,
    `{"property":"n","op":"at_most","value":2}`,
    `{"property":"n","op":"greater_than","value":0}`,
    `{"property":"n","op":"at_least","value":0}`,
    `{"property":"n","op":"is_set"}`,
    `{"property":"x","op":"is_not_set"}`,
  ].join(",")
  + `]`

// Everyone shares one set of data, so a "customer" here is just some more of it.
fn set_up_customer(name: Str) -> Customer {
  definition = one_step.replace("Visits", name).replace(`"visit"`, `"visit","filters":` + filters)
  _ = analyst().put(add_funnel(definition), definition)
  _ = post_events([event_json(name, "visit", "visitor {name}", 0, `{"n":1,"s":"a"}`)])
  _ = post_link(name, name)
  Customer {
    people: [analyst(), client("web"), client("vic")],
    refused: [
      (client("vic"), "POST PUT DELETE /*"),
      (client("vic"), "GET /funnels/:id/* except /funnels/:id/totals"),
      (client("web"), "/funnels/*"),
    ],
  }
}

// This finds the routes by itself, so it covers those that are added later.
test "no route lets in a stranger, or gives a viewer more than the totals" {
  set_time_limit(5m)
  access_test.run(with_server, set_up_customer, [:shared("/*")])
}

test "no sequence of requests breaks a rule or gets a 500" (seed: request_search.Seed) {
  request_search.run(with_server, seed, set_up_customer)
}
