import server/scenarios { anonymous }
import ./clients { add_funnel, client, token_settings }

with scenarios

fn with_server(scene: fn()) { scenarios.run(main, settings: token_settings, scene) }

const one_step = `{"name":"Visits","steps":[{"event":"visit"}],"time_limit_seconds":60}`

test "each route admits just the roles that it's for" {
  with_server(() => {
    path = add_funnel(one_step)
    totals = "{path}/totals"
    for (method, target, body, allowed) in [
      ("POST", "/events", `{"events":[]}`, "web"),
      ("POST", "/links", `{"visitor":"v1","account":"ann"}`, "web"),
      ("GET", "/funnels", "", "ana"),
      ("POST", "/funnels", one_step, "ana"),
      ("GET", path[..], "", "ana"),
      ("GET", totals[..], "", "ana"),
      ("PUT", path[..], one_step, "ana"),
      ("DELETE", path[..], "", "ana"),
    ] {
      expect anonymous().call(method, target, body).status() == 401
      for name in ["web", "ana"] {
        status = client(name).call(method, target, body).status()
        expect if allowed.contains(name) { 200 <= status <= 204 } else { status == 403 }
      }
    }
  })
}
