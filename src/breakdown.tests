import server/scenarios { Reply }
import ./clients { add_funnel, analyst, event_json_at, post_events, post_link, token_settings }
import ./main

with scenarios

fn with_server(scene: fn()) { scenarios.run(main.main, settings: token_settings, scene) }

const signup = `{"name":"Signup","steps":[{"event":"visit"},{"event":"form"},{"event":"done"}],"time_limit_seconds":3600,"disqualifiers":[{"event":"bot"}]}`

fn post(person: Str, name: Str, when: Str, properties: Str = `{}`) {
  id = "{person} {name} {when} {properties.percent_encode()}"
  expect post_events([event_json_at(id, name, person, when, properties)]).int_at("added") == 1
}

// Posts a few days of signups, and returns their funnel's path.
fn add_trial() -> Text {
  expect post_link("a", "ann").status() == 201
  for (person, name, when, properties) in [
    ("visitor a", "visit", "01-28T09:00", `{"campaign":"ads"}`),
    ("visitor a", "visit", "01-29T09:00", `{"campaign":"mail"}`),
    ("visitor a", "form", "01-29T09:01", `{"plan":"pro"}`),
    ("account ann", "done", "01-29T09:03", `{}`),
    ("visitor b", "visit", "01-28T23:59", `{"campaign":"ads"}`),
    ("visitor b", "form", "01-29T00:01", `{"plan":"free"}`),
    ("visitor c", "visit", "01-29T10:00", `{"campaign":"ads"}`),
    ("visitor c", "visit", "01-29T10:00", `{"campaign":"mail"}`),
    ("visitor c", "form", "01-29T10:04", `{"plan":"pro"}`),
    ("visitor c", "form", "01-29T10:05", `{"plan":"free"}`),
    ("visitor d", "visit", "02-01T09:00", `{"campaign":1}`),
    ("visitor d", "form", "02-01T09:10", `{}`),
    ("visitor e", "visit", "02-01T09:00", `{"campaign":1.0}`),
    ("visitor f", "visit", "02-01T09:00", `{"campaign":"1"}`),
    ("visitor g", "visit", "02-01T09:00", `{}`),
    ("visitor h", "visit", "02-01T09:00", `{"campaign":"spam"}`),
    ("visitor h", "bot", "02-01T09:01", `{}`),
  ] {
    post(person, name, "2024-{when}:00Z", properties)
  }

  add_funnel(signup)
}

fn ask(path: Str, asked: Str) -> Reply { analyst().get("{path}/breakdown?{asked}") }

// The people at each step, as in "2/1/0".
fn people(part: json.Node) -> Text {
  part.at("steps").items().map(step => "{step.at("people").int()}").join("/")
}

// The people of everyone, and then of each group.
fn outline(path: Str, asked: Str) -> Text {
  reply = json.parse(ask(path, asked).body)
  var parts: List<Text> = [people(reply.root())]
  for group in reply.at("groups").items() {
    parts.push("{group.at("value").json()} {people(group)}")
  }

  parts.join(", ")
}

test "each person is in the day, week or month when the attempt that counts started" {
  with_server(() => {
    path = add_trial()
    expect outline(path, "every=day")
      == `7/4/1, "2024-01-28" 1/1/0, "2024-01-29" 2/2/1, "2024-02-01" 4/1/0`
    expect outline(path, "every=week") == `7/4/1, "2024-01-22" 1/1/0, "2024-01-29" 6/3/1`
    expect outline(path, "every=month&from=2024-01-29")
      == `6/3/1, "2024-01-01" 2/2/1, "2024-02-01" 4/1/0`
    expect outline(path, "every=day&through=2023-12-31") == `0/0/0`

    // On its own, this day also has the visitor who did better on the next.
    expect outline(path, "every=day&through=2024-01-28") == `2/1/0, "2024-01-28" 2/1/0`
  })
}

test "the earliest and the latest event that can be posted each have their own day" {
  with_server(() => {
    path = add_funnel(signup.replace("3600", "{Int.max_value()}"))
    post("visitor last", "visit", "9999-12-31T23:59:59-23:59")
    post("visitor first", "visit", "0000-01-01T00:00:00+23:59")
    expect outline(path, "every=day") == `2/0/0, "-0001-12-31" 1/0/0, "+10000-01-01" 1/0/0`
  })
}
