import json
import random
import ./event
import ./model
import ./state { Event }
import ./stored { stored }

// Two steps share a name, and so do a step and the disqualifier.
const definition = `{"name":"f","steps":[{"event":"a"},{"event":"b"},{"event":"a"}],"time_limit_seconds":6,"disqualifiers":[{"event":"b","filters":[{"property":"bad","op":"is_set"}]}]}`

data Act { second: Int, name: Text, is_bad: Bool, by: Person }

// Tries every choice of one, two or three of a person's acts. It shares no code with the service.
fn model_steps_reached(acts: [Act], opens: Int, closes: Int) -> Int {
  var best = 0
  for first, start in acts {
    if start.name != "a" or start.second < opens or start.second >= closes { continue }
    in_time = acts[first + 1..].filter(act => act.second <= start.second + 6)
    is_clean = not in_time.any(act => act.is_bad)
    if is_clean {
      best = max(best, if in_time.any(act => act.name == "b") { 2 } else { 1 })
    }

    for last, act in in_time {
      between = in_time[..last]
      if act.name == "a" and between.any(b => b.name == "b") and not between.any(b => b.is_bad) {
        best = 3
      }
    }
  }

  best
}

test "progress agrees with a plain model, whatever the links and the order of arrival" (seed: u64) {
  var rng = random.new(seed), state = State {}, owners = Map<Person, Person>(), acts = List<Act>()
  for visitor in 0..3 {
    if rng.below(3) == 0 { continue }
    account = "{rng.below(2)}"
    state.links.insert("{visitor}", account)
    owners[:visitor("{visitor}")] = :account(account)
  }

  for arrival in 0..rng.below(40) {
    who = "{rng.below(3)}"
    name = ["a", "a", "b", "b", "other"][rng.below(5)]
    by: Person = if rng.below(3) == 0 { :account(who) } else { :visitor(who) }
    act = Act { second: rng.below(25), name, is_bad: name == "b" and rng.below(4) == 0, by }
    properties = json.decode<event.Properties>(if act.is_bad { `{"bad":true}` } else { `{}` })
    row = Event { sender: "web", id: "{arrival}", person: by, properties }
    state.events.insert((name, Moment.from_seconds(act.second), arrival), row)
    acts.push(Act { ..act, by: owners.get(by) else by })
  }

  (opens, closes) = (rng.below(5), 10 + rng.below(20))
  var expected = Map<Person, Int>()
  for person, own in acts.sorted_by(act => act.second).group_by(act => act.by) {
    reached = model_steps_reached(own, opens, closes)
    if reached > 0 { expected[person] = reached }
  }

  funnel = json.decode<Funnel>(definition)
  window = Window { opens: Moment.from_seconds(opens), closes: Moment.from_seconds(closes) }
  progress = progress_in(state, funnel, window)
  expect Map.of_pairs(progress.map((person, standing) => (person, Int(standing.furthest.size))))
    == expected
}

table label(person: Person) -> Text {
  :visitor(id) => "visitor {id}"
  :account(id) => "account {id}"
}

test "in any funnel, each person's times are those of the model's furthest attempt" (seed: u64) {
  var rng = random.new(seed)
  for _ in 0..5 {
    case = model.random_case(edit rng)
    funnel = json.decode<Funnel>(case.funnel_json())
    (opens, closes) = (model.midnight - 1s * rng.below(8), model.midnight + 1s * rng.below(8))
    progress = progress_in(stored(case), funnel, Window { opens, closes, horizon: model.midnight })
    times =
      progress.map((person, standing) => (label(person), standing.furthest.map(hit => hit.time)))
    expect Map.of_pairs(times) == case.progress(opens, closes)
  }
}

// The number of links decides at which point, if any, they're all read instead of being looked up.
test "people who only come after a period never change it, however they're linked" (seed: u64) {
  var rng = random.new(seed)
  for _ in 0..5 {
    case = model.random_case(edit rng)
    (opens, closes) = (model.midnight - 1s * rng.below(8), model.midnight - 1s * rng.below(4))
    var crowded = copy case
    for n in 0..rng.below(100) { crowded.links["late {n}"] = "late {rng.below(5)}" }
    for act in case.acts {
      person = "{["visitor", "visitor", "account"][rng.below(3)]} late {rng.below(20)}"
      crowded.acts.push(model.Act { ..act, person, time: closes + 1s * rng.below(4) })
    }

    progress = progress_in(stored(crowded), json.decode<Funnel>(case.funnel_json()), Window {
      opens,
      closes,
      horizon: model.midnight,
    })

    times =
      progress.map((person, standing) => (label(person), standing.furthest.map(hit => hit.time)))
    expect Map.of_pairs(times) == case.progress(opens, closes)
  }
}
