import json
import random
import ./model { Act, Case, Wanted, midnight }
import ./stored { stored }

table label(person: Person) -> Text {
  :visitor(id) => "visitor {id}"
  :account(id) => "account {id}"
}

// When each person reached each step.
fn times_in(case: Case, window: Window) -> Map<Text, List<Moment>> {
  progress = progress_in(stored(case), json.decode<Funnel>(case.funnel_json()), window)
  Map.of_pairs(
    progress.map((person, standing) => (label(person), standing.furthest.map(hit => hit.time)))
  )
}

// Two steps share a name, and so do a step and the disqualifier, which is a `b` that has a size.
fn random_aba_case(edit rng: random.Rng) -> Case {
  var links = Map<Text, Text>()
  for visitor in 0..3 {
    if rng.below(3) != 0 { links["{visitor}"] = "{rng.below(2)}" }
  }

  acts = List.filled_by(rng.below(40), _ => {
    name = ["a", "a", "b", "b", "other"][rng.below(5)]
    Act {
      name,
      time: midnight + 1s * rng.below(25),
      person: "{["visitor", "visitor", "account"][rng.below(3)]} {rng.below(3)}",
      size: if name == "b" and rng.below(4) == 0 { 2 } else { none },
    }
  })

  Case {
    steps: ["a", "b", "a"].map(name => Wanted { name, check: :anything }),
    disqualifiers: [Wanted { name: "b", check: :large }],
    limit_seconds: 6,
    acts,
    links,
  }
}

// Tries every choice of one, two or three of a person's acts in that funnel. It shares no code with
// the service, or with the search in model.tests.
fn model_steps_reached(acts: [Act], opens: Moment, closes: Moment) -> Int {
  var best = 0
  for first, start in acts {
    if start.name != "a" or start.time < opens or start.time >= closes { continue }
    in_time = acts[first + 1..].filter(act => act.time <= start.time + 6s)
    if in_time.all(act => act.size is none) {
      best = max(best, if in_time.any(act => act.name == "b") { 2 } else { 1 })
    }

    for last, act in in_time {
      between = in_time[..last]
      if act.name == "a" and between.any(b => b.name == "b") and between.all(b => b.size is none) {
        best = 3
      }
    }
  }

  best
}

test "progress agrees with a plain model, whatever the links and the order of arrival" (seed: u64) {
  var rng = random.new(seed), expected = Map<Text, Int>()
  case = random_aba_case(edit rng)
  (opens, closes) = (midnight + 1s * rng.below(5), midnight + 1s * (10 + rng.below(20)))
  for person, own in case.acts.sorted_by(act => act.time).group_by(act => case.owner(act)) {
    reached = model_steps_reached(own, opens, closes)
    if reached > 0 { expected[person] = reached }
  }

  times = times_in(case, Window { opens, closes })
  expect Map.of_pairs(times.map((person, own) => (person, Int(own.size)))) == expected
}

test "in any funnel, each person's times are those of the model's furthest attempt" (seed: u64) {
  var rng = random.new(seed)
  for _ in 0..5 {
    case = model.random_case(edit rng)
    (opens, closes) = (midnight - 1s * rng.below(8), midnight + 1s * rng.below(8))
    window = Window { opens, closes, horizon: midnight }
    expect times_in(case, window) == case.progress(opens, closes)
  }
}

// The number of links decides at which point, if any, they're all read instead of being looked up.
test "people who only come after a period never change it, however they're linked" (seed: u64) {
  var rng = random.new(seed)
  for _ in 0..5 {
    case = model.random_case(edit rng)
    (opens, closes) = (midnight - 1s * rng.below(8), midnight - 1s * rng.below(4))
    var crowded = copy case
    for n in 0..rng.below(100) { crowded.links["late {n}"] = "late {rng.below(5)}" }
    for act in case.acts {
      person = "{["visitor", "visitor", "account"][rng.below(3)]} late {rng.below(20)}"
      crowded.acts.push(Act { ..act, person, time: closes + 1s * rng.below(4) })
    }

    window = Window { opens, closes, horizon: midnight }
    expect times_in(crowded, window) == case.progress(opens, closes)
  }
}
