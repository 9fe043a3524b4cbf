// A plain model of the service, and random cases to compare the two on. It tries every choice of a
// person's events, and shares no code with the service.
import json
import random { Rng }

// `person` is as in "visitor 1", and `size` is the event's only property.
pub data Act { name: Text, time: Moment, person: Text, size: Int? }

pub table Check | filters: Str {
  anything      | `[]`
  large         | `[{"property":"size","op":"at_least","value":2}]`
  not_one       | `[{"property":"size","op":"not_equals","value":1}]`
  odd           | `[{"property":"size","op":"one_of","values":[3.0,"2",1]}]`
  two           | `[{"property":"size","op":"greater_than","value":1},{"property":"size","op":"less_than","value":3}]`
}

pub data Wanted { name: Text, check: Check }

// `acts` are in the order that they arrive, and `links` has each claimed visitor's account.
pub data Case {
  steps: List<Wanted>,
  disqualifiers: List<Wanted>,
  limit_seconds: Int,
  acts: List<Act>,
  links: Map<Text, Text>,
}

// The start of 2027-01-02.
pub const midnight = Moment.from_seconds(1_798_848_000)

// Few names and people, so that they overlap. One name is the start of another.
const names: List<Text> = ["a", "a", "ab", "ab", "b"]

fn random_wanted(edit rng: Rng) -> Wanted {
  check: Check = if rng.below(2) == 0 { :anything } else { Check.all[rng.below(Check.all.size)] }
  Wanted { name: names[rng.below(names.size)], check }
}

// Its time is near midnight, and is often within a microsecond of another's, or of a time limit.
fn random_act(edit rng: Rng) -> Act {
  micros = [0, 0, 0, 1, -1, rng.below(1_000_000)][rng.below(6)]
  Act {
    name: names[rng.below(names.size)],
    time: midnight + 1s * (rng.below(12) - 6) + 1us * micros,
    person: "{["visitor", "visitor", "account"][rng.below(3)]} {rng.below(3)}",
    size: [none, some(1), some(2), some(3)][rng.below(4)],
  }
}

pub fn random_case(edit rng: Rng) -> Case {
  var links = Map<Text, Text>()
  for visitor in 0..3 {
    if rng.below(2) == 0 { links["{visitor}"] = "{rng.below(2)}" }
  }

  Case {
    steps: List.filled_by(1 + rng.below(4), _ => random_wanted(edit rng)),
    disqualifiers: List.filled_by(max(rng.below(4) - 1, 0), _ => random_wanted(edit rng)),
    limit_seconds: 1 + rng.below(6),
    acts: List.filled_by(rng.below(50), _ => random_act(edit rng)),
    links,
  }
}

// An event is its id and what happened. Who sent it is no part of it.
pub data Posted { id: Int, act: Act }

// It's often one that was sent before, or that differs from one in just one part.
pub fn random_posted(edit rng: Rng, sent: [Posted]) -> Posted {
  other = Posted { id: rng.below(12), act: random_act(edit rng) }
  var posted = rng.choice(sent) else return other
  match rng.below(12) {
    0 | 1 => return other
    2 => posted.id = other.id
    3 => posted.act.name = other.act.name
    4 => posted.act.time += 1us
    5 => posted.act.person = other.act.person
    6 => posted.act.size = other.act.size
    else => {}
  }

  posted
}

// A batch's counts, or the position of the event that it's refused for.
pub type Outcome = accepted(added: Int, repeated: Int) | id_reused(Int)

// The saved events in the order that they arrived, and the ids that each application has used up.
pub data Ledger { events: List<Posted> = [], used: List<(Text, Int)> = [] }

pub fn Ledger.post(edit self, sender: Str, batch: [Posted]) -> Outcome {
  var next = copy self
  for at, posted in batch {
    if next.events.has(posted) { continue }
    if next.used.has((sender, posted.id)) { return :id_reused(at) }
    next.events.push(posted)
    next.used.push((sender, posted.id))
  }

  added = next.events.size - @events.size
  self = next
  :accepted(added, batch.size - added)
}

fn matchers_json(matchers: [Wanted]) -> Text {
  items = matchers.map(each => "\{\"event\":\"{each.name}\",\"filters\":{each.check.filters}}")
  "[{items.join(",")}]"
}

pub fn Case.funnel_json(self) -> Text {
  "\{\"name\":\"f\",\"steps\":{matchers_json(@steps)},\"time_limit_seconds\":{@limit_seconds},"
    + "\"disqualifiers\":{matchers_json(@disqualifiers)}}"
}

pub fn Act.properties_json(self) -> Text {
  if @size is some(size) { json.object().put("size", size).finish() } else { `{}` }
}

fn Act.is_like(self, wanted: Wanted) -> Bool {
  @name == wanted.name and match wanted.check {
    :anything => true
    :large => @size is some(2 | 3)
    :not_one => @size is not some(1)
    :odd => @size is some(1 | 3)
    :two => @size is some(2)
  }
}

pub fn Case.owner(self, act: Act) -> Text {
  visitor = act.person.strip_prefix("visitor ") else return act.person
  if @links.get(visitor) is some(account) { "account {account}" } else { act.person }
}

// Every way to pick one act for each of the first few steps. The shorter ways come first, and ways
// of one length are in order of their first act, then their second, and so on.
fn Case.choices(self, own: [Act]) -> List<List<Size>> {
  var all = List<List<Size>>(), shorter: List<List<Size>> = [[]]
  for step in @steps {
    var longer = List<List<Size>>()
    for picks in shorter {
      for at, act in own {
        if act.is_like(step) and picks.all(earlier => earlier < at) { longer.push(picks + [at]) }
      }
    }

    all.extend(longer)
    shorter = longer
  }

  all
}

fn Case.allows(self, own: [Act], picks: [Size]) -> Bool {
  (first, last) = (picks[0], picks[picks.size - 1])
  deadline = own[first].time + 1s * @limit_seconds
  under_way = if picks.size == @steps.size { own[first..last + 1] } else { own[first..] }
  own[last].time <= deadline
    and not under_way.any(
      act => act.time <= deadline and @disqualifiers.any(bad => act.is_like(bad))
    )
}

// A person's furthest attempt, and when each of their valid ones started.
data Tries { furthest: List<Act> = [], starts: List<Moment> = [] }

// Everyone who made an attempt that started from `opens` and before `closes`.
fn Case.tries(self, opens: Moment, closes: Moment) -> Map<Text, Tries> {
  var people = Map<Text, Tries>()
  for person, own in @acts.sorted_by(act => act.time).group_by(act => @owner(act)) {
    for picks in @choices(own) {
      if not (opens <= own[picks[0]].time < closes and @allows(own, picks)) { continue }
      edit tries = people.get_or_insert(person, Tries {})
      tries.starts.push(own[picks[0]].time)
      if picks.size > tries.furthest.size { tries.furthest = picks.map(at => own[at]) }
    }
  }

  people
}

// When each person reached each step.
pub fn Case.progress(self, opens: Moment, closes: Moment) -> Map<Text, List<Moment>> {
  Map.of_pairs(
    @tries(opens, closes).map((who, tries) => (who, tries.furthest.map(act => act.time)))
  )
}

// Drops the least and the greatest until one or two are left, and takes their mean.
fn median_ms(micros: [Int]) -> Int {
  var left = micros.sorted()
  while left.size > 2 { left = copy left[1..left.size - 1] }

  left.sum() / (left.size * 1_000)
}

// These people's steps. They have `pending` if there's a time to judge it by.
fn Case.steps_json(self, people: [Tries], has_delays: Bool, now: Moment?) -> Text {
  var remaining = copy people, steps = List<Text>()
  for step, wanted in @steps {
    dropped = remaining.filter(tries => tries.furthest.size <= step)
    remaining.retain(tries => tries.furthest.size > step)
    var line = json.object()
      .put("event", wanted.name)
      .put("people", remaining.size)
      .put("dropped", dropped.size)
    if has_delays and step > 0 and not remaining.is_empty() {
      for (name, since) in [("previous", step - 1), ("start", 0)] {
        delays = remaining.map(tries => {
          tries.furthest[step].time.micros() - tries.furthest[since].time.micros()
        })

        line = line.put("median_ms_since_{name}", median_ms(delays))
      }
    }

    if now is some(clock) {
      pending = dropped.count(tries => {
        tries.starts.any(start => start - 24h <= clock <= start + 1s * @limit_seconds)
      })

      line = line.put("pending", pending)
    }

    steps.push(line.finish())
  }

  "\"steps\":[{steps.join(",")}]"
}

// The body of the reply to /report, or without the delays, to /totals.
pub fn Case.reply(self, opens: Moment, closes: Moment, has_delays: Bool) -> Text {
  "\{\"name\":\"f\",{@steps_json(@tries(opens, closes).values(), has_delays, none)}}"
}

// `step` is counted from 1.
pub type By = day | size(step: Int, limit: Int)

// The value of a person's group, as JSON. These few values sort as their JSON does.
fn Tries.value(self, by: By) -> Text {
  match by {
    :day => json.quote("{@furthest[0].time}".first_bytes(10))
    :size(step, _) => if @furthest.get(step - 1)?.size is some(size) { "{size}" } else { "null" }
  }
}

// The body of an analyst's reply to /breakdown, or without the delays, of a viewer's.
pub fn Case.breakdown(
  self,
  opens: Moment,
  closes: Moment,
  by: By,
  now: Moment,
  has_delays: Bool,
) -> Text {
  everyone = @tries(opens, closes).values()
  var groups = everyone.group_by(tries => tries.value(by)).entry_list(), other = ""
  groups.sort_by(group => group.key)
  if by is :size(_, limit) {
    groups.sort_by(group => -group.value.size)
    if groups.size > limit {
      pooled = groups.split_off(limit).flat_map(group => group.value)
      other = ",\"other\":\{{@steps_json(pooled, has_delays, now)}}"
    }
  }

  shown =
    groups.map(group => "\{\"value\":{group.key},{@steps_json(group.value, has_delays, now)}}")
  "\{\"name\":\"f\",{@steps_json(everyone, has_delays, now)},\"groups\":[{shown.join(",")}]{other}}"
}
