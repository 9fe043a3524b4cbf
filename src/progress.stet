// Works out how far each person got in a funnel, from the stored events and links.
part proofs/progress

import ./attempts { Hit, Terms }
import ./event { Person }
import ./funnel { Funnel }
import ./meaning { is_attempt, is_furthest }
import ./state { State }

// When each person's furthest valid attempt reached each step. It has nobody who reached none.
pub type Progress = Map<Person, List<Moment>>

// Counts the attempts that started at `opens` or later, and before `closes`.
pub fn in_funnel(state: State, definition: Funnel, opens: Moment, closes: Moment) -> Progress {
  // A claimed visitor is never counted beside their account.
  claim every person, _ in result { not is_claimed(state, person) }

  time_limit = Duration.from_seconds(definition.time_limit_seconds)
  terms = Terms { step_count: definition.steps.size, time_limit, opens, closes }
  of_each(join_claimed(state, read_hits(state, definition, terms)), terms)
}

// Reads just the events that could be part of an attempt, under whoever they were posted for.
fn read_hits(state: State, definition: Funnel, terms: Terms) -> Map<Person, List<Hit>> {
  var hits = Map<Person, List<Hit>>()
  ends = terms.closes + terms.time_limit
  for name in definition.event_names() {
    for row in state.events.all().from((name, terms.opens)).before((name, ends)) {
      (_, time, arrival) = row.key()
      saved = row.value()
      hit = definition.hit(name, time, arrival, saved.properties) else continue
      hits.get_or_insert(saved.person, []).push(hit)
    }
  }

  hits
}

// Moves each claimed visitor's events to the account that claimed them.
fn join_claimed(state: State, take posted: Map<Person, List<Hit>>) -> Map<Person, List<Hit>> {
  claim every person, _ in result { not is_claimed(state, person) }

  var joined = Map<Person, List<Hit>>()
  for person, hits in take posted {
    joined.get_or_insert(identify(state, person), []).append(hits)
  }

  joined
}

spec fn is_claimed(state: State, person: Person) -> Bool {
  person is :visitor(visitor) and state.links.row(visitor) is not none
}

fn identify(state: State, person: Person) -> Person {
  claim if person is :visitor(visitor) and state.links.row(visitor) is some(account) {
    result is :account(owner) and owner == account
  } else {
    result == person
  }

  if person is :visitor(visitor) and state.links.get(visitor) is some(account) {
    return :account(account)
  }

  person
}

fn of_each(take people: Map<Person, List<Hit>>, terms: Terms) -> Progress {
  claim every person, _ in result { (old people).has(person) }

  var progress = Map<Person, List<Moment>>()
  for person, hits in take people {
    times = step_times(hits, terms)
    if not times.is_empty() { progress[person] = times }
  }

  progress
}

spec fn has_no_repeat(hits: [Hit]) -> Bool { hits.all_distinct(hit => hit.arrival) }

fn step_times(take hits: List<Hit>, terms: Terms) -> List<Moment> {
  claim if has_no_repeat(old hits) { is_furthest(old hits, terms, result) }

  // No delay is negative, or longer than the time limit.
  claim every later in 0..result.size {
    every earlier in 0..later { 0s <= result[later] - result[earlier] <= terms.time_limit }
  }

  timeline = attempts.timeline_of(hits)
  picks = attempts.furthest(timeline, terms)
  proof if has_no_repeat(old hits) { positions_give_furthest(old hits, timeline, terms, picks) }
  picks.map(at => timeline[at].time)
}
