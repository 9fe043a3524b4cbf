// Works out how far each person got in a funnel, from the stored events and links.
part proofs/progress

import server/store
import ./attempts { Hit, Terms }
import ./event { Person }
import ./funnel { Funnel }
import ./meaning { is_attempt, is_furthest }
import ./state { Event, EventKey, State }

// When each person's furthest valid attempt reached each step. It has nobody who reached none.
pub type Progress = Map<Person, List<Moment>>

// Counts the attempts that started at `opens` or later, and before `closes`.
pub fn in_funnel(state: State, definition: Funnel, opens: Moment, closes: Moment) -> Progress {
  // A claimed visitor is never counted beside their account.
  claim every person, _ in result { not is_claimed(state, person) }

  time_limit = Duration.from_seconds(definition.time_limit_seconds)
  terms = Terms { step_count: definition.steps.size, time_limit, opens, closes }
  of_each(join_claimed(state, read_hits(state, definition, terms)), terms)
}

// Each person's events, in any order.
type Histories = Map<Person, List<Hit>>

spec fn has_hit(histories: Histories, person: Person, hit: Hit) -> Bool {
  histories.get(person) is some(hits) and hits.has(hit)
}

// Whether the event under this key was posted for this very visitor or account, and means `hit`.
spec fn stored_as(
  state: State,
  definition: Funnel,
  key: EventKey,
  person: Person,
  hit: Hit,
) -> Bool {
  state.events.row(key) is some(saved)
    and saved.person == person
    and definition.hit(key.0, key.1, key.2, saved.properties) == hit
}

spec fn is_in_reach(time: Moment, terms: Terms) -> Bool {
  terms.opens <= time and time - terms.closes <= terms.time_limit
}

// Reads just the events that could be part of an attempt, under whoever they were posted for.
fn read_hits(state: State, definition: Funnel, terms: Terms) -> Histories {
  claim every person: Person {
    every hit: Hit {
      has_hit(result, person, hit)
        == (is_in_reach(hit.time, terms)
          and any key: EventKey { stored_as(state, definition, key, person, hit) })
    }
  }

  claim if state.numbers_each_event() {
    every _, own in result { has_no_repeat(own) }
  }

  var hits = Histories()
  spec var seen = SpecSet<EventKey>()
  names = definition.event_names()
  for name in names {
    invariant has_just(hits, state, definition, seen)
    invariant every key: EventKey {
      seen.has(key) == (names.has(key.0) and not _rest.has(key.0) and is_to_read(state, key, terms))
    }

    spec earlier = seen
    for row in events_named(state, name, terms) {
      invariant has_just(hits, state, definition, seen)
      invariant every key: EventKey {
        seen.has(key)
          == (earlier.has(key)
            or (key.0 == name and is_to_read(state, key, terms) and not _rest.rows_left().has(key)))
      }

      (_, time, arrival) = row.key()
      proof unseen_arrival_is_new(hits, state, definition, seen, row.key())
      spec seen = seen.with_key(row.key())
      saved = row.value()
      hit = definition.hit(name, time, arrival, saved.properties) else continue
      hits.get_or_insert(saved.person, []).push(hit)
    }
  }

  hits
}

spec fn is_to_read(state: State, key: EventKey, terms: Terms) -> Bool {
  state.events.row(key) is not none and is_in_reach(key.1, terms)
}

fn events_named(
  state: State,
  name: Str,
  terms: Terms,
) -> store.Iter<EventKey, Event, store.OnDisk> {
  claim not result.has_started and result.plan.is_exact and not result.plan.is_limited
  claim identical(result.rows_left(), result.plan.rows)
  claim every key: EventKey {
    identical(
      result.plan.rows.get(key),
      if key.0 == name and is_in_reach(key.1, terms) { state.events.row(key) } else { none },
    )
  }

  ends = terms.closes + terms.time_limit
  proof bounds(name, terms.opens)
  proof bounds(name, ends)
  state.events.all().under(name).from((name, terms.opens)).through((name, ends))
}

// Moves each claimed visitor's events to the account that claimed them.
fn join_claimed(state: State, take posted: Map<Person, List<Hit>>) -> Map<Person, List<Hit>> {
  claim every person, _ in result { not is_claimed(state, person) }

  var joined = Map<Person, List<Hit>>()
  for person, hits in take posted {
    joined.get_or_insert(identify(state, person), []).append(hits)
  }

  joined
}

spec fn is_claimed(state: State, person: Person) -> Bool {
  person is :visitor(visitor) and state.links.row(visitor) is not none
}

fn identify(state: State, person: Person) -> Person {
  claim if person is :visitor(visitor) and state.links.row(visitor) is some(account) {
    result is :account(owner) and owner == account
  } else {
    result == person
  }

  if person is :visitor(visitor) and state.links.get(visitor) is some(account) {
    return :account(account)
  }

  person
}

fn of_each(take people: Map<Person, List<Hit>>, terms: Terms) -> Progress {
  claim every person, _ in result { (old people).has(person) }

  var progress = Map<Person, List<Moment>>()
  for person, hits in take people {
    times = step_times(hits, terms)
    if not times.is_empty() { progress[person] = times }
  }

  progress
}

spec fn has_no_repeat(hits: [Hit]) -> Bool { hits.all_distinct(hit => hit.arrival) }

fn step_times(take hits: List<Hit>, terms: Terms) -> List<Moment> {
  claim if has_no_repeat(old hits) { is_furthest(old hits, terms, result) }

  // No delay is negative, or longer than the time limit.
  claim every later in 0..result.size {
    every earlier in 0..later { 0s <= result[later] - result[earlier] <= terms.time_limit }
  }

  timeline = attempts.timeline_of(hits)
  picks = attempts.furthest(timeline, terms)
  proof if has_no_repeat(old hits) { positions_give_furthest(old hits, timeline, terms, picks) }
  picks.map(at => timeline[at].time)
}
