// Works out how far each person got in a funnel, from the stored events and links.
part proofs/progress

import server/store
import ./attempts { Hit, Terms }
import ./event { Person }
import ./funnel { Funnel }
import ./meaning {
  history_of, is_attempt, is_furthest, is_last_start, is_progress, is_standing, owner,
}
import ./state { Event, EventKey, State }

// Where one person stands. `attempt` is their furthest valid one, as the event for each step that
// it reached. `last_start` is when their latest valid attempt started, which may be another one.
pub data Standing { attempt: List<Hit>, last_start: Moment }

// It has nobody who reached no step.
pub type Progress = Map<Person, Standing>

// Counts the attempts that started at `opens` or later, and before `closes`.
pub fn in_funnel(state: State, definition: Funnel, opens: Moment, closes: Moment) -> Progress {
  // `State.rules` proves that the condition holds of every state that the server saves.
  claim if state.numbers_each_event() { is_progress(state, definition, opens, closes, result) }

  // A claimed visitor is never counted beside their account.
  claim every person, _ in result { not is_claimed(state, person) }

  time_limit = Duration.from_seconds(definition.time_limit_seconds)
  terms = Terms { step_count: definition.steps.size, time_limit, opens, closes }
  joined = join_claimed(state, read_hits(state, definition, terms))
  spec histories = joined
  progress = of_each(joined, terms)
  proof if state.numbers_each_event() {
    furthest_among_stored(state, definition, terms, histories, progress)
  }

  progress
}

// Each person's events, in any order.
type Histories = Map<Person, List<Hit>>

// Reads just the events that could be part of an attempt, under whoever they were posted for.
fn read_hits(state: State, definition: Funnel, terms: Terms) -> Histories {
  claim every person: Person {
    every hit: Hit {
      has_hit(result, person, hit)
        == (is_in_reach(hit.time, terms)
          and any key: EventKey { stored_as(state, definition, key, person, hit) })
    }
  }

  claim if state.numbers_each_event() { has_each_once(result) }

  // Nothing is held for someone whose events all come after the period.
  claim every source, _ in result {
    any hit in history_of(state, definition, owner(state, source)) { hit.time < terms.closes }
  }

  var hits = Histories()
  spec var seen = SpecSet<EventKey>()  // the keys that have been read
  names = definition.event_names()
  for name in names {
    invariant has_just(hits, state, definition, seen)
    invariant every key: EventKey {
      seen.has(key) == (names.has(key.0) and not _rest.has(key.0) and is_to_read(state, key, terms))
    }

    spec earlier = seen
    for row in events_named(state, name, terms) {
      invariant has_just(hits, state, definition, seen)
      invariant every key: EventKey {
        seen.has(key)
          == (earlier.has(key)
            or (key.0 == name and is_to_read(state, key, terms) and not _rest.rows_left().has(key)))
      }

      (_, time, arrival) = row.key()
      proof unseen_arrival_is_new(hits, state, definition, seen, row.key())
      spec seen = seen.with_key(row.key())
      saved = row.value()
      hit = definition.hit(name, time, arrival, saved.properties) else continue
      hits.get_or_insert(saved.person, []).push(hit)
    }
  }

  hits
}

// Walks the events that have this name, and are in reach of an attempt that starts in the period.
fn events_named(
  state: State,
  name: Str,
  terms: Terms,
) -> store.Iter<EventKey, Event, store.OnDisk> {
  claim not result.has_started and result.plan.is_exact and not result.plan.is_limited
  claim identical(result.rows_left(), result.plan.rows)
  claim every key: EventKey {
    identical(
      result.plan.rows.get(key),
      if key.0 == name and is_in_reach(key.1, terms) { state.events.row(key) } else { none },
    )
  }

  ends = terms.closes + terms.time_limit
  proof bounds(name, terms.opens)
  proof bounds(name, ends)
  state.events.all().under(name).from((name, terms.opens)).through((name, ends))
}

// Moves each claimed visitor's events to the account that claimed them.
fn join_claimed(state: State, take posted: Histories) -> Histories {
  claim every person, _ in result { not is_claimed(state, person) }

  // A person has all that was posted for them and for their visitors, and nobody else's.
  claim every person: Person {
    every hit: Hit {
      has_hit(result, person, hit) == any source: Person {
        owner(state, source) == person and has_hit(old posted, source, hit)
      }
    }
  }

  claim if has_each_once(old posted) {
    every _, hits in result { has_no_repeat(hits) }
  }

  var joined = Histories()
  spec var done = 0
  spec sources = posted.entry_list()
  for person, hits in take posted {
    // Each person has the events of just those of their sources that are done.
    invariant every whose: Person {
      every hit: Hit {
        has_hit(joined, whose, hit) == any at in 0..done {
          owner(state, sources[at].key) == whose and sources[at].value.has(hit)
        }
      }
    }

    // Two sources share no event, so joining them repeats none.
    invariant if has_each_once(old posted) {
      every _, own in joined { has_no_repeat(own) }
    }

    prove sources[done].key == person and sources[done].value == hits
    prove if has_each_once(old posted) {
      every whose, own in joined {
        every hit in own {
          has_hit(joined, whose, hit) and not any same in hits { same.arrival == hit.arrival }
        }
      }
    }

    spec done += 1
    joined.get_or_insert(identify(state, person), []).append(hits)
  }

  joined
}

spec fn is_claimed(state: State, person: Person) -> Bool {
  person is :visitor(visitor) and state.links.row(visitor) is not none
}

fn identify(state: State, person: Person) -> Person {
  claim result == owner(state, person)

  if person is :visitor(visitor) and state.links.get(visitor) is some(account) {
    return :account(account)
  }

  person
}

fn of_each(take people: Histories, terms: Terms) -> Progress {
  claim every person, _ in result { (old people).has(person) }
  claim every person, hits in old people {
    if has_no_repeat(hits) { is_standing(hits, terms, result.get(person)) }
  }

  var progress = Progress()
  spec var done = 0
  spec all = people.entry_list()
  for person, hits in take people {
    invariant every at in done..all.size { not progress.has(all[at].key) }

    // Everyone so far has their furthest attempt.
    invariant every at in 0..done {
      if has_no_repeat(all[at].value) {
        is_standing(all[at].value, terms, progress.get(all[at].key))
      }
    }

    prove all[done].key == person and all[done].value == hits
    spec done += 1
    standing = standing_of(hits, terms) else continue
    progress[person] = standing
  }

  progress
}

fn standing_of(take hits: List<Hit>, terms: Terms) -> Standing? {
  claim if has_no_repeat(old hits) { is_standing(old hits, terms, result) }

  // No delay is negative, or longer than the time limit.
  claim if result is some(Standing { attempt, .. }) {
    every later, hit in attempt {
      every earlier in 0..later { 0s <= hit.time - attempt[earlier].time <= terms.time_limit }
    }
  }

  timeline = attempts.timeline_of(hits)
  found = attempts.search(timeline, terms)
  proof if has_no_repeat(old hits) {
    positions_give_furthest(old hits, timeline, terms, found.furthest)
  }

  last_start = timeline[try found.latest.first()].time
  proof if has_no_repeat(old hits) {
    positions_give_last_start(old hits, timeline, terms, found.latest)
  }

  Standing { attempt: found.furthest.map(at => timeline[at]), last_start }
}
