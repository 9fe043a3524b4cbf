// Works out how far each person got in a funnel, from the stored events and links.
part proofs/progress

import server/store
import ./attempts { Hit, Terms }
import ./event { Person }
import ./funnel { Funnel }
import ./meaning {
  history_of, is_attempt, is_furthest, is_last_start, is_progress, is_standing, owner,
}
import ./people { Histories, People }
import ./state { Event, EventKey, State }
import ./strangers { Strangers }

// Where one person stands. `attempt` is their furthest valid one, as the event for each step that
// it reached. `last_start` is when their latest valid attempt started, which may be another one.
// That leaves out any that start after the horizon, and so is none if they all do.
pub data Standing { attempt: List<Hit>, last_start: Moment? }

// It has nobody who reached no step.
pub type Progress = Map<Person, Standing>

// Counts the attempts that started at `opens` or later, and before `closes`.
pub fn in_funnel(
  state: State,
  definition: Funnel,
  opens: Moment,
  closes: Moment,
  horizon: Moment,
) -> Progress {
  // `State.rules` proves that the condition holds of every state that the server saves.
  claim if state.numbers_each_event() {
    is_progress(state, definition, opens, closes, horizon, result)
  }

  // A claimed visitor is never counted beside their account.
  claim every person, _ in result { not is_claimed(state, person) }

  time_limit = Duration.from_seconds(definition.time_limit_seconds)
  terms = Terms { step_count: definition.steps.size, time_limit, opens, closes, horizon }
  gathered = read_hits(state, definition, terms)
  spec histories = gathered
  progress = of_each(gathered, terms)
  proof if state.numbers_each_event() {
    furthest_among_stored(state, definition, terms, histories, progress)
  }

  progress
}

// Reads just the events that could be part of an attempt. The period's come first, since they say
// whose later ones are needed.
fn read_hits(state: State, definition: Funnel, terms: Terms) -> Histories {
  claim every person, _ in result { not is_claimed(state, person) }
  claim has_all_needed(result, state, definition, terms)
  claim if state.numbers_each_event() {
    every _, hits in result { has_no_repeat(hits) }
  }

  // Nothing is held for someone whose events all come after the period.
  claim every person, _ in result {
    any hit in history_of(state, definition, person) { hit.time < terms.closes }
  }

  var people = People()
  read_span(edit people, state, definition, terms, :period)
  spec in_period = people.histories
  read_span(edit people, state, definition, terms, :afterwards)
  prove every person, _ in people.histories {
    any hit in history_of(state, definition, person) { hit.time < terms.closes }
  } by {
    prove has_hit(people.histories, person, (people.histories.get(person) else [])[0])
    spec first = (in_period.get(person) else [])[0]
    prove has_hit(in_period, person, first)
    history_is_own(state, definition, person)
    prove history_of(state, definition, person).has(first)
  }

  people.into_histories()
}

// Afterwards lasts for as long as an attempt that starts in the period can.
type Span = period | afterwards

fn read_span(edit people: People, state: State, definition: Funnel, terms: Terms, span: Span) {
  proved require people.follows_links(state)
  proved require has_only_outside(people.histories, state, definition, terms, span)
  claim people.follows_links(state)
  claim every person: Person {
    every hit: Hit {
      has_hit(people.histories, person, hit)
        == (has_hit(old people.histories, person, hit)
          or (span.covers(hit.time, terms)
            and span.admits(old people.histories, person)
            and is_own(state, definition, person, hit)))
    }
  }

  claim are_tidy(people.histories, state)

  spec before = people.histories
  spec var seen = SpecSet<EventKey>()  // the keys that have been read
  var strangers = Strangers()
  names = definition.event_names()
  for name in names {
    invariant people.follows_links(state) and are_tidy(people.histories, state)
    invariant span is :period or strangers.are_outside(state, people.histories)
    invariant has_just(people.histories, before, state, definition, span, seen)
    invariant every key: EventKey {
      seen.has(key)
        == (names.has(key.0) and not _rest.has(key.0) and is_to_read(state, key, terms, span))
    }

    spec earlier = seen
    for row in events_named(state, name, terms, span) {
      invariant people.follows_links(state) and are_tidy(people.histories, state)
      invariant span is :period or strangers.are_outside(state, people.histories)
      invariant has_just(people.histories, before, state, definition, span, seen)
      invariant every key: EventKey {
        seen.has(key)
          == (earlier.has(key)
            or (key.0 == name
              and is_to_read(state, key, terms, span)
              and not _rest.rows_left().has(key)))
      }

      (_, time, arrival) = row.key()
      proof unseen_arrival_is_new(
        people.histories,
        before,
        state,
        definition,
        terms,
        span,
        seen,
        row.key(),
      )
      spec seen = seen.with_key(row.key())
      saved = row.value()
      hit = definition.hit(name, time, arrival, saved.properties) else continue
      match span {
        :period => people.add(state, saved.person, hit)
        :afterwards => people.add_if_here(state, saved.person, hit, edit strangers)
      }
    }
  }
}

// Walks the events that have this name, and are in this span.
fn events_named(
  state: State,
  name: Str,
  terms: Terms,
  span: Span,
) -> store.Iter<EventKey, Event, store.OnDisk> {
  claim not result.has_started and result.plan.is_exact and not result.plan.is_limited
  claim identical(result.rows_left(), result.plan.rows)
  claim every key: EventKey {
    identical(
      result.plan.rows.get(key),
      if key.0 == name and span.covers(key.1, terms) { state.events.row(key) } else { none },
    )
  }

  ends = terms.closes + terms.time_limit
  proof bounds(name, terms.opens)
  proof bounds(name, terms.closes)
  proof bounds(name, ends)
  named = state.events.all().under(name)
  match span {
    :period => named.from((name, terms.opens)).before(some((name, terms.closes)))
    :afterwards => named.from((name, terms.closes)).through((name, ends))
  }
}

spec fn is_claimed(state: State, person: Person) -> Bool {
  person is :visitor(visitor) and state.links.row(visitor) is not none
}

fn of_each(take people: Histories, terms: Terms) -> Progress {
  claim every person, _ in result { (old people).has(person) }
  claim every person, hits in old people {
    if has_no_repeat(hits) { is_standing(hits, terms, result.get(person)) }
  }

  var progress = Progress()
  spec var done = 0
  spec all = people.entry_list()
  for person, hits in take people {
    invariant every at in done..all.size { not progress.has(all[at].key) }

    // Everyone so far has their furthest attempt.
    invariant every at in 0..done {
      if has_no_repeat(all[at].value) {
        is_standing(all[at].value, terms, progress.get(all[at].key))
      }
    }

    prove all[done].key == person and all[done].value == hits
    spec done += 1
    standing = standing_of(hits, terms) else continue
    progress[person] = standing
  }

  progress
}

fn standing_of(take hits: List<Hit>, terms: Terms) -> Standing? {
  claim if has_no_repeat(old hits) { is_standing(old hits, terms, result) }

  // No delay is negative, or longer than the time limit.
  claim if result is some(Standing { attempt, .. }) {
    every later, hit in attempt {
      every earlier in 0..later { 0s <= hit.time - attempt[earlier].time <= terms.time_limit }
    }
  }

  timeline = attempts.timeline_of(hits)
  found = attempts.search(timeline, terms)
  proof if has_no_repeat(old hits) {
    positions_give_furthest(old hits, timeline, terms, found.furthest)
  }

  if found.furthest.is_empty() { return none }
  last_start = found.latest.first().map(at => timeline[at].time)
  proof if has_no_repeat(old hits) {
    positions_give_last_start(old hits, timeline, terms, found.latest)
  }

  Standing { attempt: found.furthest.map(at => timeline[at]), last_start }
}
