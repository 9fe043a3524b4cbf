// Reads from the store the events that a result needs, and sorts them out by person.
part proofs/gathering

import server/store
import ./attempts { Hit, Terms }
import ./event { Person }
import ./funnel { Funnel }
import ./meaning { history_of, owner }
import ./people { Histories, People }
import ./state { Event, EventKey, State }
import ./strangers { Strangers }

// Reads just the events that could be part of an attempt. The period's come first, since they say
// whose later ones are needed.
pub fn read_hits(state: State, definition: Funnel, terms: Terms) -> Histories {
  claim every person, _ in result { not is_claimed(state, person) }
  claim has_all_needed(result, state, definition, terms)
  claim if state.numbers_each_event() {
    every _, hits in result { has_no_repeat(hits) }
  }

  // Nothing is held for someone whose events all come after the period.
  claim every person, _ in result {
    any hit in history_of(state, definition, person) { hit.time < terms.closes }
  }

  var people = People()
  read_span(edit people, state, definition, terms, :period)
  spec in_period = people.histories
  read_span(edit people, state, definition, terms, :afterwards)
  prove every person, _ in people.histories {
    any hit in history_of(state, definition, person) { hit.time < terms.closes }
  } by {
    prove has_hit(people.histories, person, (people.histories.get(person) else [])[0])
    spec first = (in_period.get(person) else [])[0]
    prove has_hit(in_period, person, first)
    history_is_own(state, definition, person)
    prove history_of(state, definition, person).has(first)
  }

  people.into_histories()
}

// Afterwards lasts for as long as an attempt that starts in the period can.
pub type Span = period | afterwards

fn read_span(edit people: People, state: State, definition: Funnel, terms: Terms, span: Span) {
  proved require people.follows_links(state)
  proved require has_only_outside(people.histories, state, definition, terms, span)
  claim people.follows_links(state)
  claim every person: Person {
    every hit: Hit {
      has_hit(people.histories, person, hit)
        == (has_hit(old people.histories, person, hit)
          or (span.covers(hit.time, terms)
            and span.admits(old people.histories, person)
            and is_own(state, definition, person, hit)))
    }
  }

  claim are_tidy(people.histories, state)

  spec before = people.histories
  spec var seen = SpecSet<EventKey>()  // the keys that have been read
  var strangers = Strangers()
  names = definition.event_names()
  for name in names {
    invariant people.follows_links(state) and are_tidy(people.histories, state)
    invariant span is :period or strangers.are_outside(state, people.histories)
    invariant has_just(people.histories, before, state, definition, span, seen)
    invariant every key: EventKey {
      seen.has(key)
        == (names.has(key.0) and not _rest.has(key.0) and is_to_read(state, key, terms, span))
    }

    spec earlier = seen
    for row in events_named(state, name, terms, span) {
      invariant people.follows_links(state) and are_tidy(people.histories, state)
      invariant span is :period or strangers.are_outside(state, people.histories)
      invariant has_just(people.histories, before, state, definition, span, seen)
      invariant every key: EventKey {
        seen.has(key)
          == (earlier.has(key)
            or (key.0 == name
              and is_to_read(state, key, terms, span)
              and not _rest.rows_left().has(key)))
      }

      (_, time, arrival) = row.key()
      proof unseen_arrival_is_new(
        people.histories,
        before,
        state,
        definition,
        terms,
        span,
        seen,
        row.key(),
      )
      spec seen = seen.with_key(row.key())
      saved = row.value()
      hit = definition.hit(name, time, arrival, saved.properties) else continue
      match span {
        :period => people.add(state, saved.person, hit)
        :afterwards => people.add_if_here(state, saved.person, hit, edit strangers)
      }
    }
  }
}

// Walks the events that have this name, and are in this span.
fn events_named(
  state: State,
  name: Str,
  terms: Terms,
  span: Span,
) -> store.Iter<EventKey, Event, store.OnDisk> {
  claim not result.has_started and result.plan.is_exact and not result.plan.is_limited
  claim identical(result.rows_left(), result.plan.rows)
  claim every key: EventKey {
    identical(
      result.plan.rows.get(key),
      if key.0 == name and span.covers(key.1, terms) { state.events.row(key) } else { none },
    )
  }

  ends = terms.closes + terms.time_limit
  proof bounds(name, terms.opens)
  proof bounds(name, terms.closes)
  proof bounds(name, ends)
  named = state.events.all().under(name)
  match span {
    :period => named.from((name, terms.opens)).before(some((name, terms.closes)))
    :afterwards => named.from((name, terms.closes)).through((name, ends))
  }
}

pub spec fn is_claimed(state: State, person: Person) -> Bool {
  person is :visitor(visitor) and state.links.row(visitor) is not none
}
