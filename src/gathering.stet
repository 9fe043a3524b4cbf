// Reads from the store the events that a result needs, and sorts them out by person.
part proofs/gathering

import server/store
import ./attempts { Hit, Terms, Window }
import ./event { Person }
import ./funnel { Funnel }
import ./meaning { history_of, owner }
import ./people { Histories, People }
import ./state { Event, EventKey, State }
import ./strangers { Strangers }

// Reads just the events that could be part of an attempt. The period's come first, since they say
// whose later ones are needed.
pub fn read_hits(state: State, funnel: Funnel, terms: Terms) -> Histories {
  claim every person, _ in result { not is_claimed(state, person) }
  claim has_all_needed(result, state, funnel, terms)
  claim if state.numbers_each_event() {
    every _, hits in result { has_no_repeat(hits) }
  }

  // Nothing is held for someone whose events all come after the period.
  claim every person, _ in result {
    any hit in history_of(state, funnel, person) { hit.time < terms.window.closes }
  }

  var people = read_period(state, funnel, terms.window)
  spec in_period = people.histories
  read_afterwards(edit people, state, funnel, terms)
  proof everyone_came_in_period(in_period, state, funnel, terms.window)
  people.into_histories()
}

// Finds everyone who has an event in the period, with their events in it.
fn read_period(state: State, funnel: Funnel, window: Window) -> People {
  claim result.follows_links(state)
  claim has_events_where(result.histories, state, funnel, key => window.covers(key.1))

  var people = People()
  names = funnel.event_names().keys()
  for at, name in names {
    invariant people.follows_links(state)
    invariant has_events_where(people.histories, state, funnel, key => {
      window.covers(key.1) and names[..at].has(key.0)
    })

    for row in rows_in_period(state, name, window) {
      invariant people.follows_links(state)
      invariant has_events_where(people.histories, state, funnel, key => {
        window.covers(key.1) and names[..at + 1].has(key.0) and not _rest.rows_left().has(key)
      })

      (_, time, arrival) = row.key()
      saved = row.value()
      hit = funnel.hit(name, time, arrival, saved.properties) else continue
      people.add(state, saved.person, hit)
    }
  }

  people
}

// Adds those people's later events, for as long as an attempt from the period can last. It passes
// over everyone else's.
fn read_afterwards(edit people: People, state: State, funnel: Funnel, terms: Terms) {
  proved require people.follows_links(state)
  proved require has_events_where(people.histories, state, funnel, key => {
    terms.window.covers(key.1)
  })

  claim people.follows_links(state)
  claim has_gained_where(people.histories, old people.histories, state, funnel, key => {
    is_afterwards(key.1, terms)
  })

  spec in_period = people.histories
  var strangers = Strangers()
  names = funnel.event_names().keys()
  for at, name in names {
    invariant people.follows_links(state) and strangers.are_outside(state, people.histories)
    invariant has_gained_where(people.histories, in_period, state, funnel, key => {
      is_afterwards(key.1, terms) and names[..at].has(key.0)
    })

    for row in rows_afterwards(state, name, terms) {
      invariant people.follows_links(state) and strangers.are_outside(state, people.histories)
      invariant has_gained_where(people.histories, in_period, state, funnel, key => {
        is_afterwards(key.1, terms)
          and names[..at + 1].has(key.0)
          and not _rest.rows_left().has(key)
      })

      (_, time, arrival) = row.key()
      saved = row.value()
      hit = funnel.hit(name, time, arrival, saved.properties) else continue
      people.add_if_here(state, saved.person, hit, edit strangers)
    }
  }
}

type Rows = store.Iter<EventKey, Event, store.OnDisk>

fn rows_in_period(state: State, name: Str, window: Window) -> Rows {
  claim walks_rows_where(result, state, key => key.0 == name and window.covers(key.1))

  proof bounds(name, window.opens)
  proof bounds(name, window.closes)
  state.events.all().under(name).from((name, window.opens)).before(some((name, window.closes)))
}

fn rows_afterwards(state: State, name: Str, terms: Terms) -> Rows {
  claim walks_rows_where(result, state, key => key.0 == name and is_afterwards(key.1, terms))

  (first, last) = (terms.window.closes, terms.window.closes + terms.time_limit)
  proof bounds(name, first)
  proof bounds(name, last)
  state.events.all().under(name).from((name, first)).through((name, last))
}

pub spec fn is_claimed(state: State, person: Person) -> Bool {
  person is :visitor(visitor) and state.links.row(visitor) is not none
}
