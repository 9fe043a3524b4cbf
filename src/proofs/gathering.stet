// The terms and lemmas that say which stored events have been gathered.
part of gathering

pub spec fn has_no_repeat(hits: [Hit]) -> Bool { hits.all_distinct(hit => hit.arrival) }

spec fn has_hit(histories: Histories, person: Person, hit: Hit) -> Bool {
  histories.get(person) is some(hits) and hits.has(hit)
}

// Everyone here has an event, and no event twice.
spec fn has_distinct_events_for_each(histories: Histories, state: State) -> Bool {
  every _, hits in histories {
    not hits.is_empty() and if state.numbers_each_event() { has_no_repeat(hits) }
  }
}

// Whether the event under this key is this person's, under any of their IDs, and means `hit`.
spec fn stored_as(state: State, funnel: Funnel, key: EventKey, person: Person, hit: Hit) -> Bool {
  state.events.row(key) is some(saved)
    and owner(state, saved.person) == person
    and funnel.hit(key.0, key.1, key.2, saved.properties) == hit
}

spec fn is_own(state: State, funnel: Funnel, person: Person, hit: Hit) -> Bool {
  any key: EventKey { stored_as(state, funnel, key, person, hit) }
}

pub proof fn history_is_own(state: State, funnel: Funnel, person: Person) {
  claim every hit: Hit {
    history_of(state, funnel, person).has(hit) == is_own(state, funnel, person, hit)
  }
}

// It's after the period, but an attempt that started in the period could still be under way.
spec fn is_afterwards(time: Moment, terms: Terms) -> Bool {
  terms.window.closes <= time and time - terms.window.closes <= terms.time_limit
}

pub spec fn is_in_reach(time: Moment, terms: Terms) -> Bool {
  terms.window.covers(time) or is_afterwards(time, terms)
}

// It has everyone who has an event in the period, with just their events that are in reach.
pub spec fn has_all_needed(
  histories: Histories,
  state: State,
  funnel: Funnel,
  terms: Terms,
) -> Bool {
  every person: Person {
    every hit: Hit {
      has_hit(histories, person, hit)
        == (is_own(state, funnel, person, hit)
          and (terms.window.covers(hit.time)
            or (is_afterwards(hit.time, terms) and histories.has(person))))
    }
  }
}

spec fn prefix(parts: store.Prefix<EventKey>) -> store.Prefix<EventKey> { parts }

// What a bound of a walk means for each key.
proof fn bounds(name: Text, time: Moment) {
  claim every key: EventKey { prefix(name).covers(key) == (key.0 == name) }
  claim every key: EventKey {
    prefix((name, time)).covers(key) == (key.0 == name and key.1 == time)
  }

  claim every key: EventKey {
    if key.0 == name { prefix((name, time)).follows(key) == (key.1 < time) }
  } by {
    bound_goes_by_time(name, time, key)
  }
}

proof fn bound_goes_by_time(name: Text, time: Moment, key: EventKey) {
  claim if key.0 == name { prefix((name, time)).follows(key) == (key.1 < time) }
}

// It has just the stored events whose keys pass this test, each once, and under their owners.
spec fn has_events_where(
  histories: Histories,
  state: State,
  funnel: Funnel,
  is_read: pure fn(EventKey) -> Bool,
) -> Bool {
  has_distinct_events_for_each(histories, state) and every person: Person {
    every hit: Hit {
      has_hit(histories, person, hit)
        == any key: EventKey { is_read(key) and stored_as(state, funnel, key, person, hit) }
    }
  }
}

// It has the same people as before. They've gained just their stored events whose keys pass this
// test, and have none twice.
spec fn has_gained_where(
  histories: Histories,
  before: Histories,
  state: State,
  funnel: Funnel,
  is_read: pure fn(EventKey) -> Bool,
) -> Bool {
  has_distinct_events_for_each(histories, state) and every person: Person {
    histories.has(person) == before.has(person) and every hit: Hit {
      has_hit(histories, person, hit)
        == (has_hit(before, person, hit)
          or (before.has(person)
            and any key: EventKey { is_read(key) and stored_as(state, funnel, key, person, hit) }))
    }
  }
}

// A walk that hasn't started, and will give just the stored rows whose keys pass this test.
spec fn walks_rows_where(rows: Rows, state: State, is_wanted: pure fn(EventKey) -> Bool) -> Bool {
  not rows.has_started
    and rows.plan.is_exact
    and not rows.plan.is_limited
    and identical(rows.rows_left(), rows.plan.rows)
    and every key: EventKey {
      identical(rows.plan.rows.get(key), if is_wanted(key) { state.events.row(key) } else { none })
    }
}

proof fn everyone_came_in_period(
  histories: Histories,
  state: State,
  funnel: Funnel,
  window: Window,
) {
  require has_events_where(histories, state, funnel, key => window.covers(key.1))
  claim every person, hits in histories {
    any hit in history_of(state, funnel, person) { hit.time < window.closes }
  } by {
    prove has_hit(histories, person, hits[0])
    history_is_own(state, funnel, person)
  }
}
