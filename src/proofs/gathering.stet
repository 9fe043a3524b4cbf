// The terms and lemmas that say which stored events have been gathered.
part of gathering

pub spec fn has_no_repeat(hits: [Hit]) -> Bool { hits.all_distinct(hit => hit.arrival) }

spec fn has_hit(histories: Histories, person: Person, hit: Hit) -> Bool {
  histories.get(person) is some(hits) and hits.has(hit)
}

// Everyone here has an event, and no event twice.
spec fn are_tidy(histories: Histories, state: State) -> Bool {
  every _, hits in histories {
    not hits.is_empty() and if state.numbers_each_event() { has_no_repeat(hits) }
  }
}

// Whether the event under this key is this person's, under any of their IDs, and means `hit`.
spec fn stored_as(
  state: State,
  definition: Funnel,
  key: EventKey,
  person: Person,
  hit: Hit,
) -> Bool {
  state.events.row(key) is some(saved)
    and owner(state, saved.person) == person
    and definition.hit(key.0, key.1, key.2, saved.properties) == hit
}

spec fn is_own(state: State, definition: Funnel, person: Person, hit: Hit) -> Bool {
  any key: EventKey { stored_as(state, definition, key, person, hit) }
}

pub proof fn history_is_own(state: State, definition: Funnel, person: Person) {
  claim every hit: Hit {
    history_of(state, definition, person).has(hit) == is_own(state, definition, person, hit)
  }
}

pub spec fn Span.covers(self, time: Moment, terms: Terms) -> Bool {
  match self {
    :period => terms.opens <= time < terms.closes
    :afterwards => terms.closes <= time and time - terms.closes <= terms.time_limit
  }
}

// Whether this person's events in this span are kept, given who was there before it was read.
spec fn Span.admits(self, before: Histories, person: Person) -> Bool {
  self is :period or before.has(person)
}

pub spec fn is_in_reach(time: Moment, terms: Terms) -> Bool {
  Span.period.covers(time, terms) or Span.afterwards.covers(time, terms)
}

spec fn is_to_read(state: State, key: EventKey, terms: Terms, span: Span) -> Bool {
  state.events.row(key) is not none and span.covers(key.1, terms)
}

// It has everyone who has an event in the period, with just their events that are in reach.
pub spec fn has_all_needed(
  histories: Histories,
  state: State,
  definition: Funnel,
  terms: Terms,
) -> Bool {
  every person: Person {
    every hit: Hit {
      has_hit(histories, person, hit)
        == (is_own(state, definition, person, hit)
          and (Span.period.covers(hit.time, terms)
            or (Span.afterwards.covers(hit.time, terms) and histories.has(person))))
    }
  }
}

spec fn prefix(parts: store.Prefix<EventKey>) -> store.Prefix<EventKey> { parts }

// What a bound of a walk means for each key.
proof fn bounds(name: Text, time: Moment) {
  claim every key: EventKey { prefix(name).covers(key) == (key.0 == name) }
  claim every key: EventKey {
    prefix((name, time)).covers(key) == (key.0 == name and key.1 == time)
  }

  claim every key: EventKey {
    if key.0 == name { prefix((name, time)).follows(key) == (key.1 < time) }
  } by {
    bound_goes_by_time(name, time, key)
  }
}

proof fn bound_goes_by_time(name: Text, time: Moment, key: EventKey) {
  claim if key.0 == name { prefix((name, time)).follows(key) == (key.1 < time) }
}

// What was read before this span is stored, and none of it is in the span.
spec fn has_only_outside(
  histories: Histories,
  state: State,
  definition: Funnel,
  terms: Terms,
  span: Span,
) -> Bool {
  are_tidy(histories, state) and every person: Person {
    every hit: Hit {
      if has_hit(histories, person, hit) {
        is_own(state, definition, person, hit) and not span.covers(hit.time, terms)
      }
    }
  }
}

// Whether `histories` has what it had before, what the span admits from these keys, and no more.
spec fn has_just(
  histories: Histories,
  before: Histories,
  state: State,
  definition: Funnel,
  span: Span,
  keys: SpecSet<EventKey>,
) -> Bool {
  every person: Person {
    span.admits(histories, person) == span.admits(before, person)
  }
    and every person: Person {
      every hit: Hit {
        has_hit(histories, person, hit)
          == (has_hit(before, person, hit)
            or (span.admits(before, person) and any key: EventKey {
              keys.has(key) and stored_as(state, definition, key, person, hit)
            }))
      }
    }
}

proof fn unseen_arrival_is_new(
  histories: Histories,
  before: Histories,
  state: State,
  definition: Funnel,
  terms: Terms,
  span: Span,
  seen: SpecSet<EventKey>,
  key: EventKey,
) {
  require has_only_outside(before, state, definition, terms, span)
  require has_just(histories, before, state, definition, span, seen)
  require is_to_read(state, key, terms, span), not seen.has(key)
  claim if state.numbers_each_event() {
    every _, own in histories {
      every hit in own { hit.arrival != key.2 }
    }
  }
}
