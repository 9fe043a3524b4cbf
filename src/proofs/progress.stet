// The terms and lemmas that carry the proof of the furthest attempt up to the stored events.
part of progress

spec fn has_no_repeat(hits: [Hit]) -> Bool { hits.all_distinct(hit => hit.arrival) }

spec fn has_hit(histories: Histories, person: Person, hit: Hit) -> Bool {
  histories.get(person) is some(hits) and hits.has(hit)
}

// Everyone here has an event, and no event twice.
spec fn are_tidy(histories: Histories, state: State) -> Bool {
  every _, hits in histories {
    not hits.is_empty() and if state.numbers_each_event() { has_no_repeat(hits) }
  }
}

// Whether the event under this key is this person's, under any of their IDs, and means `hit`.
spec fn stored_as(
  state: State,
  definition: Funnel,
  key: EventKey,
  person: Person,
  hit: Hit,
) -> Bool {
  state.events.row(key) is some(saved)
    and owner(state, saved.person) == person
    and definition.hit(key.0, key.1, key.2, saved.properties) == hit
}

spec fn is_own(state: State, definition: Funnel, person: Person, hit: Hit) -> Bool {
  any key: EventKey { stored_as(state, definition, key, person, hit) }
}

proof fn history_is_own(state: State, definition: Funnel, person: Person) {
  claim every hit: Hit {
    history_of(state, definition, person).has(hit) == is_own(state, definition, person, hit)
  }
}

spec fn Span.covers(self, time: Moment, terms: Terms) -> Bool {
  match self {
    :period => terms.opens <= time < terms.closes
    :afterwards => terms.closes <= time and time - terms.closes <= terms.time_limit
  }
}

// Whether this person's events in this span are kept, given who was there before it was read.
spec fn Span.admits(self, before: Histories, person: Person) -> Bool {
  self is :period or before.has(person)
}

spec fn is_in_reach(time: Moment, terms: Terms) -> Bool {
  Span.period.covers(time, terms) or Span.afterwards.covers(time, terms)
}

spec fn is_to_read(state: State, key: EventKey, terms: Terms, span: Span) -> Bool {
  state.events.row(key) is not none and span.covers(key.1, terms)
}

// It has everyone who has an event in the period, with just their events that are in reach.
spec fn has_all_needed(
  histories: Histories,
  state: State,
  definition: Funnel,
  terms: Terms,
) -> Bool {
  every person: Person {
    every hit: Hit {
      has_hit(histories, person, hit)
        == (is_own(state, definition, person, hit)
          and (Span.period.covers(hit.time, terms)
            or (Span.afterwards.covers(hit.time, terms) and histories.has(person))))
    }
  }
}

// The search's best positions in a timeline are the furthest attempt among the unsorted events.
proof fn positions_give_furthest(hits: [Hit], timeline: [Hit], terms: Terms, picks: [Size]) {
  require has_no_repeat(hits), is_permutation(timeline, hits), attempts.is_in_order(timeline)
  require timeline.size <= 1 << 48
  require picks.is_empty() or attempts.is_valid(timeline, terms, picks)
  require every other: List<Size> {
    if attempts.is_valid(timeline, terms, other) { attempts.is_as_good(picks, other) }
  }

  claim picks.is_empty() or is_attempt(hits, terms, picks.map(at => timeline[at]))
  claim is_furthest(hits, terms, picks.map(at => timeline[at]))

  prove every other: List<Hit> {
    if is_attempt(hits, terms, other) {
      other.size < picks.size
        or (other.size == picks.size
          and every step, at in picks { not other[step].is_before(timeline[at]) })
    }
  } by {
    attempt_has_positions(hits, timeline, terms, other)
  }
}

// The last start among the positions is the last among the unsorted events.
proof fn positions_give_last_start(hits: [Hit], timeline: [Hit], terms: Terms, picks: [Size]) {
  require has_no_repeat(hits), is_permutation(timeline, hits), attempts.is_in_order(timeline)
  require timeline.size <= 1 << 48
  require picks.is_empty() or attempts.is_within_horizon(timeline, terms, picks)
  require every other: List<Size> {
    if attempts.is_within_horizon(timeline, terms, other) {
      picks.size > 0 and other[0] <= picks[0]
    }
  }

  claim is_last_start(hits, terms, picks.first().map(at => timeline[at].time))

  if not picks.is_empty() { positions_are_attempt(hits, timeline, terms, picks) }
  prove every other: List<Hit> {
    if is_attempt(hits, terms, other) and other[0].time <= terms.horizon {
      picks.size > 0 and other[0].time <= timeline[picks[0]].time
    }
  } by {
    attempt_has_positions(hits, timeline, terms, other)
  }
}

spec fn is_timeline_of(timeline: [Hit], hits: [Hit]) -> Bool {
  every hit in hits { timeline.has(hit) }
    and every hit in timeline { hits.has(hit) }
    and every later in 0..timeline.size {
      every earlier in 0..later { timeline[earlier].is_before(timeline[later]) }
    }
}

proof fn positions_are_attempt(hits: [Hit], timeline: [Hit], terms: Terms, picks: [Size]) {
  require is_timeline_of(timeline, hits), attempts.is_valid(timeline, terms, picks)
  claim is_attempt(hits, terms, picks.map(at => timeline[at]))
}

spec fn positions(timeline: [Hit], attempt: [Hit]) -> List<Size> {
  attempt.map(hit => Size.of(timeline.find_where(each => each == hit) else 0) else 0)
}

proof fn attempt_has_positions(hits: [Hit], timeline: [Hit], terms: Terms, attempt: [Hit]) {
  require is_timeline_of(timeline, hits), is_attempt(hits, terms, attempt), timeline.size <= 1 << 48

  spec picks = positions(timeline, attempt)
  claim picks.size == attempt.size
  claim every step, at in picks { at < timeline.size and timeline[at] == attempt[step] }
  claim attempts.is_valid(timeline, terms, picks)
}

spec fn prefix(parts: store.Prefix<EventKey>) -> store.Prefix<EventKey> { parts }

// What a bound of a walk means for each key.
proof fn bounds(name: Text, time: Moment) {
  claim every key: EventKey { prefix(name).covers(key) == (key.0 == name) }
  claim every key: EventKey {
    prefix((name, time)).covers(key) == (key.0 == name and key.1 == time)
  }

  claim every key: EventKey {
    if key.0 == name { prefix((name, time)).follows(key) == (key.1 < time) }
  } by {
    bound_goes_by_time(name, time, key)
  }
}

proof fn bound_goes_by_time(name: Text, time: Moment, key: EventKey) {
  claim if key.0 == name { prefix((name, time)).follows(key) == (key.1 < time) }
}

// What was read before this span is stored, and none of it is in the span.
spec fn has_only_outside(
  histories: Histories,
  state: State,
  definition: Funnel,
  terms: Terms,
  span: Span,
) -> Bool {
  are_tidy(histories, state) and every person: Person {
    every hit: Hit {
      if has_hit(histories, person, hit) {
        is_own(state, definition, person, hit) and not span.covers(hit.time, terms)
      }
    }
  }
}

// Whether `histories` has what it had before, what the span admits from these keys, and no more.
spec fn has_just(
  histories: Histories,
  before: Histories,
  state: State,
  definition: Funnel,
  span: Span,
  keys: SpecSet<EventKey>,
) -> Bool {
  every person: Person {
    span.admits(histories, person) == span.admits(before, person)
  }
    and every person: Person {
      every hit: Hit {
        has_hit(histories, person, hit)
          == (has_hit(before, person, hit)
            or (span.admits(before, person) and any key: EventKey {
              keys.has(key) and stored_as(state, definition, key, person, hit)
            }))
      }
    }
}

proof fn unseen_arrival_is_new(
  histories: Histories,
  before: Histories,
  state: State,
  definition: Funnel,
  terms: Terms,
  span: Span,
  seen: SpecSet<EventKey>,
  key: EventKey,
) {
  require has_only_outside(before, state, definition, terms, span)
  require has_just(histories, before, state, definition, span, seen)
  require is_to_read(state, key, terms, span), not seen.has(key)
  claim if state.numbers_each_event() {
    every _, own in histories {
      every hit in own { hit.arrival != key.2 }
    }
  }
}

// An event that's out of reach of the period can't be part of an attempt, or disqualify one.
proof fn only_reach_matters(hits: [Hit], history: [Hit], terms: Terms, standing: Standing?) {
  require every hit: Hit {
    hits.has(hit) == (history.has(hit) and is_in_reach(hit.time, terms))
  }

  require is_standing(hits, terms, standing)
  claim is_standing(history, terms, standing)
}

// The furthest attempts among the events that were read are the furthest among all that are stored.
proof fn furthest_among_stored(
  state: State,
  definition: Funnel,
  terms: Terms,
  gathered: Histories,
  reached: Progress,
) {
  require has_all_needed(gathered, state, definition, terms)
  require every person, _ in reached { gathered.has(person) }
  require every person, hits in gathered { is_standing(hits, terms, reached.get(person)) }
  claim every person: Person {
    is_standing(history_of(state, definition, person), terms, reached.get(person))
  } by {
    spec history = history_of(state, definition, person)
    history_is_own(state, definition, person)
    if gathered.get(person) is some(own) {
      only_reach_matters(own, history, terms, reached.get(person))
    } else {
      // Someone who was left out has no event in the period, and so started no attempt in it.
      prove every hit in history { not Span.period.covers(hit.time, terms) }
    }
  }
}
