// The lemmas that carry the proof of the furthest attempt up to the stored events.
part of progress

// A list that's only in a proof may have any size, but one in running code has at most this many
// items. The lemmas need to know that, so that a position in the timeline fits in a Size.
spec fn fits_in_memory(timeline: [Hit]) -> Bool { timeline.size <= 1 << 48 }

// The search's best positions in a timeline are the furthest attempt among the unsorted events.
proof fn positions_give_furthest(hits: [Hit], timeline: [Hit], terms: Terms, picks: [Size]) {
  require has_no_repeat(hits), is_permutation(timeline, hits), attempts.is_in_order(timeline)
  require fits_in_memory(timeline)
  require picks.is_empty() or attempts.is_valid(timeline, terms, picks)
  require every other: List<Size> {
    if attempts.is_valid(timeline, terms, other) { attempts.is_as_good(picks, other) }
  }

  claim picks.is_empty() or is_attempt(hits, terms, picks.map(at => timeline[at]))
  claim is_furthest(hits, terms, picks.map(at => timeline[at]))

  prove every other: List<Hit> {
    if is_attempt(hits, terms, other) {
      other.size < picks.size
        or (other.size == picks.size
          and every step, at in picks { not other[step].is_before(timeline[at]) })
    }
  } by {
    attempt_has_positions(hits, timeline, terms, other)
  }
}

// The last start among the positions is the last among the unsorted events.
proof fn positions_give_last_start(
  hits: [Hit],
  timeline: [Hit],
  terms: Terms,
  last_start: Moment?,
) {
  require has_no_repeat(hits), is_permutation(timeline, hits), attempts.is_in_order(timeline)
  require fits_in_memory(timeline)
  require if last_start is some(time) { attempts.is_a_start(timeline, terms, time) }
  require every other: List<Size> {
    if attempts.is_within_horizon(timeline, terms, other) {
      last_start is some(time) and timeline[other[0]].time <= time
    }
  }

  claim is_last_start(hits, terms, last_start)

  prove every picks: List<Size> {
    if attempts.is_valid(timeline, terms, picks) {
      is_attempt(hits, terms, picks.map(at => timeline[at]))
    }
  }

  prove every other: List<Hit> {
    if is_attempt(hits, terms, other) and terms.window.is_by_horizon(other[0].time) {
      last_start is some(time) and other[0].time <= time
    }
  } by {
    attempt_has_positions(hits, timeline, terms, other)
  }
}

spec fn is_timeline_of(timeline: [Hit], hits: [Hit]) -> Bool {
  every hit in hits { timeline.has(hit) }
    and every hit in timeline { hits.has(hit) }
    and every later in 0..timeline.size {
      every earlier in 0..later { timeline[earlier].is_before(timeline[later]) }
    }
}

spec fn positions(timeline: [Hit], attempt: [Hit]) -> List<Size> {
  attempt.map(hit => Size.of(timeline.find_where(each => each == hit) else 0) else 0)
}

proof fn attempt_has_positions(hits: [Hit], timeline: [Hit], terms: Terms, attempt: [Hit]) {
  require is_timeline_of(timeline, hits), is_attempt(hits, terms, attempt), fits_in_memory(timeline)

  spec picks = positions(timeline, attempt)
  claim picks.size == attempt.size
  claim every step, at in picks { at < timeline.size and timeline[at] == attempt[step] }
  claim attempts.is_valid(timeline, terms, picks)
}

// An event that's out of reach of the period can't be part of an attempt, or disqualify one.
proof fn only_reach_matters(hits: [Hit], history: [Hit], terms: Terms, standing: Standing?) {
  require every hit: Hit {
    hits.has(hit) == (history.has(hit) and is_in_reach(hit.time, terms))
  }

  require is_standing(hits, terms, standing)
  claim is_standing(history, terms, standing)
}

// The furthest attempts among the events that were read are the furthest among all that are stored.
proof fn furthest_among_stored(
  state: State,
  funnel: Funnel,
  terms: Terms,
  gathered: Histories,
  progress: Progress,
) {
  require has_all_needed(gathered, state, funnel, terms)
  require every person, _ in progress { gathered.has(person) }
  require every person, hits in gathered { is_standing(hits, terms, progress.get(person)) }
  claim every person: Person {
    is_standing(history_of(state, funnel, person), terms, progress.get(person))
  } by {
    spec history = history_of(state, funnel, person)
    history_is_own(state, funnel, person)
    if gathered.get(person) is some(own) {
      only_reach_matters(own, history, terms, progress.get(person))
    } else {
      // Someone who was left out has no event in the period, and so started no attempt in it.
      prove every hit in history { not terms.window.covers(hit.time) }
    }
  }
}
