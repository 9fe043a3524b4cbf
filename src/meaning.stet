// What a funnel's results mean, in the words that the claims use. None of this runs, and it says
// nothing of how the results are found.
import ./attempts { Hit, Terms }

// An attempt is one of a person's events for each step that it reached. `history` has all of their
// events, in any order. Each step's event is strictly later than the last, so none is used twice.
pub spec fn is_attempt(history: [Hit], terms: Terms, attempt: [Hit]) -> Bool {
  1 <= attempt.size <= terms.step_count
    and terms.opens <= attempt[0].time < terms.closes
    and every step, hit in attempt {
      history.has(hit)
        and hit.fits[step]
        and hit.time - attempt[0].time <= terms.time_limit
        and every earlier in 0..step { attempt[earlier].is_before(hit) }
    }
    and not any hit in history { hit.disqualifies and is_during(hit, terms, attempt) }
}

// An attempt is under way from its first event until it's complete or its time runs out.
pub spec fn is_during(hit: Hit, terms: Terms, attempt: [Hit]) -> Bool {
  attempt.size > 0
    and not hit.is_before(attempt[0])
    and hit.time - attempt[0].time <= terms.time_limit
    and (attempt.size < terms.step_count or not attempt[attempt.size - 1].is_before(hit))
}

// `times` says when an attempt reached each step. No other goes further, and none that goes as far
// gets to a step sooner. So just one list passes this, and it's empty only if there's no attempt.
pub spec fn is_furthest(history: [Hit], terms: Terms, times: [Moment]) -> Bool {
  (times.is_empty() or any attempt: List<Hit> {
    is_attempt(history, terms, attempt) and times == attempt.map(hit => hit.time)
  })
    and every other: List<Hit> {
      if is_attempt(history, terms, other) {
        other.size < times.size
          or (other.size == times.size and every step, time in times { time <= other[step].time })
      }
    }
}
