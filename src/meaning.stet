// What a funnel's results mean, in the words that the claims use. None of this runs, and it says
// nothing of how the results are found.
import ./attempts { Hit, Terms, Window }
import ./event { Person }
import ./funnel { Funnel }
import ./progress { Progress, Standing }
import ./state { State }
import ./tally { StepReport, StepTotal }

// `progress` has everyone who made a valid attempt, with where they stand, and nobody else.
pub spec fn is_progress(state: State, funnel: Funnel, window: Window, progress: Progress) -> Bool {
  time_limit = Duration.from_seconds(funnel.time_limit_seconds)
  terms = Terms { step_count: funnel.steps.size, time_limit, window }
  every person: Person {
    is_standing(history_of(state, funnel, person), terms, progress.get(person))
  }
}

// Every stored event that's this person's and means something for the funnel, whatever its time.
pub spec fn history_of(state: State, funnel: Funnel, person: Person) -> [Hit] {
  state.events.entries().filter_map((((name, time, arrival), saved)) => {
    if owner(state, saved.person) == person {
      funnel.hit(name, time, arrival, saved.properties)
    } else {
      none
    }
  })
}

// A claimed visitor's events belong to the account that claimed them.
pub spec fn owner(state: State, person: Person) -> Person {
  if person is :visitor(visitor) and state.links.row(visitor) is some(account) {
    :account(account)
  } else {
    person
  }
}

// An attempt is one of a person's events for each step that it reached. `history` has all of their
// events, in any order. Each step's event is strictly later than the last, so none is used twice.
pub spec fn is_attempt(history: [Hit], terms: Terms, attempt: [Hit]) -> Bool {
  1 <= attempt.size <= terms.step_count
    and terms.window.covers(attempt[0].time)
    and every step, hit in attempt {
      history.has(hit)
        and hit.fits[step]
        and hit.time - attempt[0].time <= terms.time_limit
        and every earlier in 0..step { attempt[earlier].is_before(hit) }
    }
    and not any hit in history { hit.disqualifies and is_during(hit, terms, attempt) }
}

// An attempt is under way from its first event until it's complete or its time runs out.
pub spec fn is_during(hit: Hit, terms: Terms, attempt: [Hit]) -> Bool {
  attempt.size > 0
    and not hit.is_before(attempt[0])
    and hit.time - attempt[0].time <= terms.time_limit
    and (attempt.size < terms.step_count or not attempt[attempt.size - 1].is_before(hit))
}

// A person has a standing just if they made a valid attempt.
pub spec fn is_standing(history: [Hit], terms: Terms, standing: Standing?) -> Bool {
  stands = standing else return is_furthest(history, terms, [])
  is_attempt(history, terms, stands.furthest)
    and is_furthest(history, terms, stands.furthest)
    and is_last_start(history, terms, stands.last_start)
}

// Of the attempts that start by the horizon, one started at this time, and none later. It's none
// just if there's no such attempt.
pub spec fn is_last_start(history: [Hit], terms: Terms, last_start: Moment?) -> Bool {
  every other: List<Hit> {
    if is_attempt(history, terms, other) and terms.window.is_by_horizon(other[0].time) {
      last_start is some(time) and other[0].time <= time
    }
  }
    and if last_start is some(time) {
      terms.window.is_by_horizon(time) and any latest: List<Hit> {
        is_attempt(history, terms, latest) and latest[0].time == time
      }
    }
}

// No attempt goes further, and none that goes as far has an earlier event for any step. So just one
// attempt passes this, and an empty list does only if there's no attempt.
pub spec fn is_furthest(history: [Hit], terms: Terms, attempt: [Hit]) -> Bool {
  every other: List<Hit> {
    if is_attempt(history, terms, other) {
      other.size < attempt.size
        or (other.size == attempt.size
          and every step, hit in attempt { not other[step].is_before(hit) })
    }
  }
}

// A step's total counts each person who got at least that far once.
pub spec fn is_total(funnel: Funnel, progress: Progress, step: Size, total: StepTotal) -> Bool {
  step < funnel.steps.size
    and total.event == funnel.steps[step].event
    and total.people == progress.count((_, standing) => standing.furthest.size > step)
    and total.dropped
      == if step == 0 {
        0
      } else {
        progress.count((_, standing) => standing.furthest.size > step - 1) - total.people
      }
}

// It counts those who stopped just before this step, and whose latest attempt has time left.
pub spec fn is_pending(
  funnel: Funnel,
  progress: Progress,
  step: Size,
  now: Moment,
  pending: Int,
) -> Bool {
  if step == 0 { return pending == 0 }
  time_limit = Duration.from_seconds(funnel.time_limit_seconds)
  pending == progress.count((_, standing) => {
    standing.furthest.size == step and has_time_left(standing.last_start, time_limit, now)
  })
}

spec fn has_time_left(last_start: Moment?, time_limit: Duration, now: Moment) -> Bool {
  last_start is some(time) and now - time <= time_limit
}

// The last start has time left just if some valid attempt has, and starts at most 24 hours ahead.
pub proof fn last_start_decides(history: [Hit], terms: Terms, last_start: Moment?, now: Moment) {
  require is_last_start(history, terms, last_start), terms.window.horizon == now + 24h
  claim has_time_left(last_start, terms.time_limit, now) == any attempt: List<Hit> {
    is_attempt(history, terms, attempt)
      and now - attempt[0].time <= terms.time_limit
      and attempt[0].time - now <= 24h
  }
}

// Each person is in exactly one part, with the same standing, and the parts have nobody else.
pub spec fn is_split_of(parts: [Progress], progress: Progress) -> Bool {
  every person, _ in progress {
    any part in parts { part.has(person) }
  }
    and every at, part in parts {
      every person, standing in part {
        progress.get(person) == standing
          and every other in 0..parts.size { other == at or not parts[other].has(person) }
      }
    }
}

// The first step has no delays. A later one has the medians of just those who reached it.
pub spec fn are_delays(progress: Progress, step: Size, report: StepReport) -> Bool {
  if step == 0 { return has_no_delay(report) }
  is_median_ms(spans(progress, step - 1, step), report.median_ms_since_previous)
    and is_median_ms(spans(progress, 0, step), report.median_ms_since_start)
}

pub spec fn has_no_delay(report: StepReport) -> Bool {
  report.median_ms_since_previous is none and report.median_ms_since_start is none
}

// How long each person who reached the later step took to get there from the earlier one.
pub spec fn spans(progress: Progress, earlier: Int, later: Int) -> [Duration] {
  progress.entry_list().filter_map(entry => {
    attempt = entry.value.furthest
    if 0 <= earlier <= later < attempt.size {
      attempt[later].time - attempt[earlier].time
    } else {
      none
    }
  })
}

// It's the mean of the middle one or two, rounded down to a millisecond.
pub spec fn is_median_ms(durations: [Duration], median: Int?) -> Bool {
  ms = median else return durations.is_empty()
  if durations.is_empty() { return false }
  sorted = durations.sorted()
  twice = sorted[(sorted.size - 1) / 2].micros() + sorted[sorted.size / 2].micros()
  2_000 * ms <= twice < 2_000 * (ms + 1)
}
