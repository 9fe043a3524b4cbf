// Works out how far each person got in a funnel, from the events that were gathered for them.
part proofs/progress

import ./attempts { Hit, Terms, Window }
import ./event { Person }
import ./funnel { Funnel }
import ./gathering { has_all_needed, has_no_repeat, history_is_own, is_claimed, is_in_reach }
import ./meaning { history_of, is_attempt, is_furthest, is_last_start, is_progress, is_standing }
import ./people { Histories }
import ./state { State }

// Where one person stands. `furthest` is their furthest valid attempt, as the event for each step
// that it reached. `last_start` is when their last valid attempt started, which may be another one.
// That leaves out any that start after the horizon, and so is none if they all do.
pub data Standing { furthest: List<Hit>, last_start: Moment? }

// It has nobody who reached no step.
pub type Progress = Map<Person, Standing>

pub fn progress_in(state: State, funnel: Funnel, window: Window) -> Progress {
  // `State.rules` proves that the condition holds of every state that the server saves.
  claim if state.numbers_each_event() { is_progress(state, funnel, window, result) }

  // A claimed visitor is never counted beside their account.
  claim every person, _ in result { not is_claimed(state, person) }

  time_limit = Duration.from_seconds(funnel.time_limit_seconds)
  terms = Terms { step_count: funnel.steps.size, time_limit, window }
  gathered = gathering.read_hits(state, funnel, terms)
  spec histories = gathered
  progress = of_each(gathered, terms)
  proof if state.numbers_each_event() {
    furthest_among_stored(state, funnel, terms, histories, progress)
  }

  progress
}

fn of_each(take histories: Histories, terms: Terms) -> Progress {
  claim every person, _ in result { (old histories).has(person) }
  claim every person, hits in old histories {
    if has_no_repeat(hits) { is_standing(hits, terms, result.get(person)) }
  }

  var progress = Progress()
  spec var done = 0
  spec all = histories.entry_list()
  for person, hits in take histories {
    invariant every at in done..all.size { not progress.has(all[at].key) }

    // Everyone so far has their furthest attempt.
    invariant every at in 0..done {
      if has_no_repeat(all[at].value) {
        is_standing(all[at].value, terms, progress.get(all[at].key))
      }
    }

    prove all[done].key == person and all[done].value == hits
    spec done += 1
    standing = standing_of(hits, terms) else continue
    progress[person] = standing
  }

  progress
}

fn standing_of(take hits: List<Hit>, terms: Terms) -> Standing? {
  claim if has_no_repeat(old hits) { is_standing(old hits, terms, result) }

  // No delay is negative, or longer than the time limit.
  claim if result is some(Standing { furthest, .. }) {
    every later, hit in furthest {
      every earlier in 0..later { 0s <= hit.time - furthest[earlier].time <= terms.time_limit }
    }
  }

  timeline = attempts.timeline_of(hits)
  found = attempts.search(timeline, terms)
  proof if has_no_repeat(old hits) {
    positions_give_furthest(old hits, timeline, terms, found.furthest)
    positions_give_last_start(old hits, timeline, terms, found.last_start)
  }

  if found.furthest.is_empty() { return none }
  Standing { furthest: found.furthest.map(at => timeline[at]), last_start: found.last_start }
}
