// Finds one person's furthest valid attempt at a funnel, and when they last started one.

pub const max_steps = 20

pub type StepCount = Int where 1 <= it <= max_steps

// One event, reduced to what it means for a funnel. `fits` says which steps it could satisfy.
pub data Hit { time: Moment, arrival: Int, fits: [Bool; max_steps], disqualifies: Bool }

// An attempt has to start at `opens` or later, and before `closes`. It may finish after that. If
// there's a `horizon`, one that starts after it counts, but is never the person's last start.
pub data Window { opens: Moment, closes: Moment, horizon: Moment? = none }

pub spec fn Window.covers(self, time: Moment) -> Bool { @opens <= time < @closes }

pub spec fn Window.is_by_horizon(self, time: Moment) -> Bool {
  if @horizon is some(horizon) { time <= horizon }
}

pub data Terms { step_count: StepCount, time_limit: Duration, window: Window }
  where time_limit >= 0s

// An attempt is the position in the timeline of the event for each step that it reached.
pub spec fn is_valid(timeline: [Hit], terms: Terms, picks: [Size]) -> Bool {
  follows_steps(timeline, terms, picks) and not is_disqualified(timeline, terms, picks)
}

pub spec fn is_within_horizon(timeline: [Hit], terms: Terms, picks: [Size]) -> Bool {
  is_valid(timeline, terms, picks) and terms.window.is_by_horizon(timeline[picks[0]].time)
}

// The positions go up strictly, so no event satisfies two steps.
spec fn follows_steps(timeline: [Hit], terms: Terms, picks: [Size]) -> Bool {
  1 <= picks.size <= terms.step_count
    and every at in picks { at < timeline.size }
    and terms.window.covers(timeline[picks[0]].time)
    and every step, at in picks {
      timeline[at].fits[step]
        and timeline[at].time - timeline[picks[0]].time <= terms.time_limit
        and every earlier in 0..step { picks[earlier] < at }
    }
}

// An attempt is under way from its first event until it's complete or its time runs out.
spec fn is_disqualified(timeline: [Hit], terms: Terms, picks: [Size]) -> Bool {
  if picks.is_empty() { return false }
  any at in picks[0]..timeline.size {
    timeline[at].disqualifies
      and timeline[at].time - timeline[picks[0]].time <= terms.time_limit
      and (picks.size < terms.step_count or at <= picks[picks.size - 1])
  }
}

// Events that have the same time are in the order that they arrived.
pub spec fn Hit.is_before(self, other: Hit) -> Bool {
  @time < other.time or (@time == other.time and @arrival < other.arrival)
}

pub spec fn is_in_order(timeline: [Hit]) -> Bool {
  every later in 0..timeline.size {
    every earlier in 0..later { not timeline[later].is_before(timeline[earlier]) }
  }
}

pub fn timeline_of(take hits: List<Hit>) -> List<Hit> {
  claim is_in_order(result) and is_permutation(result, old hits)

  hits.sort_by(hit => (hit.time, hit.arrival))
  hits
}

// Whether `picks` goes further than `other`, or goes as far and gets to no step later.
pub spec fn is_as_good(picks: [Size], other: [Size]) -> Bool {
  other.size < picks.size
    or (other.size == picks.size and every step, at in picks { at <= other[step] })
}

// `furthest` has the position of the event for each step that the best attempt reached, and is
// empty if there's no valid attempt. Of those that went equally far, it's the one that started
// first. `last_start` is when the last valid attempt started, up to the horizon.
pub data Found { furthest: List<Size>, last_start: Moment? }

// It's the start of a valid attempt that's within the horizon.
pub spec fn is_a_start(timeline: [Hit], terms: Terms, time: Moment) -> Bool {
  any picks: List<Size> {
    is_within_horizon(timeline, terms, picks) and timeline[picks[0]].time == time
  }
}

pub fn search(timeline: [Hit], terms: Terms) -> Found {
  proved require is_in_order(timeline)
  claim result.furthest.is_empty() or is_valid(timeline, terms, result.furthest)
  claim if result.last_start is some(time) { is_a_start(timeline, terms, time) }

  // No attempt, abandoned or not, hides one that went further.
  claim every other: List<Size> {
    if is_valid(timeline, terms, other) { is_as_good(result.furthest, other) }
  }

  claim every other: List<Size> {
    if is_within_horizon(timeline, terms, other) {
      result.last_start is some(time) and timeline[other[0]].time <= time
    }
  }

  window = terms.window
  lookahead = Lookahead.of(timeline, terms.step_count)
  var best = List<Size>(), last_start: Moment? = none
  for start, hit in timeline {
    // `best` is the best of the attempts that start before this event.
    invariant best.is_empty() or (is_valid(timeline, terms, best) and best[0] < start)
    invariant every other: List<Size> {
      if is_valid(timeline, terms, other) and other[0] < start { other.size <= best.size }
    }

    invariant every other: List<Size> {
      if is_valid(timeline, terms, other) and other.size == best.size { is_as_good(best, other) }
    }

    // `last_start` is the start of the last of them that's within the horizon.
    invariant if last_start is some(time) { is_a_start(timeline, terms, time) }
    invariant every other: List<Size> {
      if is_within_horizon(timeline, terms, other) and other[0] < start {
        last_start is some(time) and timeline[other[0]].time <= time
      }
    }

    if not hit.fits[0] or not (window.opens <= hit.time < window.closes) { continue }
    attempt = attempt_from(timeline, terms, lookahead, start)
    is_too_far_ahead = window.horizon is some(horizon) and hit.time > horizon
    if not attempt.is_empty() and not is_too_far_ahead { last_start = hit.time }
    if attempt.size > best.size { best = attempt }
  }

  Found { furthest: best, last_start }
}

// Follows the attempt that starts at `start`, and returns an empty list if it's disqualified.
// Taking the earliest event for each step leaves the most time, and the most events, for the rest.
fn attempt_from(timeline: [Hit], terms: Terms, lookahead: Lookahead, start: Size) -> List<Size> {
  proved require is_in_order(timeline) and lookahead.describes(timeline, terms.step_count)
  proved require start < timeline.size and timeline[start].fits[0]
  proved require terms.window.covers(timeline[start].time)
  claim result.is_empty() or (is_valid(timeline, terms, result) and result[0] == start)
  claim every other: List<Size> {
    if is_valid(timeline, terms, other) and other[0] == start { other.size <= result.size }
  }

  claim every other: List<Size> {
    if is_valid(timeline, terms, other) and other[0] >= start and other.size == result.size {
      is_as_good(result, other)
    }
  }

  started = timeline[start].time
  stop = lookahead.next_disqualifier[start]
  var picks: List<Size> = [start]
  for step in 1..terms.step_count {
    invariant picks.size == step and picks[0] == start and follows_steps(timeline, terms, picks)

    // No step comes after the first disqualifier.
    invariant step == 1 or picks[step - 1] < stop

    // No attempt from this start or a later one gets to a step sooner.
    invariant every other: List<Size> {
      if follows_steps(timeline, terms, other) and other[0] >= start and other.size >= step {
        every done, at in picks { at <= other[done] }
      }
    }

    next = lookahead.next_fit[step][picks[step - 1] + 1]
    if next >= stop or timeline[next].time - started > terms.time_limit { break }
    picks.push(next)
  }

  is_cut_short = picks.size < terms.step_count
    and stop < timeline.size
    and timeline[stop].time - started <= terms.time_limit
  if stop == start or is_cut_short { [] } else { picks }
}

// Where the next event of each kind is, from each position in a timeline. With these, trying every
// start takes time in proportion to the number of events, and not to its square.
type Lookahead { next_fit: List<List<Size>>, next_disqualifier: List<Size> }

spec fn Lookahead.describes(self, timeline: [Hit], step_count: StepCount) -> Bool {
  @next_fit.size == step_count
    and every step in 0..step_count { finds_next(timeline, hit => hit.fits[step], @next_fit[step]) }
    and finds_next(timeline, hit => hit.disqualifies, @next_disqualifier)
}

spec fn finds_next(timeline: [Hit], is_wanted: pure fn(Hit) -> Bool, next: [Size]) -> Bool {
  next.size == timeline.size + 1 and every from, found in next {
    from <= found <= timeline.size
      and (found == timeline.size or is_wanted(timeline[found]))
      and every skipped in from..found { not is_wanted(timeline[skipped]) }
  }
}

fn Lookahead.of(timeline: [Hit], step_count: StepCount) -> Lookahead {
  claim result.describes(timeline, step_count)

  Lookahead {
    next_fit: List.filled_by(step_count, step => next_where(timeline, hit => hit.fits[step])),
    next_disqualifier: next_where(timeline, hit => hit.disqualifies),
  }
}

// For each position, up to and including the timeline's end, returns the first position from there
// on whose event is wanted. That's the end if there's no such event.
fn next_where(timeline: [Hit], is_wanted: pure fn(Hit) -> Bool) -> List<Size> {
  claim finds_next(timeline, is_wanted, result)

  var next = List<Size>.filled(timeline.size + 1, timeline.size)
  for at, hit in reverse timeline {
    next[at] = if is_wanted(hit) { at } else { next[at + 1] }
  }

  next
}
