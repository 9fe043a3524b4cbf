// Finds one person's furthest valid attempt at a funnel.

pub const max_steps = 20

pub type StepCount = Int where 1 <= it <= max_steps

// One event, reduced to what it means for a funnel. `fits` says which steps it could satisfy.
pub data Hit { time: Moment, arrival: Int, fits: [Bool; max_steps], disqualifies: Bool }

// An attempt has to start at `opens` or later, and before `closes`. It may finish after that.
pub data Terms { step_count: StepCount, time_limit: Duration, opens: Moment, closes: Moment }

// Events that have the same time are in the order that they arrived.
pub fn timeline_of(take hits: List<Hit>) -> List<Hit> {
  hits.sort_by(hit => (hit.time, hit.arrival))
  hits
}

// Returns the position of the event for each step that the attempt reached, or an empty list if no
// attempt is valid. Of those that went equally far, it returns the one that started first.
pub fn furthest(timeline: [Hit], terms: Terms) -> List<Size> {
  lookahead = Lookahead.of(timeline, terms.step_count)
  var best = List<Size>()
  for start, hit in timeline {
    if not hit.fits[0] or not (terms.opens <= hit.time < terms.closes) { continue }
    attempt = attempt_from(timeline, terms, lookahead, start)
    if attempt.size > best.size { best = attempt }
  }

  best
}

// Follows the attempt that starts at `start`, and returns an empty list if it's disqualified.
// Taking the earliest event for each step leaves the most time, and the most events, for the rest.
fn attempt_from(timeline: [Hit], terms: Terms, lookahead: Lookahead, start: Size) -> List<Size> {
  started = timeline[start].time
  stop = lookahead.next_disqualifier[start]
  var picks: List<Size> = [start]
  for step in 1..terms.step_count {
    next = lookahead.next_fit[step][picks[step - 1] + 1]
    if next >= stop or timeline[next].time - started > terms.time_limit { break }
    picks.push(next)
  }

  is_disqualified = picks.size < terms.step_count
    and stop < timeline.size
    and timeline[stop].time - started <= terms.time_limit
  if stop == start or is_disqualified { [] } else { picks }
}

// Where the next event of each kind is, from each position in a timeline. With these, trying every
// start takes time in proportion to the number of events, and not to its square.
type Lookahead { next_fit: List<List<Size>>, next_disqualifier: List<Size> }

fn Lookahead.of(timeline: [Hit], step_count: StepCount) -> Lookahead {
  Lookahead {
    next_fit: List.filled_by(step_count, step => next_where(timeline, hit => hit.fits[step])),
    next_disqualifier: next_where(timeline, hit => hit.disqualifies),
  }
}

// For each position, up to and including the timeline's end, returns the first position from there
// on whose event is wanted. That's the end if there's no such event.
fn next_where(timeline: [Hit], is_wanted: pure fn(Hit) -> Bool) -> List<Size> {
  var next = List<Size>.filled(timeline.size + 1, timeline.size)
  for at, hit in reverse timeline {
    next[at] = if is_wanted(hit) { at } else { next[at + 1] }
  }

  next
}
