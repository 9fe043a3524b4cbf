import random

fn at_second(second: Int) -> Moment { Moment.from_seconds(second) }

// Steps a, b and c, within 10 seconds.
const abc = Terms {
  step_count: 3,
  time_limit: 10s,
  window: Window { opens: at_second(0), closes: at_second(1_000) },
}

fn abc_with_horizon(second: Int) -> Terms {
  Terms { ..abc, window: Window { ..abc.window, horizon: at_second(second) } }
}

// Reads events such as "a0 bc5 x9". The letters are the steps that an event fits, or x if it
// disqualifies, and the number is its time in seconds.
fn read_hits(text: Str) -> List<Hit> {
  var hits = List<Hit>()
  for word in text.words() {
    var fits = [false; max_steps]
    for step, letter in "abc".bytes { fits[step] = word.bytes.has(letter) }

    second = word.trim_chars(letters).to_int() else panic("an event ends with its time")
    hits.push(Hit {
      time: at_second(second),
      arrival: hits.size,
      fits,
      disqualifies: word.has('x'),
    })
  }

  hits
}

const letters = ascii_set("abcx")

// Returns the second at which the furthest attempt reached each step.
fn reached(text: Str, terms: Terms = abc) -> List<Int> {
  timeline = timeline_of(read_hits(text))
  search(timeline, terms).furthest.map(at => timeline[at].time.seconds())
}

test "steps count in order of time, however they arrive" {
  expect reached("") == [] and reached("b0 c1") == []
  expect reached("c2 a0 b1") == [0, 1, 2]
  expect reached("a0 c1 b2") == [0, 2]
}

test "events with the same time count in the order that they arrived" {
  expect reached("a0 b0 c0") == [0, 0, 0]
  expect reached("b0 a0 c0") == [0]
}

test "the time limit runs from the first step, and includes its last moment" {
  expect reached("a0 b6 c10") == [0, 6, 10]
  expect reached("a0 b6 c11") == [0, 6]
}

test "one event never satisfies two steps" {
  expect reached("abc0") == [0]
  expect reached("abc0 abc1") == [0, 1]
}

test "an abandoned attempt doesn't hide a later one, even one that overlaps it" {
  expect reached("a0 b1 a50 b51 c52") == [50, 51, 52]
  expect reached("a0 a5 b6 c12") == [5, 6, 12]
  expect reached("a0 b1 x2 a3 b4 c5") == [3, 4, 5]
}

test "a later attempt doesn't hide an earlier one that went as far" {
  expect reached("a0 b1 a9 c10") == [0, 1, 10]
  expect reached("a0 a1 b2 b3 a50 b51") == [0, 2]
  expect reached("a0 b1 a9 x15") == [0, 1]
}

test "an attempt counts for nothing if it's disqualified while under way" {
  expect reached("a0 b1 x2 c3") == [] and reached("a0 b1 x10") == []
  expect reached("a0 b1 x11") == [0, 1]
  expect reached("x0 a1 b2 c3 x4") == [1, 2, 3]
}

test "an event that disqualifies satisfies no step" {
  expect reached("a0 b1 cx2") == []
  expect reached("ax0", Terms { ..abc, step_count: 1 }) == []
}

test "an attempt has to start in the period, and may end after it" {
  terms = Terms { ..abc, window: Window { opens: at_second(5), closes: at_second(8) } }
  expect reached("a4 a8 b9 c10", terms) == []
  expect reached("a4 a5 b9 c10", terms) == [5, 9, 10]
}

test "the last start is a valid attempt's, however short" {
  expect search(read_hits("a0 b1 a50"), abc)
    == Found { furthest: [0, 1], last_start: at_second(50) }
  expect search(read_hits("a0 b1 a50 x51 a1000"), abc).last_start == at_second(0)
  expect search(read_hits("a0 x1"), abc).last_start is none
}

test "an attempt that starts after the horizon may be the furthest, but isn't the last start" {
  timeline = read_hits("a0 a50 a70 b71")
  expect search(timeline, abc_with_horizon(50))
    == Found { furthest: [2, 3], last_start: at_second(50) }
  expect search(timeline, abc_with_horizon(-1)) == Found { furthest: [2, 3], last_start: none }
}

// The model tries every way to choose events, and shares no code with the search.
fn model_allows(timeline: [Hit], terms: Terms, picks: [Size]) -> Bool {
  if picks.size > terms.step_count { return false }
  started = timeline[picks[0]].time
  deadline = started + terms.time_limit
  if started < terms.window.opens or started >= terms.window.closes { return false }
  for step, at in picks {
    if not timeline[at].fits[step] or timeline[at].time > deadline { return false }
  }

  last = if picks.size == terms.step_count { picks[picks.size - 1] } else { timeline.size - 1 }
  not timeline[picks[0]..last + 1].any(hit => hit.disqualifies and hit.time <= deadline)
}

fn model_search(timeline: [Hit], terms: Terms) -> Found {
  var best = List<Size>(), starts = List<Moment>()
  for subset in 1..(1 << timeline.size) {
    var picks = List<Size>()
    for at in 0..timeline.size {
      if ((subset >> at) & 1) == 1 { picks.push(at) }
    }

    if not model_allows(timeline, terms, picks) { continue }
    started = timeline[picks[0]].time
    if started <= (terms.window.horizon else started) { starts.push(started) }
    is_better = picks.size > best.size or (picks.size == best.size and picks < best)
    if is_better { best = picks }
  }

  Found { furthest: best, last_start: starts.max() }
}

test "the search agrees with trying every choice of events" (seed: u64) {
  var rng = random.new(seed)
  for _ in 0..20 {
    kinds = ["a", "a", "b", "b", "c", "c", "ab", "bc", "abc", "x", "ax", "cx"]
    words = List.filled_by(rng.below(10), _ => "{kinds[rng.below(kinds.size)]}{rng.below(12)}")
    timeline = timeline_of(read_hits(words.join(" ")))
    terms = Terms {
      step_count: 1 + rng.below(3),
      time_limit: 1s * rng.below(9),
      window: Window {
        opens: at_second(rng.below(3)),
        closes: at_second(6 + rng.below(7)),
        horizon: if rng.below(5) == 0 { none } else { at_second(rng.below(20)) },
      },
    }

    expect search(timeline, terms) == model_search(timeline, terms)
  }
}

// A search that scanned ahead from each start would run out of time here.
test "a person may start hundreds of thousands of attempts" {
  expect reached("a0 ".repeat(300_000) + "b1") == [0, 1]
}
