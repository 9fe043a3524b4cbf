// Adds up people's progress, step by step.
import ./funnel { Funnel }
import ./meaning { are_delays, has_no_delay, is_median_ms, is_pending, is_total, spans }
import ./progress { Progress }

// `dropped` is how many reached the step before this one, and not this one.
pub data StepTotal { event: Text, people: Int, dropped: Int }

pub fn totals(funnel: Funnel, progress: Progress) -> List<StepTotal> {
  claim result.size == funnel.steps.size
  claim every step, total in result { is_total(funnel, progress, step, total) }

  // Nobody counts twice, and no step has more people than the one before it.
  claim every total in result { 0 <= total.people <= progress.size }
  claim every step in 1..result.size {
    result[step].people <= result[step - 1].people
      and result[step].dropped == result[step - 1].people - result[step].people
  }

  List.filled_by(funnel.steps.size, step => total_at(funnel, progress, step))
}

fn total_at(funnel: Funnel, progress: Progress, step: Size) -> StepTotal {
  require step < funnel.steps.size

  StepTotal {
    event: funnel.steps[step].event,
    people: progress.count((_, standing) => standing.furthest.size > step),
    dropped: if step == 0 {
      0
    } else {
      progress.count((_, standing) => standing.furthest.size == step)
    },
  }
}

// How many of those who dropped out just before this step have an attempt that still has time left.
pub fn pending_at(funnel: Funnel, progress: Progress, step: Size, now: Moment) -> Int {
  claim is_pending(funnel, progress, step, now, result)

  time_limit = Duration.from_seconds(funnel.time_limit_seconds)
  if step == 0 { return 0 }
  progress.count((_, standing) => {
    standing.furthest.size == step
      and standing.last_start is some(time)
      and now - time <= time_limit
  })
}

// A step's total, with the median delays of those who reached it. They're none for the first step,
// and for one that nobody reached.
pub data StepReport {
  event: Text,
  people: Int,
  dropped: Int,
  median_ms_since_previous: Int? = none,
  median_ms_since_start: Int? = none,
}

pub spec fn StepReport.total(self) -> StepTotal {
  StepTotal { event: @event, people: @people, dropped: @dropped }
}

pub fn report_at(funnel: Funnel, progress: Progress, step: Size, has_delays: Bool) -> StepReport {
  require step < funnel.steps.size
  claim is_total(funnel, progress, step, result.total())
  claim if has_delays { are_delays(progress, step, result) } else { has_no_delay(result) }

  StepTotal { event, people, dropped } = total_at(funnel, progress, step)
  var report = StepReport { event, people, dropped }
  if has_delays and step > 0 {
    report.median_ms_since_previous = median(delays_between(step - 1, step, progress))?.ms()
    report.median_ms_since_start = median(delays_between(0, step, progress))?.ms()
  }

  report
}

fn delays_between(earlier: Size, later: Size, progress: Progress) -> List<Duration> {
  require earlier <= later
  claim result == spans(progress, earlier, later)

  progress.filter_map((_, standing) => {
    (try standing.furthest.get(later)).time - standing.furthest[earlier].time
  })
}

// If there are two in the middle, this is halfway between them.
fn median(take durations: List<Duration>) -> Duration? {
  claim is_median_ms(old durations, result?.ms())

  // However slow or quick a few people are, at least half are on each side of it.
  claim if result is some(middle) {
    2 * (old durations).count(each => each <= middle) >= (old durations).size
      and 2 * (old durations).count(each => each >= middle) >= (old durations).size
  }

  if durations.is_empty() { return none }
  durations.sort()
  (low, high) = (durations[(durations.size - 1) / 2], durations[durations.size / 2])
  1us * (low.micros() + high.micros()).floor_div(2)
}
