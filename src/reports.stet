// The routes that show a funnel's results. Each is worked out afresh from one state of the store.
import error
import json { Json }
import time { Date }
import server/http { Request }
import server/verbs { Verbs }
import ./access { Analyst, Viewer }
import ./attempts { Window }
import ./funnel { Funnel }
import ./meaning { are_delays, is_progress, is_total }
import ./progress { Progress, progress_in }
import ./query
import ./state { database, State }
import ./tally { StepReport, StepTotal }

// A result holds every matching event of its period in memory, and may read millions of them.
pub const limits = http.Options { memory: 2 << 30, time_limit: 2m }

pub fn add_routes(edit router: http.Router<Text>) {
  router.with(limits, group => {
    group.read("GET /funnels/:id/totals", show_totals)
    group.read("GET /funnels/:id/report", show_report)
  })
}

// The days on which an attempt may have started, in UTC. They're whole days so that a viewer can't
// narrow the totals to the moment when one person arrived.
pub data Period is http.Query { from: Date? = none, through: Date? = none }

// These are far beyond the years 0 to 9999, which an event's time is written in.
const earliest = Moment.from_seconds(-500_000_000_000)
const latest = Moment.from_seconds(500_000_000_000)

fn Period.opens(self) -> Moment { @from?.start_of_day() else earliest }
fn Period.closes(self) -> Moment { @through.map(day => day.start_of_day() + 24h) else latest }

// It has no horizon, since that only matters to a breakdown's `pending`.
pub fn Period.window(self) -> Window { Window { opens: @opens(), closes: @closes() } }

pub fn Period.require_a_day(self) {
  if @opens() >= @closes() { fail error.bad_request("`from` is after `through`") }
}

// There's such a funnel, and the period has at least one day.
pub spec fn can_answer(state: State, id: Str, period: Period) -> Bool {
  state.funnels.row(id) is not none and period.opens() < period.closes()
}

// Fails with 404 if there's no such funnel.
fn measure(state: State, id: Str, period: Period) -> (Funnel, Progress) {
  claim succeeds == can_answer(state, id, period)
  claim if succeeds { identical(state.funnels.row(id), some(result.0)) }
  claim if succeeds and state.numbers_each_event() {
    is_progress(state, result.0, period.window(), result.1)
  }

  funnel = error.found(state.funnels.get(id))
  period.require_a_day()
  (funnel, progress_in(state, funnel, period.window()))
}

pub data Totals is Json { name: Text, steps: List<StepTotal> }

// The proofs cover `totals_for` and `report_for`, so put any new logic there and not in a handler.
fn show_totals(_: Viewer, request: Request, id: Str, asked: http.Later<Period>) -> Totals {
  period = query.read_strictly(request, asked)
  database.read(request, state => totals_for(state, id, period))
}

pub fn totals_for(state: State, id: Str, period: Period) -> Totals {
  claim succeeds == can_answer(state, id, period)
  claim if succeeds and state.funnels.row(id) is some(funnel) {
    result.name == funnel.name and result.steps.size == funnel.steps.size
  }

  // Each step counts the people whose furthest valid attempt, among all stored events, reached it.
  claim if succeeds and state.numbers_each_event() and state.funnels.row(id) is some(funnel) {
    any progress: Progress {
      is_progress(state, funnel, period.window(), progress)
        and every step, total in result.steps { is_total(funnel, progress, step, total) }
    }
  }

  // No step has more people than the one before it.
  claim if succeeds {
    every step in 1..result.steps.size {
      0 <= result.steps[step].people <= result.steps[step - 1].people
    }
  }

  (funnel, progress) = measure(state, id, period)
  Totals { name: funnel.name, steps: tally.totals(funnel, progress) }
}

data Report is Json { name: Text, steps: List<StepReport> }

fn show_report(_: Analyst, request: Request, id: Str, asked: http.Later<Period>) -> Report {
  period = query.read_strictly(request, asked)
  database.read(request, state => report_for(state, id, period))
}

fn report_for(state: State, id: Str, period: Period) -> Report {
  claim succeeds == can_answer(state, id, period)
  claim if succeeds and state.funnels.row(id) is some(funnel) {
    result.name == funnel.name and result.steps.size == funnel.steps.size
  }

  // It has the same totals, and the median delays of those same attempts.
  claim if succeeds and state.numbers_each_event() and state.funnels.row(id) is some(funnel) {
    any progress: Progress {
      is_progress(state, funnel, period.window(), progress) and every step, report in result.steps {
        is_total(funnel, progress, step, report.total()) and are_delays(progress, step, report)
      }
    }
  }

  (funnel, progress) = measure(state, id, period)
  steps = List.filled_by(funnel.steps.size, step => {
    tally.report_at(funnel, progress, step, has_delays: true)
  })

  Report { name: funnel.name, steps }
}
