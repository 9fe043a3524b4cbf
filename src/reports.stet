// The routes that show a funnel's results. Each is worked out afresh from one state of the store.
import error
import format
import json { Json }
import time { Date }
import server/http { Request }
import server/verbs { Verbs }
import ./access { Analyst, Viewer }
import ./funnel { Funnel }
import ./progress { Progress }
import ./state { database, State }
import ./tally { StepDelays, StepTotal }

pub fn add_routes(edit router: http.Router<Text>) {
  // A report holds every matching event of its period in memory, and may read millions of them.
  router.with(http.Options { memory: 2 << 30, time_limit: 2m }, group => {
    group.read("GET /funnels/:id/totals", show_totals)
    group.read("GET /funnels/:id/report", show_report)
  })
}

// The days on which an attempt may have started, in UTC. They're whole days so that a viewer can't
// narrow the totals to the moment when one person arrived.
data Period is http.Query { from: Date? = none, through: Date? = none }

// These are beyond the years 0 to 9999, which an event's time is in.
const earliest = Moment.from_seconds(-500_000_000_000)
const latest = Moment.from_seconds(500_000_000_000)

// Fails with 404 if there's no such funnel.
fn measure(state: State, id: Str, period: Period) -> (Funnel, Progress) {
  definition = error.found(state.funnels.get(id))
  opens = period.from?.start_of_day() else earliest
  closes = period.through.map(day => day.start_of_day() + 24h) else latest
  if opens >= closes { fail error.bad_request("`from` is after `through`") }
  (definition, progress.in_funnel(state, definition, opens, closes))
}

data Totals is Json { name: Text, steps: List<StepTotal> }

fn show_totals(_: Viewer, request: Request, id: Str, period: Period) -> Totals {
  database.read(request, state => {
    (definition, reached) = measure(state, id, period)
    Totals { name: definition.name, steps: tally.totals(definition, reached) }
  })
}

data StepReport { total: format.Flat<StepTotal>, delays: format.Flat<StepDelays> }
data Report is Json { name: Text, steps: List<StepReport> }

fn show_report(_: Analyst, request: Request, id: Str, period: Period) -> Report {
  database.read(request, state => {
    (definition, reached) = measure(state, id, period)
    var steps = List<StepReport>()
    for step, total in tally.totals(definition, reached) {
      steps.push(StepReport {
        total: format.Flat(total),
        delays: format.Flat(tally.delays(step, reached)),
      })
    }

    Report { name: definition.name, steps }
  })
}
