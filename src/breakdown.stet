// The route that divides the people of a report into groups, and gives each group's steps.
import json { Json }
import time { Date }
import server/http { Request, Response }
import server/verbs { Verbs }
import ./access { Analyst }
import ./calendar { Interval }
import ./grouping
import ./query
import ./reports { Period, StepReport, step_reports }
import ./state { database, State }

pub fn add_routes(edit router: http.Router<Text>) {
  router.with(reports.limits, group => group.read("GET /funnels/:id/breakdown", show))
}

data Asked is http.Query { from: Date? = none, through: Date? = none, every: Interval }

data Group { value: json.Tree, steps: List<StepReport> }
data Breakdown is Json { name: Text, steps: List<StepReport>, groups: List<Group> }

// There may be a million groups, so the JSON is written inside the read, where long work is
// allowed.
fn show(_: Analyst, request: Request, id: Str, later: http.Later<Asked>) -> Response {
  asked = query.read_strictly(request, later)
  period = Period { from: asked.from, through: asked.through }
  database.read(request, state => http.json_of(200, breakdown_for(state, id, period, asked.every)))
}

fn breakdown_for(state: State, id: Str, period: Period, interval: Interval) -> Breakdown {
  (funnel, found) = reports.measure(state, id, period)
  chosen = grouping.over_time(found, interval)
  steps = step_reports(funnel, found)
  parts = chosen.split(found)
  groups = List.filled_by(chosen.shown.size, at => Group {
    value: chosen.shown.value_at(at),
    steps: step_reports(funnel, parts[at]),
  })

  Breakdown { name: funnel.name, steps, groups }
}
