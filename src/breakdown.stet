// The route that divides the people of a report into groups, and gives each group's steps. Only an
// analyst sees delays and a property's values, so a viewer gets just the counts over time.
part proofs/breakdown

import error
import format
import json { Json }
import time { Date }
import server/http { Request, Response }
import server/verbs { Verbs }
import ./access { Role, Viewer }
import ./attempts { Window, max_steps }
import ./calendar { Interval }
import ./event { Name, Person }
import ./funnel { Funnel }
import ./grouping { Grouping, Limit, Property, reaching }
import ./meaning { are_delays, has_no_delay, is_pending, is_progress, is_split_of, is_total }
import ./progress { Progress, progress_in }
import ./query
import ./reports { Period }
import ./state { database, State }
import ./tally { StepReport }

pub fn add_routes(edit router: http.Router<Text>) {
  router.with(reports.limits, group => group.read("GET /funnels/:id/breakdown", show))
}

type StepNumber = Int where 1 <= it <= max_steps

data Asked is http.Query {
  from: Date? = none,
  through: Date? = none,
  property: Name? = none,
  step: StepNumber? = none,
  limit: Limit? = none,
  every: Interval? = none,
}

// What people are grouped by.
type Basis = property(Property) | time(Interval)

fn Basis.suits(self, funnel: Funnel) -> Bool {
  if self is :property(property) { property.step < funnel.steps.size } else { true }
}

fn Basis.group(self, state: State, funnel: Funnel, progress: Progress) -> Grouping {
  match self {
    :property(property) => grouping.by_property(state, funnel, progress, property)
    :time(interval) => grouping.over_time(progress, interval)
  }
}

const default_limit = 20

// An attempt that starts further ahead of the server's clock than this makes nobody pending.
const max_ahead = 24h

fn Asked.basis(self) -> Basis {
  match (@property, @every) {
    (some(name), none) =>
      :property(Property { name, step: (@step else 1) - 1, limit: @limit else default_limit })
    (none, some(interval)) if @step is none and @limit is none => :time(interval)
    (none, some(_)) => fail error.bad_request("`step` and `limit` don't go with `every`")
    else => fail error.bad_request("needs either `property` or `every`, and not both")
  }
}

type Step { report: format.Flat<StepReport>, pending: Int }
  claim 0 <= @pending <= @report.value.dropped

Step is Json

data Group { value: json.Tree, steps: List<Step> }
data Other { steps: List<Step> }
data Breakdown is Json { name: Text, steps: List<Step>, groups: List<Group>, other: Other? }

// There may be a million groups, so the JSON is written in the read, which allows long work.
fn show(caller: Viewer, request: Request, id: Str, later: http.Later<Asked>) -> Response {
  asked = query.read_strictly(request, later)
  (period, basis) = (Period { from: asked.from, through: asked.through }, asked.basis())
  now = Clock.now()
  database.read(request, state => {
    http.json_of(200, breakdown_for(state, id, period, basis, now, caller.role))
  })
}

fn breakdown_for(
  state: State,
  id: Str,
  period: Period,
  basis: Basis,
  now: Moment,
  role: Role,
) -> Breakdown {
  claim succeeds
    == (reports.can_answer(state, id, period)
      and state.funnels.row(id) is some(funnel)
      and basis.suits(funnel)
      and (role is :analyst or basis is :time(_)))

  // The outer steps are the report's. Each of its people is in just one of the other lists of
  // steps.
  claim if succeeds and state.numbers_each_event() and state.funnels.row(id) is some(funnel) {
    result.name == funnel.name and any progress: Progress {
      is_progress(state, funnel, Window { ..period.window(), horizon: now + 24h }, progress)
        and are_steps_of(result.steps, funnel, progress, now, role)
        and any parts: List<Progress> {
          is_split_of(parts, progress) and result.shows(funnel, parts, now, role)
        }
    }
  }

  // At every step, the parts add up to the whole.
  claim if succeeds {
    every at in 0..result.steps.size { result.adds_up_at(at) }
  }

  // Nobody but an analyst is shown a delay.
  claim if succeeds and role is not :analyst {
    have_no_delays(result.steps)
      and have_no_delays(result.other?.steps else [])
      and every group in result.groups { have_no_delays(group.steps) }
  }

  funnel = error.found(state.funnels.get(id))
  require_allowed(funnel, period, basis, role)
  progress = progress_in(state, funnel, Window { ..period.window(), horizon: now + max_ahead })
  chosen = basis.group(state, funnel, progress)
  reply_of(funnel, progress, chosen, now, role)
}

// The order matters, since a viewer gets each of an analyst's refusals ahead of their own.
fn require_allowed(funnel: Funnel, period: Period, basis: Basis, role: Role) {
  if not basis.suits(funnel) {
    fail error.with_field(error.bad_request("isn't one of this funnel's steps"), "step")
  }

  period.require_a_day()
  if role is not :analyst and basis is not :time(_) {
    fail error.forbidden("only an analyst may group by `property`")
  }
}

fn reply_of(
  funnel: Funnel,
  take progress: Progress,
  chosen: Grouping,
  now: Moment,
  role: Role,
) -> Breakdown {
  claim result.name == funnel.name and are_steps_of(result.steps, funnel, old progress, now, role)
  claim any parts: List<Progress> {
    is_split_of(parts, old progress) and result.shows(funnel, parts, now, role)
  }

  claim every at in 0..result.steps.size { result.adds_up_at(at) }

  steps = steps_of(funnel, progress, now, role)
  parts = chosen.split(progress)
  groups = List.filled_by(chosen.shown.size, at => Group {
    value: chosen.shown.value_at(at),
    steps: steps_of(funnel, parts[at], now, role),
  })

  rest = parts[chosen.shown.size]
  other: Other? = if rest.is_empty() {
    none
  } else {
    Other { steps: steps_of(funnel, rest, now, role) }
  }

  reply = Breakdown { name: funnel.name, steps, groups, other }
  proof parts_add_up(reply, funnel, old progress, parts, now, role)
  reply
}

fn steps_of(funnel: Funnel, progress: Progress, now: Moment, role: Role) -> List<Step> {
  claim are_steps_of(result, funnel, progress, now, role)

  List.filled_by(funnel.steps.size, step => Step {
    report: format.Flat(tally.report_at(funnel, progress, step, has_delays: role is :analyst)),
    pending: tally.pending_at(funnel, progress, step, now),
  })
}
