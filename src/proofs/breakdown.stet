// The terms of a breakdown's claims, and the lemmas that show that its parts add up.
part of breakdown

// Each part is a group, except that the last is `other`, which is left out just if it's empty.
spec fn Breakdown.shows(self, funnel: Funnel, parts: [Progress], now: Moment, role: Role) -> Bool {
  if parts.size != @groups.size + 1 { return false }
  rest = parts[@groups.size]
  every at, group in @groups { are_steps_of(group.steps, funnel, parts[at], now, role) }
    and (@other is none) == rest.is_empty()
    and if @other is some(other) { are_steps_of(other.steps, funnel, rest, now, role) }
}

spec fn Breakdown.adds_up_at(self, at: Int) -> Bool {
  rest = @other?.steps else []
  @groups.sum(group => people_at(group.steps, at)) + people_at(rest, at) == people_at(@steps, at)
    and @groups.sum(group => dropped_at(group.steps, at)) + dropped_at(rest, at)
      == dropped_at(@steps, at)
}

spec fn people_at(steps: [Step], at: Int) -> Int {
  if steps.get(at) is some(step) { step.total().people } else { 0 }
}

spec fn dropped_at(steps: [Step], at: Int) -> Int {
  if steps.get(at) is some(step) { step.total().dropped } else { 0 }
}

// These steps are worked out from just these people. Only an analyst's have delays.
spec fn are_steps_of(
  steps: [Step],
  funnel: Funnel,
  progress: Progress,
  now: Moment,
  role: Role,
) -> Bool {
  steps.size == funnel.steps.size and every at, step in steps {
    is_total(funnel, progress, at, step.total())
      and is_pending(funnel, progress, at, now, step.pending)
      and if role is :analyst {
        are_delays(progress, at, step.report.value)
      } else {
        has_no_delay(step.report.value)
      }
  }
}

spec fn have_no_delays(steps: [Step]) -> Bool {
  every step in steps { has_no_delay(step.report.value) }
}

spec fn Step.total(self) -> tally.StepTotal { @report.value.total() }

proof fn parts_add_up(
  reply: Breakdown,
  funnel: Funnel,
  progress: Progress,
  parts: [Progress],
  now: Moment,
  role: Role,
) {
  require are_steps_of(reply.steps, funnel, progress, now, role),
    reply.shows(funnel, parts, now, role)
  require every step: Int {
    parts.sum(part => reaching(part, step)) == reaching(progress, step)
  }

  claim every at in 0..reply.steps.size { reply.adds_up_at(at) } by {
    groups_add_up(reply.groups, parts[..reply.groups.size], at)
    spec before = max(at - 1, 0)
    spec rest = parts[reply.groups.size]
    prove parts[..reply.groups.size].sum(part => reaching(part, before)) + reaching(rest, before)
      == reaching(progress, before)
    prove parts[..reply.groups.size].sum(part => reaching(part, at)) + reaching(rest, at)
      == reaching(progress, at)
    prove dropped_at(reply.steps, at) == reaching(progress, before) - reaching(progress, at)
    prove dropped_at(reply.other?.steps else [], at) == reaching(rest, before) - reaching(rest, at)
  }
}

proof fn groups_add_up(groups: [Group], parts: [Progress], at: Int) {
  require groups.size == parts.size
  require every index, group in groups {
    people_at(group.steps, at) == reaching(parts[index], at)
      and dropped_at(group.steps, at)
        == reaching(parts[index], max(at - 1, 0)) - reaching(parts[index], at)
  }

  claim groups.sum(group => people_at(group.steps, at)) == parts.sum(part => reaching(part, at))
  claim groups.sum(group => dropped_at(group.steps, at))
    == parts.sum(part => reaching(part, max(at - 1, 0))) - parts.sum(part => reaching(part, at))

  if not groups.is_empty() {
    groups_add_up(groups[..groups.size - 1], parts[..parts.size - 1], at)
  }
}

// Whenever a viewer gets totals, they get a breakdown whose parts add up to them. Nothing calls
// this.
pub fn adds_up_to_totals(
  state: State,
  id: Str,
  period: Period,
  interval: Interval,
  now: Moment,
) -> ProofOnly<Bool> fails nothing {
  proved require state.numbers_each_event()
  claim result

  totals = reports.totals_for(state, id, period) catch _ { return proof_only(true) }
  seen = breakdown_for(state, id, period, :time(interval), now, :viewer) catch _ {
    return proof_only(false)
  }

  proof if state.funnels.row(id) is some(funnel) {
    spec window = period.window()
    counts_are_settled(state, funnel, window, Window { ..window, horizon: now + 24h })
    prove every progress: Progress {
      if is_progress(state, funnel, window, progress) {
        every at, step in seen.steps { step.total().people == reaching(progress, at) }
      }
    }
  }

  // Both replies count the same people, so their other numbers agree too.
  prove seen.steps.size == totals.steps.size
    and every at, total in totals.steps { seen.steps[at].total().people == total.people }

  spec agrees = every at, total in totals.steps {
    seen.steps[at].total() == total and seen.adds_up_at(at)
  }

  proof_only(seen.steps.size == totals.steps.size and agrees)
}

// The stored events leave no choice of how many people reached each step, whatever the horizon.
proof fn counts_are_settled(state: State, funnel: Funnel, window: Window, alike: Window) {
  require window.opens == alike.opens, window.closes == alike.closes
  claim every one: Progress {
    every other: Progress {
      every step: Int {
        if is_progress(state, funnel, window, one) and is_progress(state, funnel, alike, other) {
          reaching(one, step) == reaching(other, step)
        }
      }
    }
  } by {
    reach_alike(one, other, step)
  }
}

proof fn reach_alike(one: Progress, other: Progress, step: Int) {
  require every person: Person {
    one.get(person)?.furthest.size == other.get(person)?.furthest.size
  }

  claim reaching(one, step) == reaching(other, step)

  prove is_permutation(one.keys(), other.keys())
  prove reaching(one, step)
    == one.keys().count(person => (one.get(person)?.furthest.size else 0) > step)
  prove reaching(other, step)
    == other.keys().count(person => (one.get(person)?.furthest.size else 0) > step)
}
