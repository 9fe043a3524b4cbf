// Proves that the reply to GET /funnels/:id/totals gives away nothing but the totals. Nothing calls
// this code.
import error
import ./reports { Period, Totals }
import ./state { State }

type Outcome = replied(Totals) | refused(error.Error)

fn outcome_in(state: State, id: Str, period: Period) -> Outcome {
  :replied(reports.totals_for(state, id, period) catch refusal { return :refused(refusal) })
}

// What a viewer may know of a funnel: whether it exists, its name, and its steps' event names.
fn outline_in(state: State, id: Str) -> (Text, List<Text>)? {
  funnel = try state.funnels.get(id)
  (funnel.name, funnel.steps.map(step => step.event))
}

// Two stores may differ in every event, link, filter, disqualifier and time limit. If the funnel
// has the same outline in both, their replies or refusals are the same, unless some step's count
// isn't.
pub fn totals_reveal_only_counts(
  one: State,
  other: State,
  id: Str,
  period: Period,
) -> ProofOnly<Bool> fails nothing {
  claim result

  if outline_in(one, id) != outline_in(other, id) { return proof_only(true) }
  (first, second) = (outcome_in(one, id, period), outcome_in(other, id, period))
  if first is :replied(a) and second is :replied(b) and a.steps.size == b.steps.size {
    for step, total in a.steps {
      if total.people != b.steps[step].people { return proof_only(true) }
    }
  }

  proof_only(identical(first, second))
}
