// Adds up people's progress, step by step.
import ./funnel { Funnel }
import ./progress { Progress }

// `dropped` is how many reached the step before this one, and not this one.
pub data StepTotal { event: Text, people: Int, dropped: Int }

pub fn totals(definition: Funnel, reached: Progress) -> List<StepTotal> {
  List.filled_by(definition.steps.size, step => StepTotal {
    event: definition.steps[step].event,
    people: reached.count((_, times) => times.size > step),
    dropped: if step == 0 { 0 } else { reached.count((_, times) => times.size == step) },
  })
}
