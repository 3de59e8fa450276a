import ../share/helpers { DrawnJob, step_count }
import ../share/review

// The reasons that the page would show with this answer.
fn shown_in_review(job: Procedure, answer: [Text]) -> List<Reason> {
  match review.review(job, answer).outcome {
    :passed(whole) => whole.requirements.map(it => it.reason)
      + whole.false_steps.map(it => it.reason)
      + whole.steps.filter_map(it => it.reason)
    :failed(faults) => faults.reversed.map(it => it.reason)
      + faults.skipped.map(it => it.reason)
      + faults.false_steps.map(it => it.reason)
      + faults.missing_reasons
  }
}

// A step with no place is left out.
data DrawnAnswer { places: [u8?; step_count + 1] }

fn DrawnAnswer.ids(self, job: Procedure) -> List<Text> {
  steps = job.all_steps()
  List
    .filled_by(steps.size, at => at)
    .filter(at => @places[at] is not none)
    .sorted_by(at => @places[at] else never)
    .map(at => steps[at].id)
}

test "answers earn just the reasons that their reviews show" (
  drawn: DrawnJob,
  attempts: List<DrawnAnswer>,
  ends_with_pass: Bool,
) {
  job = drawn.procedure()
  var answers = attempts.map(it => it.ids(job))
  if ends_with_pass { answers.push(job.steps.map(step => step.id)) }
  for count in 0..=answers.size {
    shown = Set.of(answers[..count].flat_map(answer => shown_in_review(job, answer)))
    expect reasons(job, answers[..count]) == shown.keys().sorted()
  }
}

test "having no answers earns nothing, not even the reason of a first step" (drawn: DrawnJob) {
  expect reasons(drawn.procedure(), []).is_empty()
}
