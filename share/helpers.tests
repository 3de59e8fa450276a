// Generated jobs and answers, for the tests that need no server.
import ./procedure { FalseStep, Procedure, Requirement, Step }

pub const step_count = 6

// `is_required` says which steps of a hidden order are required before which. `ranks` makes the
// job's ids and reasons sort in another order.
pub data DrawnJob {
  is_required: [[Bool; step_count]; step_count],
  ranks: [u8; step_count],
  has_reason: [Bool; step_count],
}

pub fn DrawnJob.procedure(self) -> Procedure {
  ids = List.filled_by(step_count, at => "{@ranks[at]}-{at}")
  var requirements = List<Requirement>()
  for at, later in ids {
    for before, earlier in ids[..at] {
      if @is_required[before][at] {
        requirements.push(Requirement { earlier, later, reason: "{earlier} before {later}" })
      }
    }
  }

  Procedure {
    steps: List.filled_by(step_count, at => Step {
      id: ids[at],
      text: "{ids[at]}",
      reason: if @has_reason[at] { "{ids[at]} is needed" } else { none },
    }),
    false_steps: [FalseStep { id: "jumper", text: "Jumper the lock", reason: "The car can move." }],
    requirements,
  }
}

pub fn every_order(ids: [Text]) -> List<List<Text>> {
  if ids.is_empty() { return [[]] }
  ids.flat_map(first => every_order(ids.filter(id => id != first)).map(rest => rest + [first]))
}
