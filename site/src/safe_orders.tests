import ../../share/helpers { every_order }
import ../../share/marking
import ../../share/procedure { Requirement }

type StepNumber = Int where 0 <= it <= 4

fn procedure_of(step_count: Int, pairs: [(Int, Int)]) -> Procedure {
  Procedure {
    steps: List.filled_by(step_count, number => Step { id: "{number}", text: "Step {number}" }),
    requirements: pairs.map(((a, b)) => Requirement {
      earlier: "{a}",
      later: "{b}",
      reason: "Because.",
    }),
  }
}

test "the count is of the orders that pass, and a random one passes" (
  pairs: List<(StepNumber, StepNumber)>,
  seed: u32,
) {
  draft = procedure_of(5, pairs.filter(((a, b)) => a < b).map(((a, b)) => (Int(a), Int(b))))
  passing = every_order(draft.steps.map(step => step.id)).count(it => marking.passes(draft, it))
  expect count(draft, 120) == passing and count(draft, 9) == min(passing, 10)
  expect marking.passes(draft, at_random(draft, seed).map(step => step.id))
}

test "counting stops early for the largest job" {
  expect count(procedure_of(60, []), 1_000) == 1_001
}
