// What an apprentice is shown of a job: the steps to choose from, and how each answer did.
import sha256
import ./marking { Faults }
import ./procedure { Procedure, Step }

// A pass earns the whole procedure, with all of its reasons.
pub type Outcome = passed(Procedure) | failed(Faults)

// `steps` is the answer, in the apprentice's order.
pub data Review { steps: List<Step>, outcome: Outcome }

pub fn Review.is_passed(self) -> Bool { @outcome is :passed(_) }

pub fn Review.faults(self) -> Faults? {
  if @outcome is :failed(found) { found } else { none }
}

// This is all that a review holds.
pub spec fn Review.is_of(self, procedure: Procedure, answer: [Text]) -> Bool {
  Review { steps, outcome } = self  // A new field won't compile until it's accounted for here.
  identical(steps, in_order(procedure.all_steps(), answer)) and match outcome {
    :passed(shown) => marking.passes(procedure, answer) and identical(shown, procedure)
    :failed(shown) =>
      not marking.passes(procedure, answer) and identical(shown, marking.faults(procedure, answer))
  }
}

pub fn review(procedure: Procedure, answer: [Text]) -> Review {
  claim result.is_of(procedure, answer)

  steps = in_order(procedure.all_steps(), answer)
  if marking.passes(procedure, answer) { return Review { steps, outcome: :passed(procedure) } }
  Review { steps, outcome: :failed(marking.faults(procedure, answer)) }
}

// The steps that have these ids, in the ids' order.
pub fn in_order(steps: [Step], ids: [Text]) -> List<Step> {
  claim every step in result { steps.has(step) }
  claim if every id in ids { steps.any(step => step.id == id) } {
    result.map(step => step.id) == ids
  }

  ids.filter_map(id => steps.first_where(step => step.id == id))
}

// Each seed gives an order of its own, which depends on nothing but the steps' random ids. It may
// happen to be a safe one, since avoiding those would be a hint.
pub fn shuffled(procedure: Procedure, seed: Str) -> List<Step> {
  claim is_permutation(result, procedure.all_steps())

  procedure.all_steps().sorted_by(step => place_in_shuffle(step, seed))
}

// With the id after it, two steps can't tie, which would leave them in the procedure's order.
fn place_in_shuffle(step: Step, seed: Str) -> (List<u8>, Text) {
  (sha256.sha256("{seed}/{step.id}").list(), step.id)
}

// Whether two procedures have the same steps, whatever their order and whichever of them are false.
pub spec fn have_same_steps(a: Procedure, b: Procedure) -> Bool {
  is_permutation(a.all_steps(), b.all_steps()) and a.all_steps().all_distinct(step => step.id)
}

// The list gives away neither the order nor which steps are false.
pub proof fn shuffle_hides_the_key(a: Procedure, b: Procedure, seed: Str) {
  require have_same_steps(a, b)
  claim identical(shuffled(a, seed), shuffled(b, seed))

  permutation_distinct(a.all_steps(), b.all_steps(), step => step.id)
  permutation_distinct(shuffled(b, seed), b.all_steps(), step => step.id)
  permutation_sorted(
    shuffled(a, seed),
    shuffled(b, seed),
    (x, y) => place_in_shuffle(x, seed) < place_in_shuffle(y, seed),
  )
}
