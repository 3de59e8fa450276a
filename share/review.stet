// What an apprentice is shown of a job: the steps to choose from, and how each answer did.
import sha256
import ./gaps
import ./marking { Faults }
import ./procedure { Procedure, Step }

// A pass earns the whole procedure, with all of its reasons.
pub type Outcome = passed(Procedure) | failed(Faults)

// `steps` is the answer, in the apprentice's order.
pub data Review { steps: List<Step>, outcome: Outcome }

pub fn Review.is_passed(self) -> Bool { @outcome is :passed(_) }

pub fn Review.faults(self) -> Faults? {
  if @outcome is :failed(found) { found } else { none }
}

pub fn review(procedure: Procedure, answer: [Text]) -> Review {
  claim result.is_of(procedure, answer)
  claim every step in result.steps { step.reason is none }

  steps = in_order(procedure.all_steps(), answer)
  if marking.passes(procedure, answer) { return Review { steps, outcome: :passed(procedure) } }
  Review { steps, outcome: :failed(marking.faults(procedure, answer)) }
}

// The steps that have these ids, in the ids' order.
pub fn in_order(steps: [Step], ids: [Text]) -> List<Step> {
  claim every step in result { steps.has(step) }
  claim if every id in ids { steps.any(step => step.id == id) } {
    result.map(step => step.id) == ids
  }

  ids.filter_map(id => steps.first_where(step => step.id == id))
}

// Each seed gives an order of its own, which depends on nothing but the steps' random ids. It may
// happen to be a safe one, since avoiding those would be a hint.
pub fn shuffled(procedure: Procedure, seed: Str) -> List<Step> {
  claim is_permutation(result, procedure.all_steps())
  claim every step in result { step.reason is none }

  procedure.all_steps().sorted_by(step => place_in_shuffle(step, seed))
}

// With the id after it, two steps can't tie, which would leave them in the procedure's order.
fn place_in_shuffle(step: Step, seed: Str) -> (List<u8>, Text) {
  (sha256.sha256("{seed}/{step.id}").list(), step.id)
}

// ## For proofs

// This is all that a review holds.
pub spec fn Review.is_of(self, procedure: Procedure, answer: [Text]) -> Bool {
  Review { steps, outcome } = self  // A new field won't compile until it's accounted for here.
  identical(steps, in_order(procedure.all_steps(), answer)) and match outcome {
    :passed(shown) => marking.passes(procedure, answer) and identical(shown, procedure)
    :failed(shown) => not marking.passes(procedure, answer)
      and marking.faults(procedure, answer) returns _
      and identical(shown, marking.faults(procedure, answer))
  }
}

// Whether two procedures have the same steps, whatever their order and whichever of them are false.
pub spec fn have_same_steps(a: Procedure, b: Procedure) -> Bool {
  is_permutation(a.all_steps(), b.all_steps()) and a.all_steps().all_distinct(step => step.id)
}

// The list gives away neither the order nor which steps are false.
pub proof fn shuffle_hides_the_key(a: Procedure, b: Procedure, seed: Str) {
  require have_same_steps(a, b)
  claim identical(shuffled(a, seed), shuffled(b, seed))

  permutation_distinct(a.all_steps(), b.all_steps(), step => step.id)
  permutation_distinct(shuffled(b, seed), b.all_steps(), step => step.id)
  permutation_sorted(
    shuffled(a, seed),
    shuffled(b, seed),
    (x, y) => place_in_shuffle(x, seed) < place_in_shuffle(y, seed),
  )
}

// Whether an answer breaks the same reasons in two procedures, and leaves out as many steps. They
// may differ in all the other reasons and requirements, and in the order that they list anything
// in, unless it passes.
pub spec fn earn_the_same(a: Procedure, b: Procedure, answer: [Text]) -> Bool {
  have_same_steps(a, b)
    and is_permutation(
      a.requirements.filter(it => marking.is_reversed(answer, it)),
      b.requirements.filter(it => marking.is_reversed(answer, it)),
    )
    and is_permutation(marking.skipped_reasons(a, answer), marking.skipped_reasons(b, answer))
    and is_permutation(marking.own_reasons(a, answer), marking.own_reasons(b, answer))
    and gaps.are_alike(a, b, answer)
    and is_permutation(
      a.false_steps.filter(it => answer.has(it.id)),
      b.false_steps.filter(it => answer.has(it.id)),
    )
    and a.steps.count(it => not answer.has(it.id)) == b.steps.count(it => not answer.has(it.id))
    and if marking.passes(a, answer) { identical(a, b) }
}

// So until an answer passes, each reason that it didn't break could say anything at all.
pub proof fn unbroken_reasons_may_differ(a: Procedure, b: Procedure, answer: [Text]) {
  require not marking.passes(a, answer)
    and a.all_steps().all_distinct(step => step.id)
    and a.steps.size == b.steps.size
  require a.requirements.size == b.requirements.size and a.false_steps.size == b.false_steps.size
  require every at, it in a.requirements {
    other = b.requirements[at]
    is_broken = marking.is_reversed(answer, it) or marking.is_skipped(answer, it)
    if is_broken { other == it } else { other.pair() == it.pair() }
  }

  require every at, it in a.false_steps {
    other = b.false_steps[at]
    if answer.has(it.id) { other == it } else { (other.id, other.text) == (it.id, it.text) }
  }

  require every at, it in a.steps {
    other = b.steps[at]
    if marking.breaks_own_reason(a, answer, it) {
      other == it
    } else {
      (other.id, other.text) == (it.id, it.text)
    }
  }

  claim earn_the_same(a, b, answer)

  filters_agree(a.requirements, b.requirements, it => marking.is_reversed(answer, it))
  filters_agree(a.requirements, b.requirements, it => marking.is_skipped(answer, it))
  filters_agree(a.false_steps, b.false_steps, it => answer.has(it.id))
  gaps.reasons_make_no_difference(a, b, answer)
  prove identical(a.steps.map(it => it.without_reason()), b.steps.map(it => it.without_reason()))
  prove identical(
    a.false_steps.map(it => Step { id: it.id, text: it.text }),
    b.false_steps.map(it => Step { id: it.id, text: it.text }),
  )
  prove identical(a.all_steps(), b.all_steps())
  prove every it in b.steps {
    marking.breaks_own_reason(a, answer, it) == marking.breaks_own_reason(b, answer, it)
  }

  filter_same(
    b.steps,
    it => marking.breaks_own_reason(a, answer, it),
    it => marking.breaks_own_reason(b, answer, it),
  )
  filters_agree(a.steps, b.steps, it => marking.breaks_own_reason(a, answer, it))
  counts_agree(a.steps, b.steps, it => not answer.has(it.id))
}

proof fn counts_agree<T: Exact>(a: [T], b: [T], counts: fn(T) -> Bool) {
  require a.size == b.size and every at in 0..a.size { counts(a[at]) == counts(b[at]) }
  claim a.count(counts) == b.count(counts)

  if a.size > 0 { counts_agree(a[..a.size - 1], b[..b.size - 1], counts) }
}

proof fn filters_agree<T: Exact>(a: [T], b: [T], keeps: fn(T) -> Bool) {
  require a.size == b.size
  require every at in 0..a.size {
    if keeps(a[at]) or keeps(b[at]) { identical(a[at], b[at]) }
  }

  claim identical(a.filter(keeps), b.filter(keeps))

  if a.size > 0 { filters_agree(a[..a.size - 1], b[..b.size - 1], keeps) }
}

// A review gives away nothing that its answer hasn't earned.
pub proof fn review_hides_the_rest(
  a: Procedure,
  b: Procedure,
  answer: [Text],
  by_a: Review,
  by_b: Review,
) {
  require earn_the_same(a, b, answer) and by_a.is_of(a, answer) and by_b.is_of(b, answer)
  claim identical(by_a, by_b)

  faults_agree(a, b, answer)
  permutation_distinct(a.all_steps(), b.all_steps(), step => step.id)
  prove every id in answer {
    identical(
      a.all_steps().first_where(step => step.id == id),
      b.all_steps().first_where(step => step.id == id),
    )
  }

  in_order_agrees(a.all_steps(), b.all_steps(), answer)
}

pub proof fn faults_agree(a: Procedure, b: Procedure, answer: [Text]) {
  require earn_the_same(a, b, answer)
  claim identical(marking.faults(a, answer), marking.faults(b, answer))

  marking.picked_are_listed_alike(
    a.false_steps.filter(it => answer.has(it.id)),
    b.false_steps.filter(it => answer.has(it.id)),
    answer,
  )
  marking.reversed_are_listed_alike(
    a.requirements.filter(it => marking.is_reversed(answer, it)),
    b.requirements.filter(it => marking.is_reversed(answer, it)),
    answer,
  )
  marking.skipped_are_listed_alike(
    marking.skipped_reasons(a, answer),
    marking.skipped_reasons(b, answer),
    answer,
  )
  marking.reasons_are_listed_alike(marking.own_reasons(a, answer), marking.own_reasons(b, answer))
  gaps.pairs_are_listed_alike(a, b, answer)
}

proof fn in_order_agrees(a: [Step], b: [Step], ids: [Text]) {
  require every id in ids {
    identical(a.first_where(step => step.id == id), b.first_where(step => step.id == id))
  }

  claim identical(in_order(a, ids), in_order(b, ids))

  if ids.size > 0 { in_order_agrees(a, b, ids[..ids.size - 1]) }
}
