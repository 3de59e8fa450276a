// The reasons that an apprentice's answers have earned between them.
import ../share/marking
import ../share/procedure { Procedure, Reason }
import ../share/review { Review }

// Each is listed once, and they're sorted, since the procedure's order would be a hint. This is
// much quicker than reviewing each answer.
pub fn reasons(procedure: Procedure, answers: [List<Text>]) -> List<Reason> {
  claim result.strictly_sorted((a, b) => a < b)
  claim every reason: Reason {
    result.has(reason) == any answer in answers { earns(procedure, answer, reason) }
  }

  has_passed = answers.any(answer => marking.passes(procedure, answer))
  var earned =
    (if has_passed { all_reasons(procedure) } else { broken_reasons(procedure, answers) }).sorted()
  earned.dedup()
  earned
}

fn all_reasons(procedure: Procedure) -> List<Reason> {
  claim every reason: Reason { result.has(reason) == has_reason(procedure, reason) }

  procedure.requirements.map(it => it.reason)
    + procedure.false_steps.map(it => it.reason)
    + procedure.steps.filter_map(it => it.reason)
}

fn broken_reasons(procedure: Procedure, answers: [List<Text>]) -> List<Reason> {
  claim every reason: Reason {
    result.has(reason) == any answer in answers { is_broken(procedure, answer, reason) }
  }

  broken = procedure.requirements.filter(it => answers.any(answer => marking.breaks(answer, it)))
  picked = procedure.false_steps.filter(it => answers.any(answer => answer.has(it.id)))
  left_out = procedure.steps.filter(
    it => answers.any(answer => marking.stops_short_of(procedure, answer, it))
  )
  broken.map(it => it.reason) + picked.map(it => it.reason) + left_out.filter_map(it => it.reason)
}

// ## For proofs

pub spec fn earns(procedure: Procedure, answer: [Text], reason: Reason) -> Bool {
  if marking.passes(procedure, answer) {
    has_reason(procedure, reason)
  } else {
    is_broken(procedure, answer, reason)
  }
}

spec fn is_broken(procedure: Procedure, answer: [Text], reason: Reason) -> Bool {
  procedure.requirements.any(
    it => it.reason == reason
      and (marking.is_reversed(answer, it) or marking.is_skipped(answer, it))
  )
    or procedure.false_steps.any(it => it.reason == reason and answer.has(it.id))
    or procedure.steps.any(
      it => it.reason == reason and marking.breaks_own_reason(procedure, answer, it)
    )
}

pub spec fn has_reason(procedure: Procedure, reason: Reason) -> Bool {
  procedure.requirements.any(it => it.reason == reason)
    or procedure.false_steps.any(it => it.reason == reason)
    or procedure.steps.any(it => it.reason == reason)
}

// An answer earns just the reasons that its review has.
pub proof fn is_as_reviewed(
  procedure: Procedure,
  answer: [Text],
  reviewed: Review,
  reason: Reason,
) {
  require reviewed.is_of(procedure, answer)
  claim earns(procedure, answer, reason) == match reviewed.outcome {
    :passed(whole) => has_reason(whole, reason)
    :failed(faults) => shows(faults, reason)
  }
}

pub proof fn earnings_agree(a: Procedure, b: Procedure, answer: [Text]) {
  require review.earn_the_same(a, b, answer)
  claim every reason: Reason { earns(a, answer, reason) == earns(b, answer, reason) }

  prove marking.passes(a, answer) == marking.passes(b, answer)
  prove every reason: Reason { is_broken(a, answer, reason) == is_broken(b, answer, reason) } by {
    is_listed(a, answer, reason)
    is_listed(b, answer, reason)
  }
}

// This words `is_broken` by the lists that `earn_the_same` compares.
proof fn is_listed(procedure: Procedure, answer: [Text], reason: Reason) {
  claim is_broken(procedure, answer, reason)
    == (procedure.requirements
        .filter(it => marking.is_reversed(answer, it))
        .any(it => it.reason == reason)
      or marking.skipped_reasons(procedure, answer).any(it => it.reason == reason)
      or procedure.false_steps.filter(it => answer.has(it.id)).any(it => it.reason == reason)
      or marking.own_reasons(procedure, answer).has(reason))
}

spec fn shows(faults: marking.Faults, reason: Reason) -> Bool {
  faults.reversed.any(it => it.reason == reason)
    or faults.skipped.any(it => it.reason == reason)
    or faults.false_steps.any(it => it.reason == reason)
    or faults.missing_reasons.has(reason)
}
