// Marks an answer, which is the ids of the steps that an apprentice chose, in their order.
import ./gaps
import ./procedure { FalseStep, Procedure, Reason, Requirement, Step, position }

// All that an apprentice is told about an answer that doesn't pass. The missing steps are only
// counted, since naming them would give away which steps are real.
pub data Faults {
  missing_count: Size,
  missing_reasons: List<Reason>,  // the missing steps' own reasons, if this answer broke them
  false_steps: List<FalseStep>,
  reversed: List<Requirement>,
  reversed_across_gaps: List<(Text, Text)>,  // the ids of an earlier step and a later one
  skipped: List<Skipped>,
}

// A requirement whose earlier step was left out. It has no field that could say which step that is.
pub data Skipped { later: Text, reason: Reason }

// A skipped requirement or a step's own reason adds no fault, since the missing step is counted.
pub fn Faults.count(self) -> Int {
  @missing_count + @false_steps.size + @reversed.size + @reversed_across_gaps.size
}

// Every two steps that are named as being the wrong way round, with or without a reason.
pub fn Faults.reversed_pairs(self) -> List<(Text, Text)> {
  @reversed.map(it => it.pair()) + @reversed_across_gaps
}

pub fn breaks(answer: [Text], requirement: Requirement) -> Bool {
  claim result == (is_skipped(answer, requirement) or is_reversed(answer, requirement))

  later = answer.find(requirement.later) else return false
  earlier = answer.find_last(requirement.earlier) else return true
  later < earlier
}

pub fn reverses(answer: [Text], requirement: Requirement) -> Bool {
  claim result == is_reversed(answer, requirement)

  puts_first(answer, requirement.later, requirement.earlier)
}

// Whether the answer has both of these steps, in this order.
pub fn puts_first(answer: [Text], first: Text, second: Text) -> Bool {
  claim result == is_first(answer, first, second)

  answer.find(first) is some(i) and answer.find_last(second) is some(j) and i < j
}

pub fn skips(answer: [Text], requirement: Requirement) -> Bool {
  claim result == is_skipped(answer, requirement)

  answer.has(requirement.later) and not answer.has(requirement.earlier)
}

// Only an answer that has got as far as a step breaks its reason, so a short one can't collect
// them.
pub fn stops_short_of(procedure: Procedure, answer: [Text], step: Step) -> Bool {
  claim result == breaks_own_reason(procedure, answer, step)

  not answer.has(step.id)
    and procedure.requirements.all(it => it.later != step.id or answer.has(it.earlier))
}

pub fn faults(procedure: Procedure, answer: [Text]) -> Faults {
  // No reason is given unless this answer broke it.
  claim every shown in result.reversed {
    procedure.requirements.has(shown) and is_reversed(answer, shown)
  }

  claim every shown in result.false_steps {
    procedure.false_steps.has(shown) and answer.has(shown.id)
  }

  // Every reason that it broke is given.
  claim every it in procedure.requirements { result.reversed.has(it) == is_reversed(answer, it) }
  claim every it in procedure.false_steps { result.false_steps.has(it) == answer.has(it.id) }
  claim result.missing_count == procedure.steps.count(step => not answer.has(step.id))

  // Each skipped requirement and each broken reason of a step is given once, and no other is.
  claim is_permutation(result.missing_reasons, own_reasons(procedure, answer))
  claim is_permutation(result.skipped, skipped_reasons(procedure, answer))

  // A pair is named exactly when it's out of order across a gap.
  claim every pair: (Text, Text) {
    result.reversed_across_gaps.has(pair)
      == gaps.is_reversed_across(procedure, answer, pair.0, pair.1)
  }

  // The page reads a count of 0 as a pass.
  claim (result.count() == 0) == passes(procedure, answer)

  Faults {
    missing_count: procedure.steps.count(step => not answer.has(step.id)),
    missing_reasons: find_own_reasons(procedure, answer).sorted(),
    false_steps: list_picked(procedure.false_steps.filter(step => answer.has(step.id)), answer),
    reversed: list_reversed(procedure.requirements.filter(it => reverses(answer, it)), answer),
    reversed_across_gaps: gaps.reversed_pairs(procedure, answer),
    skipped: list_skipped(find_skipped(procedure, answer), answer),
  }
}

fn find_skipped(procedure: Procedure, answer: [Text]) -> List<Skipped> {
  claim identical(result, skipped_reasons(procedure, answer))

  proof filter_same(procedure.requirements, it => skips(answer, it), it => is_skipped(answer, it))
  procedure.requirements
    .filter(it => skips(answer, it))
    .map(it => Skipped { later: it.later, reason: it.reason })
}

fn find_own_reasons(procedure: Procedure, answer: [Text]) -> List<Reason> {
  claim identical(result, own_reasons(procedure, answer))

  proof filter_same(
    procedure.steps,
    step => stops_short_of(procedure, answer, step),
    step => breaks_own_reason(procedure, answer, step),
  )
  procedure.steps
    .filter(step => stops_short_of(procedure, answer, step))
    .filter_map(step => step.reason)
}

// Faults are listed in the answer's order, and then by their own words, since the procedure's order
// would be a hint.

fn list_picked(picked: [FalseStep], answer: [Text]) -> List<FalseStep> {
  picked.sorted_by(step => picked_sort_key(answer, step))
}

fn list_reversed(reversed: [Requirement], answer: [Text]) -> List<Requirement> {
  reversed.sorted_by(requirement => reversed_sort_key(answer, requirement))
}

fn list_skipped(skipped: [Skipped], answer: [Text]) -> List<Skipped> {
  skipped.sorted_by(it => skipped_sort_key(answer, it))
}

// A sort key ends with the whole fault. So two can't tie, which would leave them as they were.

fn picked_sort_key(answer: [Text], step: FalseStep) -> (Int, (Text, Text, Text)) {
  (position_in_answer(answer, step.id), (step.id, step.text, step.reason))
}

fn reversed_sort_key(answer: [Text], reversed: Requirement) -> ((Int, Int), (Text, Text, Text)) {
  Requirement { earlier, later, reason } = reversed
  (
    (position_in_answer(answer, later), position_in_answer(answer, earlier)),
    (earlier, later, reason),
  )
}

fn skipped_sort_key(answer: [Text], skipped: Skipped) -> (Int, (Text, Text)) {
  (position_in_answer(answer, skipped.later), (skipped.later, skipped.reason))
}

fn position_in_answer(answer: [Text], id: Str) -> Int { answer.find(id) else answer.size }

pub fn passes(procedure: Procedure, answer: [Text]) -> Bool {
  spec has_every_real_step = every step in procedure.steps { answer.has(step.id) }
  spec has_no_false_step = every step in procedure.false_steps { not answer.has(step.id) }
  spec has_no_broken_ordering = every it in procedure.requirements { not is_reversed(answer, it) }
  claim result == (has_every_real_step and has_no_false_step and has_no_broken_ordering)

  procedure.steps.all(step => answer.has(step.id))
    and not procedure.false_steps.any(step => answer.has(step.id))
    and not procedure.requirements.any(it => reverses(answer, it))
}

// Whether two procedures differ only in their wording, or in the order that they list things in.
pub fn mark_alike(a: Procedure, b: Procedure) -> Bool { is_within(a, b) and is_within(b, a) }

fn is_within(part: Procedure, whole: Procedure) -> Bool {
  part.steps.all(step => whole.steps.any(it => it.id == step.id))
    and part.false_steps.all(step => whole.false_steps.any(it => it.id == step.id))
    and part.requirements.all(needed => whole.requirements.any(it => it.pair() == needed.pair()))
}

// ## For proofs

pub spec fn is_reversed(answer: [Text], requirement: Requirement) -> Bool {
  is_first(answer, requirement.later, requirement.earlier)
}

pub spec fn is_first(answer: [Text], first: Str, second: Str) -> Bool {
  any j in 0..answer.size {
    any i in 0..j { answer[i] == first and answer[j] == second }
  }
}

pub spec fn is_skipped(answer: [Text], requirement: Requirement) -> Bool {
  (any id in answer { id == requirement.later })
    and every id in answer { id != requirement.earlier }
}

// What an answer earns of the requirements that it skipped: each one's later step and reason.
pub spec fn skipped_reasons(procedure: Procedure, answer: [Text]) -> [Skipped] {
  procedure.requirements
    .filter(it => is_skipped(answer, it))
    .map(it => Skipped { later: it.later, reason: it.reason })
}

pub spec fn breaks_own_reason(procedure: Procedure, answer: [Text], step: Step) -> Bool {
  (every id in answer { id != step.id }) and every it in procedure.requirements {
    if it.later == step.id { answer.has(it.earlier) }
  }
}

// What an answer earns of the steps that it left out: their reasons, with nothing to say whose.
pub spec fn own_reasons(procedure: Procedure, answer: [Text]) -> [Reason] {
  procedure.steps
    .filter(step => breaks_own_reason(procedure, answer, step))
    .filter_map(step => step.reason)
}

pub proof fn picked_are_listed_alike(a: [FalseStep], b: [FalseStep], answer: [Text]) {
  require is_permutation(a, b)
  claim identical(list_picked(a, answer), list_picked(b, answer))

  permutation_sorted(
    list_picked(a, answer),
    list_picked(b, answer),
    (x, y) => picked_sort_key(answer, x) < picked_sort_key(answer, y),
  )
}

pub proof fn reversed_are_listed_alike(a: [Requirement], b: [Requirement], answer: [Text]) {
  require is_permutation(a, b)
  claim identical(list_reversed(a, answer), list_reversed(b, answer))

  permutation_sorted(
    list_reversed(a, answer),
    list_reversed(b, answer),
    (x, y) => reversed_sort_key(answer, x) < reversed_sort_key(answer, y),
  )
}

pub proof fn skipped_are_listed_alike(a: [Skipped], b: [Skipped], answer: [Text]) {
  require is_permutation(a, b)
  claim identical(list_skipped(a, answer), list_skipped(b, answer))

  permutation_sorted(
    list_skipped(a, answer),
    list_skipped(b, answer),
    (x, y) => skipped_sort_key(answer, x) < skipped_sort_key(answer, y),
  )
}

pub proof fn reasons_are_listed_alike(a: [Reason], b: [Reason]) {
  require is_permutation(a, b)
  claim identical(a.sorted(), b.sorted())

  permutation_sorted(a.sorted(), b.sorted(), (x, y) => x < y)
}

// Nobody is ever set a job that can't be passed.
pub proof fn can_always_be_passed(procedure: Procedure) {
  claim passes(procedure, procedure.steps.map(step => step.id))
}

// Nobody passes by doing a step before one that has to come first, or without that one.
pub proof fn a_pass_is_safe(procedure: Procedure, answer: [Text], at: Int) {
  require passes(procedure, answer) and 0 <= at < answer.size
  claim every it in procedure.requirements {
    if it.later == answer[at] { answer[..at].has(it.earlier) }
  }
}

// Nobody does a step before one that has to come first, or without it, and is given no reason. The
// two may be any number of requirements apart.
pub proof fn danger_is_explained(procedure: Procedure, answer: [Text], first: Str, at: Int) {
  require 0 <= at < answer.size and procedure.has_chain(first, answer[at])
  require every id in answer[..at] { id != first }
  claim faults(procedure, answer).reversed.size + faults(procedure, answer).skipped.size > 0

  if procedure.requirements.all(it => not is_skipped(answer, it) and not is_reversed(answer, it)) {
    chains_are_followed(procedure, answer, first, at)
  }
}

proof fn chains_are_followed(procedure: Procedure, answer: [Text], first: Str, at: Int) {
  require procedure.requirements.all(
    it => not is_skipped(answer, it) and not is_reversed(answer, it)
  )
  require 0 <= at < answer.size and procedure.has_chain(first, answer[at])
  claim any id in answer[..at] { id == first }
  decreases procedure.steps.size - (position(procedure.steps, first) else procedure.steps.size)

  link = procedure.requirements.first_where(
    it => it.earlier == first
      and (it.later == answer[at] or procedure.has_chain(it.later, answer[at]))
  ) else never
  if link.later != answer[at] { chains_are_followed(procedure, answer, link.later, at) }
}

// Correcting a version's wording never changes anyone's mark.
pub proof fn rewording_keeps_marks(a: Procedure, b: Procedure, answer: [Text]) {
  require mark_alike(a, b)
  claim passes(a, answer) == passes(b, answer)
}
