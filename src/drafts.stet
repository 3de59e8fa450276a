// Editing a job's draft. Apprentices see none of this until it's published.
import calls { Edit, Seen }
import server/backend { Tx, User }
import server/private_rows { Private }
import ../share/procedure { FalseStep, Procedure, Reason, Requirement, Step, StepText }
import ../share/removal
import ./access
import ./codes
import ./drafting
import ./facts
import ./pasting
import ./state { State }

pub data StepWords { text: StepText, reason: Reason? = none }
pub data FalseStepWords { text: StepText, reason: Reason }

// The text may still have a label, which doesn't count toward a step's length.
pub data NewFalseStep { text: Text, reason: Reason }

export query get(user: User, db: State, id: Text) -> Procedure { access.draft(db, user, id) }

fn save(edit db: State, user: User, id: Str, take draft: Procedure) {
  proved require facts.draft(db, id) is some(was) and drafting.stays_readable(was, draft)

  db.drafts.put(id, Private(user.id, draft))
}

fn removed() -> calls.CallError { calls.invalid("That has been removed from the job.") }

// ## Steps

// Each line is a step, so that a whole procedure can be pasted.
export mutation add_steps(user: User, edit db: State, edit tx: Tx, id: Text, lines: Text) {
  var draft = access.draft(db, user, id)
  texts = pasting.steps_in(lines)
  if texts.is_empty() { fail calls.invalid("Enter a step.", field: "lines") }
  for line in texts {
    text =
      StepText.of(line) else fail calls.invalid("Keep each step to 200 characters.", field: "lines")
    draft = drafting.add_step(draft, Step { id: codes.new_step_id(edit tx), text })
  }

  save(edit db, user, id, draft)
}

export mutation reword_step(
  user: User,
  edit db: State,
  id: Text,
  step_id: Text,
  change: Edit<StepWords>,
) -> StepWords {
  draft = access.draft(db, user, id)
  step = draft.steps.first_where(it => it.id == step_id) else fail removed()
  words = change.over(StepWords { text: step.text, reason: step.reason })
  reworded = Step { id: step_id, text: words.text, reason: words.reason }
  save(edit db, user, id, drafting.reword_step(draft, reworded))
  words
}

// The step may be real or false. `named` has the pairs that she was told would lose their order.
export mutation remove_step(
  user: User,
  edit db: State,
  id: Text,
  seen: Seen<Step>,
  // allow(unchecked-edit): A caller who leaves this out has named no pair.
  named: Seen<List<(Text, Text)>> = Seen.of([]),
) {
  // If she was told of no pair, the other steps stay, and no two of them lose their order.
  claim if succeeds and named.value.is_empty() {
    facts.draft(old db, id) is some(was)
      and facts.draft(db, id) is some(saved)
      and saved.steps == was.steps.filter(step => step.id != seen.value.id)
      and removal.keeps_every_order(was, saved)
  }

  draft = access.draft(db, user, id)
  step = copy (draft.all_steps().first_where(it => it.id == seen.value.id) else return)
  seen.check_unchanged(step)
  named.check_unchanged(
    removal.pairs_losing_order(draft, step.id),
    message: "This step's requirements have changed, so it wasn't removed. Try again to see what it would affect.",
  )
  save(edit db, user, id, removal.without(draft, step.id))
}

export mutation add_false_step(
  user: User,
  edit db: State,
  edit tx: Tx,
  id: Text,
  words: NewFalseStep,
) {
  // It reads just as it would have if it were real, so nothing in its text marks it as false.
  claim if succeeds and pasting.steps_in(words.text) is [as_real] {
    facts.draft(old db, id) is some(was)
      and facts.draft(db, id) is some(saved)
      and saved.false_steps.last() is some(added)
      and added.text == as_real
      and added.reason == words.reason
      and saved.false_steps == was.false_steps + [added]
      and saved.steps == was.steps
  }

  draft = access.draft(db, user, id)
  text = StepText.of(pasting.one_step_in(words.text)) else fail drafting.blank_or_too_long()
  step = FalseStep { id: codes.new_step_id(edit tx), text, reason: words.reason }
  save(edit db, user, id, drafting.add_false_step(draft, step))
}

export mutation reword_false_step(
  user: User,
  edit db: State,
  id: Text,
  step_id: Text,
  change: Edit<FalseStepWords>,
) -> FalseStepWords {
  draft = access.draft(db, user, id)
  step = draft.false_steps.first_where(it => it.id == step_id) else fail removed()
  words = change.over(FalseStepWords { text: step.text, reason: step.reason })
  reworded = FalseStep { id: step_id, text: words.text, reason: words.reason }
  save(edit db, user, id, drafting.reword_false_step(draft, reworded))
  words
}

// ## Requirements

export mutation add_requirement(user: User, edit db: State, id: Text, requirement: Requirement) {
  claim succeeds
    == (facts.is_taught(old db, user, id)
      and facts.draft(old db, id) is some(was)
      and drafting.may_add(was, requirement))
  claim if succeeds {
    facts.draft(old db, id) is some(was)
      and facts.draft(db, id) is some(saved)
      and saved.requirements == was.requirements + [requirement]
      and is_permutation(saved.steps, was.steps)
      and saved.false_steps == was.false_steps
  }

  save(edit db, user, id, drafting.add_requirement(access.draft(db, user, id), requirement))
}

export mutation reword_requirement(
  user: User,
  edit db: State,
  id: Text,
  earlier: Text,
  later: Text,
  change: Edit<Reason>,
) -> Reason {
  draft = access.draft(db, user, id)
  saved = draft.requirements.first_where(it => it.pair() == (earlier, later)) else fail removed()
  reason = change.over(saved.reason)
  save(edit db, user, id, drafting.reword_requirement(draft, Requirement {
    earlier,
    later,
    reason,
  }))

  reason
}

export mutation remove_requirement(user: User, edit db: State, id: Text, seen: Seen<Requirement>) {
  (draft, pair) = (access.draft(db, user, id), seen.value.pair())
  seen.check_unchanged(draft.requirements.first_where(it => it.pair() == pair) else return)
  save(edit db, user, id, drafting.remove_requirement(draft, pair))
}
