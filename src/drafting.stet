// The changes that an instructor can make to a procedure. Each gives a new one, or refuses in words
// that she can act on.
import calls
import graph
import ../share/procedure { FalseStep, Procedure, Requirement, Step, position, step_text_message }
import ./appearance { as_read, looks_blank }

// An apprentice has to be able to take in the whole list.
const max_steps = 60

// A whole draft is sent back when it's published, so the largest has to fit in a request.
const max_requirements = 300

// Every step that's new or edited has something to read. One that was already saved may not.
pub spec fn stays_readable(was: Procedure, now: Procedure) -> Bool {
  (every step in now.steps { not looks_blank(step.text) or was.steps.has(step) })
    and (every step in now.false_steps { not looks_blank(step.text) or was.false_steps.has(step) })
}

pub fn add_step(draft: Procedure, step: Step) -> Procedure {
  check_has_room(draft)
  check_text(draft, step.id, step.text)
  Procedure { ..draft, steps: draft.steps + [step] }
}

pub fn add_false_step(draft: Procedure, step: FalseStep) -> Procedure {
  check_has_room(draft)
  check_text(draft, step.id, step.text)
  Procedure { ..draft, false_steps: draft.false_steps + [step] }
}

pub fn reword_step(draft: Procedure, step: Step) -> Procedure {
  check_text(draft, step.id, step.text)
  Procedure { ..draft, steps: draft.steps.map(it => if it.id == step.id { step } else { it }) }
}

pub fn reword_false_step(draft: Procedure, step: FalseStep) -> Procedure {
  check_text(draft, step.id, step.text)
  false_steps = draft.false_steps.map(it => if it.id == step.id { step } else { it })
  Procedure { ..draft, false_steps }
}

fn check_has_room(draft: Procedure) {
  if draft.steps.size + draft.false_steps.size >= max_steps {
    fail calls.invalid("A job can have up to {max_steps} steps, counting the tempting ones.")
  }
}

// An apprentice has to be able to read a step, and to tell it from the others. StepText can't ask
// for the first, since a saved job may have a step with nothing to read.
fn check_text(draft: Procedure, id: Str, text: Str) {
  if looks_blank(text) { fail blank_or_too_long() }
  reading = as_read(text)
  if draft.all_steps().any(other => other.id != id and as_read(other.text) == reading) {
    fail calls.invalid("This job already has the step “{text}”.")
  }
}

pub fn blank_or_too_long() -> calls.CallError { calls.invalid(step_text_message, field: "text") }

// ## Requirements

// If the steps aren't yet in an order that meets the requirement, the earlier step moves up to just
// before the later one, and brings along whatever has to come before it.
pub fn add_requirement(draft: Procedure, requirement: Requirement) -> Procedure {
  claim succeeds == may_add(draft, requirement)
  claim if succeeds { result.requirements == draft.requirements + [requirement] }
  claim if succeeds {
    is_permutation(result.steps, draft.steps) and result.false_steps == draft.false_steps
  }

  // The exceptions only find the words for a refusal.
  claim never panics except [chain_in_words, as_graph, graph.Graph.shortest_path]

  (earlier, later) =
    (position_in_draft(draft, requirement.earlier), position_in_draft(draft, requirement.later))
  if earlier == later { fail calls.invalid("Choose two different steps.") }
  if draft.requirements.any(other => other.pair() == requirement.pair()) {
    fail calls.invalid("That requirement is already there. You can edit its reason.")
  }

  if draft.requirements.size >= max_requirements {
    fail calls.invalid("A job can have up to {max_requirements} requirements.")
  }

  goes_first = draft.with_all_before(requirement.earlier)
  if goes_first.has(requirement.later) {
    chain = chain_in_words(draft, later, earlier)
    fail calls.invalid("That would be circular, since these already have to go in order: {chain}.")
  }

  steps = draft.steps.sorted_by(step => sort_key(draft, goes_first, later, step.id))
  prove steps.all_distinct(step => step.id) by {
    permutation_distinct(steps, draft.steps, step => step.id)
  }

  prove every it in draft.requirements + [requirement] {
    sort_key(draft, goes_first, later, it.earlier) < sort_key(draft, goes_first, later, it.later)
  }

  prove every it in draft.requirements + [requirement] {
    position(steps, it.earlier) is some(a) and position(steps, it.later) is some(b) and a < b
  }

  Procedure { ..draft, steps, requirements: draft.requirements + [requirement] }
}

// A requirement makes a circle if its steps are the same, or already have to go the other way
// round.
pub spec fn may_add(draft: Procedure, new: Requirement) -> Bool {
  draft.steps.any(step => step.id == new.earlier)
    and draft.steps.any(step => step.id == new.later)
    and new.earlier != new.later
    and not draft.has_chain(new.later, new.earlier)
    and not draft.requirements.any(it => it.earlier == new.earlier and it.later == new.later)
    and draft.requirements.size < 300
}

// Steps are sorted by whether they stay behind the later step, and then by where they were.
fn sort_key(draft: Procedure, goes_first: Set<Text>, later: Int, id: Str) -> (Bool, Int) {
  at = position(draft.steps, id) else draft.steps.size
  (at >= later and not goes_first.has(id), at)
}

fn chain_in_words(draft: Procedure, from: Int, to: Int) -> Text {
  path = as_graph(draft).shortest_path(from, at => at == to) else panic("a chain leads there")
  path.map(at => "“{draft.steps[at].text}”").join(" → ")
}

pub fn reword_requirement(draft: Procedure, requirement: Requirement) -> Procedure {
  pair = requirement.pair()
  requirements = draft.requirements.map(it => if it.pair() == pair { requirement } else { it })
  Procedure { ..draft, requirements }
}

pub fn remove_requirement(draft: Procedure, pair: (Text, Text)) -> Procedure {
  Procedure { ..draft, requirements: draft.requirements.filter(it => it.pair() != pair) }
}

fn position_in_draft(draft: Procedure, id: Str) -> Int {
  position(draft.steps, id) else fail calls.invalid("One of those steps is no longer in the job.")
}

// A node is a step's position, and its edges lead to the steps that have to come after it.
fn as_graph(draft: Procedure) -> graph.Graph {
  edges = draft.requirements.map(
    it => (position_in_draft(draft, it.earlier), position_in_draft(draft, it.later))
  )
  graph.Graph.from_edges(draft.steps.size, edges) else panic("each position is a step's")
}
