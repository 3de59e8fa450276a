// The changes that an instructor can make to a procedure. Each gives a new one, or refuses in words
// that she can act on.
import calls
import graph
import unicode
import ../share/procedure { FalseStep, Procedure, Requirement, Step, position }

// An apprentice has to be able to take in the whole list.
const max_steps = 60

// A whole draft is sent back when it's published, so the largest has to fit in a request.
const max_requirements = 300

pub fn add_step(draft: Procedure, step: Step) -> Procedure {
  check_has_room(draft)
  check_is_distinct(draft, step.id, step.text)
  Procedure { ..draft, steps: draft.steps + [step] }
}

pub fn add_false_step(draft: Procedure, step: FalseStep) -> Procedure {
  check_has_room(draft)
  check_is_distinct(draft, step.id, step.text)
  Procedure { ..draft, false_steps: draft.false_steps + [step] }
}

pub fn reword_step(draft: Procedure, step: Step) -> Procedure {
  check_is_distinct(draft, step.id, step.text)
  Procedure { ..draft, steps: draft.steps.map(it => if it.id == step.id { step } else { it }) }
}

pub fn reword_false_step(draft: Procedure, step: FalseStep) -> Procedure {
  check_is_distinct(draft, step.id, step.text)
  false_steps = draft.false_steps.map(it => if it.id == step.id { step } else { it })
  Procedure { ..draft, false_steps }
}

// The step may be real or false. Its requirements go with it.
pub fn remove_step(draft: Procedure, id: Str) -> Procedure {
  Procedure {
    steps: draft.steps.filter(step => step.id != id),
    false_steps: draft.false_steps.filter(step => step.id != id),
    requirements: draft.requirements.filter(requirement => not requirement.involves(id)),
  }
}

fn check_has_room(draft: Procedure) {
  if draft.steps.size + draft.false_steps.size >= max_steps {
    fail calls.invalid("A job can have up to {max_steps} steps, counting the tempting ones.")
  }
}

// An apprentice couldn't tell two steps apart if they read the same.
fn check_is_distinct(draft: Procedure, id: Str, text: Str) {
  key = unicode.name_key(text)
  if draft.all_steps().any(other => other.id != id and unicode.name_key(other.text) == key) {
    fail calls.invalid("This job already has the step “{text}”.")
  }
}

// ## Requirements

// If the steps aren't yet in an order that meets the requirement, the earlier step moves up to just
// before the later one, and brings along whatever has to come before it.
pub fn add_requirement(draft: Procedure, requirement: Requirement) -> Procedure {
  claim if succeeds { result.requirements == draft.requirements + [requirement] }

  (earlier, later) = (place(draft, requirement.earlier), place(draft, requirement.later))
  if earlier == later { fail calls.invalid("Choose two different steps.") }
  if draft.requirements.any(other => other.pair() == requirement.pair()) {
    fail calls.invalid("That requirement is already there. You can edit its reason.")
  }

  if draft.requirements.size >= max_requirements {
    fail calls.invalid("A job can have up to {max_requirements} requirements.")
  }

  leads_to = as_graph(draft)
  if leads_to.shortest_path(later, at => at == earlier) is some(path) {
    chain = path.map(at => "“{draft.steps[at].text}”").join(" → ")
    fail calls.invalid("That would be circular, since these already have to go in order: {chain}.")
  }

  // allow(slow-guard): It checks a list of one node.
  goes_first = leads_to.reversed().reached([earlier])
  var front = List<Step>(), back = List<Step>()
  for at, step in draft.steps {
    if at < later or goes_first[at] { front.push(step) } else { back.push(step) }
  }

  Procedure { ..draft, steps: front + back, requirements: draft.requirements + [requirement] }
}

pub fn reword_requirement(draft: Procedure, requirement: Requirement) -> Procedure {
  pair = requirement.pair()
  requirements = draft.requirements.map(it => if it.pair() == pair { requirement } else { it })
  Procedure { ..draft, requirements }
}

pub fn remove_requirement(draft: Procedure, pair: (Text, Text)) -> Procedure {
  Procedure { ..draft, requirements: draft.requirements.filter(it => it.pair() != pair) }
}

fn place(draft: Procedure, id: Str) -> Int {
  position(draft.steps, id) else fail calls.invalid("One of those steps is no longer in the job.")
}

// A node is a step's position, and its edges lead to the steps that have to come after it.
fn as_graph(draft: Procedure) -> graph.Graph {
  edges = draft.requirements.map(it => (place(draft, it.earlier), place(draft, it.later)))
  graph.Graph.from_edges(draft.steps.size, edges) else panic("each position is a step's")
}
