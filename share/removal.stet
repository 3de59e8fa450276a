// Removing a step, and what that does to the order of the others.
import ./procedure { Procedure }

// The step may be real or false. Its requirements go with it.
pub fn without(draft: Procedure, id: Str) -> Procedure {
  Procedure {
    steps: draft.steps.filter(step => step.id != id),
    false_steps: draft.false_steps.filter(step => step.id != id),
    requirements: draft.requirements.filter(requirement => not requirement.involves(id)),
  }
}

// The ids of each step directly before this one and each directly after it, where nothing else
// keeps the two in order. They're listed by the earlier step's place, and then by the later one's.
pub fn pairs_losing_order(draft: Procedure, id: Str) -> List<(Text, Text)> {
  earlier = draft.steps.filter(step => is_required(draft, step.id, id))
  later = draft.steps.filter(step => is_required(draft, id, step.id))
  rest = without(draft, id)
  still_before = later.map(step => rest.leading_to(step.id))

  var pairs = List<(Text, Text)>()
  for first in earlier {
    for at, second in later {
      if not still_before[at].has(first.id) { pairs.push((first.id, second.id)) }
    }
  }

  pairs
}

fn is_required(draft: Procedure, earlier: Str, later: Str) -> Bool {
  draft.requirements.any(it => it.earlier == earlier and it.later == later)
}
