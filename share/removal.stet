// Removing a step, and what that does to the order of the others.
import ./procedure { Procedure, position }

// The step may be real or false. Its requirements go with it.
pub fn without(draft: Procedure, id: Str) -> Procedure {
  Procedure {
    steps: draft.steps.filter(step => step.id != id),
    false_steps: draft.false_steps.filter(step => step.id != id),
    requirements: draft.requirements.filter(requirement => not requirement.involves(id)),
  }
}

// The ids of each step directly before this one and each directly after it, where nothing else
// keeps the two in order. They're listed by the earlier step's position, and then the later one's.
pub fn pairs_losing_order(draft: Procedure, id: Str) -> List<(Text, Text)> {
  claim every a in draft.steps {
    every b in draft.steps {
      result.has((a.id, b.id)) == loses_order(draft, id, without(draft, id), a.id, b.id)
    }
  }

  // Only neighbours are listed, but if there are none, no other steps lose their order either.
  claim if result.is_empty() { keeps_every_order(draft, without(draft, id)) }

  rest = without(draft, id)
  earlier = draft.steps.filter(step => is_required(draft, step.id, id))
  later = draft.steps.filter(step => is_required(draft, id, step.id))
  still_before = later.map(step => rest.with_all_before(step.id))

  var pairs = List<(Text, Text)>()
  for done, first in earlier {
    invariant every a in draft.steps {
      every b in draft.steps {
        pairs.has((a.id, b.id))
          == (earlier[..done].has(a) and later.has(b) and not rest.has_chain(a.id, b.id))
      }
    }

    for at, second in later {
      invariant every a in draft.steps {
        every b in draft.steps {
          pairs.has((a.id, b.id))
            == ((earlier[..done].has(a) and later.has(b) or a == first and later[..at].has(b))
              and not rest.has_chain(a.id, b.id))
        }
      }

      if not still_before[at].has(first.id) { pairs.push((first.id, second.id)) }
    }
  }

  prove if pairs.is_empty() { keeps_every_order(draft, rest) } by {
    if pairs.is_empty() { every_chain_is_kept(draft, id, rest) }
  }

  pairs
}

fn is_required(draft: Procedure, earlier: Str, later: Str) -> Bool {
  draft.requirements.any(it => it.earlier == earlier and it.later == later)
}

// ## For proofs
// `rest` is what's left of `draft` once the step `id` has gone.

spec fn loses_order(draft: Procedure, id: Str, rest: Procedure, earlier: Str, later: Str) -> Bool {
  draft.requirements.any(it => it.earlier == earlier and it.later == id)
    and draft.requirements.any(it => it.earlier == id and it.later == later)
    and not rest.has_chain(earlier, later)
}

// Whether every two of the steps that are left still have to go in order, if they had to.
pub spec fn keeps_every_order(draft: Procedure, rest: Procedure) -> Bool {
  every a in rest.steps {
    every b in rest.steps {
      if draft.has_chain(a.id, b.id) { rest.has_chain(a.id, b.id) }
    }
  }
}

// Whether the other requirements are all left, and lead from each neighbour to each on the far
// side.
spec fn is_bypassed(draft: Procedure, id: Str, rest: Procedure) -> Bool {
  every into in draft.requirements {
    (into.involves(id) or rest.requirements.has(into)) and every out in draft.requirements {
      if into.later == id and out.earlier == id { rest.has_chain(into.earlier, out.later) }
    }
  }
}

proof fn every_chain_is_kept(draft: Procedure, id: Str, rest: Procedure) {
  require is_bypassed(draft, id, rest) and rest.steps.all(step => step.id != id)
  claim keeps_every_order(draft, rest)

  prove every a in rest.steps {
    every b in rest.steps {
      if draft.has_chain(a.id, b.id) { rest.has_chain(a.id, b.id) }
    }
  } by {
    if draft.has_chain(a.id, b.id) { chain_is_kept(draft, id, rest, a.id, b.id) }
  }
}

// A chain goes as it did, except that it takes another way around the removed step.
proof fn chain_is_kept(draft: Procedure, id: Str, rest: Procedure, from: Str, to: Str) {
  require is_bypassed(draft, id, rest)
  require draft.has_chain(from, to) and from != id and to != id
  claim rest.has_chain(from, to)
  decreases draft.steps.size - (position(draft.steps, from) else draft.steps.size)

  spec next = next_step(draft, from, to)
  spec via = if next == id { next_step(draft, id, to) } else { next }
  if via != to {
    chain_is_kept(draft, id, rest, via, to)
    chains_join(rest, from, via, to)
  }
}

proof fn chains_join(draft: Procedure, from: Str, via: Str, to: Str) {
  require draft.has_chain(from, via) and draft.has_chain(via, to)
  claim draft.has_chain(from, to)
  decreases draft.steps.size - (position(draft.steps, from) else draft.steps.size)

  spec next = next_step(draft, from, via)
  if next != via { chains_join(draft, next, via, to) }
}

// The second step of some chain.
spec fn next_step(draft: Procedure, from: Str, to: Str) -> Text {
  require draft.has_chain(from, to)

  link = draft.requirements.first_where(
    it => it.earlier == from and (it.later == to or draft.has_chain(it.later, to))
  ) else never
  link.later
}
