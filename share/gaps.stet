// Finds the steps of an answer that are out of order across a gap: no requirement is directly
// between them, but a chain leads from one to the other through steps that were all left out.
import ./marking
import ./procedure { Procedure, position }

// Each pair has the id of the step that has to come first, and then the other's.
pub fn reversed_pairs(procedure: Procedure, answer: [Text]) -> List<(Text, Text)> {
  claim identical(
    result,
    all_pairs(answer).filter(pair => is_reversed_across(procedure, answer, pair.0, pair.1)),
  )
  claim every pair: (Text, Text) {
    result.has(pair) == is_reversed_across(procedure, answer, pair.0, pair.1)
  }

  claim if not result.is_empty() {
    any step in procedure.steps { not answer.has(step.id) }
  }

  if procedure.steps.all(step => answer.has(step.id)) {
    prove every pair: (Text, Text) { not is_reversed_across(procedure, answer, pair.0, pair.1) }
    proof filter_none(
      all_pairs(answer),
      pair => is_reversed_across(procedure, answer, pair.0, pair.1),
    )
    return []
  }

  (starts, required) = (chain_starts(procedure, answer), Set.of(procedure.pairs()))
  prove every pair: (Text, Text) {
    required.has(pair)
      == procedure.requirements.any(it => it.earlier == pair.0 and it.later == pair.1)
  }

  prove every pair in all_pairs(answer) {
    (starts.get(pair.1)?.has(pair.0) == true) == bridges(procedure, answer, pair.0, pair.1)
  }

  proof filter_same(
    all_pairs(answer),
    pair => starts.get(pair.1)?.has(pair.0) == true
      and marking.puts_first(answer, pair.1, pair.0)
      and not required.has(pair),
    pair => is_reversed_across(procedure, answer, pair.0, pair.1),
  )
  all_pairs(answer).filter(pair => {
    (earlier, later) = pair
    starts.get(later)?.has(earlier) == true
      and marking.puts_first(answer, later, earlier)
      and not required.has(pair)
  })
}

// These are in the answer's order, first by the later step and then by the earlier one.
fn all_pairs(answer: [Text]) -> List<(Text, Text)> {
  claim every pair: (Text, Text) {
    result.has(pair) == (answer.has(pair.0) and answer.has(pair.1))
  }

  answer.flat_map(later => answer.map(earlier => (earlier, later)))
}

// For each real step, the answer's steps that lead to it directly or through left-out ones alone.
fn chain_starts(procedure: Procedure, answer: [Text]) -> Map<Text, Set<Text>> {
  claim every step in procedure.steps { has_starts(result, procedure, answer, step.id) }
  claim every id: Text {
    if result.has(id) { procedure.steps.any(step => step.id == id) }
  }

  // Requirements only lead forward, so one pass finds them all.
  var starts = Map<Text, Set<Text>>()
  for done, step in procedure.steps {
    invariant every before in procedure.steps[..done] {
      has_starts(starts, procedure, answer, before.id)
    }

    invariant every id: Text {
      if starts.has(id) { procedure.steps.any(step => step.id == id) }
    }

    var found = Set<Text>()
    for at, it in procedure.requirements {
      invariant every id in answer {
        found.has(id) == any link in procedure.requirements[..at] {
          link.later == step.id
            and (link.earlier == id
              or (not answer.has(link.earlier) and bridges(procedure, answer, id, link.earlier)))
        }
      }

      if it.later != step.id { continue }
      if answer.has(it.earlier) {
        found.add(it.earlier)
      } else {
        found.add_all(starts.get(it.earlier) else panic("an earlier step is listed first"))
      }
    }

    starts[step.id] = found
  }

  starts
}

// ## For proofs

spec fn has_starts(
  starts: Map<Text, Set<Text>>,
  procedure: Procedure,
  answer: [Text],
  to: Text,
) -> Bool {
  starts.get(to) is some(found)
    and every id in answer { found.has(id) == bridges(procedure, answer, id, to) }
}

pub spec fn is_reversed_across(
  procedure: Procedure,
  answer: [Text],
  earlier: Str,
  later: Str,
) -> Bool {
  marking.is_first(answer, later, earlier)
    and not procedure.requirements.any(it => it.earlier == earlier and it.later == later)
    and bridges(procedure, answer, earlier, later)
}

// Whether some chain of requirements leads from one step to another, with none of the answer's
// steps in between.
spec fn bridges(procedure: Procedure, answer: [Text], from: Str, to: Str) -> Bool {
  decreases position(procedure.steps, to) else 0

  any it in procedure.requirements {
    it.later == to
      and (it.earlier == from
        or (not answer.has(it.earlier) and bridges(procedure, answer, from, it.earlier)))
  }
}

// Whether two procedures have the same pairs of an answer's steps out of order across a gap.
pub spec fn are_alike(a: Procedure, b: Procedure, answer: [Text]) -> Bool {
  every x in answer {
    every y in answer {
      is_reversed_across(a, answer, x, y) == is_reversed_across(b, answer, x, y)
    }
  }
}

pub proof fn pairs_are_listed_alike(a: Procedure, b: Procedure, answer: [Text]) {
  require are_alike(a, b, answer)
  claim identical(reversed_pairs(a, answer), reversed_pairs(b, answer))

  filter_same(
    all_pairs(answer),
    pair => is_reversed_across(a, answer, pair.0, pair.1),
    pair => is_reversed_across(b, answer, pair.0, pair.1),
  )
}

pub proof fn reasons_make_no_difference(a: Procedure, b: Procedure, answer: [Text]) {
  require a.requirements.size == b.requirements.size
  require every at, it in a.requirements { b.requirements[at].pair() == it.pair() }
  claim are_alike(a, b, answer)

  prove every x in answer {
    every y in answer { bridges(a, answer, x, y) == bridges(b, answer, x, y) }
  } by {
    bridges_agree(a, b, answer, x, y)
  }
}

proof fn bridges_agree(a: Procedure, b: Procedure, answer: [Text], from: Str, to: Str) {
  require a.requirements.size == b.requirements.size
  require every at, it in a.requirements { b.requirements[at].pair() == it.pair() }
  claim bridges(a, answer, from, to) == bridges(b, answer, from, to)
  decreases position(a.steps, to) else 0

  prove every it in a.requirements {
    if it.later == to {
      bridges(a, answer, from, it.earlier) == bridges(b, answer, from, it.earlier)
    }
  } by {
    if it.later == to { bridges_agree(a, b, answer, from, it.earlier) }
  }
}
