// Finds the steps of an answer that are out of order across a gap: no requirement is directly
// between them, but a chain leads from one to the other through steps that were all left out.
import ./marking
import ./procedure { Procedure, position }

// Each pair has the id of the step that has to come first, and then the other's.
pub fn reversed_pairs(procedure: Procedure, answer: [Text]) -> List<(Text, Text)> {
  claim result == all_pairs(answer).filter(((a, b)) => is_reversed_across(procedure, answer, a, b))

  (starts, required) = (chain_starts(procedure, answer), Set.of(procedure.pairs()))
  all_pairs(answer).filter(pair => {
    (earlier, later) = pair
    starts.get(later)?.has(earlier) == true
      and marking.puts_first(answer, later, earlier)
      and not required.has(pair)
  })
}

// These are in the answer's order, first by the later step and then by the earlier one.
fn all_pairs(answer: [Text]) -> List<(Text, Text)> {
  answer.flat_map(later => answer.map(earlier => (earlier, later)))
}

// For each real step, the answer's steps that lead to it directly or through left-out ones alone.
fn chain_starts(procedure: Procedure, answer: [Text]) -> Map<Text, Set<Text>> {
  // Requirements only lead forward, so one pass finds them all.
  var starts = Map<Text, Set<Text>>()
  for step in procedure.steps {
    var found = Set<Text>()
    for it in procedure.requirements {
      if it.later != step.id { continue }
      if answer.has(it.earlier) {
        found.add(it.earlier)
      } else {
        found.add_all(starts.get(it.earlier) else panic("an earlier step is listed first"))
      }
    }

    starts[step.id] = found
  }

  starts
}

pub spec fn is_reversed_across(
  procedure: Procedure,
  answer: [Text],
  earlier: Str,
  later: Str,
) -> Bool {
  marking.is_first(answer, later, earlier)
    and not procedure.requirements.any(it => it.earlier == earlier and it.later == later)
    and bridges(procedure, answer, earlier, later)
}

// Whether some chain of requirements leads from one step to another, with none of the answer's
// steps in between.
spec fn bridges(procedure: Procedure, answer: [Text], from: Str, to: Str) -> Bool {
  decreases position(procedure.steps, to) else 0

  any it in procedure.requirements {
    it.later == to
      and (it.earlier == from
        or (not answer.has(it.earlier) and bridges(procedure, answer, from, it.earlier)))
  }
}
