// Explores the orders that a procedure accepts, so that an instructor can spot a missing
// requirement before her class does.
import random
import ../../share/procedure { Procedure, Step, position }

// There can be astronomically many, so this stops counting just past the limit.
pub fn count(draft: Procedure, limit: Int) -> Int {
  var is_done = List.filled(draft.steps.size, false)
  count_endings(prerequisites(draft), edit is_done, limit + 1)
}

fn count_endings(needs: [List<Int>], edit is_done: List<Bool>, most: Int) -> Int {
  next_steps = ready(needs, is_done)
  if next_steps.is_empty() { return 1 }

  var found = 0
  for at in next_steps {
    if found == most { break }
    is_done[at] = true
    found += count_endings(needs, edit is_done, most - found)
    is_done[at] = false
  }

  found
}

pub fn at_random(draft: Procedure, seed: Int) -> List<Step> {
  needs = prerequisites(draft)
  var rng = random.new(seed), is_done = List.filled(needs.size, false), order = List<Step>()
  while rng.choice(ready(needs, is_done)) is some(at) {
    is_done[at] = true
    order.push(draft.steps[at])
  }

  order
}

// The steps that no requirement mentions, which can go anywhere.
pub fn loose_steps(draft: Procedure) -> List<Step> {
  draft.steps.filter(step => not draft.requirements.any(it => it.involves(step.id)))
}

// For each step, the positions of those that have to come directly before it.
fn prerequisites(draft: Procedure) -> List<List<Int>> {
  draft.steps.map(step => {
    draft.requirements
      .filter(it => it.later == step.id)
      .filter_map(it => position(draft.steps, it.earlier))
  })
}

fn ready(needs: [List<Int>], is_done: [Bool]) -> List<Int> {
  var found = List<Int>()
  for at, needed in needs {
    if not is_done[at] and needed.all(other => is_done[other]) { found.push(at) }
  }

  found
}
