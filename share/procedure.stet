// A procedure is what an instructor writes for a job: the answer key. Anyone can read this file,
// but the procedures themselves are private rows on the server.
import json { Json }

// A form shows the message that follows each `where`.
pub type StepText = Text
  where not it.is_blank() and it.char_count() <= 200, "Describe the step in up to 200 characters."

// The same message, for the server's own refusals. A `where` can't name a constant.
pub const step_text_message = "Describe the step in up to 200 characters."

pub type Reason = Text
  where not it.is_blank() and it.char_count() <= 500, "Give a reason, in up to 500 characters."

// `reason` says why a real step is needed. It's a secret, so `all_steps` leaves it out.
pub data Step { key id: Text, text: StepText, reason: Reason? = none }

// A tempting step that doesn't belong, and the reason why it doesn't.
pub data FalseStep { key id: Text, text: StepText, reason: Reason }

// The step with the id `earlier` has to come before the one with the id `later`.
pub data Requirement { earlier: Text, later: Text, reason: Reason }

// The steps are kept in an order that meets every requirement. Circular requirements have no such
// order, so they can't be built, saved or read back.
pub data Procedure {
  steps: List<Step> = [],
  false_steps: List<FalseStep> = [],
  requirements: List<Requirement> = [],
} where has_distinct_ids(steps, false_steps) and is_in_order(steps, requirements)

// All of it goes to its instructor, and to an apprentice who has passed.
pub Procedure is Json

fn has_distinct_ids(steps: [Step], false_steps: [FalseStep]) -> Bool {
  claim result
    == (steps.all_distinct(step => step.id) and every it in false_steps {
      every step in steps { step.id != it.id }
    })

  for at, step in steps {
    invariant every i in 0..at { position(steps, steps[i].id) == i }

    if position(steps, step.id) != at { return false }
  }

  false_steps.all(false_step => position(steps, false_step.id) is none)
}

fn is_in_order(steps: [Step], requirements: [Requirement]) -> Bool {
  requirements.all(requirement => {
    position(steps, requirement.earlier) is some(earlier)
      and position(steps, requirement.later) is some(later)
      and earlier < later
  })
}

pub fn position(steps: [Step], id: Str) -> Int? { steps.find_where(step => step.id == id) }

pub fn Step.without_reason(self) -> Step { Step { id: @id, text: @text, reason: none } }

pub fn Requirement.pair(self) -> (Text, Text) { (@earlier, @later) }

pub fn Requirement.involves(self, id: Str) -> Bool { @earlier == id or @later == id }

pub fn Procedure.pairs(self) -> List<(Text, Text)> { @requirements.map(it => it.pair()) }

// The real steps and the false ones, with nothing left that tells them apart but their order.
pub fn Procedure.all_steps(self) -> List<Step> {
  @steps.map(step => step.without_reason())
    + @false_steps.map(step => Step { id: step.id, text: step.text })
}

pub fn Procedure.text_of(self, id: Str) -> Text {
  claim every step in @steps {
    if step.id == id { result == step.text }
  }

  at = position(@steps, id) else panic("a requirement's steps are in its procedure")
  @steps[at].text
}

pub fn Procedure.describe(self, pair: (Text, Text)) -> Text {
  "“{@text_of(pair.0)}” before “{@text_of(pair.1)}”"
}

// The ids of this step, and of all those that have to come before it.
pub fn Procedure.with_all_before(self, id: Str) -> Set<Text> {
  claim every step in @steps {
    result.has(step.id) == (step.id == id or @has_chain(step.id, id))
  }

  // Requirements only lead forward, so one pass from the end finds them all.
  var found = Set<Text>()
  for at, step in reverse @steps {
    invariant every i, it in @steps {
      found.has(it.id) == (i >= at and (it.id == id or @has_chain(it.id, id)))
    }

    if step.id == id or @requirements.any(it => it.earlier == step.id and found.has(it.later)) {
      _ = found.add(step.id)
    }
  }

  found
}

// ## For proofs

// A chain is some of a procedure's requirements, each of which starts where the last one ended.
spec fn is_chain(procedure: Procedure, chain: [Requirement]) -> Bool {
  chain.size > 0
    and (every link in chain { procedure.requirements.has(link) })
    and (every i in 1..chain.size { chain[i - 1].later == chain[i].earlier })
}

// Whether some chain of requirements leads from one step to another.
pub spec fn Procedure.has_chain(self, from: Str, to: Str) -> Bool {
  decreases @steps.size - (position(@steps, from) else @steps.size)

  any it in @requirements {
    it.earlier == from and (it.later == to or @has_chain(it.later, to))
  }
}

// No chain of any length leads back to the step that it began with.
pub proof fn is_never_circular(procedure: Procedure, chain: [Requirement]) {
  require is_chain(procedure, chain)
  claim chain[0].earlier != chain[chain.size - 1].later

  leads_forward(procedure, chain)
}

proof fn leads_forward(procedure: Procedure, chain: [Requirement]) {
  require is_chain(procedure, chain)
  claim position(procedure.steps, chain[0].earlier) is some(start)
    and position(procedure.steps, chain[chain.size - 1].later) is some(end)
    and start < end

  if chain.size > 1 { leads_forward(procedure, chain[1..]) }
}
