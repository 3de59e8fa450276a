// Counts the mistakes that a class has made in one version of a job.
import ../share/marking
import ../share/procedure { Procedure, Requirement }

// One apprentice's answers.
pub type Answers = List<List<Text>>

// `times` counts answers, and `apprentices` counts the people who gave them.
pub data Frequency { times: Int, apprentices: Int }

// Each answer that broke it either skipped it or reversed it.
pub data BrokenRequirement {
  earlier: Text,
  later: Text,
  reason: Text,
  frequency: Frequency,
  skipped: Int,
  reversed: Int,
}

pub data StepMistake { text: Text, frequency: Frequency }

// Each list has the most frequent first, and includes what has never happened.
pub data Tally {
  broken: List<BrokenRequirement>,
  picked: List<StepMistake>,
  left_out: List<StepMistake>,
}

pub fn Tally.new(procedure: Procedure, class: [Answers]) -> Tally {
  claim result.is_of(procedure, class)

  Tally {
    broken: most_broken(procedure, class),
    picked: most_picked(procedure, class),
    left_out: most_left_out(procedure, class),
  }
}

fn most_broken(procedure: Procedure, class: [Answers]) -> List<BrokenRequirement> {
  claim counts_broken(result, procedure, class) and is_ranked(result.map(it => it.frequency))

  broken = procedure.requirements.map(requirement => count_breaks(procedure, class, requirement))

  prove every at, it in procedure.requirements {
    broken[at].counts() == how_often_broken(class, it)
  }

  prove every at, it in procedure.requirements {
    broken[at].earlier == procedure.text_of(it.earlier)
      and broken[at].later == procedure.text_of(it.later)
  }

  prove counts_broken(broken, procedure, class)
  spec unranked = broken
  ranked = broken.sorted_by(it => it.frequency.rank())
  proof permutation_map(ranked, unranked, row => (row.earlier, row.later, row.reason, row.counts()))
  ranked
}

fn count_breaks(
  procedure: Procedure,
  class: [Answers],
  requirement: Requirement,
) -> BrokenRequirement {
  claim result.counts() == how_often_broken(class, requirement)

  proof breaks_add_up(class, requirement)
  either_way = frequency(class, answer => marking.breaks(answer, requirement))
  skipped = frequency(class, answer => marking.skips(answer, requirement)).times
  prove either_way.pair() == how_often_broken(class, requirement).0
  prove skipped == how_often_broken(class, requirement).1
  BrokenRequirement {
    earlier: procedure.text_of(requirement.earlier),
    later: procedure.text_of(requirement.later),
    reason: requirement.reason,
    frequency: either_way,
    skipped,
    reversed: either_way.times - skipped,
  }
}

fn most_picked(procedure: Procedure, class: [Answers]) -> List<StepMistake> {
  claim counts_picked(result, procedure, class) and is_ranked(result.map(it => it.frequency))

  picked = procedure.false_steps.map(step => StepMistake {
    text: step.text,
    frequency: frequency(class, answer => answer.has(step.id)),
  })

  prove counts_picked(picked, procedure, class)
  spec unranked = picked
  ranked = picked.sorted_by(it => it.frequency.rank())
  proof permutation_map(ranked, unranked, row => (row.text, row.frequency.pair()))
  ranked
}

fn most_left_out(procedure: Procedure, class: [Answers]) -> List<StepMistake> {
  claim counts_left_out(result, procedure, class) and is_ranked(result.map(it => it.frequency))

  left_out = procedure.steps.map(step => StepMistake {
    text: step.text,
    frequency: frequency(class, answer => not answer.has(step.id)),
  })

  prove counts_left_out(left_out, procedure, class)
  spec unranked = left_out
  ranked = left_out.sorted_by(it => it.frequency.rank())
  proof permutation_map(ranked, unranked, row => (row.text, row.frequency.pair()))
  ranked
}

fn frequency(class: [Answers], has_mistake: fn(List<Text>) -> Bool) -> Frequency {
  claim result.pair() == how_often(class, has_mistake)

  counts = class.map(answers => answers.count(has_mistake))
  Frequency { times: counts.sum(), apprentices: counts.count(count => count > 0) }
}

// In a tie, the mistake that more people have made comes first.
fn Frequency.rank(self) -> (Int, Int) { (-@times, -@apprentices) }

// ## What a tally has to say

pub spec fn Tally.is_of(self, procedure: Procedure, class: [Answers]) -> Bool {
  counts_broken(@broken, procedure, class)
    and counts_picked(@picked, procedure, class)
    and counts_left_out(@left_out, procedure, class)
    and is_ranked(@broken.map(it => it.frequency))
    and is_ranked(@picked.map(it => it.frequency))
    and is_ranked(@left_out.map(it => it.frequency))
}

// Each requirement is listed once, in its own words, with how often it was broken.
spec fn counts_broken(rows: [BrokenRequirement], procedure: Procedure, class: [Answers]) -> Bool {
  is_permutation(
    rows.map(row => (row.earlier, row.later, row.reason, row.counts())),
    procedure.requirements.map(
      it => (
        procedure.text_of(it.earlier),
        procedure.text_of(it.later),
        it.reason,
        how_often_broken(class, it),
      )
    ),
  )
}

// How often it was broken in either way, and then how many answers skipped it and reversed it.
spec fn how_often_broken(class: [Answers], it: Requirement) -> ((Int, Int), Int, Int) {
  (
    how_often(class, answer => marking.is_skipped(answer, it) or marking.is_reversed(answer, it)),
    how_often(class, answer => marking.is_skipped(answer, it)).0,
    how_often(class, answer => marking.is_reversed(answer, it)).0,
  )
}

spec fn BrokenRequirement.counts(self) -> ((Int, Int), Int, Int) {
  (@frequency.pair(), @skipped, @reversed)
}

spec fn counts_picked(rows: [StepMistake], procedure: Procedure, class: [Answers]) -> Bool {
  is_permutation(
    rows.map(row => (row.text, row.frequency.pair())),
    procedure.false_steps.map(it => (it.text, how_often(class, answer => answer.has(it.id)))),
  )
}

spec fn counts_left_out(rows: [StepMistake], procedure: Procedure, class: [Answers]) -> Bool {
  is_permutation(
    rows.map(row => (row.text, row.frequency.pair())),
    procedure.steps.map(it => (it.text, how_often(class, answer => not answer.has(it.id)))),
  )
}

// How many answers have the mistake, and how many apprentices gave at least one of those.
spec fn how_often(class: [Answers], has_mistake: fn(List<Text>) -> Bool) -> (Int, Int) {
  (
    class.sum(answers => answers.count(has_mistake)),
    class.count(answers => answers.any(has_mistake)),
  )
}

spec fn Frequency.pair(self) -> (Int, Int) { (@times, @apprentices) }

// Nothing is listed above a mistake that was made more often, or as often by more people.
spec fn is_ranked(rows: [Frequency]) -> Bool {
  every below in 0..rows.size {
    every above in 0..below {
      rows[above].times > rows[below].times
        or (rows[above].times == rows[below].times
          and rows[above].apprentices >= rows[below].apprentices)
    }
  }
}

// No answer both skips a requirement and reverses it.
proof fn breaks_add_up(class: [Answers], it: Requirement) {
  claim how_often_broken(class, it).0.0
    == how_often_broken(class, it).1 + how_often_broken(class, it).2

  if class.size > 0 {
    breaks_add_up(class[..class.size - 1], it)
    own_breaks_add_up(class[class.size - 1], it)
  }
}

proof fn own_breaks_add_up(answers: [List<Text>], it: Requirement) {
  claim answers.count(answer => marking.is_skipped(answer, it) or marking.is_reversed(answer, it))
    == answers.count(answer => marking.is_skipped(answer, it))
      + answers.count(answer => marking.is_reversed(answer, it))

  if answers.size > 0 { own_breaks_add_up(answers[..answers.size - 1], it) }
}
