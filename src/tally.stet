// Counts the mistakes that a class has made in one version of a job.
import ../share/marking
import ../share/procedure { Procedure }

// One apprentice's answers.
pub type Answers = List<List<Text>>

// `times` counts answers, and `apprentices` counts the people who gave them.
pub data Frequency { times: Int, apprentices: Int }

pub data BrokenRequirement { earlier: Text, later: Text, reason: Text, frequency: Frequency }
pub data StepMistake { text: Text, frequency: Frequency }

// Each list has the most frequent first, and includes what has never happened.
pub data Tally {
  broken: List<BrokenRequirement>,
  picked: List<StepMistake>,
  left_out: List<StepMistake>,
}

pub fn Tally.new(procedure: Procedure, class: [Answers]) -> Tally {
  picked = procedure.false_steps.map(step => StepMistake {
    text: step.text,
    frequency: frequency(class, answer => answer.has(step.id)),
  })

  left_out = procedure.steps.map(step => StepMistake {
    text: step.text,
    frequency: frequency(class, answer => not answer.has(step.id)),
  })

  Tally {
    broken: most_broken(procedure, class),
    picked: picked.sorted_by(it => it.frequency.rank()),
    left_out: left_out.sorted_by(it => it.frequency.rank()),
  }
}

fn most_broken(procedure: Procedure, class: [Answers]) -> List<BrokenRequirement> {
  broken = procedure.requirements.map(requirement => BrokenRequirement {
    earlier: procedure.text_of(requirement.earlier),
    later: procedure.text_of(requirement.later),
    reason: requirement.reason,
    frequency: frequency(class, answer => marking.breaks(answer, requirement)),
  })

  broken.sorted_by(it => it.frequency.rank())
}

fn frequency(class: [Answers], has_mistake: fn(List<Text>) -> Bool) -> Frequency {
  counts = class.map(answers => answers.count(has_mistake))
  Frequency { times: counts.sum(), apprentices: counts.count(count => count > 0) }
}

// In a tie, the mistake that more people have made comes first.
fn Frequency.rank(self) -> (Int, Int) { (-@times, -@apprentices) }
