// How far one apprentice has got with one version of a job.
import ./state { Attempt }

// `passed_on` counts from 1. A pass stands, whatever they try afterward.
pub data Progress { attempt_count: Int, passed_on: Int? }

// The attempts are in the order that they were made.
pub fn Progress.new(attempts: [Attempt]) -> Progress {
  claim result.is_of(attempts)

  first_pass = attempts.find_where(attempt => attempt.is_passed)
  Progress { attempt_count: attempts.size, passed_on: first_pass.map(at => at + 1) }
}

pub fn Progress.has_passed(self) -> Bool { @passed_on is not none }

pub spec fn Progress.is_of(self, attempts: [Attempt]) -> Bool {
  @attempt_count == attempts.size and match @passed_on {
    some(number) => 1 <= number <= attempts.size
      and attempts[number - 1].is_passed
      and every at in 0..number - 1 { not attempts[at].is_passed }
    none => every attempt in attempts { not attempt.is_passed }
  }
}
