// How far one apprentice has got with one version of a job.
import ./state { Attempt }

// `passed_on` counts from 1. A pass stands, whatever they try afterward.
pub data Progress { attempt_count: Int, passed_on: Int? }

// The attempts are in the order that they were made.
pub fn Progress.new(attempts: [Attempt]) -> Progress {
  claim (result.passed_on is none) == (every attempt in attempts { not attempt.is_passed })

  first_pass = attempts.find_where(attempt => attempt.is_passed)
  Progress { attempt_count: attempts.size, passed_on: first_pass.map(at => at + 1) }
}

pub fn Progress.has_passed(self) -> Bool { @passed_on is not none }
