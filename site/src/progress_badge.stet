// How far an apprentice has got with a job, in a few words.
import ../../src/progress { Progress }

pub view ProgressBadge(progress: Progress) {
  match progress.passed_on {
    some(1) => <span class="badge success">"Passed first time"</span>
    some(number) => <span class="badge success">"Passed on attempt {number}"</span>
    none if progress.attempt_count == 0 => <span class="badge">"Not started"</span>
    none => <span class="badge warning">"Not passed yet"</span>
  }
}
