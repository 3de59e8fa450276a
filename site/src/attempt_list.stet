// One apprentice's attempts at a job, each of which opens to show the whole answer.
import widgets/relative_time { RelativeTime }
import ../../src/practice { ReviewedAttempt }
import ./verdict { WholeReview }

pub view AttemptList(attempts: List<ReviewedAttempt>, current_version: Int) {
  <div class="attempts">
    for attempt in attempts key (attempt.version, attempt.number) {
      <AttemptRow attempt={attempt} is_current={attempt.version == current_version}/>
    }
  </div>
}

view AttemptRow(attempt: ReviewedAttempt, is_current: Bool) {
  var was_opened = false

  <details on.toggle={@was_opened = true}>
    <summary>
      <b>
        "Attempt {attempt.number}" if not is_current { " at version {attempt.version}" }
      </b>
      match attempt.review.outcome {
        :passed(_) => <span class="badge success">"Passed"</span>
        :failed(faults) => <span class="badge danger">
          {faults.count().with_noun("fault", "faults")}
        </span>
      }
      <RelativeTime at={attempt.made} is_past={true} class="muted"/>
    </summary>
    if @was_opened { <WholeReview reviewed={attempt.review}/> }
  </details>
}
