// One apprentice's attempts at a job, each of which opens to show the whole answer.
import widgets/relative_time { RelativeTime }
import ../../src/practice { AttemptSummary }

// `details` isn't drawn until its attempt is opened, so that it's only fetched then.
pub view AttemptList(
  attempts: List<AttemptSummary>,
  current_version: Int,
  details: view(AttemptSummary),
) {
  <div class="attempts">
    for attempt in attempts key (attempt.version, attempt.number) {
      <AttemptRow attempt={attempt} is_current={attempt.version == current_version}>
        details(attempt)
      </AttemptRow>
    }
  </div>
}

view AttemptRow(attempt: AttemptSummary, is_current: Bool, children: view()) {
  var was_opened = false

  <details on.toggle={@was_opened = true}>
    <summary>
      <b>
        "Attempt {attempt.number}"
        if not is_current { " at version {attempt.version}" }
      </b>
      if attempt.fault_count == 0 {
        <span class="badge success">"Passed"</span>
      } else {
        <span class="badge danger">{attempt.fault_count.with_noun("fault", "faults")}</span>
      }
      <RelativeTime at={attempt.made} is_past={true} class="muted"/>
    </summary>
    if @was_opened { children() }
  </details>
}
