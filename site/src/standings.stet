// Each apprentice's progress in a job, and the screen that has one apprentice's attempts.
import fields
import extra/data_table
import ../../src/jobs
import ../../src/practice { AttemptSummary }
import ../../src/progress { Progress }
import ../../src/results { Standing }
import ./attempt_list { AttemptList }
import ./job_frame { JobFrame }
import ./layout { BackLink }
import ./progress_badge { ProgressBadge }
import ./verdict { WholeReview }

// `passed_on` is there to sort by.
data StandingRow { id: Text, name: Text, attempts: Int, passed_on: Int? }

StandingRow is fields.Fields

pub view Standings(job_id: Text, standings: List<Standing>) {
  live rows = standings.map(it => StandingRow {
    id: it.id,
    name: it.name,
    attempts: it.progress.attempt_count,
    passed_on: it.progress.passed_on,
  })

  live columns = [
    data_table.column("name", "Apprentice"),
    data_table.column("attempts", "Attempts"),
    data_table.column("passed_on", "Result"),
  ]
  live table =
    data_table.table(@rows, row => row.id, @columns, default_sort: "name", is_paged: false)

  <section class="card stack">
    <h2>"Apprentices"</h2>
    <data_table.Table table={@table} label="Apprentices" empty="Nobody has joined this class yet.">
      view cell(row, field) {
        match field {
          "name" => <a class="row-link" href="/jobs/{job_id}/results/{row.id}">{row.name}</a>
          "attempts" => "{row.attempts}"
          else => <ProgressBadge
            progress={Progress { attempt_count: row.attempts, passed_on: row.passed_on }}
          />
        }
      }
    </data_table.Table>
  </section>
}

view HistoryScreen(
  id: Text,
  apprentice_id: Text,
) at "/jobs/{id}/results/{apprentice_id}" in JobFrame {
  live job = await Server.jobs.heading(id)
  live history = await Server.results.history(id, apprentice_id)

  <BackLink href="/jobs/{id}/results">"The whole class"</BackLink>
  <h2>"{@history.name}'s attempts"</h2>
  if @history.attempts.is_empty() { <p class="muted">"There are none yet."</p> }
  <AttemptList attempts={@history.attempts} current_version={@job.version}>
    view details(attempt) {
      <TheirReview id={id} apprentice_id={apprentice_id} attempt={attempt}/>
    }
  </AttemptList>
}

view TheirReview(id: Text, apprentice_id: Text, attempt: AttemptSummary) {
  live found = Server.results.review_of(id, apprentice_id, attempt.version, attempt.number)

  if @found is some(reviewed) { <WholeReview reviewed={reviewed}/> }
}
