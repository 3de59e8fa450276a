// A class that someone has joined, with its jobs and any reasons that a search has found in them.
import icons { Icon }
import ../../src/enrollment { AssignedJob, JoinedClass }
import ../../src/matching { Quotes }
import ../../src/search { Match }
import ./progress_badge { ProgressBadge }

pub view JoinedClassSection(joined: JoinedClass, matches: List<Match> = []) {
  <section>
    <hgroup><h2>{joined.name}</h2> <p>"Taught by {joined.instructor}"</p></hgroup>
    if joined.jobs.is_empty() {
      <p class="muted">"Your instructor hasn't published any jobs yet."</p>
    }
    <ul class="tiles">
      for job in joined.jobs {
        quotes = copy (matches.first_where(it => it.job_id == job.id)?.quotes else Quotes {})
        <AssignedJobTile job={job} quotes={quotes}/>
      }
    </ul>
  </section>
}

view AssignedJobTile(job: AssignedJob, quotes: Quotes) {
  live has_quotes = not quotes.shown.is_empty()

  <li>
    <a
      class="card tile"
      href="/practice/{job.id}"
      aria-label={job.title}
      aria-describedby={if @has_quotes { "quotes-{job.id}" }}
    >
      <div class="job-name">
        <span class="floor" class.lit={job.progress.passed_on is not none}>
          <Icon name={if job.progress.passed_on is none { icons.wrench } else { icons.check }}/>
        </span>
        <h3>{job.title}</h3>
      </div>
      <div class="row">
        <ProgressBadge progress={job.progress}/>
        if job.is_changed { <span class="badge primary">"New version"</span> }
        if not job.is_open { <span class="badge">"Closed"</span> }
        if job.progress.attempt_count > 0 {
          <small class="muted end">
            {job.progress.attempt_count.with_noun("attempt", "attempts")}
          </small>
        }
      </div>
      if @has_quotes {
        <div id="quotes-{job.id}" class="quotes">
          for reason in quotes.shown { <blockquote>{reason}</blockquote> }
          if quotes.more_count > 0 {
            <small class="muted">
              {quotes.more_count.with_noun("more reason", "more reasons")}
            </small>
          }
        </div>
      }
    </a>
  </li>
}
