// Where an apprentice answers a job.
import calls
import ../../share/review { Review }
import ../../src/practice { AttemptSummary, Worksheet }
import ./attempt_list { AttemptList }
import ./board { Board }
import ./layout { BackLink, Shell }
import ./unfinished_answer { unfinished_answer }
import ./verdict { Verdict, WholeReview, go_to_verdict }

view PracticeScreen(id: Text) at "/practice/{id}" in Shell {
  live sheet = await Server.practice.worksheet(id)

  <title>{@sheet.title}</title>
  <BackLink href="/">"Your jobs"</BackLink>
  <header><h1>{@sheet.title}</h1></header>
  if not @sheet.briefing.is_blank() { <p class="briefing">{@sheet.briefing}</p> }
  <Workspace key={id} id={id} sheet={@sheet}/>
  if not @sheet.attempts.is_empty() {
    <section>
      <h2>"Your attempts"</h2>
      <AttemptList attempts={@sheet.attempts} current_version={@sheet.version}>
        view details(attempt) { <OwnReview id={id} attempt={attempt}/> }
      </AttemptList>
    </section>
  }
}

view OwnReview(id: Text, attempt: AttemptSummary) {
  live found = Server.practice.review_of(id, attempt.version, attempt.number)

  if @found is some(reviewed) { <WholeReview reviewed={reviewed}/> }
}

// Shows the latest verdict, the board or both. A pass hides the board until they ask to try again.
view Workspace(id: Text, sheet: Worksheet) {
  live answer = unfinished_answer(id, sheet.version, sheet.choices)
  var is_trying_again = false
  live has_board = sheet.is_open and (@is_trying_again or sheet.latest?.is_passed() != true)

  // If a new version comes while the screen is open, this stops the next press of Check my order,
  // in case they haven't noticed. So it can't go in the board, which starts over at each version.
  live decision = calls.deciding_on(sheet.version)

  fn submit() {
    await Server.practice.submit(id, @decision.seen, @answer.ids)
    @is_trying_again = false
    go_to_verdict()
  }

  // The board is emptied of the order that passed, but not of another that has been begun since.
  fn try_again() {
    if sheet.latest?.steps.map(step => step.id) == @answer.ids { @answer.set([]) }
    @is_trying_again = true
  }

  <JobNotice sheet={sheet} was_emptied={@has_board and @answer.was_emptied}/>
  if sheet.latest is some(reviewed) and not @is_trying_again {
    <LatestVerdict sheet={sheet} reviewed={reviewed} on.try_again={try_again()}/>
  }
  if @has_board {
    <Board
      key={sheet.version}
      choices={sheet.choices}
      answer={@answer.ids}
      last={sheet.latest}
      on.change={@answer.set(value)}
    >
      <button class="primary end" disabled={@answer.ids.is_empty()} on.click={await submit()}>
        "Check my order"
      </button>
    </Board>
  }
}

// Says if the job is closed, or has changed since they last worked on it.
view JobNotice(sheet: Worksheet, was_emptied: Bool) {
  live has_only_old_attempts = sheet.latest is none and not sheet.attempts.is_empty()

  // On a phone, the board is often a long way below the notice.
  task show_notice {
    run while was_emptied

    Window.scroll_into_view("job-changed")
  }

  if not sheet.is_open {
    <p class="alert">"Your instructor has closed this job."</p>
  } else if @has_only_old_attempts or was_emptied {
    since = if @has_only_old_attempts { " since your last attempt" } else { "" }
    <div id="job-changed" class="alert warning" role="status">
      <div>
        <p>"Your instructor has changed this job{since}."</p>
        if was_emptied {
          <p>"Your board has been emptied, so that you start afresh."</p>
        }
      </div>
    </div>
  }
}

view LatestVerdict(sheet: Worksheet, reviewed: Review, on.try_again) {
  live current = sheet.attempts.filter(attempt => attempt.version == sheet.version)
  live has_passed = @current.any(attempt => attempt.fault_count == 0)
  live reassurance = if @has_passed and not reviewed.is_passed() {
    ". Your earlier pass still counts."
  } else {
    ""
  }

  <Verdict reviewed={reviewed} caption="Attempt {@current.size}{@reassurance}">
    if reviewed.is_passed() and sheet.is_open {
      <button class="end" on.click={on.try_again()}>"Try another order"</button>
    }
  </Verdict>
}
