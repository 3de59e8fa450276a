// Where an apprentice answers a job.
import calls
import json { Json }
import storage
import ../../share/review
import ../../src/practice { AttemptSummary, Worksheet }
import ./attempt_list { AttemptList }
import ./board { Board }
import ./layout { BackLink, Shell }
import ./verdict { Verdict, WholeReview, go_to_verdict }

// The ids of the steps that have been chosen so far, and the version that they were chosen at. An
// answer that was saved with no version is only safe to use while its job is still at the first.
data UnfinishedAnswer { ids: List<Text> = [], version: Int = 1 }

UnfinishedAnswer is Json

view PracticeScreen(id: Text) at "/practice/{id}" in Shell {
  live sheet = await Server.practice.worksheet(id)

  <title>{@sheet.title}</title>
  <BackLink href="/">"Your jobs"</BackLink>
  <header><h1>{@sheet.title}</h1></header>
  if not @sheet.briefing.is_blank() { <p class="briefing">{@sheet.briefing}</p> }
  <Workspace key={id} id={id} sheet={@sheet}/>
  if not @sheet.attempts.is_empty() {
    <section>
      <h2>"Your attempts"</h2>
      <AttemptList attempts={@sheet.attempts} current_version={@sheet.version}>
        view details(attempt) { <OwnReview id={id} attempt={attempt}/> }
      </AttemptList>
    </section>
  }
}

view OwnReview(id: Text, attempt: AttemptSummary) {
  live found = Server.practice.review_of(id, attempt.version, attempt.number)

  if @found is some(reviewed) { <WholeReview reviewed={reviewed}/> }
}

view Workspace(id: Text, sheet: Worksheet) {
  live current = sheet.attempts.filter(attempt => attempt.version == sheet.version)
  live has_just_passed = sheet.latest?.is_passed() == true
  live has_passed = @current.any(attempt => attempt.fault_count == 0)
  live decision = calls.deciding_on(sheet.version)
  var is_trying_again = false
  live has_board = sheet.is_open and (@is_trying_again or not @has_just_passed)
  live has_only_old_attempts = sheet.latest is none and not sheet.attempts.is_empty()

  // An unfinished answer lasts through a reload, but everyone starts a new version afresh.
  live saved = storage.slot("answer-{id}", UnfinishedAnswer {})
  live chosen = if @saved.value.version == sheet.version { @saved.value.ids } else { [] }
  live answer = review.in_order(sheet.choices, @chosen).map(step => step.id)
  live was_emptied = @has_board and @chosen != @saved.value.ids

  // On a phone, the board is often a long way below the notice.
  task show_notice {
    run while @was_emptied

    Window.scroll_into_view("job-changed")
  }

  fn submit() {
    await Server.practice.submit(id, @decision.seen, @answer)
    @is_trying_again = false
    go_to_verdict()
  }

  // The board is emptied of the order that passed, but not of another that has been begun since.
  fn try_again() {
    if sheet.latest?.steps.map(step => step.id) == @answer { @saved.set(UnfinishedAnswer {}) }
    @is_trying_again = true
  }

  if not sheet.is_open {
    <p class="alert">"Your instructor has closed this job."</p>
  } else if @has_only_old_attempts or @was_emptied {
    since = if @has_only_old_attempts { " since your last attempt" } else { "" }
    <div id="job-changed" class="alert warning" role="status">
      <div>
        <p>"Your instructor has changed this job{since}."</p>
        if @was_emptied {
          <p>"Your board has been emptied, so that you start afresh."</p>
        }
      </div>
    </div>
  }
  if sheet.latest is some(reviewed) and not @is_trying_again {
    reassurance = if @has_passed and not @has_just_passed {
      ". Your earlier pass still counts."
    } else {
      ""
    }
    <Verdict reviewed={reviewed} caption="Attempt {@current.size}{reassurance}">
      if @has_just_passed and sheet.is_open {
        <button class="end" on.click={try_again()}>"Try another order"</button>
      }
    </Verdict>
  }
  if @has_board {
    <Board
      key={sheet.version}
      choices={sheet.choices}
      answer={@answer}
      last={sheet.latest}
      on.change={@saved.set(UnfinishedAnswer { ids: value, version: sheet.version })}
    >
      <button class="primary end" disabled={@answer.is_empty()} on.click={await submit()}>
        "Check my order"
      </button>
    </Board>
  }
}
