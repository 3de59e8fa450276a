// The first screen has the classes that a person teaches, and those that they've joined.
import calls
import icons { Icon }
import router
import widgets/toasts
import ../../src/account
import ../../src/classes { ClassSummary }
import ../../src/enrollment { AssignedJob, JoinedClass }
import ../../src/matching { Quotes }
import ../../src/search { Match, Phrase }
import ./layout { Empty, Field, FormButtons, FormDialog, Shell }
import ./progress_badge { ProgressBadge }

view HomeScreen() at "/" in Shell {
  live me = await Server.account.me()
  live joined = await Server.enrollment.classes()
  live has_search = not @me.may_teach and @joined.any(class => not class.jobs.is_empty())
  var typed: Phrase = ""

  if @me.may_teach { <TaughtClasses/> } else { <h1>"Your jobs"</h1> }
  if @has_search {
    <div class="small-form" role="search" data-never-store="">
      <label>
        "Search"
        <input type="search" maxlength="100" autocomplete="off" value={edit @typed}/>
      </label>
    </div>
  }
  if @has_search and not @typed.is_blank() {
    <SearchResults joined={@joined} typed={@typed}/>
  } else {
    for class in @joined { <JoinedClassSection joined={class}/> }
  }
  if not @me.may_teach { <JoinClassForm is_first={@joined.is_empty()}/> }
}

view TaughtClasses() {
  live taught = Server.classes.list()
  var is_adding = false

  <header>
    <h1>"Your classes"</h1>
    <button class="primary" on.click={@is_adding = true}>
      <Icon name={icons.plus}/>
      "New class"
    </button>
  </header>
  if @taught?.size == 0 {
    <Empty title="You have no classes yet">
      "A class holds your jobs, and has a code that your apprentices join with."
    </Empty>
  }
  <ul class="tiles">
    for summary in @taught else [] { <ClassTile summary={summary}/> }
  </ul>
  if @is_adding { <NewClassDialog on.close={@is_adding = false}/> }
}

view ClassTile(summary: ClassSummary) {
  <li>
    <a class="card tile" href="/classes/{summary.id}" aria-label={summary.name}>
      <h2>{summary.name}</h2>
      <p class="muted">
        "{summary.apprentice_count.with_noun("apprentice", "apprentices")} · "
        {summary.job_count.with_noun("job", "jobs")}
      </p>
    </a>
  </li>
}

view NewClassDialog(on.close) {
  <FormDialog title="New class" on.close={on.close()}>
    <form
      on.submit={
        id = await Server.classes.add(form)
        router.push("/classes/{id}")
      }
    >
      <Field
        label="Class name"
        name="name"
        placeholder="Year 1, Tuesday nights"
        required
        autofocus
      />
      <FormButtons accept="Create class" on.cancel={on.close()}/>
    </form>
  </FormDialog>
}

// Until a reply comes, the jobs stay as they were. Their quotes don't, since those were for another
// phrase.
view SearchResults(joined: List<JoinedClass>, typed: Phrase) {
  live latest = Server.search.jobs(typed)
  live shown = calls.keep_previous(@latest)

  if @latest.failure is some(error) {
    <p class="alert danger" role="alert">{error.message}</p>
  } else if @shown.value is some(:found(matches)) {
    classes = narrowed(joined, matches)
    for class in classes {
      <JoinedClassSection joined={class} matches={if @shown.is_stale { [] } else { matches }}/>
    }
    <div role="status">
      if classes.is_empty() {
        <Empty title="No jobs match">
          "A reason is searched only once you've broken it, or passed its job."
        </Empty>
      }
    </div>
  } else {
    for class in joined { <JoinedClassSection joined={class}/> }
  }
}

fn narrowed(joined: [JoinedClass], matches: [Match]) -> List<JoinedClass> {
  joined
    .map(class => JoinedClass {
      ..class,
      jobs: class.jobs.filter(job => matches.any(it => it.job_id == job.id)),
    })
    .filter(class => not class.jobs.is_empty())
}

view JoinedClassSection(joined: JoinedClass, matches: List<Match> = []) {
  <section>
    <hgroup><h2>{joined.name}</h2> <p>"Taught by {joined.instructor}"</p></hgroup>
    if joined.jobs.is_empty() {
      <p class="muted">"Your instructor hasn't published any jobs yet."</p>
    }
    <ul class="tiles">
      for job in joined.jobs {
        quotes = copy (matches.first_where(it => it.job_id == job.id)?.quotes else Quotes {})
        <AssignedJobTile job={job} quotes={quotes}/>
      }
    </ul>
  </section>
}

view AssignedJobTile(job: AssignedJob, quotes: Quotes) {
  live has_quotes = not quotes.shown.is_empty()

  <li>
    <a
      class="card tile"
      href="/practice/{job.id}"
      aria-label={job.title}
      aria-describedby={if @has_quotes { "quotes-{job.id}" }}
    >
      <div class="job-name">
        <span class="floor" class.lit={job.progress.passed_on is not none}>
          <Icon name={if job.progress.passed_on is none { icons.wrench } else { icons.check }}/>
        </span>
        <h3>{job.title}</h3>
      </div>
      <div class="row">
        <ProgressBadge progress={job.progress}/>
        if job.is_changed { <span class="badge primary">"New version"</span> }
        if not job.is_open { <span class="badge">"Closed"</span> }
        if job.progress.attempt_count > 0 {
          <small class="muted end">
            {job.progress.attempt_count.with_noun("attempt", "attempts")}
          </small>
        }
      </div>
      if @has_quotes {
        <div id="quotes-{job.id}" class="quotes">
          for reason in quotes.shown { <blockquote>{reason}</blockquote> }
          if quotes.more_count > 0 {
            <small class="muted">
              {quotes.more_count.with_noun("more reason", "more reasons")}
            </small>
          }
        </div>
      }
    </a>
  </li>
}

view JoinClassForm(is_first: Bool) {
  <section>
    <hgroup>
      <h2>
        if is_first { "Join your class" } else { "Join another class" }
      </h2>
      <p>"Your instructor has the code."</p>
    </hgroup>
    <form
      class="row small-form"
      on.submit={
        name = await Server.enrollment.join(form)
        form.reset()
        toasts.show("You've joined {name}.", kind: :success)
      }
    >
      <div>
        <input
          name="code"
          aria-label="Class code"
          placeholder="ABCD-2345"
          autocomplete="off"
          required
        />
      </div>
      <button class.primary={is_first}>"Join class"</button>
    </form>
  </section>
}
