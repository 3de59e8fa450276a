// The classes that an instructor teaches, and the form that adds one.
import icons { Icon }
import router
import ../../src/classes { ClassSummary }
import ./layout { Empty, Field, FormButtons, FormDialog }

pub view TaughtClasses() {
  live taught = Server.classes.list()
  var is_adding = false

  <header>
    <h1>"Your classes"</h1>
    <button class="primary" on.click={@is_adding = true}>
      <Icon name={icons.plus}/>
      "New class"
    </button>
  </header>
  if @taught?.size == 0 {
    <Empty title="You have no classes yet">
      "A class holds your jobs, and has a code that your apprentices join with."
    </Empty>
  }
  <ul class="tiles">
    for summary in @taught else [] { <ClassTile summary={summary}/> }
  </ul>
  if @is_adding { <NewClassDialog on.close={@is_adding = false}/> }
}

view ClassTile(summary: ClassSummary) {
  <li>
    <a class="card tile" href="/classes/{summary.id}" aria-label={summary.name}>
      <h2>{summary.name}</h2>
      <p class="muted">
        "{summary.apprentice_count.with_noun("apprentice", "apprentices")} · "
        {summary.job_count.with_noun("job", "jobs")}
      </p>
    </a>
  </li>
}

view NewClassDialog(on.close) {
  <FormDialog title="New class" on.close={on.close()}>
    <form
      on.submit={
        id = await Server.classes.add(form)
        router.push("/classes/{id}")
      }
    >
      <Field
        label="Class name"
        name="name"
        placeholder="Year 1, Tuesday nights"
        required
        autofocus
      />
      <FormButtons accept="Create class" on.cancel={on.close()}/>
    </form>
  </FormDialog>
}
