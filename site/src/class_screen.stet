// One of an instructor's classes.
import editing { Draft }
import icons { Icon }
import router
import widgets/dialog
import widgets/menus
import ../../src/classes { ClassDetail }
import ../../src/jobs { JobSummary }
import ./job_dialogs { NewJobDialog }
import ./job_frame { StatusBadge }
import ./layout { BackLink, Bar, Empty, Field, FormButtons, FormDialog, Shell }
import ./roster { Roster }

view ClassScreen(id: Text) at "/classes/{id}" in Shell {
  live detail = await Server.classes.detail(id)
  live class_jobs = await Server.jobs.list(id)
  var is_adding = false

  fn add_sample() {
    job_id = await Server.jobs.add_sample(id)
    router.push("/jobs/{job_id}")
  }

  <title>{@detail.name}</title>
  <BackLink href="/">"Classes"</BackLink>
  <header>
    <h1>{@detail.name}</h1>
    <button class="primary" on.click={@is_adding = true}>
      <Icon name={icons.plus}/> "New job"
    </button>
    <ClassMenu detail={@detail}/>
  </header>
  if @class_jobs.is_empty() {
    <Empty title="This class has no jobs yet">
      "Enter a job's steps, and say which must come before which. Nobody sees it until you publish it."
      <button on.click={await add_sample()}>"Start from a sample job"</button>
    </Empty>
  }
  <ul class="tiles">
    for job in @class_jobs {
      <JobTile job={job} class_size={@detail.apprentices.size}/>
    }
  </ul>
  if @is_adding {
    <NewJobDialog class_id={id} on.close={@is_adding = false}/>
  }
  <Roster detail={@detail}/>
}

view JobTile(job: JobSummary, class_size: Int) {
  live address: Href = if job.status == :draft {
    "/jobs/{job.id}"
  } else {
    "/jobs/{job.id}/results"
  }

  <li>
    <a class="card tile" href={@address} aria-label={job.title}>
      <h2>{job.title}</h2>
      <div class="row">
        <StatusBadge status={job.status}/>
        <p class="muted">
          if job.status == :draft {
            "Your class can't see this yet"
          } else {
            "{job.passed_count} of {class_size} have passed"
          }
        </p>
      </div>
      if job.status != :draft {
        <Bar part={job.passed_count} whole={class_size} class="success"/>
      }
    </a>
  </li>
}

view ClassMenu(detail: ClassDetail) {
  var is_renaming = false

  fn delete() {
    question = "Delete {detail.name}?"
    if await dialog.confirm(question, accept: "Delete class", is_destructive: true) {
      await Server.classes.delete(detail.id)
      router.replace("/")
    }
  }

  <menus.Menu class="icon" aria-label="Class options">
    view label() { <Icon name={icons.ellipsis}/> }
    <menus.MenuItem on.click={@is_renaming = true}>"Rename…"</menus.MenuItem>
    <menus.MenuItem on.click={await delete()}>"Delete…"</menus.MenuItem>
  </menus.Menu>
  if @is_renaming {
    <RenameDialog detail={detail} on.close={@is_renaming = false}/>
  }
}

view RenameDialog(detail: ClassDetail, on.close) {
  var draft = Draft.of(detail.name)

  <FormDialog title="Rename the class" on.close={on.close()}>
    <form
      edits={edit @draft}
      key={detail.id}
      on.submit={
        await Server.classes.rename(detail.id, form)
        on.close()
      }
    >
      <Field label="Class name" value={edit @draft} required autofocus/>
      <FormButtons accept="Save" on.cancel={on.close()}/>
    </form>
  </FormDialog>
}
