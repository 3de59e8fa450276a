// What goes around an instructor's screens for one job.
import calls
import icons { Icon }
import router
import widgets/dialog
import widgets/menus
import widgets/tabs
import ../../src/jobs { JobHeading, Status }
import ../../src/publishing
import ./job_dialogs { CopyJobDialog, DescribeJobDialog }
import ./layout { BackLink, Shell }

table JobTab | label: Str {
  steps      | "Steps"
  preview    | "Preview"
  results    | "Results"
}

pub view JobFrame(id: Text, children: view()) at "/jobs/{id}" in Shell {
  live job = await Server.jobs.heading(id)
  live selected = JobTab.from_name(router.segments().get(2) else "") else JobTab.steps

  fn open(tab: JobTab) {
    if tab == :steps { router.push("/jobs/{id}") } else { router.push("/jobs/{id}/{tab.name}") }
  }

  <JobHeader job={@job}/>
  <tabs.Tabs
    id="job"
    aria-label="This job"
    items={JobTab.all}
    selected={@selected}
    on.select={open(value)}
  >
    view label(tab) { {tab.label} }
  </tabs.Tabs>
  <tabs.Panel id="job" class="stack job-panel">children()</tabs.Panel>
}

view JobHeader(job: JobHeading) {
  <title>{job.details.title}</title>
  <BackLink href="/classes/{job.class_id}">{job.class_name}</BackLink>
  <header>
    <div class="row job-title">
      <h1>{job.details.title}</h1>
      <StatusBadge status={job.status}/>
      if job.version > 1 { <span class="badge">"Version {job.version}"</span> }
    </div>
    if job.status != :draft {
      <button on.click={await Server.publishing.set_open(job.id, job.status == :closed)}>
        if job.status == :closed { "Reopen job" } else { "Close job" }
      </button>
    }
    <JobMenu job={job}/>
  </header>
}

pub view StatusBadge(status: Status) {
  match status {
    :draft => <span class="badge warning">"Draft"</span>
    :open => <span class="badge success">"Open"</span>
    :closed => <span class="badge">"Closed"</span>
  }
}

type OpenDialog = describe | duplicate

view JobMenu(job: JobHeading) {
  live decision = calls.deciding_on(job)
  var open: OpenDialog? = none

  fn delete() {
    if await dialog.confirm(
      "Delete {job.details.title}?",
      detail: "Its steps and every attempt at it will go too. This can't be undone.",
      accept: "Delete job",
      is_destructive: true,
    ) {
      await Server.jobs.delete(@decision.seen)
      router.replace("/classes/{job.class_id}")
    }
  }

  <menus.Menu class="icon" aria-label="Job options">
    view label() { <Icon name={icons.ellipsis}/> }
    <menus.MenuItem on.click={@open = :describe}>"Edit name and briefing…"</menus.MenuItem>
    <menus.MenuItem on.click={@open = :duplicate}>"Copy to a class…"</menus.MenuItem>
    <menus.MenuItem on.click={await delete()}>"Delete…"</menus.MenuItem>
  </menus.Menu>
  if @open == :describe { <DescribeJobDialog job={job} on.close={@open = none}/> }
  if @open == :duplicate { <CopyJobDialog job={job} on.close={@open = none}/> }
}
