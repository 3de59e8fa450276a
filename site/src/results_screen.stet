// How a class has done at a job.
import ../../src/jobs
import ../../src/results { Results }
import ./job_frame { JobFrame }
import ./layout { Empty }
import ./mistakes { BrokenRequirements, StepMistakes }
import ./standings { Standings }

view ResultsScreen(id: Text, edit version: Int? = none) at "/jobs/{id}/results" in JobFrame {
  live job = await Server.jobs.heading(id)
  live found = await Server.results.overview(id, @version)

  if @found is some(overview) {
    if @job.version > 1 {
      <div class="segmented" role="group" aria-label="Version">
        for number in 1..=@job.version {
          <button aria-pressed={number == overview.version} on.click={@version = number}>
            "Version {number}"
          </button>
        }
      </div>
    }
    <Figures overview={overview}/>
    <div class="workbench">
      <BrokenRequirements broken={overview.mistakes.broken}/>
      <aside class="stack">
        <StepMistakes
          title="Tempting steps picked"
          mistakes={overview.mistakes.picked}
          empty="Nobody has picked one."
        />
        <StepMistakes
          title="Real steps left out"
          mistakes={overview.mistakes.left_out}
          empty="Nobody has left one out."
        />
      </aside>
    </div>
    <Standings job_id={id} standings={overview.standings}/>
  } else {
    <Empty title="There are no results yet">
      "Publish this job, and your class's attempts will show here as they're made."
    </Empty>
  }
}

view Figures(overview: Results) {
  live progress = overview.standings.map(standing => standing.progress)

  <dl class="stats">
    <div>
      <dt>"Passed"</dt>
      <dd>"{@progress.count(it => it.passed_on is not none)} of {@progress.size}"</dd>
    </div>
    <div><dt>"Passed first time"</dt> <dd>"{@progress.count(it => it.passed_on == 1)}"</dd></div>
    <div><dt>"Attempts"</dt> <dd>"{@progress.sum(it => it.attempt_count)}"</dd></div>
    <div><dt>"Safe orders found"</dt> <dd>"{overview.safe_order_count}"</dd></div>
  </dl>
}
