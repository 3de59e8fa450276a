// Where an instructor writes a job's steps, its requirements and its tempting steps.
import ../../src/drafts
import ../../src/jobs
import ./false_step_editor { FalseStepEditor }
import ./job_frame { JobHeader }
import ./layout { Shell }
import ./step_editor { StepEditor }

view EditorScreen(id: Text) at "/jobs/{id}" in Shell {
  live job = await Server.jobs.heading(id)
  live draft = await Server.drafts.get(id)

  <JobHeader job={@job}/>
  <div class="workbench">
    <StepEditor job_id={id} draft={@draft}/>
    <aside class="stack">
      <FalseStepEditor job_id={id} steps={@draft.false_steps}/>
    </aside>
  </div>
}
