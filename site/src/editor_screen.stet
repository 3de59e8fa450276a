// Where an instructor writes a job's steps, its requirements and its tempting steps.
import ../../src/drafts
import ../../src/jobs
import ../../src/publishing
import ./false_step_editor { FalseStepEditor }
import ./job_frame { JobFrame }
import ./publish_bar { PublishBar }
import ./step_editor { StepEditor }
import ./what_passes { WhatPasses }

view EditorScreen(id: Text) at "/jobs/{id}" in JobFrame {
  live job = await Server.jobs.heading(id)
  live draft = await Server.drafts.get(id)
  live difference = await Server.publishing.difference(id)

  <PublishBar job={@job} draft={@draft} difference={@difference}/>
  <div class="workbench">
    <StepEditor job_id={id} draft={@draft}/>
    <aside class="stack">
      if @draft.steps.size > 1 { <WhatPasses draft={@draft}/> }
      <FalseStepEditor job_id={id} steps={@draft.false_steps}/>
    </aside>
  </div>
}
