// A draft's tempting steps, which don't belong in the job.
import calls
import editing { Draft }
import icons { Icon }
import widgets/dialog
import ../../share/procedure { FalseStep, Reason, Step }
import ../../src/drafts { FalseStepWords, NewFalseStep }
import ./layout { Field, FormButtons, FormDialog, IconButton, TextArea }

pub view FalseStepEditor(job_id: Text, steps: List<FalseStep>) {
  var is_adding = false

  <section class="card stack">
    <h2>"Tempting steps"</h2>
    <p class="muted">"These are shuffled in with the real ones. An answer that has one fails."</p>
    <ul class="false-steps">
      for step in steps { <FalseStepRow job_id={job_id} step={step}/> }
    </ul>
    <div>
      <button on.click={@is_adding = true}><Icon name={icons.plus}/> "Add tempting step"</button>
    </div>
  </section>
  if @is_adding {
    <NewDialog job_id={job_id} on.close={@is_adding = false}/>
  }
}

view FalseStepRow(job_id: Text, step: FalseStep) {
  live decision = calls.deciding_on(Step { id: step.id, text: step.text })
  var is_editing = false

  fn remove() {
    if await dialog.confirm("Remove “{step.text}”?", accept: "Remove", is_destructive: true) {
      await Server.drafts.remove_step(job_id, @decision.seen)
    }
  }

  <li>
    <div class="editable">
      <p class="step-text">{step.text}</p>
      <IconButton icon={icons.pencil} label="Edit {step.text}" on.click={@is_editing = true}/>
      <IconButton icon={icons.trash_2} label="Remove {step.text}" on.click={await remove()}/>
    </div>
    <p class="because">{step.reason}</p>
    if @is_editing {
      <RewordDialog job_id={job_id} step={step} on.close={@is_editing = false}/>
    }
  </li>
}

view NewDialog(job_id: Text, on.close) {
  var words = Draft<NewFalseStep>.blank()

  <FormDialog title="Add a tempting step" on.close={on.close()}>
    <form
      edits={edit @words}
      key={job_id}
      on.submit={
        await Server.drafts.add_false_step(job_id, form)
        on.close()
      }
    >
      <Field label="Step" value={edit @words.text} required autofocus/>
      <ReasonField reason={edit @words.reason}/>
      <FormButtons accept="Save" on.cancel={on.close()}/>
    </form>
  </FormDialog>
}

view RewordDialog(job_id: Text, step: FalseStep, on.close) {
  var words = Draft.of(FalseStepWords { text: step.text, reason: step.reason })

  <FormDialog title="Edit the tempting step" on.close={on.close()}>
    <form
      edits={edit @words}
      key={step.id}
      on.submit={
        await Server.drafts.reword_false_step(job_id, step.id, form)
        on.close()
      }
    >
      <Field label="Step" value={edit @words.text} required autofocus/>
      <ReasonField reason={edit @words.reason}/>
      <FormButtons accept="Save" on.cancel={on.close()}/>
    </form>
  </FormDialog>
}

view ReasonField(edit reason: Draft<Reason>) {
  <TextArea
    label="Why it doesn't belong"
    hint="An apprentice reads this after picking the step, or after passing."
    value={edit @reason}
    required
  />
}
