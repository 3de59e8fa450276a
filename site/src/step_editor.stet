// A draft's real steps, each with the requirements that lead to it.
import calls
import drafts as form_drafts
import editing { Draft }
import icons { Icon }
import widgets/dialog
import ../../share/procedure { Procedure, Step }
import ../../share/removal
import ../../src/drafts { StepWords }
import ./layout { Field, FormButtons, FormDialog, IconButton, TextArea }
import ./requirement_editor { NewRequirementDialog, RequirementRow }
import ./sequence { Sequence, WhyNeeded, direct_requirements }

// The question before a step is removed names up to this many of the pairs that lose their order.
const most_named = 10

// A requirement that she's adding. If she began at a step, its id is suggested as the later one.
data NewRequirement { later: Text? }

pub view StepEditor(job_id: Text, draft: Procedure) {
  var adding: NewRequirement? = none

  fn begin_requirement(later: Text?) { @adding = NewRequirement { later } }

  <section class="card stack">
    <header class="row">
      <h2>"Steps"</h2>
      <button class="end" disabled={draft.steps.size < 2} on.click={begin_requirement(none)}>
        <Icon name={icons.arrow_down_up}/>
        "Add requirement"
      </button>
    </header>
    <p class="muted">
      "Only your requirements are marked, and not the order of this list. It rearranges itself to meet them."
    </p>
    <Sequence steps={draft.steps} pairs={draft.pairs()} label="Steps">
      view row(step) {
        <StepRow job_id={job_id} draft={draft} step={step} on.require={begin_requirement(step.id)}/>
        for requirement in direct_requirements(step, draft.steps, draft.requirements)
            key requirement.earlier {
          <RequirementRow job_id={job_id} draft={draft} requirement={requirement}/>
        }
      }
    </Sequence>
    <NewStepsForm job_id={job_id}/>
  </section>
  if @adding is some(new) {
    <NewRequirementDialog
      job_id={job_id}
      steps={draft.steps}
      later={new.later}
      on.close={@adding = none}
    />
  }
}

view StepRow(job_id: Text, draft: Procedure, step: Step, on.require) {
  live decision = calls.deciding_on(step.without_reason())
  var is_editing = false

  fn remove() {
    pairs = removal.pairs_losing_order(draft, step.id)
    if await dialog.confirm(
      "Remove “{step.text}”?",
      detail: effects_of_removing(draft, step, pairs),
      accept: "Remove",
      is_destructive: true,
    ) {
      // allow(unchecked-edit): These are the pairs that she was shown, whatever has changed since.
      await Server.drafts.remove_step(job_id, @decision.seen, calls.Seen.of(pairs))
    }
  }

  <div class="editable">
    <p class="step-text">{step.text}</p>
    if draft.steps.size > 1 {
      <IconButton
        icon={icons.arrow_down_up}
        label="Require a step before {step.text}"
        on.click={on.require()}
      />
    }
    <IconButton icon={icons.pencil} label="Edit {step.text}" on.click={@is_editing = true}/>
    <IconButton icon={icons.trash_2} label="Remove {step.text}" on.click={await remove()}/>
  </div>
  <WhyNeeded step={step}/>
  if @is_editing {
    <RewordDialog job_id={job_id} step={step} on.close={@is_editing = false}/>
  }
}

fn effects_of_removing(draft: Procedure, step: Step, pairs: [(Text, Text)]) -> Text {
  count = draft.requirements.count(requirement => requirement.involves(step.id))
  if count == 0 { return "" }

  var paragraphs: List<Text> = [
    "This also removes {count.with_noun("requirement", "requirements")}.",
  ]
  if not pairs.is_empty() {
    paragraphs.push(
      "{pairs.size.with_noun("pair", "pairs")} of steps could then pass either way round. To keep them in order, you can cancel and add a requirement first."
    )
  }

  for pair in pairs.first_items(most_named) { paragraphs.push("• {draft.describe(pair)}") }
  if pairs.size > most_named {
    paragraphs.push("And {(pairs.size - most_named).with_noun("more pair", "more pairs")}.")
  }

  paragraphs.join("\n\n")
}

view RewordDialog(job_id: Text, step: Step, on.close) {
  var words = Draft.of(StepWords { text: step.text, reason: step.reason })

  <FormDialog title="Edit the step" on.close={on.close()}>
    <form
      edits={edit @words}
      key={step.id}
      on.submit={
        await Server.drafts.reword_step(job_id, step.id, form)
        on.close()
      }
    >
      <Field label="Step" value={edit @words.text} required autofocus/>
      <TextArea
        label="Why it's needed"
        hint="Optional. An apprentice reads this after passing, or after leaving the step out while having all that's required directly before it. They aren't told which step it is."
        value={edit @words.reason}
      />
      <FormButtons accept="Save" on.cancel={on.close()}/>
    </form>
  </FormDialog>
}

// Autosave keeps the lines on the device, for this job and this account, until they're added.
view NewStepsForm(job_id: Text) {
  var lines = Draft<Text>.blank()

  <form
    edits={edit @lines}
    key={job_id}
    on.submit={
      await Server.drafts.add_steps(job_id, form)
      form.reset()
    }
  >
    <TextArea
      label="New steps"
      hint="One on each line. You can paste a whole procedure."
      value={edit @lines}
      required
    />
    <form_drafts.Autosave name="new steps"/>
    <div><button><Icon name={icons.plus}/> "Add steps"</button></div>
  </form>
}
