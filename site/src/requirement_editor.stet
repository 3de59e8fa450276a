// Adding, rewording and removing a draft's requirements.
import calls
import editing { Draft }
import icons
import widgets/dialog
import ../../share/procedure { Procedure, Requirement, Step }
import ../../src/drafts
import ./layout { FormButtons, FormDialog, IconButton, TextArea }
import ./sequence { Because }

const reason_hint = "An apprentice reads this after doing the later step before or without the earlier one, or after passing."

pub view NewRequirementDialog(job_id: Text, steps: List<Step>, later: Text?, on.close) {
  <FormDialog title="Add a requirement" on.close={on.close()}>
    // allow(unchecked-edit): It only suggests a step, and replaces nothing.
    <form
      on.submit={
        await Server.drafts.add_requirement(job_id, form)
        on.close()
      }
    >
      <StepSelect label="This step" steps={steps} name="earlier" value=""/>
      <StepSelect label="must come before" steps={steps} name="later" value={later else ""}/>
      <TextArea label="because" hint={reason_hint} name="reason" required/>
      <FormButtons accept="Save requirement" on.cancel={on.close()}/>
    </form>
  </FormDialog>
}

view StepSelect(label: Str, steps: List<Step>, ...select) {
  <div>
    <label>
      {label}
      <select required ...>
        <option value="">"Choose a step"</option>
        for at, step in steps { <option value={step.id}>"{at + 1}. {step.text}"</option> }
      </select>
    </label>
  </div>
}

pub view RequirementRow(job_id: Text, draft: Procedure, requirement: Requirement) {
  live decision = calls.deciding_on(requirement)
  live name = draft.describe(requirement.pair())
  var is_editing = false

  fn remove() {
    if await dialog.confirm(
      "Remove this requirement?",
      detail: @name,
      accept: "Remove",
      is_destructive: true,
    ) {
      await Server.drafts.remove_requirement(job_id, @decision.seen)
    }
  }

  <div class="editable">
    <Because steps={draft.steps} requirement={requirement}/>
    <IconButton icon={icons.pencil} label="Edit {@name}" on.click={@is_editing = true}/>
    <IconButton icon={icons.trash_2} label="Remove {@name}" on.click={await remove()}/>
  </div>
  if @is_editing {
    <ReasonDialog
      job_id={job_id}
      name={@name}
      requirement={requirement}
      on.close={@is_editing = false}
    />
  }
}

view ReasonDialog(job_id: Text, name: Text, requirement: Requirement, on.close) {
  var reason = Draft.of(requirement.reason)

  <FormDialog title="Edit the reason" on.close={on.close()}>
    <p>{name}</p>
    <form
      edits={edit @reason}
      key={requirement.pair()}
      on.submit={
        await Server.drafts.reword_requirement(job_id, requirement.earlier, requirement.later, form)
        on.close()
      }
    >
      <TextArea label="because" hint={reason_hint} value={edit @reason} required autofocus/>
      <FormButtons accept="Save" on.cancel={on.close()}/>
    </form>
  </FormDialog>
}
