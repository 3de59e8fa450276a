// The forms that add a job, describe it and copy it.
import editing { Draft }
import router
import widgets/toasts
import ../../src/classes
import ../../src/jobs { Details, JobHeading }
import ./layout { Field, FormButtons, FormDialog, TextArea }

pub view NewJobDialog(class_id: Text, on.close) {
  var draft = Draft<Details>.blank()

  <FormDialog title="New job" on.close={on.close()}>
    <form
      edits={edit @draft}
      key={class_id}
      on.submit={
        id = await Server.jobs.add(class_id, form)
        router.push("/jobs/{id}")
      }
    >
      <DetailFields details={edit @draft}/>
      <FormButtons accept="Create job" on.cancel={on.close()}/>
    </form>
  </FormDialog>
}

pub view DescribeJobDialog(job: JobHeading, on.close) {
  var draft = Draft.of(job.details)

  <FormDialog title="Name and briefing" on.close={on.close()}>
    <form
      edits={edit @draft}
      key={job.id}
      on.submit={
        await Server.jobs.describe(job.id, form)
        on.close()
      }
    >
      <DetailFields details={edit @draft}/>
      <FormButtons accept="Save" on.cancel={on.close()}/>
    </form>
  </FormDialog>
}

view DetailFields(edit details: Draft<Details>) {
  <Field label="Job name" value={edit @details.title} required autofocus/>
  <TextArea
    label="Briefing"
    hint="Optional. Apprentices read this before they begin, so don't give the order away."
    value={edit @details.briefing}
  />
}

pub view CopyJobDialog(job: JobHeading, on.close) {
  live taught = Server.classes.list()

  <FormDialog title="Copy this job" on.close={on.close()}>
    <p class="muted">"The copy starts as a draft, with no attempts."</p>
    if @taught is some(choices) {
      // allow(unchecked-edit): It only suggests a class, and replaces nothing.
      <form
        on.submit={
          id = await Server.jobs.copy_to(job.id, form)
          toasts.show("This is the copy.", kind: :success)
          router.push("/jobs/{id}")
        }
      >
        <label>
          "To class"
          <select name="class_id" value={job.class_id}>
            for choice in choices { <option value={choice.id}>{choice.name}</option> }
          </select>
        </label>
        <FormButtons accept="Copy" on.cancel={on.close()}/>
      </form>
    }
  </FormDialog>
}
