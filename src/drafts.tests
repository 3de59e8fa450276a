// The calls that edit a draft. editor.tests goes through the page.
import server/scenarios { kill, start }
import ./helpers/lessons { empty_job, pit_job, sample_job }
import ./helpers/racing { Pauses, race }
import ./helpers/users { instructor }
import ./jobs
import ./main { play }

with scenarios

// An apprentice is sent the ids, and the proof about the shuffle takes it that they say nothing.
test "a step's id doesn't show when it was added, or whether it's real" {
  play(() => {
    job = empty_job(instructor("ines"))
    for number in 0..20 {
      job.teacher.send(Server.drafts.add_steps(job.id, "First {number}\nSecond {number}"))
      job.teacher.send(job.tempting("Tempting {number}"))
    }

    sample_id = job.teacher.send(Server.jobs.add_sample(job.class_id))
    draft = job.draft()
    for steps in [
      draft.steps,
      draft.all_steps()[40..].list(),
      job.teacher.send(Server.drafts.get(sample_id)).all_steps(),
    ] {
      ids = steps.map(step => step.id)
      expect ids != ids.sorted() and ids != ids.sorted().reversed() and ids.all(id => id.size == 16)

      // A mark, a counter or the time would leave some character the same in most of them.
      for at in 0..16 { expect Set.of(ids.map(id => id[at])).size >= 5 }
    }
  })
}

test "of two requirements that are sent at once and would make a circle, one is saved" (
  pauses: Pauses,
) {
  play(() => {
    job = pit_job(instructor("ines"))
    both = [job.requiring("Stop", "Barricade"), job.requiring("Barricade", "Stop")]
    replies = race(pauses, 2, i => job.teacher.post_call(both[i]))
    expect replies.count(reply => reply.contains("That would be circular")) == 1
    expect job.draft().requirements.size == 4
  })
}

test "a screen that's out of date can't use a removed step, or remove a reworded one" {
  play(() => {
    job = pit_job(instructor("ines"))
    (ines, stop, sweep) = (job.teacher, job.step("Stop"), job.step("Sweep"))
    late = job.requiring("Stop", "Sweep")
    ines.send(Server.drafts.remove_step(job.id, Seen.of(sweep)))
    expect ines.send(late) fails e and e.message.contains("no longer in the job")

    _ = ines.send(job.rewording("Stop", "Stop the car"))
    expect ines.send(Server.drafts.remove_step(job.id, Seen.of(stop))) fails e
      and e.code == "changed_elsewhere"
  })
}

test "an edit to a step or a requirement that has been removed is refused" {
  play(() => {
    job = sample_job()
    (ines, was) = (job.teacher, job.draft())
    (step, tempting) = (was.steps[11], was.false_steps[0])
    pair = (was.steps[1].id, was.steps[3].id)
    requirement = was.requirements.first_where(it => it.pair() == pair) else panic("2 is before 4")
    words = FalseStepWords { text: tempting.text, reason: tempting.reason }
    step_edit = job.rewording(step.text, "Leave")
    tempting_edit = Server.drafts.reword_false_step(
      job.id,
      tempting.id,
      Edit.of(words, FalseStepWords { ..words, reason: "No." }),
    )
    reason_edit =
      Server.drafts.reword_requirement(job.id, pair.0, pair.1, Edit.of(requirement.reason, "So."))

    for text in [step.text, tempting.text] { ines.send(job.removing(text)) }
    ines.send(Server.drafts.remove_requirement(job.id, Seen.of(requirement)))
    refusal = "That has been removed from the job."
    expect ines.send(step_edit) fails e and e.message == refusal
    expect ines.send(tempting_edit) fails e and e.message == refusal
    expect ines.send(reason_edit) fails e and e.message == refusal
  })
}

test "a draft outlasts a restart, and a copy of the job has all of it" {
  play(() => {
    job = pit_job(instructor("ines"))
    _ = job.teacher.send(job.explaining("Sweep", "Litter burns."))
    saved = job.draft()
    kill()
    start([])
    copy_id = job.teacher.send(Server.jobs.copy_to(job.id, job.class_id))
    expect job.teacher.send(Server.drafts.get(copy_id)) == saved
  })
}
