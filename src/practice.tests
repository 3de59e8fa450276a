import calls { ExportCall }
import tasks
import server/scenarios { TestClient, anonymous }
import ./account { joined }
import ./classes { enroll, instructor }
import ./drafts { Lesson, pit_job }
import ./jobs
import ./main { play }
import ./publishing { publish_draft }

with scenarios

pub fn open_job() -> Lesson {
  job = pit_job(instructor("ines"))
  publish_draft(job)
  job
}

pub fn enrolled(job: Lesson, name: Str) -> TestClient {
  apprentice = joined(name)
  enroll(apprentice, job.teacher, job.class_id)
  apprentice
}

// `steps` has the steps' texts, with spaces between them.
pub fn answering(job: Lesson, steps: Str, version: Int = 1) -> ExportCall<()> {
  ids = steps.words().list().map(text => job.step(text).id)
  Server.practice.submit(job.id, Seen.of(version), ids)
}

pub const safe_order = "Stop Barricade Enter Sweep"

fn attempts(apprentice: TestClient, job: Lesson) -> List<ReviewedAttempt> {
  apprentice.send(Server.practice.worksheet(job.id)).attempts
}

// Every reason that's anywhere in what the apprentice is sent.
fn reasons_sent(apprentice: TestClient, job: Lesson) -> List<Text> {
  (reply, draft) = (apprentice.post_call(Server.practice.worksheet(job.id)), job.draft())
  reasons =
    draft.requirements.map(it => Text(it.reason)) + draft.false_steps.map(it => Text(it.reason))
  reasons.filter(reason => reply.contains(reason))
}

test "an apprentice is sent a reason only after breaking it or passing" {
  play(() => {
    job = open_job()
    (ann, bo) = (enrolled(job, "ann"), enrolled(job, "bo"))
    ann.send(answering(job, "Sweep"))
    expect reasons_sent(ann, job).is_empty()
    ann.send(answering(job, "Stop Enter Barricade Sweep"))
    expect reasons_sent(ann, job) == ["Someone could walk in."]
    ann.send(answering(job, "{safe_order} Jumper"))
    expect reasons_sent(ann, job) == ["Someone could walk in.", "It lets the car move."]
    ann.send(answering(job, each(safe_order, "Barricade Stop Enter Sweep")))
    expect reasons_sent(ann, job).size == 4
    expect reasons_sent(bo, job).is_empty() and attempts(bo, job).is_empty()
  })
}

test "a new version keeps the old marks, hides its own reasons, and refuses a late answer" {
  play(() => {
    job = open_job()
    ann = enrolled(job, "ann")
    ann.send(answering(job, safe_order))
    job.teacher.send(job.requiring("Barricade", "Stop", "It's new."))
    ann.send(answering(job, safe_order))
    publish_draft(job)
    expect ann.send(answering(job, safe_order)) fails e and e.message.contains("changed this job")
    expect not reasons_sent(ann, job).has("It's new.")

    ann.send(answering(job, safe_order, version: 2))
    marks = attempts(ann, job).map(it => (it.version, it.number, it.review.outcome is :passed(_)))
    expect marks == [(2, 1, false), (1, 2, true), (1, 1, true)]
  })
}

test "an answer that's empty, repeats a step or makes one up isn't an attempt" {
  play(() => {
    job = open_job()
    ann = enrolled(job, "ann")
    made_up = Server.practice.submit(job.id, Seen.of(1), [job.step("Stop").id, "made-up"])
    for call in [answering(job, ""), answering(job, "{safe_order} Sweep"), made_up] {
      expect ann.send(call) fails e and e.kind is :invalid
    }

    expect attempts(ann, job).is_empty()
  })
}

test "a draft, a closed job and another class's job can't be answered" {
  play(() => {
    job = pit_job(instructor("ines"))
    (ann, answer) = (enrolled(job, "ann"), answering(job, safe_order))
    expect attempts(ann, job) fails e and e.kind is :not_found
    expect ann.send(answering(job, safe_order, version: 0)) fails e and e.kind is :not_found

    publish_draft(job)
    for outsider in [joined("mal"), copy job.teacher] {
      expect attempts(outsider, job) fails e and e.kind is :not_found
      expect outsider.send(answer) fails e and e.kind is :not_found
    }

    expect anonymous().send(answer) fails e and e.kind is :signed_out
    ann.send(answer)
    job.teacher.send(Server.publishing.set_open(job.id, false))
    expect ann.send(answer) fails e and e.message == "Your instructor has closed this job."
    expect attempts(ann, job).size == 1
  })
}

test "each apprentice has a shuffle of their own, which stays the same" {
  play(() => {
    job = open_job()
    apprentices = ["ann", "bo", "cy", "di"].map(name => enrolled(job, name))
    lists = apprentices.map(it => it.send(Server.practice.worksheet(job.id)).choices)
    expect lists.all(list => list.size == 5) and lists.any(list => list != lists[0])
    expect apprentices[0].send(Server.practice.worksheet(job.id)).choices == lists[0]
  })
}

test "answers that are sent at once are each saved, with a number of their own" {
  play(() => {
    job = open_job()
    (ann, bo, answer) = (enrolled(job, "ann"), enrolled(job, "bo"), answering(job, "Stop"))
    simulate(only: [], () => {
      _ = tasks.map_index(5, i => if i < 3 { ann.post_call(answer) } else { bo.post_call(answer) })
      expect attempts(ann, job).map(it => it.number) == [3, 2, 1]
      expect attempts(bo, job).map(it => it.number) == [2, 1]
    })
  })
}

test "an answer is saved once, even if the server crashes or its disk fails" {
  play(() => {
    job = open_job()
    (ann, answer) = (enrolled(job, "ann"), answering(job, safe_order))
    same_call = ann.with_header("idempotency-key", "first-answer")
    _ = simulate(() => same_call.post_call(answer))
    same_call.send(answer)
    expect attempts(ann, job).size == 1
  })
}

test "a job can be deleted along with its attempts" {
  play(() => {
    job = open_job()
    ann = enrolled(job, "ann")
    ann.send(answering(job, safe_order))
    job.teacher.send(Server.jobs.delete(job.id))
    expect attempts(ann, job) fails e and e.kind is :not_found
  })
}
