// The call that searches an apprentice's jobs. search_box.tests goes through the page.
import server/scenarios { TestClient, anonymous }
import ../share/procedure { Reason }
import ./classes
import ./drafts
import ./helpers/lessons {
  Lesson, answering, enrolled, open_job, pit_job, publish_draft, safe_order,
}
import ./helpers/racing { Pauses, race }
import ./helpers/users { instructor, joined }
import ./main { play }
import ./publishing

with scenarios

// Returns none if the job isn't found.
fn quoted(apprentice: TestClient, job: Lesson, typed: Phrase) -> List<Reason>? {
  :found(matches) = apprentice.send(Server.search.jobs(typed)) else panic("it isn't blank")
  matches.first_where(it => it.job_id == job.id)?.quotes.shown
}

fn is_found(apprentice: TestClient, job: Lesson, typed: Phrase) -> Bool {
  quoted(apprentice, job, typed) is not none
}

test "a reason of any kind is found once it's broken, and not before, or by a classmate" {
  play(() => {
    job = pit_job(instructor("ines"))
    _ = job.teacher.send(job.explaining("Sweep", "Rubbish can burn."))
    publish_draft(job)
    (ann, bo) = (enrolled(job, "ann"), enrolled(job, "bo"))
    (reason, breaking): (Reason, Str) = each(
      ("Someone could walk in.", "Stop Enter Barricade Sweep"),
      ("You can't reach from the landing.", "Sweep"),
      ("It lets the car move.", "Jumper"),
      ("Rubbish can burn.", "Stop Barricade Enter"),
    )

    expect not is_found(ann, job, reason)
    ann.send(answering(job, "Stop"))
    expect not is_found(ann, job, reason)
    for steps in [breaking, "Stop"] { ann.send(answering(job, steps)) }
    expect quoted(ann, job, reason) == [reason]
    expect ann.send(Server.search.jobs("."))
      == :found([Match { job_id: job.id, quotes: Quotes { shown: [reason] } }])
    expect not is_found(bo, job, reason)
  })
}

test "a pass opens all of a version's reasons to a search, and none of the next one's" {
  play(() => {
    job = open_job()
    ann = enrolled(job, "ann")
    for steps in [safe_order, "Enter"] { ann.send(answering(job, steps)) }
    job.teacher.send(job.requiring("Stop", "Barricade", "The car is new."))
    expect quoted(ann, job, "the car") == ["It lets the car move.", "The car could come down."]

    publish_draft(job)
    expect not is_found(ann, job, "the car")
    ann.send(answering(job, "Barricade", version: 2))
    expect quoted(ann, job, "the car") == ["The car is new."]
  })
}

test "real and tempting steps are found alike, in an open job or a closed one, but a draft's aren't" {
  play(() => {
    job = open_job()
    ann = enrolled(job, "ann")
    job.teacher.send(Server.drafts.add_steps(job.id, "Whistle"))
    job.teacher.send(Server.publishing.set_open(job.id, each(true, false)))
    expect quoted(ann, job, "sweep") == [] and quoted(ann, job, "jumper") == []
    expect not is_found(ann, job, "whistle")
  })
}

test "a search finds only published jobs, in classes that the apprentice is in now" {
  play(() => {
    job = pit_job(instructor("ines"))
    (ann, typed) = (enrolled(job, "ann"), "pit")
    expect not is_found(ann, job, typed)
    publish_draft(job)
    ann.send(answering(job, safe_order))
    expect is_found(ann, job, typed) and not is_found(joined("mal"), job, typed)
    expect anonymous().send(Server.search.jobs(typed)) fails e and e.kind is :signed_out

    ann_id = job.teacher.send(Server.classes.detail(job.class_id)).apprentices[0].id
    job.teacher.send(Server.classes.remove_apprentice(job.class_id, ann_id))
    expect not is_found(ann, job, typed)
  })
}

test "a search can have 100 characters, and no more" {
  play(() => {
    ann = enrolled(open_job(), "ann")
    (count, status) = each((100, 200), (101, 400))
    expect ann.post("/_calls/search/jobs", "\{\"typed\":\"{"é".repeat(count)}\"\}").status()
      == status
  })
}

test "a search that races a new version never has that version's reasons" (pauses: Pauses) {
  play(() => {
    job = open_job()
    ann = enrolled(job, "ann")
    ann.send(answering(job, safe_order))
    job.teacher.send(job.requiring("Stop", "Barricade", "Someone new."))
    publishing_it = job.publishing()
    seen = race(pauses, 4, i => {
      if i == 0 { job.teacher.send(publishing_it) }
      quoted(ann, job, "someone")
    })

    expect seen[0] is none
    expect seen.all(it => it is none or it == ["Someone could walk in."])
  })
}
