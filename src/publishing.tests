import test_tabs { css }
import server/scenarios
import ../share/procedure { Reason }
import ./drafts { FalseStepWords }
import ./helpers/lessons { Lesson, empty_job, enrolled, jumper, open_job, pit_job, publish_draft }
import ./helpers/users { instructor }
import ./jobs
import ./main { play }
import ./practice

with scenarios

fn version_of(job: Lesson) -> Int { job.teacher.send(Server.jobs.heading(job.id)).version }

test "a job with no requirement can't be published or opened" {
  play(() => {
    job = empty_job(instructor("ines"))
    job.teacher.send(Server.drafts.add_steps(job.id, "Stop\nEnter"))
    expect publish_draft(job) fails e and e.message.contains("Add a requirement first")
    expect job.teacher.send(Server.publishing.set_open(job.id, true)) fails e and e.kind is :invalid
  })
}

test "a draft isn't published twice, or from a screen that's out of date" {
  play(() => {
    job = pit_job(instructor("ines"))
    late = job.publishing()
    for _ in 0..2 { publish_draft(job) }
    job.teacher.send(job.requiring("Stop", "Barricade"))
    expect job.teacher.send(late) fails e and e.code == "changed_elsewhere"
    expect version_of(job) == 1
  })
}

test "a change to what passes can't be slipped in as a correction" {
  play(() => {
    job = pit_job(instructor("ines"))
    publish_draft(job)
    match each(0..3) {
      0 => job.teacher.send(job.requiring("Stop", "Barricade"))
      1 => job.teacher.send(Server.drafts.add_steps(job.id, "Leave"))
      else => job.teacher.send(job.removing("Jumper"))
    }

    expect job.teacher.send(job.correcting()) fails e
      and e.message.contains("has to be a new version")
  })
}

test "a requirement that's added and removed again leaves nothing to publish" {
  play(() => {
    job = pit_job(instructor("ines"))
    publish_draft(job)
    job.teacher.send(job.requiring("Barricade", "Stop"))
    job.teacher.send(Server.drafts.remove_requirement(job.id, Seen.of(job.draft().requirements[3])))
    expect job.teacher.send(Server.publishing.difference(job.id)) == :nothing
    publish_draft(job)
    expect version_of(job) == 1
  })
}

type Words = step | step_reason | requirement_reason | false_step | false_step_reason

test "a change to any of a job's words is noticed, however slight, and can be a new version" {
  play(() => {
    job = pit_job(instructor("ines"))
    publish_draft(job)
    (ines, stop, enter) = (job.teacher, job.step("Stop").id, job.step("Enter").id)
    ending = each(" at once", " ")
    match each(Words.all) {
      :step => { _ = ines.send(job.rewording("Stop", "Stop{ending}")) }
      :step_reason => { _ = ines.send(job.explaining("Stop", "It's needed{ending}")) }
      :requirement_reason => {
        was = job.draft().requirements[0].reason
        change: calls.Edit<Reason> = calls.Edit.of(was, "{was}{ending}")
        _ = ines.send(Server.drafts.reword_requirement(job.id, stop, enter, change))
      }
      :false_step => {
        _ = ines.send(job.rewording_jumper(FalseStepWords { ..jumper, text: "Jumper{ending}" }))
      }
      :false_step_reason => {
        words = FalseStepWords { ..jumper, reason: "{jumper.reason}{ending}" }
        _ = ines.send(job.rewording_jumper(words))
      }
    }

    expect ines.send(Server.publishing.difference(job.id)) == :wording
    publish_draft(job)
    expect version_of(job) == 2
  })
}

test "a tempting step's new text reaches the class, as a correction or as a new version"
    with test_tabs {
  play(() => {
    job = open_job()
    (ann, tab) = (enrolled(job, "ann"), job.teacher.open_tab("/jobs/{job.id}"))
    tab.click("Edit Jumper")
    tab.type("Step", "Jumper the lock")
    tab.click("Save")
    expect tab.is_visible("You've changed some wording, which your class can't see yet.")

    version = each(1, 2)
    if version == 1 {
      tab.click("Update and keep results")
    } else {
      tab.click("Publish as version 2")
      tab.click("Publish")
    }

    expect ann.send(Server.practice.worksheet(job.id)).version == version
    expect ann.open_tab("/practice/{job.id}").texts(css(".pool .step-text")).sorted()
      == ["Barricade", "Enter", "Jumper the lock", "Stop", "Sweep"]
  })
}

test "an instructor publishes, corrects a word, discards a change and publishes again"
    with test_tabs {
  play(() => {
    job = pit_job(instructor("ines"))
    tab = job.teacher.open_tab("/jobs/{job.id}")
    expect tab.texts(css(".badge")) == ["Draft"]
    tab.click("Publish to class")
    expect tab.texts(css(".badge")) == ["Open"]

    tab.click("Edit Stop")
    tab.type("Step", "Stop the car")
    tab.click("Save")
    tab.click("Update and keep results")
    expect version_of(job) == 1

    tab.click("Remove Jumper")
    tab.click("Remove")
    expect not tab.is_visible("Update and keep results")
    tab.click("Discard changes")
    tab.click("Discard")
    expect tab.is_visible("Jumper") and tab.is_visible("Stop the car")

    tab.click("Close job")
    tab.click("Remove Sweep")
    tab.click("Remove")
    tab.click("Publish as version 2")
    tab.click("Publish")
    expect tab.texts(css(".badge")) == ["Closed", "Version 2"]
  })
}
