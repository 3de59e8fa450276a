import test_tabs { css }
import server/scenarios
import ./classes { instructor }
import ./drafts { Lesson, empty_job, pit_job }
import ./main { play }
import ./jobs

with scenarios

pub fn publish_draft(job: Lesson) {
  job.teacher.send(Server.publishing.publish(job.id, Seen.of(job.draft())))
}

fn version_of(job: Lesson) -> Int { job.teacher.send(Server.jobs.heading(job.id)).version }

test "a job with no requirement can't be published or opened" {
  play(() => {
    job = empty_job(instructor("ines"))
    job.teacher.send(Server.drafts.add_steps(job.id, "Stop\nEnter"))
    expect publish_draft(job) fails e and e.message.contains("Add a requirement first")
    expect job.teacher.send(Server.publishing.set_open(job.id, true)) fails e and e.kind is :invalid
  })
}

test "a draft isn't published twice, or from a screen that's out of date" {
  play(() => {
    job = pit_job(instructor("ines"))
    late = Server.publishing.publish(job.id, Seen.of(job.draft()))
    for _ in 0..2 { publish_draft(job) }
    job.teacher.send(job.requiring("Stop", "Barricade"))
    expect job.teacher.send(late) fails e and e.code == "changed_elsewhere"
    expect version_of(job) == 1
  })
}

test "a change to what passes can't be slipped in as a correction" {
  play(() => {
    job = pit_job(instructor("ines"))
    publish_draft(job)
    match each(0..3) {
      0 => job.teacher.send(job.requiring("Stop", "Barricade"))
      1 => job.teacher.send(Server.drafts.add_steps(job.id, "Leave"))
      else => job.teacher.send(Server.drafts.remove_step(job.id, Seen.of(job.step("Jumper"))))
    }

    expect job.teacher.send(Server.publishing.correct(job.id, Seen.of(job.draft()))) fails e
      and e.message.contains("has to be a new version")
  })
}

test "an instructor publishes, corrects a word, discards a change and publishes again"
    with test_tabs {
  play(() => {
    job = pit_job(instructor("ines"))
    tab = job.teacher.open_tab("/jobs/{job.id}")
    expect tab.texts(css(".badge")) == ["Draft"]
    tab.click("Publish to class")
    expect tab.texts(css(".badge")) == ["Open"]

    tab.click("Edit Stop")
    tab.type("Step", "Stop the car")
    tab.click("Save")
    tab.click("Update and keep results")
    expect version_of(job) == 1

    tab.click("Remove Jumper")
    tab.click("Remove")
    expect not tab.is_visible("Update and keep results")
    tab.click("Discard changes")
    tab.click("Discard")
    expect tab.is_visible("Jumper") and tab.is_visible("Stop the car")

    tab.click("Close job")
    tab.click("Remove Sweep")
    tab.click("Remove")
    tab.click("Publish as version 2")
    tab.click("Publish")
    expect tab.texts(css(".badge")) == ["Closed", "Version 2"]
  })
}

test "on a wide screen, Publish to class is at the right end of its bar" with test_tabs {
  play(() => {
    job = pit_job(instructor("ines"))
    tab = job.teacher.open_tab("/jobs/{job.id}")
    tab.resize(1920, 1000)
    (bar, button) = (tab.bounding_box(css(".publish-bar")), tab.bounding_box("Publish to class"))
    padding = tab.bounding_box(css(".publish-bar > p")).x - bar.x
    expect (bar.x + bar.width - padding - (button.x + button.width)).abs() < 1.0
  })
}
