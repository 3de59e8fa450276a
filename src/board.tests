// The board, where an apprentice puts an answer together.
import test_tabs { BrowserTab, css }
import server/scenarios { becomes_true, wait }
import ./drafts { FalseStepWords }
import ./helpers/lessons {
  Lesson, answering, enrolled, jumper, open_job, open_sample, pit_job, publish_draft,
  publish_new_version, results_of, safe_order, up_to,
}
import ./helpers/tabs {
  board, choose, choose_by_number, go_to_board, is_in_view, marks, sign_in_by_form, sign_out,
  slack_in,
}
import ./helpers/users { instructor }
import ./main { play }
import ./publishing

with scenarios, test_tabs

// ## Choosing steps

test "steps can be dragged in and out, and an unfinished answer lasts through a reload" {
  play(() => {
    job = open_job()
    tab = enrolled(job, "ann").open_tab("/practice/{job.id}")
    choose(tab, "Stop Enter Sweep")
    tab.drag(css(".answer .step-text", text: "Sweep"), css(".answer .step-text", text: "Stop"))
    expect board(tab) == ["Sweep", "Stop", "Enter"]
    tab.drag(css(".answer .step-text", text: "Stop"), css(".pool .step-text", text: "Jumper"))
    tab.reload()
    expect board(tab) == ["Sweep", "Enter"] and tab.texts(css(".answer .floor")) == ["1", "2"]
  })
}

test "a step stays marked on the board until a new one is put before it, whichever that is" {
  play(() => {
    job = open_job()
    tab = enrolled(job, "ann").open_tab("/practice/{job.id}")
    choose(tab, "Stop Enter")
    tab.click("Check my order")
    choose(tab, each("Barricade", "Jumper"))
    expect marks(tab, ".answer") == ["2: Needs an earlier step"]
    tab.click("Take out Enter")
    tab.click("Add Enter")
    expect marks(tab, ".answer").is_empty()
  })
}

// A step is longest just before the board has room for two columns.
test "every step on the board ends with its button" {
  play(() => {
    job = pit_job(instructor("ines"))
    tab = job.teacher.open_tab("/jobs/{job.id}/preview")
    tab.click("Add Stop")
    for width in [390, 740, 770, 800, 1920] {
      tab.resize(width, 1000)
      expect (width, slack_in(tab, ".step-card")) == (width, [0, 0, 0, 0, 0])
    }
  })
}

// ## Keeping an unfinished answer

test "another order that was begun after a pass lasts through a reload" {
  play(() => {
    job = open_job()
    tab = enrolled(job, "ann").open_tab("/practice/{job.id}")
    choose(tab, safe_order)
    tab.click("Check my order")
    tab.click("Try another order")
    expect board(tab).is_empty()
    choose(tab, "Barricade Stop")
    tab.reload()
    tab.click("Try another order")
    expect board(tab) == ["Barricade", "Stop"]
  })
}

test "an unfinished answer is kept, whatever came before it and whatever interrupts it" {
  set_time_limit(5m)
  play(() => {
    job = open_job()
    ann = enrolled(job, "ann")
    earlier: List<Str> = each([], ["Sweep"], [safe_order], [safe_order, "Sweep"])
    for steps in earlier { ann.send(answering(job, steps)) }
    tab = ann.open_tab("/practice/{job.id}")
    go_to_board(tab)
    choose(tab, "Barricade Stop")
    match each(0..3) {
      0 => {
        tab.click("Your jobs")
        tab.click("Pit check")
      }
      1 => {
        job.teacher.send(Server.publishing.set_open(job.id, false))
        tab.reload()
        job.teacher.send(Server.publishing.set_open(job.id, true))
        tab.reload()
      }
      else => {
        ann.send(answering(job, safe_order))  // from another device
        tab.reload()
      }
    }

    go_to_board(tab)
    expect board(tab) == ["Barricade", "Stop"]
  })
}

test "the next person at a device doesn't get an unfinished answer" {
  play(() => {
    job = open_job()
    (_, tab) = (enrolled(job, "bo"), enrolled(job, "ann").open_tab("/practice/{job.id}"))
    choose(tab, "Stop Enter")
    sign_out(tab)
    sign_in_by_form(tab, "bo", "a-password")
    tab.visit("/practice/{job.id}")
    expect tab.count(css(".pool .step-text")) == 5 and board(tab).is_empty()
  })
}

// ## A new version

fn is_told(tab: BrowserTab) -> Bool {
  tab.count(css(".alert"), showing: "Your instructor has changed this job") == 1
}

test "an apprentice's screen follows a new version, and the job's closing" {
  play(() => {
    job = open_job()
    tab = enrolled(job, "ann").open_tab("/practice/{job.id}")
    choose(tab, safe_order)
    tab.click("Check my order")
    job.teacher.send(job.removing("Sweep"))
    publish_draft(job)
    expect becomes_true(
      15s,
      () => tab.is_visible("Your instructor has changed this job since your last attempt."),
    )
    expect board(tab).is_empty() and tab.is_visible("Attempt 1 at version 1")
    choose(tab, "Stop Barricade Enter")

    // The first press is stopped, in case she hasn't noticed.
    tab.click("Check my order")
    expect tab.count(css("summary")) == 1
    tab.click("Check my order")
    expect tab.count(css("summary")) == 2 and tab.is_visible("Try another order")

    job.teacher.send(Server.publishing.set_open(job.id, false))
    expect becomes_true(15s, () => tab.is_visible("Your instructor has closed this job."))
    expect not tab.is_visible("Check my order") and not tab.is_visible("Try another order")
  })
}

test "a new version doesn't open with the order that passed the last one" {
  play(() => {
    job = open_sample()
    tab = enrolled(job, "ann").open_tab("/practice/{job.id}")
    choose_by_number(tab, job, up_to(12))
    tab.click("Check my order")
    expect tab.is_visible("That's a safe order")

    publish_new_version(job)
    expect becomes_true(15s, () => is_told(tab))
    for _ in 0..2 {
      expect board(tab).is_empty() and tab.count(css(".pool .step-text")) == 16
      expect tab.is_disabled("Check my order") and is_told(tab)
      tab.reload()
    }

    tab.click(css("summary b", text: "Attempt 1 at version 1"))
    expect tab.texts(css("summary .badge")) == ["Passed"]
    expect tab.texts(css("details .sequence .step-text")) == job.draft().steps.map(it => it.text)
    expect results_of(job, version: 2).standings.map(it => it.progress.attempt_count) == [0]
  })
}

test "someone who starts at a later version is never told that the job has changed" {
  play(() => {
    job = open_sample()
    publish_new_version(job)
    tab = enrolled(job, "ann").open_tab("/practice/{job.id}")
    expect not is_told(tab)
    choose_by_number(tab, job, up_to(12))
    tab.click("Check my order")
    tab.click("Try another order")
    expect tab.is_disabled("Check my order") and board(tab).is_empty() and not is_told(tab)

    choose_by_number(tab, job, [3])
    tab.reload()
    tab.click("Try another order")
    expect board(tab) == [job.draft().steps[2].text] and not is_told(tab)
  })
}

test "the notice of a new version shortens once a step is chosen, and goes with an attempt" {
  play(() => {
    job = open_sample()
    tab = enrolled(job, "ann").open_tab("/practice/{job.id}")
    choose_by_number(tab, job, [1])
    tab.click("Check my order")
    publish_new_version(job)
    tab.reload()
    changed = "Your instructor has changed this job since your last attempt."
    expect tab.texts(css(".alert p"))
      == [changed, "Your board has been emptied, so that you start afresh."]

    choose_by_number(tab, job, [2])
    expect tab.texts(css(".alert p")) == [changed]

    // The screen was loaded at this version, so the first press isn't stopped.
    tab.click("Check my order")
    expect not is_told(tab)
    expect tab.texts(css("summary b")) == ["Attempt 1", "Attempt 1 at version 1"]
  })
}

test "a first press isn't stopped if it was the new version that brought the board" {
  play(() => {
    job = open_job()
    ann = enrolled(job, "ann")
    ann.send(answering(job, safe_order))
    tab = ann.open_tab("/practice/{job.id}")
    publish_new_version(job)
    expect becomes_true(15s, () => is_told(tab))
    choose(tab, "Stop")
    tab.click("Check my order")
    expect tab.texts(css("summary b")) == ["Attempt 1", "Attempt 1 at version 1"]
  })
}

test "an unfinished answer outlasts a correction and a closing, but not a new version" {
  play(() => {
    job = open_sample()
    (steps, tab) = (job.draft().steps, enrolled(job, "bo").open_tab("/practice/{job.id}"))
    choose_by_number(tab, job, [2, 3])
    _ = job.teacher.send(job.rewording(steps[1].text, "Tell the staff"))
    job.teacher.send(job.correcting())
    job.teacher.send(Server.publishing.set_open(job.id, false))
    expect becomes_true(15s, () => tab.is_visible("Your instructor has closed this job."))
    job.teacher.send(Server.publishing.set_open(job.id, true))
    expect becomes_true(15s, () => board(tab) == ["Tell the staff", steps[2].text])
    expect not is_told(tab)

    publish_new_version(job)
    expect becomes_true(15s, () => board(tab).is_empty())
    expect is_told(tab)
    choose_by_number(tab, job, [1])
    tab.reload()
    expect board(tab) == [steps[0].text]
  })
}

test "an apprentice who is far down the board on a phone sees why it has emptied" {
  play(() => {
    job = open_sample()
    tab = enrolled(job, "bo").open_tab("/practice/{job.id}")
    tab.resize(390, 750)
    choose_by_number(tab, job, [2, 3])
    tab.focus("Check my order")
    publish_new_version(job)
    expect becomes_true(15s, () => is_told(tab))
    expect tab.texts(css(".alert p")) == [
      "Your instructor has changed this job.",
      "Your board has been emptied, so that you start afresh.",
    ]
    expect is_in_view(tab, css(".alert"), 750)
  })
}

test "an answer that was saved with no version is kept only at a job's first" {
  play(() => {
    job = open_job()
    is_first = each(true, false)
    if not is_first { publish_new_version(job) }
    tab = enrolled(job, "ann").open_tab("/practice/{job.id}")
    choose(tab, "Sweep")
    [key] = tab.stored_keys(:local).filter(it => it.contains("answer-")) else panic("it's saved")
    tab.store(:local, key, "\{\"ids\":[\"{job.step("Stop").id}\"]}")
    tab.reload()
    expect board(tab) == if is_first { ["Stop"] } else { [] }
    expect is_told(tab) == not is_first
  })
}

// ## Whatever is on the board, and whatever happens to the job

type Work = nothing | unfinished | failed | passed | begun_after_pass
type Change = correction | new_version | reopening | new_version_while_closed
type Whereabouts = watching | reloading | on_another_screen | offline

// Returns the steps that should then be on the board, which a pass hides.
fn Work.carry_out(self, tab: BrowserTab) -> List<Text> {
  go_to_board(tab)
  if not board(tab).is_empty() { tab.click("Start over") }
  if self is :passed | :begun_after_pass {
    choose(tab, safe_order)
    tab.click("Check my order")
  }

  if self is :nothing | :passed { return [] }
  go_to_board(tab)
  choose(tab, "Enter Stop")
  if self == :failed { tab.click("Check my order") }
  ["Enter", "Stop"]
}

fn Change.make(self, job: Lesson) {
  new_words = "Tempting {@name}"
  is_closed = self is :reopening | :new_version_while_closed
  if is_closed { job.teacher.send(Server.publishing.set_open(job.id, false)) }
  if self is :new_version | :new_version_while_closed { publish_new_version(job, new_words) }
  if self == :correction {
    _ = job.teacher.send(job.rewording_jumper(FalseStepWords { ..jumper, text: new_words }))
    job.teacher.send(job.correcting())
  }

  wait(2s)
  if is_closed { job.teacher.send(Server.publishing.set_open(job.id, true)) }
}

test "a board has just the steps that were chosen at the current version" {
  set_time_limit(5m)
  play(() => {
    job = open_job()
    tab = enrolled(job, "ann").open_tab("/practice/{job.id}")
    (work, whereabouts) = (each(Work.all), each(Whereabouts.all))
    for change in Change.all {
      chosen = work.carry_out(tab)
      if whereabouts == :on_another_screen { tab.click("Your jobs") }
      if whereabouts == :offline { tab.set_network(:offline) }
      change.make(job)
      match whereabouts {
        :watching => {}
        :reloading => tab.reload()
        :on_another_screen => tab.click("Pit check")
        :offline => tab.set_network(:ok)
      }

      wait(15s)
      if change is :new_version | :new_version_while_closed {
        expect board(tab).is_empty() and tab.is_disabled("Check my order")
        expect is_told(tab) or work == :nothing
      } else if work == :passed {
        expect tab.is_visible("That's a safe order")
      } else {
        go_to_board(tab)
        expect board(tab) == chosen
      }

      // This also leaves the next change a screen that hasn't seen the version change.
      shown = board(tab)
      tab.reload()
      if work != :passed { go_to_board(tab) }
      expect board(tab) == shown
    }
  })
}
