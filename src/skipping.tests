// What an answer is told when it leaves steps out.
import test_tabs { BrowserTab, css }
import server/scenarios { TestClient }
import ./drafts
import ./helpers/lessons {
  Lesson, answer_by_number, answering, diamond, enrolled, job_of, open_job, open_sample,
  publish_draft, up_to,
}
import ./helpers/tabs { choose_by_number, explain_by_form, marks }
import ./jobs
import ./main { play }
import ./practice

with scenarios, test_tabs

fn explanation(tab: BrowserTab) -> List<Text> { tab.texts(css(".verdict .faults p")) }

const more_needed = "The job needs more of the steps that were left in the list."
const untested = "Lighting and group circuits can still be live. Touch no wire until you've tested."

test "an answer with no disconnect, lock or voltage test gets one reason, and none of their names" {
  play(() => {
    job = open_sample()
    ann = enrolled(job, "ann")
    answer_by_number(ann, job, [1, 2, 3, 4, 8, 9, 10, 11, 12])
    tab = ann.open_tab("/practice/{job.id}")
    expect explanation(tab) == [
      "Something missing has to come before Label the relay's wires",
      untested,
      "3 steps are missing",
      more_needed,
    ]
    expect tab.texts(css("summary .badge")) == ["3 faults"]
    tab.click(css("summary b", text: "Attempt 1"))
    expect marks(tab, "details .sequence > ol") == ["5: Needs an earlier step"]

    sent = ann.post_call(Server.practice.review_of(job.id, 1, 1))
    for step in job.draft().steps[4..7] {
      expect not sent.contains(step.id) and not sent.contains(step.text)
    }
  })
}

test "a pair that's out of order across a gap is named once, to everyone, and fits a phone" {
  play(() => {
    job = open_sample()
    (ann, numbers) = (enrolled(job, "ann"), [1, 2, 3, 4, 8, 9, 5, 10, 11, 12])
    answer_by_number(ann, job, numbers)
    expected: List<Text> = [
      "Open the mainline disconnect must come before Label the relay's wires",
      "Something missing has to come before Label the relay's wires",
      untested,
      "2 steps are missing",
      more_needed,
    ]
    tab = ann.open_tab("/practice/{job.id}")
    expect explanation(tab) == expected

    desk = job.teacher.open_tab("/jobs/{job.id}/results")
    desk.click("ann")
    for screen in [tab, desk] {
      screen.resize(320, 568)
      expect screen.texts(css("summary .badge")) == ["3 faults"]
      screen.click(css("summary b", text: "Attempt 1"))
      expect screen.texts(css("details .faults p")) == expected
      expect screen.count(css(".bracket.reversed")) == 1
      expect screen.bounding_boxes(css(".faults p, details .badge, details .step-text"))
        .all(box => 0.0 <= box.x and box.x + box.width <= 320.0)
    }

    preview = job.teacher.open_tab("/jobs/{job.id}/preview")
    choose_by_number(preview, job, numbers)
    preview.click("Check my order")
    expect explanation(preview) == expected
    expect marks(preview, ".answer") == ["5: Too early", "5: Needs an earlier step"]
    preview.click("Take out Open the mainline disconnect")
    expect marks(preview, ".answer") == ["5: Needs an earlier step"]
  })
}

test "two chains name their pair once, and so does a requirement that's added beside them" {
  play(() => {
    job = job_of(["A", "B", "C", "D"], diamond)
    publish_draft(job)
    ann = enrolled(job, "ann")
    ann.send(answering(job, "D A"))
    tab = ann.open_tab("/practice/{job.id}")
    rest: List<Text> = [
      "Something missing has to come before D",
      "B, then D.",
      "C, then D.",
      "2 steps are missing",
      more_needed,
    ]
    expect explanation(tab) == ["A must come before D"] + rest

    job.teacher.send(job.requiring("A", "D", "A, then D."))
    publish_draft(job)
    ann.send(answering(job, "D A", version: 2))
    tab.reload()
    expect explanation(tab) == ["A must come before D", "A, then D."] + rest
    expect tab.texts(css("summary .badge")) == ["3 faults", "3 faults"]
  })
}

test "a lone step gets the reasons of both steps before it, and a job's first steps get none" {
  play(() => {
    job = open_sample()
    ann = enrolled(job, "ann")
    answer_by_number(ann, job, [9])
    tab = ann.open_tab("/practice/{job.id}")
    expect explanation(tab) == [
      "Something missing has to come before Take out the old relay and wire in the new one",
      "A relay with the wrong coil voltage can burn out, or fail to drop.",
      "Once the wires are off, you can't tell which went where.",
      "11 steps are missing",
      more_needed,
    ]

    answer_by_number(ann, job, [1, 2, 3, 4])
    tab.reload()
    expect explanation(tab) == ["8 steps are missing", more_needed]
    expect tab.texts(css("summary .badge")) == ["8 faults", "11 faults"]
  })
}

test "explanations of every kind follow the answer's order, and not the job's" {
  play(() => {
    job = open_job()
    ann = enrolled(job, "ann")
    ann.send(answering(job, "Jumper Sweep Enter"))
    expect explanation(ann.open_tab("/practice/{job.id}")) == [
      "Jumper doesn't belong",
      "It lets the car move.",
      "Enter must come before Sweep",
      "You can't reach from the landing.",
      "Something missing has to come before Enter",
      "Someone could walk in.",
      "The car could come down.",
      "2 steps are missing",
      more_needed,
    ]
  })
}

test "reasons at one step read the same whichever was entered first, and a repeat is shown too" {
  play(() => {
    texts: List<Text> = each(["A", "B", "C", "D"], ["C", "B", "A", "D"])
    job = job_of(texts, [])
    for text in texts[..3] {
      job.teacher.send(job.requiring(text, "D", if text == "A" { "Two." } else { "One." }))
    }

    publish_draft(job)
    ann = enrolled(job, "ann")
    ann.send(answering(job, "D"))
    expect explanation(ann.open_tab("/practice/{job.id}"))[1..4] == ["One.", "One.", "Two."]
  })
}

// ## A step's own reason

const trial = "Run the empty car to every landing"
const release = "Take down the signs and hand the car back"
const untried = "An untried repair isn't finished."
const car_short = "The building is still a car short."

fn correct(desk: BrowserTab) {
  expect desk.is_visible("You've changed some wording, which your class can't see yet.")
  desk.click("Update and keep results")
}

// Returns the editor's tab.
fn explain_last_steps(job: Lesson) -> BrowserTab {
  desk = job.teacher.open_tab("/jobs/{job.id}")
  explain_by_form(desk, trial, untried)
  explain_by_form(desk, release, car_short)
  correct(desk)
  desk
}

// Answers, and returns which of those two reasons the apprentice is then sent.
fn own_reasons_for(apprentice: TestClient, job: Lesson, numbers: [Int]) -> List<Str> {
  answer_by_number(apprentice, job, numbers)
  sent = apprentice.post_call(Server.practice.worksheet(job.id))
  [untried, car_short].filter(reason => sent.contains(reason))
}

test "a step's own reason is shown to an answer that gets as far as it, and to a pass" {
  play(() => {
    job = open_sample()
    ann = enrolled(job, "ann")
    answer_by_number(ann, job, up_to(10))
    _ = explain_last_steps(job)
    tab = ann.open_tab("/practice/{job.id}")
    expect explanation(tab)
      == ["2 steps are missing", more_needed, "Why a missing step is needed: {untried}"]

    expect own_reasons_for(ann, job, up_to(9)).is_empty()
    expect own_reasons_for(ann, job, up_to(10)) == [untried]
    expect own_reasons_for(ann, job, up_to(11)) == [car_short]
    answer_by_number(ann, job, up_to(10) + [12])
    tab.reload()
    expect explanation(tab) == [
      "Something missing has to come before {release}",
      "Passengers mustn't be the first to try your repair.",
      "1 step is missing",
      more_needed,
      "Why a missing step is needed: {untried}",
    ]

    answer_by_number(ann, job, up_to(12))
    tab.reload()
    expect tab.texts(css(".verdict .sequence li:nth-child(11) p"))[..2]
      == [trial, "Why it's needed: {untried}"]
    expect tab.texts(css(".verdict .sequence li:nth-child(12) p"))[..2]
      == [release, "Why it's needed: {car_short}"]
    expect tab.texts(css("summary .badge"))
      == ["Passed", "1 fault", "1 fault", "2 faults", "3 faults", "2 faults"]
  })
}

test "a step's own reason isn't earned by reversing the job, is copied, and can be taken back" {
  play(() => {
    job = open_sample()
    (desk, bo) = (explain_last_steps(job), enrolled(job, "bo"))
    opened = bo.post_call(Server.practice.worksheet(job.id))
    expect not opened.contains(untried) and not opened.contains(car_short)
    expect own_reasons_for(bo, job, up_to(12).reversed()).is_empty()

    copy_id = job.teacher.send(Server.jobs.copy_to(job.id, job.class_id))
    expect job.teacher.send(Server.drafts.get(copy_id)).steps.filter_map(step => step.reason)
      == [untried, car_short]

    explain_by_form(desk, release, "")
    correct(desk)
    answer_by_number(bo, job, up_to(11))
    expect explanation(bo.open_tab("/practice/{job.id}")) == ["1 step is missing", more_needed]
  })
}

test "a first step's reason needs no step before it, and the reasons aren't in the job's order" {
  play(() => {
    job = job_of(["A", "B", "C", "D", "E"], [("A", "B"), ("C", "D")])
    (for_c, for_e) = each(("One.", "Two."), ("Two.", "One."))
    _ = job.teacher.send(job.explaining("C", "{for_c}"))
    _ = job.teacher.send(job.explaining("E", "{for_e}"))
    _ = job.teacher.send(job.explaining("D", "Out of reach."))
    publish_draft(job)
    ann = enrolled(job, "ann")
    ann.send(answering(job, "A B"))
    expect ann.send(Server.practice.review_of(job.id, 1, 1)).faults()?.missing_reasons
      == ["One.", "Two."]
  })
}
