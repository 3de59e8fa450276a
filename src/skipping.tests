// What an answer is told when it leaves steps out.
import calls { Seen }
import test_tabs { BrowserTab, css }
import server/scenarios { TestClient }
import ./drafts { Lesson, job_of, sample_job }
import ./main { play }
import ./practice { answering, choose, enrolled, open_job }
import ./publishing { publish_draft }

with scenarios, test_tabs

pub fn open_sample() -> Lesson {
  job = sample_job()
  publish_draft(job)
  job
}

// The numbers are those that the editor gives the steps.
pub fn answer_by_number(apprentice: TestClient, job: Lesson, numbers: [Int]) {
  steps = job.draft().steps
  apprentice.send(Server.practice.submit(job.id, Seen.of(1), numbers.map(it => steps[it - 1].id)))
}

fn explanation(tab: BrowserTab) -> List<Text> { tab.texts(css(".verdict .faults p")) }

// Each badge in a list of steps, after the number of the step that has it.
fn marks(tab: BrowserTab, list: Str) -> List<Text> {
  List.filled_by(tab.count(css("{list} > li")), at => at + 1).flat_map(number => {
    tab.texts(css("{list} > li:nth-child({number}) .badge")).map(words => "{number}: {words}")
  })
}

const more_needed = "The job needs more of the steps that were left in the list."
const untested = "Lighting and group circuits can still be live. Touch no wire until you've tested."

test "an answer with no disconnect, lock or voltage test gets one reason, and none of their names" {
  play(() => {
    job = open_sample()
    ann = enrolled(job, "ann")
    answer_by_number(ann, job, [1, 2, 3, 4, 8, 9, 10, 11, 12])
    tab = ann.open_tab("/practice/{job.id}")
    expect explanation(tab) == [
      "Something missing has to come before Label the relay's wires",
      untested,
      "3 steps are missing",
      more_needed,
    ]
    expect tab.texts(css("summary .badge")) == ["3 faults"]
    tab.click(css("summary b", text: "Attempt 1"))
    expect marks(tab, "details .sequence > ol") == ["5: Needs an earlier step"]

    sent = ann.post_call(Server.practice.review_of(job.id, 1, 1))
    for step in job.draft().steps[4..7] {
      expect not sent.contains(step.id) and not sent.contains(step.text)
    }
  })
}

test "a pair that's out of order across a gap is named once, to everyone, and fits a phone" {
  play(() => {
    job = open_sample()
    (ann, numbers) = (enrolled(job, "ann"), [1, 2, 3, 4, 8, 9, 5, 10, 11, 12])
    answer_by_number(ann, job, numbers)
    expected: List<Text> = [
      "Open the mainline disconnect must come before Label the relay's wires",
      "Something missing has to come before Label the relay's wires",
      untested,
      "2 steps are missing",
      more_needed,
    ]
    tab = ann.open_tab("/practice/{job.id}")
    expect explanation(tab) == expected

    desk = job.teacher.open_tab("/jobs/{job.id}/results")
    desk.click("ann")
    for screen in [tab, desk] {
      screen.resize(320, 568)
      expect screen.texts(css("summary .badge")) == ["3 faults"]
      screen.click(css("summary b", text: "Attempt 1"))
      expect screen.texts(css("details .faults p")) == expected
      expect screen.count(css(".bracket.reversed")) == 1
      expect screen.bounding_boxes(css(".faults p, details .badge, details .step-text"))
        .all(box => 0.0 <= box.x and box.x + box.width <= 320.0)
    }

    preview = job.teacher.open_tab("/jobs/{job.id}/preview")
    for number in numbers { preview.click("Add {job.draft().steps[number - 1].text}") }
    preview.click("Check my order")
    expect explanation(preview) == expected
    expect marks(preview, ".answer") == ["5: Too early", "5: Needs an earlier step"]
    preview.click("Take out Open the mainline disconnect")
    expect marks(preview, ".answer") == ["5: Needs an earlier step"]
  })
}

test "two chains name their pair once, and so does a requirement that's added beside them" {
  play(() => {
    job = job_of(["A", "B", "C", "D"], [("A", "B"), ("A", "C"), ("B", "D"), ("C", "D")])
    publish_draft(job)
    ann = enrolled(job, "ann")
    ann.send(answering(job, "D A"))
    tab = ann.open_tab("/practice/{job.id}")
    rest: List<Text> = [
      "Something missing has to come before D",
      "B, then D.",
      "C, then D.",
      "2 steps are missing",
      more_needed,
    ]
    expect explanation(tab) == ["A must come before D"] + rest

    job.teacher.send(job.requiring("A", "D", "A, then D."))
    publish_draft(job)
    ann.send(answering(job, "D A", version: 2))
    tab.reload()
    expect explanation(tab) == ["A must come before D", "A, then D."] + rest
    expect tab.texts(css("summary .badge")) == ["3 faults", "3 faults"]
  })
}

test "a lone step gets the reasons of both steps before it, and a job's first steps get none" {
  play(() => {
    job = open_sample()
    ann = enrolled(job, "ann")
    answer_by_number(ann, job, [9])
    tab = ann.open_tab("/practice/{job.id}")
    expect explanation(tab) == [
      "Something missing has to come before Take out the old relay and wire in the new one",
      "A relay with the wrong coil voltage can burn out, or fail to drop.",
      "Once the wires are off, you can't tell which went where.",
      "11 steps are missing",
      more_needed,
    ]

    answer_by_number(ann, job, [1, 2, 3, 4])
    tab.reload()
    expect explanation(tab) == ["8 steps are missing", more_needed]
    expect tab.texts(css("summary .badge")) == ["8 faults", "11 faults"]
  })
}

test "explanations of every kind follow the answer's order, and not the job's" {
  play(() => {
    job = open_job()
    ann = enrolled(job, "ann")
    ann.send(answering(job, "Jumper Sweep Enter"))
    expect explanation(ann.open_tab("/practice/{job.id}")) == [
      "Jumper doesn't belong",
      "It lets the car move.",
      "Enter must come before Sweep",
      "You can't reach from the landing.",
      "Something missing has to come before Enter",
      "Someone could walk in.",
      "The car could come down.",
      "2 steps are missing",
      more_needed,
    ]
  })
}

test "reasons at one step read the same whichever was entered first, and a repeat is shown too" {
  play(() => {
    texts: List<Text> = each(["A", "B", "C", "D"], ["C", "B", "A", "D"])
    job = job_of(texts, [])
    for text in texts[..3] {
      job.teacher.send(job.requiring(text, "D", if text == "A" { "Two." } else { "One." }))
    }

    publish_draft(job)
    ann = enrolled(job, "ann")
    ann.send(answering(job, "D"))
    expect explanation(ann.open_tab("/practice/{job.id}"))[1..4] == ["One.", "One.", "Two."]
  })
}

test "a step stays marked on the board until a new one is put before it, whichever that is" {
  play(() => {
    job = open_job()
    tab = enrolled(job, "ann").open_tab("/practice/{job.id}")
    choose(tab, "Stop Enter")
    tab.click("Check my order")
    choose(tab, each("Barricade", "Jumper"))
    expect marks(tab, ".answer") == ["2: Needs an earlier step"]
    tab.click("Take out Enter")
    tab.click("Add Enter")
    expect marks(tab, ".answer").is_empty()
  })
}
