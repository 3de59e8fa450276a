import test_tabs { css }
import server/scenarios { TestClient, anonymous, wait }
import ./drafts
import ./helpers/lessons {
  Lesson, answering, empty_job, enrolled, open_job, pit_job, publish_draft, safe_order,
}
import ./helpers/racing { Pauses, race }
import ./helpers/tabs { choose }
import ./helpers/users { instructor, joined }
import ./main { play }
import ./publishing

with scenarios

fn attempts(apprentice: TestClient, job: Lesson) -> List<AttemptSummary> {
  apprentice.send(Server.practice.worksheet(job.id)).attempts
}

// Every reason that's anywhere in what the apprentice is sent.
fn reasons_sent(apprentice: TestClient, job: Lesson) -> List<Text> {
  reviews =
    attempts(apprentice, job).map(it => Server.practice.review_of(job.id, it.version, it.number))
  replies = reviews.map(call => apprentice.post_call(call))
    + [apprentice.post_call(Server.practice.worksheet(job.id))]
  draft = job.draft()
  reasons =
    draft.requirements.map(it => Text(it.reason)) + draft.false_steps.map(it => Text(it.reason))
  reasons.filter(reason => replies.any(reply => reply.contains(reason)))
}

test "an apprentice is sent a reason only after breaking it or passing" {
  play(() => {
    job = open_job()
    (ann, bo) = (enrolled(job, "ann"), enrolled(job, "bo"))
    ann.send(answering(job, "Stop"))
    expect reasons_sent(ann, job).is_empty()
    ann.send(answering(job, "Stop Enter Barricade Sweep"))
    expect reasons_sent(ann, job) == ["Someone could walk in."]
    ann.send(answering(job, "{safe_order} Jumper"))
    expect reasons_sent(ann, job) == ["Someone could walk in.", "It lets the car move."]
    ann.send(answering(job, "Sweep"))
    expect reasons_sent(ann, job)
      == ["Someone could walk in.", "You can't reach from the landing.", "It lets the car move."]
    ann.send(answering(job, each(safe_order, "Barricade Stop Enter Sweep")))
    expect reasons_sent(ann, job).size == 4
    expect reasons_sent(bo, job).is_empty() and attempts(bo, job).is_empty()
    expect bo.send(Server.practice.review_of(job.id, 1, 4)) fails e and e.kind is :not_found
  })
}

// Each job is a chain, entered from start to end, and the answer breaks the same two links of it.
test "the list of broken reasons doesn't show which of them comes first in the job" {
  play(() => {
    job = empty_job(instructor("ines"))
    chain = each(["Stop", "Lock", "Test", "Tag"], ["Test", "Tag", "Stop", "Lock"])
    job.teacher.send(Server.drafts.add_steps(job.id, chain.join("\n")))
    for at in 0..3 {
      job.teacher.send(job.requiring(chain[at], chain[at + 1], "{chain[at]} first."))
    }

    publish_draft(job)

    ann = enrolled(job, "ann")
    ann.send(answering(job, "Lock Tag Stop Test"))
    found = ann.send(Server.practice.review_of(job.id, 1, 1)).faults() else panic("it fails")
    expect found.reversed.map(it => it.reason) == ["Stop first.", "Test first."]
  })
}

test "a new version keeps the old marks, hides its own reasons, and refuses a late answer" {
  play(() => {
    job = open_job()
    ann = enrolled(job, "ann")
    ann.send(answering(job, safe_order))
    job.teacher.send(job.requiring("Barricade", "Stop", "It's new."))
    ann.send(answering(job, safe_order))
    publish_draft(job)
    expect ann.send(answering(job, safe_order)) fails e and e.message.contains("changed this job")
    expect not reasons_sent(ann, job).has("It's new.")

    ann.send(answering(job, safe_order, version: 2))
    marks = attempts(ann, job).map(it => (it.version, it.number, it.fault_count == 0))
    expect marks == [(2, 1, false), (1, 2, true), (1, 1, true)]
  })
}

test "a correction keeps an apprentice's pass, and shows them the new words" {
  play(() => {
    job = open_job()
    ann = enrolled(job, "ann")
    ann.send(answering(job, safe_order))
    _ = job.teacher.send(job.rewording("Stop", "Halt"))
    expect ann.send(Server.practice.review_of(job.id, 1, 1)).steps[0].text == "Stop"
    job.teacher.send(job.correcting())
    corrected = ann.send(Server.practice.review_of(job.id, 1, 1))
    expect corrected.is_passed() and corrected.steps[0].text == "Halt"
  })
}

test "an answer that's empty, repeats a step or makes one up isn't an attempt" {
  play(() => {
    job = open_job()
    ann = enrolled(job, "ann")
    made_up = Server.practice.submit(job.id, Seen.of(1), [job.step("Stop").id, "made-up"])
    for call in [answering(job, ""), answering(job, "{safe_order} Sweep"), made_up] {
      expect ann.send(call) fails e and e.kind is :invalid
    }

    expect attempts(ann, job).is_empty()
  })
}

test "a draft, a closed job and another class's job can't be answered" {
  play(() => {
    job = pit_job(instructor("ines"))
    (ann, answer) = (enrolled(job, "ann"), answering(job, safe_order))
    expect attempts(ann, job) fails e and e.kind is :not_found
    expect ann.send(answering(job, safe_order, version: 0)) fails e and e.kind is :not_found

    publish_draft(job)
    for outsider in [joined("mal"), copy job.teacher] {
      expect attempts(outsider, job) fails e and e.kind is :not_found
      expect outsider.send(answer) fails e and e.kind is :not_found
    }

    expect anonymous().send(answer) fails e and e.kind is :signed_out
    ann.send(answer)
    job.teacher.send(Server.publishing.set_open(job.id, false))
    expect ann.send(answer) fails e and e.message == "Your instructor has closed this job."
    expect attempts(ann, job).size == 1
  })
}

test "each apprentice has a shuffle of their own, which stays the same" {
  play(() => {
    job = open_job()
    apprentices = ["ann", "bo", "cy", "di"].map(name => enrolled(job, name))
    lists = apprentices.map(it => it.send(Server.practice.worksheet(job.id)).choices)
    expect lists.all(list => list.size == 5) and lists.any(list => list != lists[0])
    expect apprentices[0].send(Server.practice.worksheet(job.id)).choices == lists[0]
  })
}

test "answers that are sent at once are each saved, with a number of their own" (pauses: Pauses) {
  play(() => {
    job = open_job()
    (ann, bo, answer) = (enrolled(job, "ann"), enrolled(job, "bo"), answering(job, "Stop"))
    _ = race(pauses, 5, i => if i < 3 { ann.post_call(answer) } else { bo.post_call(answer) })
    expect attempts(ann, job).map(it => it.number) == [3, 2, 1]
    expect attempts(bo, job).map(it => it.number) == [2, 1]
  })
}

test "an answer that races a new version is marked by the old one, or refused" (pauses: Pauses) {
  play(() => {
    job = open_job()
    (ann, answer) = (enrolled(job, "ann"), answering(job, safe_order))
    job.teacher.send(job.requiring("Barricade", "Stop"))
    publishing_it = job.publishing()
    replies = race(pauses, 2, i => if i == 0 {
      ann.post_call(answer)
    } else {
      job.teacher.post_call(publishing_it)
    })

    marks = attempts(ann, job).map(it => (it.version, it.fault_count))
    if replies[0].contains("changed this job") {
      expect marks.is_empty()
    } else {
      expect marks == [(1, 0)]
    }
  })
}

test "an answer is saved once, even if the server crashes or its disk fails" {
  play(() => {
    job = open_job()
    (ann, answer) = (enrolled(job, "ann"), answering(job, safe_order))
    same_call = ann.with_header("idempotency-key", "first-answer")
    _ = simulate(() => same_call.post_call(answer))
    same_call.send(answer)
    expect attempts(ann, job).size == 1
  })
}

test "an apprentice has 200 attempts at each version" {
  play(() => {
    job = open_job()
    (ann, answer) = (enrolled(job, "ann"), answering(job, "Stop"))
    for _ in 0..200 { ann.send(answer) }
    expect ann.send(answer) fails e and e.message.contains("all 200 attempts")
    job.teacher.send(job.requiring("Stop", "Barricade"))
    publish_draft(job)
    ann.send(answering(job, "Stop", version: 2))
  })
}

test "a job is deleted along with its attempts, but not from a screen that shows it as a draft" {
  play(() => {
    job = pit_job(instructor("ines"))
    late = job.deleting()
    publish_draft(job)
    ann = enrolled(job, "ann")
    ann.send(answering(job, safe_order))
    expect job.teacher.send(late) fails e and e.code == "changed_elsewhere"
    job.teacher.send(job.deleting())
    expect attempts(ann, job) fails e and e.kind is :not_found
  })
}

// ## Through the page

test "an apprentice reads what they broke, mends it, and then gets every reason" with test_tabs {
  play(() => {
    job = open_job()
    tab = enrolled(job, "ann").open_tab("/practice/{job.id}")
    expect tab.is_disabled("Check my order")
    choose(tab, "Enter Jumper Stop")
    tab.click("Check my order")
    expect tab.is_visible("Not safe yet")
    expect tab.texts(css(".faults p")) == [
      "Stop must come before Enter",
      "The car could come down.",
      "Something missing has to come before Enter",
      "Someone could walk in.",
      "Jumper doesn't belong",
      "It lets the car move.",
      "2 steps are missing",
      "The job needs more of the steps that were left in the list.",
    ]
    expect tab.texts(css(".answer .badge"))
      == ["Too early", "Needs an earlier step", "Doesn't belong"]

    for text in ["Enter", "Jumper"] { tab.click("Take out {text}") }
    choose(tab, "Barricade Enter Sweep")
    expect tab.count(css(".answer .badge")) == 0
    tab.click("Check my order")
    expect tab.is_visible("That's a safe order")
    expect tab.texts(css(".verdict .because")) == [
      "After step 1: The car could come down.",
      "After step 2: Someone could walk in.",
      "After step 3: You can't reach from the landing.",
      "It lets the car move.",
    ]
    expect tab.texts(css("summary .badge")) == ["Passed", "4 faults"]

    tab.click(css("summary b", text: "Attempt 1"))
    expect tab.texts(css("details .step-text")) == ["Enter", "Jumper", "Stop"]
    expect tab.texts(css(".struck")) == ["Jumper"] and tab.count(css(".bracket.reversed")) == 1

    tab.click("Try another order")
    choose(tab, "Barricade Stop Enter Sweep")
    tab.click("Check my order")
    expect tab.texts(css(".verdict .because"))[1] == "After step 2: The car could come down."

    tab.click("Try another order")
    choose(tab, "Sweep")
    tab.click("Check my order")
    expect tab.is_visible("Attempt 4. Your earlier pass still counts.")
  })
}

test "an answer is one attempt, whatever the network does" with test_tabs {
  play(() => {
    job = open_job()
    ann = enrolled(job, "ann")
    tab = ann.open_tab("/practice/{job.id}")
    choose(tab, "Stop")
    tab.set_network(each(:lost_request(1), :lost_reply(1), :repeat(5s)))
    tab.click("Check my order")
    wait(45s)
    expect attempts(ann, job).size == 1 and tab.is_visible("3 steps are missing")
  })
}
