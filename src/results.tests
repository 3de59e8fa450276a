import test_tabs { BrowserTab, css }
import server/scenarios { becomes_true }
import ./classes
import ./drafts
import ./helpers/lessons {
  Lesson, answer_by_number, answering, enrolled, open_job, open_sample, pit_job, publish_draft,
  results_of, safe_order, up_to,
}
import ./helpers/users { enroll, instructor, invited, signed_in }
import ./main { play }
import ./people

with scenarios

// Ann puts Enter before Barricade three times and then passes. Bo puts it before Stop, and passes
// with another order. Cy makes several mistakes and hasn't passed. Di passes first time with Ann's
// order, and Ed hasn't begun.
fn answered_job() -> Lesson {
  job = open_job()
  (ann, bo, cy) = (enrolled(job, "ann"), enrolled(job, "bo"), enrolled(job, "cy"))
  for _ in 0..3 { ann.send(answering(job, "Stop Enter Barricade Sweep")) }
  ann.send(answering(job, safe_order))
  bo.send(answering(job, "Barricade Enter Stop Sweep Jumper"))
  bo.send(answering(job, "Barricade Stop Enter Sweep"))
  cy.send(answering(job, "Enter Stop"))
  cy.send(answering(job, "Stop Barricade Enter"))
  enrolled(job, "di").send(answering(job, safe_order))
  _ = enrolled(job, "ed")
  job
}

fn broken(found: Results) -> List<Text> {
  found.mistakes.broken.map(
    it => "{it.earlier} {it.later} {it.frequency.times} {it.frequency.apprentices}"
  )
}

test "requirements are ranked by how often they're broken, in the version that's asked for" {
  play(() => {
    job = answered_job()
    first_version: List<Text> = ["Barricade Enter 4 2", "Stop Enter 2 2", "Enter Sweep 0 0"]
    expect broken(results_of(job)) == first_version

    job.teacher.send(Server.drafts.add_steps(job.id, "Leave"))
    publish_draft(job)
    expect results_of(job).mistakes.broken.all(it => it.frequency.times == 0)
    expect broken(results_of(job, version: 1)) == first_version
    expect results_of(job, version: each(0, 3)) fails e and e.kind is :not_found
  })
}

test "a removed apprentice's attempts are left out, and a tie goes to the wider mistake" {
  play(() => {
    job = answered_job()
    ann_id = results_of(job).standings.filter(it => it.name == "ann")[0].id
    job.teacher.send(Server.classes.remove_apprentice(job.class_id, ann_id))
    expect job.teacher.send(Server.results.history(job.id, ann_id)) fails e and e.kind is :not_found

    for name in ["flo", "gus"] {
      enrolled(job, name).send(answering(job, "Stop Barricade Sweep Enter"))
    }

    signed_in("cy").send(answering(job, "Stop Enter Barricade"))  // Cy has also skipped it.
    expect broken(results_of(job)) == ["Stop Enter 2 2", "Enter Sweep 2 2", "Barricade Enter 2 1"]
  })
}

test "neither a classmate nor another instructor can see the results" {
  play(() => {
    job = answered_job()
    ann_id = results_of(job).standings[0].id
    for outsider in [enrolled(job, "mal"), instructor("olga")] {
      expect outsider.send(Server.results.overview(job.id, none)) fails _
      expect outsider.send(Server.results.history(job.id, ann_id)) fails _
      expect outsider.send(Server.results.review_of(job.id, ann_id, 1, 1)) fails _
    }
  })
}

test "a removed apprentice who joins again has their attempts back" {
  play(() => {
    job = open_job()
    ann = enrolled(job, "ann")
    ann.send(answering(job, "Enter Stop"))
    (sheet, results) = (ann.send(Server.practice.worksheet(job.id)), results_of(job))
    job.teacher.send(Server.classes.remove_apprentice(job.class_id, results.standings[0].id))
    expect ann.send(Server.practice.review_of(job.id, 1, 1)) fails e and e.kind is :not_found
    enroll(ann, job.teacher, job.class_id)
    expect ann.send(Server.practice.worksheet(job.id)) == sheet and results_of(job) == results
  })
}

test "when an instructor leaves, not even an admin gets her class, and her apprentices keep theirs" {
  play(() => {
    ((ines, ines_id), admin) = (invited("ines", :instructor), signed_in("admin"))
    job = pit_job(ines)
    publish_draft(job)
    ann = enrolled(job, "ann")
    ann.send(answering(job, safe_order))
    ann_id = results_of(job).standings[0].id
    admin.send(
      each(Server.people.set_disabled(ines_id, true), Server.people.set_role(ines_id, :apprentice))
    )

    expect admin.send(Server.classes.list()).is_empty()
    expect admin.send(Server.drafts.get(job.id)) fails e and e.kind is :not_found
    expect admin.send(Server.results.overview(job.id, none)) fails e and e.kind is :not_found
    expect admin.send(Server.results.review_of(job.id, ann_id, 1, 1)) fails e
      and e.kind is :not_found
    expect ann.send(Server.practice.review_of(job.id, 1, 1)).is_passed()
  })
}

// ## Through the page

fn ranking(tab: BrowserTab, title: Str) -> List<Text> {
  tab.texts(css("[aria-label='{title}'] :is(b, .step-text, small)"))
}

test "the results screen has the class's figures, mistakes and standings" with test_tabs {
  play(() => {
    job = answered_job()
    tab = job.teacher.open_tab("/classes/{job.class_id}")
    tab.click("Pit check")
    expect tab.texts(css(".stats dd")) == ["3 of 5", "1", "9", "2"]
    expect ranking(tab, "Requirements broken most often") == [
      "Barricade",
      "Enter",
      "4 times, by 2 apprentices",
      "1 skipped, 3 reversed",
      "Stop",
      "Enter",
      "2 times, by 2 apprentices",
      "0 skipped, 2 reversed",
    ]
    expect tab.is_visible("1 other has never been broken.")
    second_bar = css("[aria-label^=Requirements] li:nth-child(2) .bar > span")
    expect tab.attribute(second_bar, "style")?.contains("50%") == true
    expect ranking(tab, "Tempting steps picked") == ["Jumper", "1 time, by 1 apprentice"]
    expect ranking(tab, "Real steps left out")
      == ["Sweep", "2 times, by 1 apprentice", "Barricade", "1 time, by 1 apprentice"]
    expect tab.texts(css("tbody td")).chunks(3).list().map(cells => cells.join(", ")) == [
      "ann, 4, Passed on attempt 4",
      "bo, 2, Passed on attempt 2",
      "cy, 2, Not passed yet",
      "di, 1, Passed first time",
      "ed, 0, Not started",
    ]

    tab.click("cy")
    expect tab.texts(css("summary .badge")) == ["1 fault", "3 faults"]
    tab.click(css("summary b", text: "Attempt 1"))
    expect tab.texts(css(".sequence .step-text")) == ["Enter", "Stop"]
  })
}

test "an apprentice and her instructor list her attempts alike, across versions" with test_tabs {
  play(() => {
    job = open_sample()
    ann = enrolled(job, "ann")
    answer_by_number(ann, job, up_to(12).reversed())
    answer_by_number(ann, job, up_to(12))
    job.teacher.send(Server.drafts.add_steps(job.id, "Sign the log"))
    publish_draft(job)
    answer_by_number(ann, job, up_to(12), version: 2)

    desk = job.teacher.open_tab("/jobs/{job.id}/results")
    desk.click("ann")
    for tab in [ann.open_tab("/practice/{job.id}"), desk] {
      expect tab.texts(css("summary b"))
        == ["Attempt 1", "Attempt 2 at version 1", "Attempt 1 at version 1"]
      expect tab.texts(css("summary .badge")) == ["1 fault", "Passed", "11 faults"]
    }
  })
}

test "a requirement's count takes in the attempts that skipped it" with test_tabs {
  play(() => {
    job = open_sample()
    (ann, bo, cy) = (enrolled(job, "ann"), enrolled(job, "bo"), enrolled(job, "cy"))
    for who in [copy ann, ann, copy bo] {
      answer_by_number(who, job, [1, 2, 3, 4, 8, 9, 10, 11, 12])
    }

    answer_by_number(bo, job, [1, 2, 3, 4, 5, 6, 8, 7, 9, 10, 11, 12])
    for _ in 0..3 {
      answer_by_number(cy, job, [1, 2, 3, 4, 6, 5, 7, 8, 9, 10, 11, 12])
    }

    tab = job.teacher.open_tab("/jobs/{job.id}/results")
    [disconnect, lock, verify, label] =
      job.draft().steps[4..8].map(step => Text(step.text)) else panic("there are four")
    expect ranking(tab, "Requirements broken most often") == [
      verify,
      label,
      "4 times, by 2 apprentices",
      "3 skipped, 1 reversed",
      disconnect,
      lock,
      "3 times, by 1 apprentice",
      "0 skipped, 3 reversed",
    ]
    expect tab.is_visible("9 others have never been broken.")
    expect ranking(tab, "Real steps left out")
      == [disconnect, lock, verify].flat_map(text => [text, "3 times, by 2 apprentices"])
  })
}

test "a pair across a gap and a step's own reason add nothing to the results" {
  play(() => {
    job = pit_job(instructor("ines"))
    _ = job.teacher.send(job.explaining("Barricade", "It's a public landing."))
    publish_draft(job)
    enrolled(job, "ann").send(answering(job, "Sweep Stop"))
    expect broken(results_of(job)) == ["Enter Sweep 1 1", "Stop Enter 0 0", "Barricade Enter 0 0"]
  })
}

test "the results follow the class as it answers, and keep each version apart" with test_tabs {
  play(() => {
    job = pit_job(instructor("ines"))
    (ann, tab) = (enrolled(job, "ann"), job.teacher.open_tab("/jobs/{job.id}"))
    tab.click("Results")
    expect tab.is_visible("There are no results yet")
    publish_draft(job)
    expect becomes_true(15s, () => tab.is_visible("Nobody has broken one."))
    ann.send(answering(job, safe_order))
    expect becomes_true(15s, () => tab.is_visible("1 of 1"))

    job.teacher.send(job.requiring("Stop", "Barricade"))
    publish_draft(job)
    expect becomes_true(15s, () => tab.is_visible("0 of 1"))
    tab.click(css("button", text: "Version 1"))
    expect tab.texts(css(".stats dd")) == ["1 of 1", "1", "1", "1"]
  })
}
