import test_tabs { css }
import server/scenarios
import ./helpers/lessons { answering, enrolled, open_job, publish_draft, safe_order }
import ./jobs { Details }
import ./main { play }
import ./publishing

with scenarios

test "an apprentice's first screen has their progress in each published job" with test_tabs {
  play(() => {
    job = open_job()
    _ = job.teacher.send(Server.jobs.add(job.class_id, Details { title: "A draft", briefing: "" }))
    (ann, bo) = (enrolled(job, "ann"), enrolled(job, "bo"))
    bo.send(answering(job, safe_order))
    tab = ann.open_tab("/")
    expect tab.texts(css(".tile h3")) == ["Pit check"]
    expect tab.texts(css(".tile .badge")) == ["Not started"]

    ann.send(answering(job, "Stop"))
    tab.reload()
    expect tab.texts(css(".tile .badge")) == ["Not passed yet"]

    for steps in [safe_order, safe_order, "Sweep"] { ann.send(answering(job, steps)) }
    tab.reload()
    expect tab.texts(css(".tile .badge")) == ["Passed on attempt 2"]
      and tab.is_visible("4 attempts")

    job.teacher.send(job.requiring("Stop", "Barricade"))
    publish_draft(job)
    job.teacher.send(Server.publishing.set_open(job.id, false))
    tab.reload()
    expect tab.texts(css(".tile .badge")) == ["Not started", "New version", "Closed"]
    tab.click("Pit check")
    expect tab.address() == "/practice/{job.id}"
  })
}

test "a class's screen counts passes by apprentice and by job" with test_tabs {
  play(() => {
    job = open_job()
    _ = job.teacher.send(Server.jobs.add(job.class_id, Details { title: "A draft", briefing: "" }))
    (cy, bo, ann) = (enrolled(job, "cy"), enrolled(job, "bo"), enrolled(job, "ann"))
    for steps in [safe_order, safe_order, "Stop"] { ann.send(answering(job, steps)) }
    bo.send(answering(job, "Stop"))
    cy.send(answering(job, safe_order))
    tab = job.teacher.open_tab("/classes/{job.class_id}")
    expect tab.texts(css(".tile p")) == ["2 of 3 have passed", "Your class can't see this yet"]
    expect tab.texts(css("tbody td")).filter(text => text != "")
      == ["ann", "1 of 1", "3", "bo", "0 of 1", "1", "cy", "1 of 1", "1"]

    expect tab.attribute(css(".tile .bar > span"), "style")?.contains("66%") == true

    tab.click("Remove cy")
    tab.click("Remove")
    expect tab.is_visible("1 of 2 have passed")
    expect cy.send(answering(job, safe_order)) fails e and e.kind is :not_found
    tab.visit("/")
    expect tab.texts(css(".tile p")) == ["2 apprentices · 2 jobs"]
  })
}
