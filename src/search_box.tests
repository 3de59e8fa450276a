// The Search box on Your jobs. search.tests has the call that it makes.
import calls { Edit }
import test_tabs { BrowserTab, css }
import server/scenarios { TestClient, becomes_true, server_log, stored_rows, wait }
import ./classes
import ./drafts { StepWords }
import ./helpers/lessons {
  Lesson, answer_by_number, enrolled, open_job, open_sample, pit_job, publish_draft, up_to,
}
import ./helpers/users { enroll, instructor, joined }
import ./jobs { Details }
import ./main { play }
import ./practice
import ./publishing

with scenarios, test_tabs

const relay_job = "Replace a controller relay"
const coil = "A relay with the wrong coil voltage can burn out, or fail to drop."
const switch_off = "A lock only protects you once the switch is off."
const buffer = "The buffer can't be seen from above."

// Ann is in both classes, and has passed both jobs.
data Term { sample: Lesson, pit: Lesson, ann: TestClient }

fn new_term() -> Term {
  sample = open_sample()
  ines = copy sample.teacher
  class_id = ines.send(Server.classes.add("Year 2"))
  id = ines.send(Server.jobs.add(class_id, Details { title: "Inspect the pit", briefing: "" }))
  pit = Lesson { teacher: copy ines, class_id, id }
  ines.send(Server.drafts.add_steps(id, "Barricade the landing\nOpen the doors\nEnter the pit"))
  for later in ["Open the doors", "Enter the pit"] {
    ines.send(pit.requiring("Barricade the landing", later, "Someone could walk in."))
  }

  _ = ines.send(pit.explaining("Enter the pit", buffer))
  publish_draft(pit)

  ann = enrolled(sample, "ann")
  enroll(ann, ines, class_id)
  answer_by_number(ann, sample, up_to(12))
  answer_by_number(ann, pit, up_to(3))
  Term { sample, pit, ann }
}

// The classes, jobs, quotes and counts on the screen, from top to bottom.
fn listed(tab: BrowserTab) -> List<Text> {
  tab.texts(css("section:has(.tiles) h2, .tile h3, .quotes > *, .empty strong"))
}

fn search(tab: BrowserTab, typed: Str) -> List<Text> {
  tab.type("Search", typed)
  listed(tab)
}

const no_match: List<Text> = ["No jobs match"]
const everything: List<Text> = ["Year 1", relay_job, "Year 2", "Inspect the pit"]

// ## What a search lists

test "a search leaves the job that matches, with its reason, until the box is cleared" {
  play(() => {
    tab = new_term().ann.open_tab("/")
    before = tab.screen()
    for typed in ["coil voltage", " COIL   Voltage "] {
      expect search(tab, typed) == ["Year 1", relay_job, coil]
      expect tab.texts(css(".tile .badge")) == ["Passed first time"] and tab.is_focused("Search")
    }

    expect search(tab, "") == everything and tab.screen() == before
  })
}

test "three reasons are quoted, with a count of the rest, and a phone shows them in full" {
  play(() => {
    term = new_term()
    tab = term.ann.open_tab("/")
    tab.resize(320, 640)
    expect search(tab, "lock") == [
      "Year 1",
      relay_job,
      switch_off,
      "A person can be called away. Only your own lock keeps the power off.",
      "Until it's locked, anyone can turn the power back on after your test.",
      "1 more reason",
    ]
    expect not tab.overflows_horizontally(css("html"))
      and not tab.overflows_horizontally(css(".quotes"))
    tab.click(relay_job)
    expect tab.address() == "/practice/{term.sample.id}"
  })
}

test "a repeated reason is quoted once, and a curly apostrophe finds a plain one" {
  play(() => {
    tab = new_term().ann.open_tab("/")
    expect search(tab, "walk") == ["Year 2", "Inspect the pit", "Someone could walk in."]
    expect search(tab, "buffer can’t") == ["Year 2", "Inspect the pit", buffer]
  })
}

test "an invisible character lists every job when it's alone, and is ignored in a word" {
  play(() => {
    tab = new_term().ann.open_tab("/")
    expect search(tab, "main\u{2800}line") == ["Year 1", relay_job]
    expect search(tab, "\u{2800}") == everything
  })
}

test "words in another order, a pattern and a word that no job has all find nothing" {
  play(() => {
    tab = new_term().ann.open_tab("/")
    for typed in ["voltage coil", ".*", "escalator"] { expect search(tab, typed) == no_match }
  })
}

test "someone with no attempts finds a job by its name, briefing or steps, but not its reasons" {
  play(() => {
    job = new_term().sample
    cy = enrolled(job, "cy")
    tab = cy.open_tab("/")
    for typed in ["controller relay", "burnt", "mainline", "lock"] {
      expect search(tab, typed) == ["Year 1", relay_job]
    }

    expect search(tab, "coil voltage") == no_match
    expect cy.send(Server.practice.worksheet(job.id)).attempts.is_empty()
  })
}

test "a failed answer's reason is quoted, and the others aren't even counted" {
  play(() => {
    job = new_term().sample
    bo = enrolled(job, "bo")
    answer_by_number(bo, job, [1, 2, 3, 4, 6, 5, 7, 8, 9, 10, 11, 12])
    tab = bo.open_tab("/")
    for typed in ["protects", "lock"] {
      expect search(tab, typed) == ["Year 1", relay_job, switch_off]
    }

    expect search(tab, "coil voltage") == no_match
  })
}

test "a search follows a correction, and finds a closed job" {
  play(() => {
    Term { sample: job, ann, .. } = new_term()
    tab = ann.open_tab("/")
    expect search(tab, "coil voltage") == ["Year 1", relay_job, coil]

    rating = "A relay with the wrong rating can burn out."
    (earlier, later) =
      (job.draft().requirements.first_where(it => it.reason == coil) else never).pair()
    _ = job.teacher.send(
      Server.drafts.reword_requirement(job.id, earlier, later, Edit.of(coil, rating))
    )
    job.teacher.send(job.correcting())
    job.teacher.send(Server.publishing.set_open(job.id, false))
    expect becomes_true(15s, () => listed(tab) == no_match)
    expect search(tab, "rating") == ["Year 1", relay_job, rating]
    expect tab.texts(css(".tile .badge")) == ["Passed first time", "Closed"]
  })
}

test "a search looks only in the current version" {
  play(() => {
    Term { pit: job, ann, .. } = new_term()
    (text, sump) = ("Enter the pit", "The sump can't be seen from above.")
    change = Edit.of(StepWords { text, reason: buffer }, StepWords { text, reason: sump })
    _ = job.teacher.send(Server.drafts.reword_step(job.id, job.step(text).id, change))
    publish_draft(job)
    tab = ann.open_tab("/")
    for typed in ["sump", "buffer"] { expect search(tab, typed) == no_match }

    answer_by_number(ann, job, up_to(3), version: 2)
    expect search(tab, "sump") == ["Year 2", "Inspect the pit", sump]
    expect search(tab, "buffer") == no_match
  })
}

test "jobs keep their order and their own quotes, and a class with no jobs is back for a blank box" {
  play(() => {
    Term { sample, ann, .. } = new_term()
    ines = copy sample.teacher
    details = Details { title: "A second relay", briefing: "" }
    id = ines.send(Server.jobs.add_sample(sample.class_id))
    _ = ines.send(
      Server.jobs.describe(id, Edit.of(ines.send(Server.jobs.heading(id)).details, details))
    )
    publish_draft(Lesson { teacher: copy ines, class_id: sample.class_id, id })
    enroll(ann, ines, ines.send(Server.classes.add("Year 3")))

    tab = ann.open_tab("/")
    before = listed(tab)
    expect before == ["Year 1", relay_job, "A second relay", "Year 2", "Inspect the pit", "Year 3"]
    expect search(tab, "relay") == ["Year 1", relay_job, coil, "A second relay"]
    expect search(tab, "second") == ["Year 1", "A second relay"]
    for typed in ["  ", "\u{a0}\u{200b}"] { expect search(tab, typed) == before }
  })
}

// ## Who has the box

test "the box is there only while an apprentice has a job" {
  play(() => {
    job = pit_job(instructor("ines"))
    expect joined("bo").open_tab("/").count(css("input[type=search]")) == 0
    tab = enrolled(job, "ann").open_tab("/")
    without_jobs = tab.screen()
    expect tab.count(css("input[type=search]")) == 0
    publish_draft(job)
    expect becomes_true(15s, () => tab.count(css("input[type=search]")) == 1)
    expect search(tab, "escalator") == no_match and tab.attribute("Search", "maxlength") == "100"

    job.teacher.send(job.deleting())
    expect becomes_true(15s, () => tab.screen() == without_jobs)
  })
}

test "an instructor has no box, even if she has joined a class" {
  play(() => {
    (job, jo) = (open_job(), instructor("jo"))
    enroll(jo, job.teacher, job.class_id)
    tab = jo.open_tab("/")
    expect tab.is_visible("Pit check") and tab.count(css("input[type=search]")) == 0
  })
}

// ## A slow or lost network

test "a quote is never left under a phrase that it doesn't match, however late the reply" {
  play(() => {
    tab = new_term().ann.open_tab("/")
    expect search(tab, "coil") == ["Year 1", relay_job, coil]
    tab.set_network(:late_reply(3s), only: "/_calls/search/jobs")
    tab.paste("Search", "ed up")  // `type` would send a call for each key.
    expect tab.value("Search") == "coiled up" and listed(tab) == ["Year 1", relay_job]
    expect search(tab, "buffer") == ["Year 2", "Inspect the pit", buffer]
    wait(5s)
    expect listed(tab) == ["Year 2", "Inspect the pit", buffer]
  })
}

test "a search that can't reach the server says so, and the box can still be cleared" {
  play(() => {
    tab = new_term().ann.open_tab("/")
    expect search(tab, "coil") == ["Year 1", relay_job, coil]
    tab.set_network(:offline)
    tab.type("Search", "walk")
    wait(1m)
    expect listed(tab).is_empty() and tab.count(css("main .alert.danger")) == 1
    expect search(tab, "") == everything

    tab.type("Search", "walk")
    wait(1m)
    tab.set_network(:ok)
    expect becomes_true(
      15s,
      () => listed(tab) == ["Year 2", "Inspect the pit", "Someone could walk in."],
    )
  })
}

// ## What's kept of a search

test "searching saves nothing, on the server, in its log or on the device" {
  play(() => {
    tab = new_term().ann.open_tab("/")
    before = stored_rows()
    expect search(tab, "coil") == ["Year 1", relay_job, coil]
    wait(5s)
    expect stored_rows() == before and not server_log().any(line => line.contains("coil"))
    tab.reload()
    expect tab.value("Search") == "" and listed(tab) == everything
  })
}

test "Back from a job returns to the search that found it" {
  play(() => {
    tab = new_term().ann.open_tab("/")
    tab.type("Search", "coil")
    tab.click(relay_job)
    tab.back()
    expect tab.value("Search") == "coil" and listed(tab) == ["Year 1", relay_job, coil]
  })
}
