// The New steps box: the steps that its lines are saved as, and how they wait until then. Just how
// a line is read is in pasting.tests.
import test_tabs { BrowserTab, css }
import server/scenarios { TestClient, wait }
import ./drafts
import ./helpers/lessons {
  Lesson, empty_job, enrolled, open_sample, pit_job, publish_draft, sample_job,
}
import ./helpers/tabs { sign_in_by_form, sign_out }
import ./helpers/users { instructor }
import ./jobs { Details }
import ./main { play }

with scenarios

// ## Adding the lines

test "pasted steps are all added, or none are" {
  play(() => {
    job = empty_job(instructor("ines"))
    job.teacher.send(Server.drafts.add_steps(job.id, "1. Stop\r\n\r\n2. Enter\r\n"))
    refused = each("Sweep\nstop", "Sweep\n{"x".repeat(201)}", " \n")
    expect job.teacher.send(Server.drafts.add_steps(job.id, refused)) fails e and e.kind is :invalid
    expect job.draft().steps.map(step => step.text) == ["Stop", "Enter"]
  })
}

// What a new job has once these lines are added to it together.
fn steps_from(teacher: TestClient, lines: [Text]) -> List<Text> {
  job = empty_job(teacher)
  teacher.send(Server.drafts.add_steps(job.id, lines.join("\n")))
  job.draft().steps.map(step => Text(step.text))
}

test "a pasted step loses its label" {
  play(() => {
    ines = instructor("ines")
    outline = steps_from(ines, [
      "4.1 Open the disconnect",
      "",
      "4.2 Lock and tag it",
      "4.2.1 Test for voltage",
    ])
    expect outline == ["Open the disconnect", "Lock and tag it", "Test for voltage"]

    mixed = steps_from(ines, [
      "(1) Post signs",
      "b) Park the car",
      "3\tOpen the disconnect",
      "4 - Lock and tag it",
      "4.1. Test for voltage",
      "• Label the wires",
    ])
    expect mixed == [
      "Post signs",
      "Park the car",
      "Open the disconnect",
      "Lock and tag it",
      "Test for voltage",
      "Label the wires",
    ]
  })
}

// Text that's copied from a PDF or a web page often has zero-width spaces in these places.
test "an invisible character neither keeps a label nor stops a paste" {
  play(() => {
    lines: List<Text> = each(
      ["1.\u{200b} Stop", "2.\u{200b} Enter"],
      ["\u{200b}1. Stop", "\u{200b}2. Enter"],
      ["1. Stop", "\u{200b}", "2. Enter"],
    )
    expect steps_from(instructor("ines"), lines) == ["Stop", "Enter"]
  })
}

test "a pasted line that only looks empty is skipped" {
  play(() => {
    lines: List<Text> = each(
      ["4.1 Open the disconnect", "\u{200e}", "4.2 Lock it", "\u{ad} ", "4.3 Test for voltage"],
      ["1. Open the disconnect", "\u{200e}", "2. Lock it", "\u{200e}", "3. Test for voltage"],
    )
    expect steps_from(instructor("ines"), lines)
      == ["Open the disconnect", "Lock it", "Test for voltage"]
  })
}

test "a no-break or thin space keeps no label or bullet on, and stays inside a step" {
  play(() => {
    (job, s) = (empty_job(instructor("ines")), each("\u{a0}", "\u{202f}", "\u{2009}"))
    lines: List<Text> = ["1{s}- Open the disconnect", "2 -{s}Lock it", "•{s}Test at 480{s}V"]
    expect steps_from(job.teacher, lines) == ["Open the disconnect", "Lock it", "Test at 480{s}V"]

    job.teacher.send(job.tempting("•{s}Jumper it"))
    expect job.draft().false_steps.map(step => step.text) == ["Jumper it"]

    gap = "2.5{s}mm is the most the gap may be"
    expect steps_from(job.teacher, [gap]) == [gap]
  })
}

test "a pasted step keeps a number or a letter that's part of its words" {
  play(() => {
    (ines, gap) = (instructor("ines"), "2.5 mm is the most the gap may be")
    expect steps_from(ines, [gap]) == [gap]
    expect steps_from(ines, [gap, "Measure the gap"]) == [gap, "Measure the gap"]

    unlabeled: List<Text> = [
      "480 V must be off",
      "24 V must be off",
      "3-phase supply is isolated",
      "A helper stands by",
      "Step 3 feet back",
    ]
    expect steps_from(ines, unlabeled) == unlabeled
    expect steps_from(ines, ["Step 1: 480 V must be off", "Step 2: {gap}"])
      == ["480 V must be off", gap]
  })
}

// README.md warns of these.
test "a measurement can be taken for a label, and a heading keeps an outline's numbers on" {
  play(() => {
    ines = instructor("ines")
    expect steps_from(ines, ["24 - 48 V supply: test it"]) == ["48 V supply: test it"]
    expect steps_from(ines, ["2.5 mm gap: set it", "1.5 V cell: replace it"])
      == ["mm gap: set it", "V cell: replace it"]
    headed: List<Text> = ["Lockout", "4.1 Open", "4.2 Lock"]
    expect steps_from(ines, headed) == headed
  })
}

test "an invisible character doesn't tell a new step from one that the job has" {
  play(() => {
    (job, line) = (open_sample(), "Open the main\u{2800}line disconnect")
    expect job.teacher.send(Server.drafts.add_steps(job.id, line)) fails e
      and e.message == "This job already has the step “{line}”."
  })
}

test "a step's length, and whether it's a repeat, are judged without its label" {
  play(() => {
    job = empty_job(instructor("ines"))
    (ines, longest) = (job.teacher, "x".repeat(200))
    twice = "Step 1: Test for voltage\nStep 2: Test for voltage"
    expect ines.send(Server.drafts.add_steps(job.id, twice)) fails e
      and e.message == "This job already has the step “Test for voltage”."
    expect ines.send(Server.drafts.add_steps(job.id, "Step 12: {longest}x")) fails e
      and e.message == "Keep each step to 200 characters."
    expect job.draft().steps.is_empty()
    expect steps_from(ines, ["Step 12: {longest}"]) == [longest]
  })
}

test "an edited step is saved as typed, and a later paste leaves it alone" {
  play(() => {
    job = pit_job(instructor("ines"))
    _ = job.teacher.send(job.rewording("Stop", "a) Open the disconnect"))
    job.teacher.send(Server.drafts.add_steps(job.id, "Leave"))
    expect job.draft().steps[0].text == "a) Open the disconnect"
  })
}

test "a numbered procedure reaches an apprentice without its numbers" with test_tabs {
  play(() => {
    job = empty_job(instructor("ines"))
    tab = job.teacher.open_tab("/jobs/{job.id}")
    tab.type(
      "New steps",
      "Step 1: Open the disconnect\nSTEP 2. Lock and tag it\nstep 3 - Test for voltage",
    )
    tab.click("Add steps")
    words: List<Text> = ["Open the disconnect", "Lock and tag it", "Test for voltage"]
    expect tab.texts(css(".sequence .step-text")) == words

    job.teacher.send(job.requiring(words[0], words[1]))
    publish_draft(job)
    apprentice_tab = enrolled(job, "ann").open_tab("/practice/{job.id}")
    expect apprentice_tab.texts(css(".pool .step-text")).sorted() == words.sorted()
  })
}

// ## Lines that are waiting

const three_lines = "Open the disconnect\nLock it\nTest for voltage"

// It's in the same class, and is called "Door check".
fn another_job(job: Lesson) -> Lesson {
  details = Details { title: "Door check", briefing: "" }
  Lesson { ..job, id: job.teacher.send(Server.jobs.add(job.class_id, details)) }
}

test "new steps stay in their box through a look at Preview or Results, until they're added"
    with test_tabs {
  play(() => {
    job = empty_job(instructor("ines"))
    tab = job.teacher.open_tab("/jobs/{job.id}")
    tab.type("New steps", three_lines)
    tab.click("Preview")
    tab.click("Steps")
    expect tab.value("New steps") == three_lines and job.draft().steps.is_empty()
    tab.click("Results")
    tab.back()
    expect tab.value("New steps") == three_lines and job.draft().steps.is_empty()

    tab.click("Add steps")
    expect tab.value("New steps") == "" and job.draft().steps.size == 3
    tab.click("Preview")
    tab.click("Steps")
    expect tab.value("New steps") == ""
  })
}

test "lines that she discards are gone for good, and add no step" with test_tabs {
  play(() => {
    job = sample_job()
    tab = job.teacher.open_tab("/jobs/{job.id}")
    tab.type("New steps", "Sweep the pit")
    tab.click("Preview")
    tab.click("Steps")
    tab.click("Discard")
    expect tab.value("New steps") == ""
    tab.reload()
    expect tab.value("New steps") == "" and job.draft().steps.size == 12
  })
}

test "new steps aren't shown in another job, or to the next instructor at the browser"
    with test_tabs {
  play(() => {
    (job, hers) = (empty_job(instructor("ines")), empty_job(instructor("olga")))
    _ = another_job(job)
    tab = job.teacher.open_tab("/jobs/{job.id}")
    tab.type("New steps", "Sweep the pit")
    tab.click("Year 1")
    tab.click("Door check")
    expect tab.value("New steps") == "" and not tab.screen().contains("Sweep the pit")

    sign_out(tab)
    sign_in_by_form(tab, "olga", "a-password")
    tab.visit("/jobs/{job.id}")
    expect not tab.screen().contains("Sweep the pit")
    tab.visit("/jobs/{hers.id}")
    expect tab.value("New steps") == "" and not tab.screen().contains("Sweep the pit")
  })
}

test "lines that were added don't come back, even if she reloads before the reply" with test_tabs {
  play(() => {
    job = empty_job(instructor("ines"))
    tab = job.teacher.open_tab("/jobs/{job.id}")
    tab.type("New steps", three_lines)
    is_saved = each(true, false)
    tab.set_network(if is_saved { :lost_reply(1) } else { :lost_request(1) })
    tab.click("Add steps")
    tab.reload()
    wait(1m)
    expect (tab.value("New steps"), job.draft().steps.size)
      == if is_saved { ("", 3) } else { (three_lines, 0) }
  })
}

// ## Whatever she has done with the lines, and wherever she goes

type Fate = waiting | refused | cleared | added

type Detour =
  | preview
  | results_and_back
  | reload
  | reload_elsewhere
  | people
  | other_job
  | closed_tab
  | sign_out

// Returns the tab that's then at the job's steps.
fn Detour.make(self, tab: BrowserTab, job: Lesson) -> BrowserTab {
  match self {
    :preview => {
      tab.click("Preview")
      tab.click("Steps")
    }
    :results_and_back => {
      tab.click("Results")
      tab.back()
    }
    :reload => tab.reload()
    :reload_elsewhere => {
      tab.click("Preview")
      tab.reload()
      tab.click("Steps")
    }
    :people => {
      tab.click("People")
      tab.back()
    }
    :other_job => {
      tab.click("Year 1")
      tab.click("Door check")
      expect tab.value("New steps") == ""
      tab.type("New steps", "Oil the rollers")
      tab.click("Year 1")
      tab.click("Pit check")
    }
    :closed_tab => {
      tab.close()
      return job.teacher.open_tab("/jobs/{job.id}")
    }
    :sign_out => {
      sign_out(tab)
      sign_in_by_form(tab, "ines", "a-password")
      tab.visit("/jobs/{job.id}")
    }
  }

  tab
}

test "the box has her lines exactly when she hasn't added or cleared them, wherever she has been"
    with test_tabs {
  set_time_limit(5m)
  play(() => {
    job = empty_job(instructor("ines"))
    _ = another_job(job)
    var tab = job.teacher.open_tab("/jobs/{job.id}")
    fate = each(Fate.all)
    for detour in Detour.all {
      typed = if fate == :refused { "{detour.name}\n{detour.name}" } else { "1. {detour.name}\n\n" }
      tab.type("New steps", typed)
      if fate is :refused | :added { tab.click("Add steps") }
      if fate == :cleared { tab.type("New steps", "") }
      tab = detour.make(tab, job)
      expect (detour, tab.value("New steps"))
        == (detour, if fate is :waiting | :refused { typed } else { "" })
    }

    expect tab.count(css(".sequence .step-text"))
      == if fate == :added { Detour.all.size } else { 0 }
  })
}
