import test_tabs { css }
import server/scenarios { TestClient, kill, start }
import ./helpers/lessons { empty_job, enrolled, pit_job, publish_draft }
import ./helpers/racing { Pauses, race }
import ./helpers/tabs { choose, explain_by_form, require_by_form, tempt_by_form }
import ./helpers/users { instructor }
import ./jobs
import ./main { play }

with scenarios

test "pasted steps are all added, or none are" {
  play(() => {
    job = empty_job(instructor("ines"))
    job.teacher.send(Server.drafts.add_steps(job.id, "1. Stop\r\n\r\n2. Enter\r\n"))
    refused = each("Sweep\nstop", "Sweep\n{"x".repeat(201)}", " \n")
    expect job.teacher.send(Server.drafts.add_steps(job.id, refused)) fails e and e.kind is :invalid
    expect job.draft().steps.map(step => step.text) == ["Stop", "Enter"]
  })
}

// An apprentice is sent the ids, and the proof about the shuffle takes it that they say nothing.
test "a step's id doesn't show when it was added, or whether it's real" {
  play(() => {
    job = empty_job(instructor("ines"))
    for number in 0..20 {
      job.teacher.send(Server.drafts.add_steps(job.id, "First {number}\nSecond {number}"))
      job.teacher.send(job.tempting("Tempting {number}"))
    }

    sample_id = job.teacher.send(Server.jobs.add_sample(job.class_id))
    draft = job.draft()
    for steps in [
      draft.steps,
      draft.all_steps()[40..].list(),
      job.teacher.send(Server.drafts.get(sample_id)).all_steps(),
    ] {
      ids = steps.map(step => step.id)
      expect ids != ids.sorted() and ids != ids.sorted().reversed() and ids.all(id => id.size == 16)

      // A mark, a counter or the time would leave some character the same in most of them.
      for at in 0..16 { expect Set.of(ids.map(id => id[at])).size >= 5 }
    }
  })
}

// What a new job has once these lines are added to it together.
fn steps_from(teacher: TestClient, lines: [Text]) -> List<Text> {
  job = empty_job(teacher)
  teacher.send(Server.drafts.add_steps(job.id, lines.join("\n")))
  job.draft().steps.map(step => Text(step.text))
}

test "a pasted step loses its label" {
  play(() => {
    ines = instructor("ines")
    outline = steps_from(ines, [
      "4.1 Open the disconnect",
      "",
      "4.2 Lock and tag it",
      "4.2.1 Test for voltage",
    ])
    expect outline == ["Open the disconnect", "Lock and tag it", "Test for voltage"]

    mixed = steps_from(ines, [
      "(1) Post signs",
      "b) Park the car",
      "3\tOpen the disconnect",
      "4 - Lock and tag it",
      "4.1. Test for voltage",
      "• Label the wires",
    ])
    expect mixed == [
      "Post signs",
      "Park the car",
      "Open the disconnect",
      "Lock and tag it",
      "Test for voltage",
      "Label the wires",
    ]
  })
}

// Text that's copied from a PDF or a web page often has zero-width spaces in these places.
test "an invisible character neither keeps a label nor stops a paste" {
  play(() => {
    lines: List<Text> = each(
      ["1.\u{200b} Stop", "2.\u{200b} Enter"],
      ["\u{200b}1. Stop", "\u{200b}2. Enter"],
      ["1. Stop", "\u{200b}", "2. Enter"],
    )
    expect steps_from(instructor("ines"), lines) == ["Stop", "Enter"]
  })
}

test "a pasted line that only looks empty is skipped" {
  play(() => {
    lines: List<Text> = each(
      ["4.1 Open the disconnect", "\u{200e}", "4.2 Lock it", "\u{ad} ", "4.3 Test for voltage"],
      ["1. Open the disconnect", "\u{200e}", "2. Lock it", "\u{200e}", "3. Test for voltage"],
    )
    expect steps_from(instructor("ines"), lines)
      == ["Open the disconnect", "Lock it", "Test for voltage"]
  })
}

test "a no-break or thin space keeps no label or bullet on, and stays inside a step" {
  play(() => {
    (job, s) = (empty_job(instructor("ines")), each("\u{a0}", "\u{202f}", "\u{2009}"))
    lines: List<Text> = ["1{s}- Open the disconnect", "2 -{s}Lock it", "•{s}Test at 480{s}V"]
    expect steps_from(job.teacher, lines) == ["Open the disconnect", "Lock it", "Test at 480{s}V"]

    job.teacher.send(job.tempting("•{s}Jumper it"))
    expect job.draft().false_steps.map(step => step.text) == ["Jumper it"]

    gap = "2.5{s}mm is the most the gap may be"
    expect steps_from(job.teacher, [gap]) == [gap]
  })
}

test "a pasted step keeps a number or a letter that's part of its words" {
  play(() => {
    (ines, gap) = (instructor("ines"), "2.5 mm is the most the gap may be")
    expect steps_from(ines, [gap]) == [gap]
    expect steps_from(ines, [gap, "Measure the gap"]) == [gap, "Measure the gap"]

    unlabeled: List<Text> = [
      "480 V must be off",
      "24 V must be off",
      "3-phase supply is isolated",
      "A helper stands by",
      "Step 3 feet back",
    ]
    expect steps_from(ines, unlabeled) == unlabeled
    expect steps_from(ines, ["Step 1: 480 V must be off", "Step 2: {gap}"])
      == ["480 V must be off", gap]
  })
}

test "a step's length, and whether it's a repeat, are judged without its label" {
  play(() => {
    job = empty_job(instructor("ines"))
    (ines, longest) = (job.teacher, "x".repeat(200))
    twice = "Step 1: Test for voltage\nStep 2: Test for voltage"
    expect ines.send(Server.drafts.add_steps(job.id, twice)) fails e
      and e.message == "This job already has the step “Test for voltage”."
    expect ines.send(Server.drafts.add_steps(job.id, "Step 12: {longest}x")) fails e
      and e.message == "Keep each step to 200 characters."
    expect job.draft().steps.is_empty()
    expect steps_from(ines, ["Step 12: {longest}"]) == [longest]
  })
}

test "a tempting step is refused if it would look just like a pasted one" {
  play(() => {
    job = empty_job(instructor("ines"))
    job.teacher.send(Server.drafts.add_steps(job.id, "Test for 480\u{a0}V\nLock out.  Tag out."))
    expect job.teacher.send(job.tempting(each("Test for 480 V", "Lock out. Tag out."))) fails e
      and e.message.starts_with("This job already has the step")
  })
}

table Start | chars: Str {
  nothing   | ""
  spaces    | " \u{a0}"
  number    | "4. "
  letter    | "(b)\t"
  step      | "Step 12: "
  outline   | "4.1 "
  bullet    | "• "
  hidden    | "\u{200b}"
}

type Body = empty | repeat | short | longest | too_long

data Typed { starts: [Start; 2], body: Body, has_space_after: Bool }

fn Typed.line(self) -> Text {
  body: Text = match @body {
    :empty => ""
    :repeat => "Stop"
    :short => "Prop the door"
    :longest => "x".repeat(200)
    :too_long => "x".repeat(201)
  }

  "{@starts[0].chars}{@starts[1].chars}{body}{if @has_space_after { " " } else { "" }}"
}

test "a line is saved or refused alike, whether it's added as a real step or a tempting one" (
  typed: [Typed; 4],
) {
  play(() => {
    ines = instructor("ines")
    (real, tempting) = (pit_job(ines), pit_job(ines))
    for line in typed.map(it => it.line()) {
      _ = ines.post_call(Server.drafts.add_steps(real.id, line))
      _ = ines.post_call(tempting.tempting(line))
      expect tempting.draft().false_steps[1..].map(step => step.text)
        == real.draft().steps[4..].map(step => step.text)
    }
  })
}

test "an edited step is saved as typed, and a later paste leaves it alone" {
  play(() => {
    job = pit_job(instructor("ines"))
    _ = job.teacher.send(job.rewording("Stop", "a) Open the disconnect"))
    job.teacher.send(Server.drafts.add_steps(job.id, "Leave"))
    expect job.draft().steps[0].text == "a) Open the disconnect"
  })
}

test "of two requirements that are sent at once and would make a circle, one is saved" (
  pauses: Pauses,
) {
  play(() => {
    job = pit_job(instructor("ines"))
    both = [job.requiring("Stop", "Barricade"), job.requiring("Barricade", "Stop")]
    replies = race(pauses, 2, i => job.teacher.post_call(both[i]))
    expect replies.count(reply => reply.contains("That would be circular")) == 1
    expect job.draft().requirements.size == 4
  })
}

test "a screen that's out of date can't use a removed step, or remove a reworded one" {
  play(() => {
    job = pit_job(instructor("ines"))
    (ines, stop, sweep) = (job.teacher, job.step("Stop"), job.step("Sweep"))
    late = job.requiring("Stop", "Sweep")
    ines.send(Server.drafts.remove_step(job.id, Seen.of(sweep)))
    expect ines.send(late) fails e and e.message.contains("no longer in the job")

    _ = ines.send(job.rewording("Stop", "Stop the car"))
    expect ines.send(Server.drafts.remove_step(job.id, Seen.of(stop))) fails e
      and e.code == "changed_elsewhere"
  })
}

test "a draft outlasts a restart, and a copy of the job has all of it" {
  play(() => {
    job = pit_job(instructor("ines"))
    _ = job.teacher.send(job.explaining("Sweep", "Litter burns."))
    saved = job.draft()
    kill()
    start([])
    copy_id = job.teacher.send(Server.jobs.copy_to(job.id, job.class_id))
    expect job.teacher.send(Server.drafts.get(copy_id)) == saved
  })
}

// ## Through the page

test "an instructor enters steps and requirements, and is told why a circle can't be saved"
    with test_tabs {
  play(() => {
    job = empty_job(instructor("ines"))
    tab = job.teacher.open_tab("/jobs/{job.id}")
    tab.type("New steps", "Enter\nSweep\nStop")
    tab.click("Add steps")
    require_by_form(tab, "1. Enter", "2. Sweep", "It's out of reach.")
    require_by_form(tab, "3. Stop", "1. Enter", "The car could move.")
    expect tab.texts(css(".sequence .step-text")) == ["Stop", "Enter", "Sweep"]
    expect tab.texts(css(".because"))
      == ["After step 1: The car could move.", "After step 2: It's out of reach."]
    expect tab.count(css(".bracket")) == 2
    arrow = tab.bounding_box(css(".bracket:nth-of-type(2)"))
    (from, to) =
      (tab.bounding_box(css(".floor", text: "2")), tab.bounding_box(css(".floor", text: "3")))
    expect from.y < arrow.y < from.y + from.height
    expect to.y < arrow.y + arrow.height < to.y + to.height

    require_by_form(tab, "3. Sweep", "1. Stop", "Why not?")
    expect tab.is_visible(
      "That would be circular, since these already have to go in order: “Stop” → “Enter” → “Sweep”."
    )
    expect tab.value("because") == "Why not?" and job.draft().requirements.size == 2
  })
}

test "a numbered procedure reaches an apprentice without its numbers" with test_tabs {
  play(() => {
    job = empty_job(instructor("ines"))
    tab = job.teacher.open_tab("/jobs/{job.id}")
    tab.type(
      "New steps",
      "Step 1: Open the disconnect\nSTEP 2. Lock and tag it\nstep 3 - Test for voltage",
    )
    tab.click("Add steps")
    words: List<Text> = ["Open the disconnect", "Lock and tag it", "Test for voltage"]
    expect tab.texts(css(".sequence .step-text")) == words

    job.teacher.send(job.requiring(words[0], words[1]))
    publish_draft(job)
    apprentice_tab = enrolled(job, "ann").open_tab("/practice/{job.id}")
    expect apprentice_tab.texts(css(".pool .step-text")).sorted() == words.sorted()
  })
}

test "an instructor rewords and removes steps and requirements" with test_tabs {
  play(() => {
    job = pit_job(instructor("ines"))
    tab = job.teacher.open_tab("/jobs/{job.id}")
    tab.click("Edit Stop")
    tab.type("Step", "Stop the car")
    tab.click("Save")
    tab.click("Edit “Stop the car” before “Enter”")
    tab.type("because", "It could move.")
    tab.click("Save")
    tab.click("Remove “Barricade” before “Enter”")
    tab.click("Remove")
    tab.click("Remove Sweep")
    expect tab.is_visible("This also removes 1 requirement.")
    tab.click("Remove")
    expect tab.texts(css(".sequence .step-text")) == ["Stop the car", "Barricade", "Enter"]
    expect tab.texts(css(".sequence .because")) == ["After step 1: It could move."]

    tab.click("Require a step before Barricade")
    expect tab.value("must come before") == job.step("Barricade").id
  })
}

test "a step's own reason can have 500 characters, shows in the editor, and goes when it's blank"
    with test_tabs {
  play(() => {
    (job, longest) = (pit_job(instructor("ines")), "é".repeat(500))
    tab = job.teacher.open_tab("/jobs/{job.id}")
    explain_by_form(tab, "Stop", "{longest}x")
    expect tab.texts(css(".field-error")) == ["Give a reason, in up to 500 characters."]
    expect job.draft().steps[0].reason is none
    tab.type("Why it's needed", longest)
    tab.click("Save")

    tab.click("Edit Stop")
    tab.type("Step", "Halt")
    tab.click("Save")
    expect tab.texts(css(".sequence li:first-child p")) == ["Halt", "Why it's needed: {longest}"]

    explain_by_form(tab, "Halt", each("", " \n "))
    expect tab.texts(css(".sequence li:first-child p")) == ["Halt"]
    expect job.draft().steps[0].reason is none
  })
}

test "a step keeps its own reason when it moves, and can still be removed" with test_tabs {
  play(() => {
    job = pit_job(instructor("ines"))
    _ = job.teacher.send(job.explaining("Stop", "It's in service."))
    job.teacher.send(job.requiring("Barricade", "Stop"))
    expect job.draft().steps.map(step => step.reason else "-")
      == ["-", "It's in service.", "-", "-"]
    tab = job.teacher.open_tab("/jobs/{job.id}")
    tab.click("Remove Stop")
    tab.click("Remove")
    expect job.draft().steps.size == 3 and not tab.screen().contains("It's in service.")
  })
}

test "a new tempting step loses its label, but its reason and an edit stay as typed"
    with test_tabs {
  play(() => {
    job = empty_job(instructor("ines"))
    tab = job.teacher.open_tab("/jobs/{job.id}")
    for text in ["4. Jumper the door lock ", "• Prop the door", "2.5 mm is close enough"] {
      tempt_by_form(tab, text, reason: "1. It's unsafe. ")
    }

    expect job.draft().false_steps.map(step => step.text)
      == ["Jumper the door lock", "Prop the door", "2.5 mm is close enough"]
    expect job.draft().false_steps.all(step => step.reason == "1. It's unsafe. ")

    tab.click("Edit Prop the door")
    tab.type("Step", "a) Prop the door")
    tab.click("Save")
    tempt_by_form(tab, "b) Skip the test")
    expect job.draft().false_steps[1].text == "a) Prop the door"
  })
}

test "a tempting step's length, and whether it's a repeat, are judged without its label"
    with test_tabs {
  play(() => {
    (job, longest) = (pit_job(instructor("ines")), "x".repeat(200))
    tab = job.teacher.open_tab("/jobs/{job.id}")
    tempt_by_form(tab, "4. Stop")
    expect tab.is_visible("This job already has the step “Stop”.")
    for text in ["Step 12: {longest}x", " \u{200b}"] {
      tab.type("Step", text)
      tab.click("Save")
      expect tab.texts(css(".field-error")) == ["Describe the step in up to 200 characters."]
    }

    tab.type("Step", "Step 12: {longest}")
    tab.click("Save")
    expect job.draft().false_steps.map(step => step.text) == ["Jumper", longest]
  })
}

test "a step that only looks empty is refused as a blank one is, wherever it's entered"
    with test_tabs {
  play(() => {
    job = pit_job(instructor("ines"))
    (was, tab) = (job.draft(), job.teacher.open_tab("/jobs/{job.id}"))
    for text in ["\u{200e}", " \n"] {
      tab.type("New steps", text)
      tab.click("Add steps")
      expect tab.texts(css(".form-error")) == ["Enter a step."] and job.draft() == was
    }

    for button in ["Add tempting step", "Edit Stop", "Edit Jumper"] {
      tab.click(button)
      if button == "Add tempting step" { tab.type("Why it doesn't belong", "No.") }
      for text in ["\u{ad}", " "] {
        tab.type("Step", text)
        tab.click("Save")
        expect tab.texts(css("dialog .field-error"))
          == ["Describe the step in up to 200 characters."]
        expect job.draft() == was
      }

      tab.click("Cancel")
    }
  })
}

test "an instructor adds, rewords and removes tempting steps" with test_tabs {
  play(() => {
    job = pit_job(instructor("ines"))
    tab = job.teacher.open_tab("/jobs/{job.id}")
    tempt_by_form(tab, "Jump down", reason: "Ouch.")
    tab.click("Edit Jump down")
    tab.type("Why it doesn't belong", "Use the ladder.")
    tab.click("Save")
    tab.click("Remove Jumper")
    tab.click("Remove")
    expect tab.texts(css(".false-steps p")) == ["Jump down", "Use the ladder."]
  })
}

test "the editor counts the orders that pass, and points out a step that can go anywhere"
    with test_tabs {
  play(() => {
    job = pit_job(instructor("ines"))
    tab = job.teacher.open_tab("/jobs/{job.id}")
    expect tab.texts(css(".order-count")) == ["2 orders"] and tab.count(css("aside .alert")) == 0
    tab.click("Show me one")
    expect tab.texts(css("dialog .step-text"))[2..] == ["Enter", "Sweep"]
    tab.click("Close")

    tab.type("New steps", "Whistle")
    tab.click("Add steps")
    expect tab.texts(css(".order-count")) == ["10 orders"]
    expect tab.has_text(css("aside .alert"), "1 step, such as “Whistle”")
  })
}

test "an instructor previews her draft" with test_tabs {
  play(() => {
    job = pit_job(instructor("ines"))
    tab = job.teacher.open_tab("/jobs/{job.id}")
    tab.click("Preview")
    choose(tab, "Stop Barricade Sweep Enter")
    tab.click("Check my order")
    expect tab.texts(css(".faults .because")) == ["You can't reach from the landing."]
    tab.click("Take out Sweep")
    tab.click("Add Sweep")
    tab.click("Check my order")
    expect tab.is_visible("That's a safe order")
  })
}
