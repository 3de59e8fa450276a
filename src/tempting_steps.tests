// Entering the steps that don't belong.
import test_tabs { BrowserTab, css }
import server/scenarios
import ./drafts
import ./helpers/lessons { empty_job, pit_job }
import ./helpers/users { instructor }
import ./main { play }

with scenarios

fn tempt_by_form(tab: BrowserTab, text: Str, reason: Str = "No.") {
  tab.click("Add tempting step")
  tab.type("Step", text)
  tab.type("Why it doesn't belong", reason)
  tab.click("Save")
}

test "an instructor adds, rewords and removes tempting steps" with test_tabs {
  play(() => {
    job = pit_job(instructor("ines"))
    tab = job.teacher.open_tab("/jobs/{job.id}")
    tempt_by_form(tab, "Jump down", reason: "Ouch.")
    tab.click("Edit Jump down")
    tab.type("Why it doesn't belong", "Use the ladder.")
    tab.click("Save")
    tab.click("Remove Jumper")
    tab.click("Remove")
    expect tab.texts(css(".false-steps p")) == ["Jump down", "Use the ladder."]
  })
}

test "a new tempting step loses its label, but its reason and an edit stay as typed"
    with test_tabs {
  play(() => {
    job = empty_job(instructor("ines"))
    tab = job.teacher.open_tab("/jobs/{job.id}")
    for text in ["4. Jumper the door lock ", "• Prop the door", "2.5 mm is close enough"] {
      tempt_by_form(tab, text, reason: "1. It's unsafe. ")
    }

    expect job.draft().false_steps.map(step => step.text)
      == ["Jumper the door lock", "Prop the door", "2.5 mm is close enough"]
    expect job.draft().false_steps.all(step => step.reason == "1. It's unsafe. ")

    tab.click("Edit Prop the door")
    tab.type("Step", "a) Prop the door")
    tab.click("Save")
    tempt_by_form(tab, "b) Skip the test")
    expect job.draft().false_steps[1].text == "a) Prop the door"
  })
}

test "a tempting step's length, and whether it's a repeat, are judged without its label"
    with test_tabs {
  play(() => {
    (job, longest) = (pit_job(instructor("ines")), "x".repeat(200))
    tab = job.teacher.open_tab("/jobs/{job.id}")
    tempt_by_form(tab, "4. Stop")
    expect tab.is_visible("This job already has the step “Stop”.")
    for text in ["Step 12: {longest}x", " \u{200b}"] {
      tab.type("Step", text)
      tab.click("Save")
      expect tab.texts(css(".field-error")) == ["Describe the step in up to 200 characters."]
    }

    tab.type("Step", "Step 12: {longest}")
    tab.click("Save")
    expect job.draft().false_steps.map(step => step.text) == ["Jumper", longest]
  })
}

test "a tempting step is refused if it would look just like a pasted one" {
  play(() => {
    job = empty_job(instructor("ines"))
    job.teacher.send(Server.drafts.add_steps(job.id, "Test for 480\u{a0}V\nLock out.  Tag out."))
    expect job.teacher.send(job.tempting(each("Test for 480 V", "Lock out. Tag out."))) fails e
      and e.message.starts_with("This job already has the step")
  })
}

// ## Any line, against the same line as a real step

table Start | chars: Str {
  nothing   | ""
  spaces    | " \u{a0}"
  number    | "4. "
  letter    | "(b)\t"
  step      | "Step 12: "
  outline   | "4.1 "
  bullet    | "• "
  hidden    | "\u{200b}"
}

type Body = empty | repeat | short | longest | too_long

data Typed { starts: [Start; 2], body: Body, has_space_after: Bool }

fn Typed.line(self) -> Text {
  body: Text = match @body {
    :empty => ""
    :repeat => "Stop"
    :short => "Prop the door"
    :longest => "x".repeat(200)
    :too_long => "x".repeat(201)
  }

  "{@starts[0].chars}{@starts[1].chars}{body}{if @has_space_after { " " } else { "" }}"
}

test "a line is saved or refused alike, whether it's added as a real step or a tempting one" (
  typed: [Typed; 4],
) {
  play(() => {
    ines = instructor("ines")
    (real, tempting) = (pit_job(ines), pit_job(ines))
    for line in typed.map(it => it.line()) {
      _ = ines.post_call(Server.drafts.add_steps(real.id, line))
      _ = ines.post_call(tempting.tempting(line))
      expect tempting.draft().false_steps[1..].map(step => step.text)
        == real.draft().steps[4..].map(step => step.text)
    }
  })
}
