// The Steps tab, where an instructor edits a draft. New steps, tempting steps and the question
// before a removal have files of their own.
import test_tabs { css }
import server/scenarios
import ./helpers/lessons { empty_job, pit_job, publish_draft, sample_job }
import ./helpers/tabs { explain_by_form, require_by_form, slack_in }
import ./helpers/users { instructor }
import ./main { play }
import ./publishing { Difference }

with scenarios, test_tabs

test "an instructor enters steps and requirements, and is told why a circle can't be saved" {
  play(() => {
    job = empty_job(instructor("ines"))
    tab = job.teacher.open_tab("/jobs/{job.id}")
    tab.type("New steps", "Enter\nSweep\nStop")
    tab.click("Add steps")
    require_by_form(tab, "1. Enter", "2. Sweep", "It's out of reach.")
    require_by_form(tab, "3. Stop", "1. Enter", "The car could move.")
    expect tab.texts(css(".sequence .step-text")) == ["Stop", "Enter", "Sweep"]
    expect tab.texts(css(".because"))
      == ["After step 1: The car could move.", "After step 2: It's out of reach."]
    expect tab.count(css(".bracket")) == 2
    arrow = tab.bounding_box(css(".bracket:nth-of-type(2)"))
    (from, to) =
      (tab.bounding_box(css(".floor", text: "2")), tab.bounding_box(css(".floor", text: "3")))
    expect from.y < arrow.y < from.y + from.height
    expect to.y < arrow.y + arrow.height < to.y + to.height

    require_by_form(tab, "3. Sweep", "1. Stop", "Why not?")
    expect tab.is_visible(
      "That would be circular, since these already have to go in order: “Stop” → “Enter” → “Sweep”."
    )
    expect tab.value("because") == "Why not?" and job.draft().requirements.size == 2
  })
}

test "an instructor rewords and removes steps and requirements" {
  play(() => {
    job = pit_job(instructor("ines"))
    tab = job.teacher.open_tab("/jobs/{job.id}")
    tab.click("Edit Stop")
    tab.type("Step", "Stop the car")
    tab.click("Save")
    tab.click("Edit “Stop the car” before “Enter”")
    tab.type("because", "It could move.")
    tab.click("Save")
    tab.click("Remove “Barricade” before “Enter”")
    tab.click("Remove")
    tab.click("Remove Sweep")
    expect tab.is_visible("This also removes 1 requirement.")
    tab.click("Remove")
    expect tab.texts(css(".sequence .step-text")) == ["Stop the car", "Barricade", "Enter"]
    expect tab.texts(css(".sequence .because")) == ["After step 1: It could move."]

    tab.click("Require a step before Barricade")
    expect tab.value("must come before") == job.step("Barricade").id
  })
}

test "a step's own reason can have 500 characters, shows in the editor, and goes when it's blank" {
  play(() => {
    (job, longest) = (pit_job(instructor("ines")), "é".repeat(500))
    tab = job.teacher.open_tab("/jobs/{job.id}")
    explain_by_form(tab, "Stop", "{longest}x")
    expect tab.texts(css(".field-error")) == ["Give a reason, in up to 500 characters."]
    expect job.draft().steps[0].reason is none
    tab.type("Why it's needed", longest)
    tab.click("Save")

    tab.click("Edit Stop")
    tab.type("Step", "Halt")
    tab.click("Save")
    expect tab.texts(css(".sequence li:first-child p")) == ["Halt", "Why it's needed: {longest}"]

    explain_by_form(tab, "Halt", each("", " \n "))
    expect tab.texts(css(".sequence li:first-child p")) == ["Halt"]
    expect job.draft().steps[0].reason is none
  })
}

test "a step keeps its own reason when it moves, and can still be removed" {
  play(() => {
    job = pit_job(instructor("ines"))
    _ = job.teacher.send(job.explaining("Stop", "It's in service."))
    job.teacher.send(job.requiring("Barricade", "Stop"))
    expect job.draft().steps.map(step => step.reason else "-")
      == ["-", "It's in service.", "-", "-"]
    tab = job.teacher.open_tab("/jobs/{job.id}")
    tab.click("Remove Stop")
    tab.click("Remove")
    expect job.draft().steps.size == 3 and not tab.screen().contains("It's in service.")
  })
}

test "a step that only looks empty is refused as a blank one is, wherever it's entered" {
  play(() => {
    job = pit_job(instructor("ines"))
    (was, tab) = (job.draft(), job.teacher.open_tab("/jobs/{job.id}"))
    for text in ["\u{200e}", " \n"] {
      tab.type("New steps", text)
      tab.click("Add steps")
      expect tab.texts(css(".form-error")) == ["Enter a step."] and job.draft() == was
    }

    for button in ["Add tempting step", "Edit Stop", "Edit Jumper"] {
      tab.click(button)
      if button == "Add tempting step" { tab.type("Why it doesn't belong", "No.") }
      for text in ["\u{ad}", " "] {
        tab.type("Step", text)
        tab.click("Save")
        expect tab.texts(css("dialog .field-error"))
          == ["Describe the step in up to 200 characters."]
        expect job.draft() == was
      }

      tab.click("Cancel")
    }
  })
}

// ## What passes

test "the editor counts the orders that pass, and points out a step that can go anywhere" {
  play(() => {
    job = pit_job(instructor("ines"))
    tab = job.teacher.open_tab("/jobs/{job.id}")
    expect tab.texts(css(".order-count")) == ["2 orders"] and tab.count(css("aside .alert")) == 0
    tab.click("Show me one")
    expect tab.texts(css("dialog .step-text"))[2..] == ["Enter", "Sweep"]
    tab.click("Close")

    tab.type("New steps", "Whistle")
    tab.click("Add steps")
    expect tab.texts(css(".order-count")) == ["10 orders"]
    expect tab.has_text(css("aside .alert"), "1 step, such as “Whistle”")
  })
}

test "loose steps give too many orders to count, and Add requirement suggests neither of them" {
  play(() => {
    job = sample_job()
    tab = job.teacher.open_tab("/jobs/{job.id}")
    tab.type("New steps", "Sweep\nOil")
    tab.click("Add steps")
    expect tab.texts(css(".order-count")) == ["Over 1,000 orders"]
    expect tab.texts(css("aside .alert"))
      == ["No requirement mentions 2 steps, such as “Sweep”, which can go anywhere."]
    tab.click("Add requirement")
    expect tab.value("This step") == "" and tab.value("must come before") == ""
  })
}

// ## Layout

test "on a wide screen, Publish to class is at the right end of its bar" {
  play(() => {
    job = pit_job(instructor("ines"))
    tab = job.teacher.open_tab("/jobs/{job.id}")
    tab.resize(1920, 1000)
    (bar, button) = (tab.bounding_box(css(".publish-bar")), tab.bounding_box("Publish to class"))
    padding = tab.bounding_box(css(".publish-bar > p")).x - bar.x
    expect (bar.x + bar.width - padding - (button.x + button.width)).abs() < 1.0
  })
}

// The editor has one column up to 960 pixels, and that's where its rows are longest.
const wide_screens = [900, 960, 1280, 1920]

test "every row of a job ends with its buttons, whatever there is to publish" {
  play(() => {
    job = pit_job(instructor("ines"))
    difference = each(Difference.unpublished, :wording, :marking)
    if difference != :unpublished { publish_draft(job) }
    if difference == :marking { job.teacher.send(job.requiring("Stop", "Barricade")) }
    _ = job.teacher.send(job.rewording("Stop", "Halt"))
    expect job.teacher.send(Server.publishing.difference(job.id)) == difference

    tab = job.teacher.open_tab("/jobs/{job.id}")
    for width in wide_screens {
      tab.resize(width, 1000)
      expect (width, slack_in(tab, ".editable").max(), slack_in(tab, ".publish-bar"))
        == (width, 0, [0])
    }
  })
}
