// What's typed in New steps and hasn't been added.
import test_tabs { BrowserTab, css }
import server/scenarios { wait }
import ./helpers/lessons { Lesson, empty_job }
import ./helpers/tabs { sign_in_by_form, sign_out }
import ./helpers/users { instructor }
import ./jobs { Details }
import ./main { play }

with scenarios, test_tabs

const lines = "Open the disconnect\nLock it\nTest for voltage"

// It's in the same class, and is called "Door check".
fn another_job(job: Lesson) -> Lesson {
  details = Details { title: "Door check", briefing: "" }
  Lesson { ..job, id: job.teacher.send(Server.jobs.add(job.class_id, details)) }
}

test "new steps stay in their box through a look at Preview or Results, until they're added" {
  play(() => {
    job = empty_job(instructor("ines"))
    tab = job.teacher.open_tab("/jobs/{job.id}")
    tab.type("New steps", lines)
    tab.click("Preview")
    tab.click("Steps")
    expect tab.value("New steps") == lines and job.draft().steps.is_empty()
    tab.click("Results")
    tab.back()
    expect tab.value("New steps") == lines and job.draft().steps.is_empty()

    tab.click("Add steps")
    expect tab.value("New steps") == "" and job.draft().steps.size == 3
    tab.click("Preview")
    tab.click("Steps")
    expect tab.value("New steps") == ""
  })
}

test "new steps aren't shown in another job, or to the next instructor at the browser" {
  play(() => {
    (job, hers) = (empty_job(instructor("ines")), empty_job(instructor("olga")))
    _ = another_job(job)
    tab = job.teacher.open_tab("/jobs/{job.id}")
    tab.type("New steps", "Sweep the pit")
    tab.click("Year 1")
    tab.click("Door check")
    expect tab.value("New steps") == "" and not tab.screen().contains("Sweep the pit")

    sign_out(tab)
    sign_in_by_form(tab, "olga", "a-password")
    tab.visit("/jobs/{job.id}")
    expect not tab.screen().contains("Sweep the pit")
    tab.visit("/jobs/{hers.id}")
    expect tab.value("New steps") == "" and not tab.screen().contains("Sweep the pit")
  })
}

test "lines that were added don't come back, even if she reloads before the reply" {
  play(() => {
    job = empty_job(instructor("ines"))
    tab = job.teacher.open_tab("/jobs/{job.id}")
    tab.type("New steps", lines)
    is_saved = each(true, false)
    tab.set_network(if is_saved { :lost_reply(1) } else { :lost_request(1) })
    tab.click("Add steps")
    tab.reload()
    wait(1m)
    expect (tab.value("New steps"), job.draft().steps.size)
      == if is_saved { ("", 3) } else { (lines, 0) }
  })
}

// ## Whatever she has done with the lines, and wherever she goes

type Fate = waiting | refused | cleared | added

type Detour =
  | preview
  | results_and_back
  | reload
  | reload_elsewhere
  | people
  | other_job
  | closed_tab
  | sign_out

// Returns the tab that's then at the job's steps.
fn Detour.make(self, tab: BrowserTab, job: Lesson) -> BrowserTab {
  match self {
    :preview => {
      tab.click("Preview")
      tab.click("Steps")
    }
    :results_and_back => {
      tab.click("Results")
      tab.back()
    }
    :reload => tab.reload()
    :reload_elsewhere => {
      tab.click("Preview")
      tab.reload()
      tab.click("Steps")
    }
    :people => {
      tab.click("People")
      tab.back()
    }
    :other_job => {
      tab.click("Year 1")
      tab.click("Door check")
      expect tab.value("New steps") == ""
      tab.type("New steps", "Oil the rollers")
      tab.click("Year 1")
      tab.click("Pit check")
    }
    :closed_tab => {
      tab.close()
      return job.teacher.open_tab("/jobs/{job.id}")
    }
    :sign_out => {
      sign_out(tab)
      sign_in_by_form(tab, "ines", "a-password")
      tab.visit("/jobs/{job.id}")
    }
  }

  tab
}

test "the box has her lines exactly when she hasn't added or cleared them, wherever she has been" {
  set_time_limit(5m)
  play(() => {
    job = empty_job(instructor("ines"))
    _ = another_job(job)
    var tab = job.teacher.open_tab("/jobs/{job.id}")
    fate = each(Fate.all)
    for detour in Detour.all {
      typed = if fate == :refused { "{detour.name}\n{detour.name}" } else { "1. {detour.name}\n\n" }
      tab.type("New steps", typed)
      if fate is :refused | :added { tab.click("Add steps") }
      if fate == :cleared { tab.type("New steps", "") }
      tab = detour.make(tab, job)
      expect (detour, tab.value("New steps"))
        == (detour, if fate is :waiting | :refused { typed } else { "" })
    }

    expect tab.count(css(".sequence .step-text"))
      == if fate == :added { Detour.all.size } else { 0 }
  })
}
