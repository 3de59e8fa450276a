// The Preview tab, where an instructor answers her own draft.
import test_tabs { css }
import server/scenarios
import ./helpers/lessons { pit_job }
import ./helpers/tabs { choose }
import ./helpers/users { instructor }
import ./main { play }

with scenarios, test_tabs

test "an instructor previews her draft" {
  play(() => {
    job = pit_job(instructor("ines"))
    tab = job.teacher.open_tab("/jobs/{job.id}")
    tab.click("Preview")
    choose(tab, "Stop Barricade Sweep Enter")
    tab.click("Check my order")
    expect tab.texts(css(".faults .because")) == ["You can't reach from the landing."]
    tab.click("Take out Sweep")
    tab.click("Add Sweep")
    tab.click("Check my order")
    expect tab.is_visible("That's a safe order")
  })
}
