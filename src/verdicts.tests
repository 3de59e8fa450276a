// Where the page is scrolled to after Check my order.
import test_tabs { BrowserTab, css }
import server/scenarios
import ./afresh { choose_by_number, is_in_view }
import ./drafts { Lesson }
import ./main { play }
import ./practice { enrolled }
import ./skipping { open_sample }

with scenarios, test_tabs

type Screen = practice | preview

fn Screen.open(self, job: Lesson) -> BrowserTab {
  match self {
    :practice => enrolled(job, "ann").open_tab("/practice/{job.id}")
    :preview => job.teacher.open_tab("/jobs/{job.id}/preview")
  }
}

test "the verdict on all of the sample's steps is in view, on a phone and on a laptop" {
  set_time_limit(2m)
  play(() => {
    job = open_sample()
    (tab, (width, height)) = (each(Screen.all).open(job), each((390, 750), (1366, 650)))
    tab.resize(width, height)
    in_order = List.filled_by(12, at => at + 1)
    choose_by_number(tab, job, in_order.reversed())
    tab.click("Check my order")
    expect is_in_view(tab, css("h2", text: "Not safe yet"), height)

    tab.click("Start over")
    choose_by_number(tab, job, in_order)
    tab.click("Check my order")
    expect is_in_view(tab, css("h2", text: "That's a safe order"), height)
  })
}
