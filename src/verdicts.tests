// Where the page is scrolled to after Check my order.
import test_tabs { BrowserTab, css }
import server/scenarios { wait }
import ./helpers/lessons {
  Lesson, enrolled, open_job, open_sample, publish_draft, safe_order, up_to,
}
import ./helpers/tabs { choose, choose_by_number, go_to_board, is_in_view }
import ./main { play }

with scenarios, test_tabs

type Screen = practice | preview

fn Screen.open(self, job: Lesson) -> BrowserTab {
  match self {
    :practice => enrolled(job, "ann").open_tab("/practice/{job.id}")
    :preview => job.teacher.open_tab("/jobs/{job.id}/preview")
  }
}

test "the verdict on all of the sample's steps is in view, on a phone and on a laptop" {
  set_time_limit(2m)
  play(() => {
    job = open_sample()
    (tab, (width, height)) = (each(Screen.all).open(job), each((390, 750), (1366, 650)))
    tab.resize(width, height)
    choose_by_number(tab, job, up_to(12).reversed())
    tab.click("Check my order")
    expect is_in_view(tab, css("h2", text: "Not safe yet"), height)

    tab.click("Start over")
    choose_by_number(tab, job, up_to(12))
    tab.click("Check my order")
    expect is_in_view(tab, css("h2", text: "That's a safe order"), height)
  })
}

// Each verdict takes the place of one that's shorter, longer or the same, or of none.
test "every verdict's heading is in view, whatever the window or the network" {
  set_time_limit(5m)
  play(() => {
    job = open_job()
    reason = "It's a long story. ".repeat(26)
    for (earlier, later) in [("Stop", "Sweep"), ("Barricade", "Sweep"), ("Stop", "Barricade")] {
      job.teacher.send(job.requiring(earlier, later, reason))
    }

    publish_draft(job)
    screen = each(Screen.all)
    (tab, (width, height)) = (screen.open(job), each((320, 480), (844, 390), (1920, 1080)))
    tab.resize(width, height)
    is_slow = screen == :practice and each(false, true)
    backward = "Jumper Sweep Enter Barricade Stop"
    for steps in [backward, "Stop", safe_order, backward, backward, safe_order, "Stop"] {
      go_to_board(tab)
      if not tab.is_disabled("Start over") { tab.click("Start over") }
      choose(tab, steps)
      if is_slow { tab.set_network(:late_request(5s)) }
      tab.click("Check my order")
      wait(20s)
      heading = if steps == safe_order { "That's a safe order" } else { "Not safe yet" }
      expect is_in_view(tab, css("h2", text: heading), height) and tab.is_focused(css(".verdict"))
    }
  })
}
