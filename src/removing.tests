// What an instructor is told before she removes a step.
import test_tabs { BrowserTab, css }
import server/scenarios
import ./classes { instructor }
import ./drafts { Lesson }
import ./jobs
import ./main { play }

with scenarios, test_tabs

fn sample_job() -> Lesson {
  teacher = instructor("ines")
  class_id = teacher.send(Server.classes.add("Year 1"))
  Lesson { teacher, class_id, id: teacher.send(Server.jobs.add_sample(class_id)) }
}

fn question(tab: BrowserTab) -> Text { tab.texts(css("dialog p")).join("\n") }

// Each pair that the open question names, as it's written there.
fn pairs_named(tab: BrowserTab) -> List<Text> {
  question(tab).split_text("• ")[1..].map(part => "{part.cut_last_text("”").0}”")
}

fn pair(earlier: Str, later: Str) -> Text { "“{earlier}” before “{later}”" }

test "before a step is removed, she's told which pair loses its order, and can keep it" {
  play(() => {
    job = sample_job()
    (tab, saved) = (job.teacher.open_tab("/jobs/{job.id}"), job.draft())
    verify = "Test for voltage with a proven meter: live, dead, live"
    swap = "Take out the old relay and wire in the new one"
    tab.click("Remove Label the relay's wires")
    expect pairs_named(tab) == [pair(verify, swap)]
    for words in [
      "This also removes 2 requirements.",
      "could then pass either way round",
      "cancel and add a requirement first",
    ] {
      expect question(tab).contains(words)
    }

    tab.click("Cancel")
    expect job.draft() == saved

    job.teacher.send(job.requiring(verify, swap))
    tab.click("Remove Label the relay's wires")
    expect question(tab) == "This also removes 2 requirements."
    tab.click("Remove")
    expect tab.texts(css(".order-count")) == ["14 orders"]
  })
}
