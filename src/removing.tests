// What an instructor is told before she removes a step.
import test_tabs { BrowserTab, css }
import server/scenarios
import ../share/marking
import ../share/procedure { Procedure, Step }
import ./classes { instructor }
import ./drafts { Lesson, empty_job }
import ./jobs
import ./main { play }

with scenarios, test_tabs

fn sample_job() -> Lesson {
  teacher = instructor("ines")
  class_id = teacher.send(Server.classes.add("Year 1"))
  Lesson { teacher, class_id, id: teacher.send(Server.jobs.add_sample(class_id)) }
}

fn question(tab: BrowserTab) -> Text { tab.texts(css("dialog p")).join("\n") }

// Each pair that the open question names, as it's written there.
fn pairs_named(tab: BrowserTab) -> List<Text> {
  question(tab).split_text("• ")[1..].map(part => "{part.cut_last_text("”").0}”")
}

fn pair(earlier: Str, later: Str) -> Text { "“{earlier}” before “{later}”" }

test "before a step is removed, she's told which pair loses its order, and can keep it" {
  play(() => {
    job = sample_job()
    (tab, saved) = (job.teacher.open_tab("/jobs/{job.id}"), job.draft())
    verify = "Test for voltage with a proven meter: live, dead, live"
    swap = "Take out the old relay and wire in the new one"
    tab.click("Remove Label the relay's wires")
    expect pairs_named(tab) == [pair(verify, swap)]
    for words in [
      "This also removes 2 requirements.",
      "could then pass either way round",
      "cancel and add a requirement first",
    ] {
      expect question(tab).contains(words)
    }

    tab.click("Cancel")
    expect job.draft() == saved

    job.teacher.send(job.requiring(verify, swap))
    tab.click("Remove Label the relay's wires")
    expect question(tab) == "This also removes 2 requirements."
    tab.click("Remove")
    expect tab.texts(css(".order-count")) == ["14 orders"]
  })
}

// ## Any job, against the orders that really pass

type StepNumber = Int where 0 <= it <= 4

const step_texts: List<Text> = ["A", "B", "C", "D", "E"]

// The steps are entered in the order of their texts.
fn job_of(texts: [Text], pairs: [(Text, Text)]) -> Lesson {
  job = empty_job(instructor("ines"))
  job.teacher.send(Server.drafts.add_steps(job.id, texts.join("\n")))
  for (earlier, later) in pairs { job.teacher.send(job.requiring(earlier, later)) }
  job
}

fn every_order(ids: [Text]) -> List<List<Text>> {
  if ids.is_empty() { return [[]] }
  ids.flat_map(first => every_order(ids.filter(id => id != first)).map(rest => rest + [first]))
}

// The pairs of steps that every passing answer has the same way round, as the editor lists them.
fn fixed_pairs(draft: Procedure) -> List<(Step, Step)> {
  passing = every_order(draft.steps.map(step => step.id)).filter(it => marking.passes(draft, it))
  pairs = draft.steps.flat_map(a => draft.steps.map(b => (a, b)))
  pairs.filter(((a, b)) => passing.all(it => (it.find(a.id) else 0) < (it.find(b.id) else 0)))
}

test "the neighbours that could then go either way are named, and if none is, no order is lost" (
  is_required: [Bool; 10],
  ranks: [StepNumber; 5],
  removed: [StepNumber; 2],
) {
  set_time_limit(2m)
  play(() => {
    order = step_texts.sorted_by(text => ranks[text[0] - 'A'])
    possible = List.filled_by(5, at => order[..at].map(it => (it, order[at]))).flat_map(it => it)
    job = job_of(step_texts, possible.filter(it => is_required[possible.find(it) else 0]))
    tab = job.teacher.open_tab("/jobs/{job.id}")
    for number in removed {
      was = job.draft()
      step = was.steps[number % was.steps.size]
      tab.click("Remove {step.text}")
      named = pairs_named(tab)
      tab.click("Remove")
      expect job.draft().steps == was.steps.filter(it => it != step)

      kept = fixed_pairs(job.draft())
      lost = fixed_pairs(was).filter(((a, b)) => a != step and b != step and not kept.has((a, b)))
      direct = was.requirements.map(it => it.pair())
      neighbours =
        lost.filter(((a, b)) => direct.has((a.id, step.id)) and direct.has((step.id, b.id)))
      expect named == neighbours.map(((a, b)) => pair(a.text, b.text))
      expect named.is_empty() == lost.is_empty()
    }
  })
}
