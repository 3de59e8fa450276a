// What an instructor is told before she removes a step.
import test_tabs { BrowserTab, css }
import server/scenarios
import ../share/helpers { every_order }
import ../share/marking
import ../share/procedure { Procedure, Step }
import ./helpers/lessons { Lesson, diamond, job_of, sample_job }
import ./helpers/racing { Pauses, race }
import ./helpers/tabs { require_by_form }
import ./main { play }

with scenarios, test_tabs

fn question(tab: BrowserTab) -> Text { tab.texts(css("dialog p")).join("\n") }

// Each pair that the open question names, as it's written there.
fn pairs_named(tab: BrowserTab) -> List<Text> {
  question(tab).split_text("• ")[1..].map(part => "{part.cut_last_text("”").0}”")
}

fn pair(earlier: Str, later: Str) -> Text { "“{earlier}” before “{later}”" }

test "before a step is removed, she's told which pair loses its order, and can keep it" {
  play(() => {
    job = sample_job()
    (tab, saved) = (job.teacher.open_tab("/jobs/{job.id}"), job.draft())
    verify = "Test for voltage with a proven meter: live, dead, live"
    swap = "Take out the old relay and wire in the new one"
    tab.click("Remove Label the relay's wires")
    expect pairs_named(tab) == [pair(verify, swap)]
    for words in [
      "This also removes 2 requirements.",
      "could then pass either way round",
      "cancel and add a requirement first",
    ] {
      expect question(tab).contains(words)
    }

    tab.click("Cancel")
    expect job.draft() == saved

    require_by_form(tab, "7. {verify}", "9. {swap}", "It may still be live.")
    tab.click("Remove Label the relay's wires")
    expect question(tab) == "This also removes 2 requirements."
    tab.click("Remove")
    expect tab.texts(css(".order-count")) == ["14 orders"]
  })
}

test "a step in the middle of the sample has two pairs, and its last step has none" {
  play(() => {
    job = sample_job()
    tab = job.teacher.open_tab("/jobs/{job.id}")
    tab.click("Remove Park the car, empty, with its doors closed")
    expect pairs_named(tab) == [
      pair(
        "Tell building staff that the car is going out of service",
        "Open the mainline disconnect",
      ),
      pair("Post out-of-service signs at the landings", "Open the mainline disconnect"),
    ]
    tab.click("Cancel")
    tab.click("Remove Take down the signs and hand the car back")
    expect question(tab) == "This also removes 1 requirement."
  })
}

test "a pair is named only once no other chain joins it, and she may still remove the step" {
  play(() => {
    job = job_of(["A", "B", "C", "D"], diamond)
    tab = job.teacher.open_tab("/jobs/{job.id}")
    tab.click("Remove B")
    expect question(tab) == "This also removes 2 requirements."
    tab.click("Remove")
    tab.click("Remove C")
    expect pairs_named(tab) == [pair("A", "D")]
    tab.click("Remove")
    expect job.draft().requirements.is_empty() and tab.texts(css(".order-count")) == ["2 orders"]
  })
}

test "a chain that goes through the removed step doesn't keep a pair in order" {
  play(() => {
    job = job_of(["A", "B", "X", "C"], [("A", "B"), ("B", "X"), ("A", "X"), ("X", "C")])
    tab = job.teacher.open_tab("/jobs/{job.id}")
    tab.click("Remove X")
    expect pairs_named(tab) == [pair("A", "C"), pair("B", "C")]
  })
}

test "a step isn't removed if a pair has come to depend on it since she was asked" {
  play(() => {
    job = job_of(["A", "B", "C", "D"], diamond)
    tab = job.teacher.open_tab("/jobs/{job.id}")
    tab.click("Remove B")
    job.teacher.send(job.removing("C"))
    tab.click("Remove")
    expect tab.screen().contains("so it wasn't removed") and job.draft().steps.size == 3
    tab.click("Remove B")
    expect pairs_named(tab) == [pair("A", "D")]
  })
}

test "of two harmless removals that are sent at once and would free a pair, one is made" (
  pauses: Pauses,
) {
  play(() => {
    job = job_of(["A", "B", "C", "D"], diamond)
    both = ["B", "C"].map(text => job.removing(text))
    replies = race(pauses, 2, i => job.teacher.post_call(both[i]))
    expect replies.count(reply => reply.contains("changed_elsewhere")) == 1
    expect job.draft().requirements.size == 2
  })
}

// Each of the earlier steps is required before X, and X before each of the later ones.
fn job_around_x(earlier: [Text], later: [Text]) -> Lesson {
  pairs = earlier.map(text => (text, Text("X"))) + later.map(text => (Text("X"), text))
  job_of(earlier + ["X"] + later, pairs.reversed())
}

fn numbered(letter: Str, count: Int, padding: Int = 0) -> List<Text> {
  List.filled_by(count, at => "{letter}{at + 1}{"w".repeat(padding)}")
}

test "ten pairs are named at most, and the rest are counted" {
  play(() => {
    (earlier_count, later_count, ending) = each(
      (4, 3, "“A4” before “B1” And 2 more pairs."),
      (11, 1, "“A10” before “B1” And 1 more pair."),
      (5, 2, "“A5” before “B2”"),
    )
    (earlier, later) = (numbered("A", earlier_count), numbered("B", later_count))
    job = job_around_x(earlier, later)
    tab = job.teacher.open_tab("/jobs/{job.id}")
    tab.click("Remove X")
    expect pairs_named(tab) == earlier.flat_map(a => later.map(b => pair(a, b)))[..10]
    expect question(tab).contains(". {earlier_count * later_count} pairs of steps could then pass")
    expect question(tab).ends_with(ending)
    tab.click("Remove")
    expect job.draft().requirements.is_empty()
  })
}

test "on a phone, the question and both of its buttons stay in the window" {
  play(() => {
    padding = each(0, 198)
    job = job_around_x(numbered("A", 4, padding: padding), numbered("B", 3, padding: padding))
    tab = job.teacher.open_tab("/jobs/{job.id}")
    for (width, height) in [(390, 800), (320, 568), (568, 320)] {
      tab.resize(width, height)
      tab.click("Remove X")
      for target in [css("dialog h2"), css("dialog p"), "Cancel", "Remove"] {
        box = tab.bounding_box(target)
        expect 0.0 <= box.x and box.x + box.width <= F64(width)
        expect 0.0 <= box.y and box.y + box.height <= F64(height)
      }

      expect not tab.overflows_horizontally(css("dialog p"))
      tab.click("Cancel")
    }
  })
}

// ## Any job, against the orders that really pass

type StepNumber = Int where 0 <= it <= 4

const step_texts: List<Text> = ["A", "B", "C", "D", "E"]

// The pairs of steps that every passing answer has the same way round, as the editor lists them.
fn fixed_pairs(draft: Procedure) -> List<(Step, Step)> {
  passing = every_order(draft.steps.map(step => step.id)).filter(it => marking.passes(draft, it))
  pairs = draft.steps.flat_map(a => draft.steps.map(b => (a, b)))
  pairs.filter(((a, b)) => passing.all(it => (it.find(a.id) else 0) < (it.find(b.id) else 0)))
}

test "the neighbours that could then go either way are named, and if none is, no order is lost" (
  is_required: [Bool; 10],
  ranks: [StepNumber; 5],
  removed: [StepNumber; 2],
) {
  set_time_limit(2m)
  play(() => {
    order = step_texts.sorted_by(text => ranks[text[0] - 'A'])
    possible = List.filled_by(5, at => order[..at].map(it => (it, order[at]))).flat_map(it => it)
    job = job_of(step_texts, possible.filter(it => is_required[possible.find(it) else 0]))
    tab = job.teacher.open_tab("/jobs/{job.id}")
    for number in removed {
      was = job.draft()
      step = was.steps[number % was.steps.size]
      tab.click("Remove {step.text}")
      named = pairs_named(tab)
      tab.click("Remove")
      expect job.draft().steps == was.steps.filter(it => it != step)

      kept = fixed_pairs(job.draft())
      lost = fixed_pairs(was).filter(((a, b)) => a != step and b != step and not kept.has((a, b)))
      direct = was.requirements.map(it => it.pair())
      neighbours =
        lost.filter(((a, b)) => direct.has((a.id, step.id)) and direct.has((step.id, b.id)))
      expect named == neighbours.map(((a, b)) => pair(a.text, b.text))
      expect named.is_empty() == lost.is_empty()
    }
  })
}
