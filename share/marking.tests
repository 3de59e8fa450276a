import ./helpers { DrawnJob, step_count }
import ./procedure { Step }

// The stop switch and the barricade can go in either order, and both come before the pit.
fn three_step_job() -> Procedure {
  Procedure {
    steps: ["stop", "barricade", "pit"].map(id => Step { id, text: "{id}" }),
    false_steps: [FalseStep { id: "jumper", text: "Jumper the lock", reason: "The car can move." }],
    requirements: [
      Requirement { earlier: "stop", later: "pit", reason: "The car could come down." },
      Requirement { earlier: "barricade", later: "pit", reason: "Someone could walk in." },
    ],
  }
}

fn answer(words: Str) -> List<Text> { words.words().list().map(word => Text(word)) }

test "either safe order passes" {
  expect passes(three_step_job(), answer(each("stop barricade pit", "barricade stop pit")))
}

test "a missing step, a false one or a broken ordering each fail an answer" {
  wrong = each("", "stop pit", "stop barricade pit jumper", "stop pit barricade")
  expect not passes(three_step_job(), answer(wrong))
}

test "an answer is shown just the reasons that it broke" {
  found = faults(three_step_job(), answer("stop jumper pit barricade"))
  expect found.reversed.map(it => it.reason) == ["Someone could walk in."]
  expect found.false_steps.map(it => it.reason) == ["The car can move."]
  expect found.missing_count == 0
}

test "faults are listed in the answer's order" {
  guard = FalseStep { id: "guard", text: "Post a guard", reason: "They can be called away." }
  job = Procedure { ..three_step_job(), false_steps: three_step_job().false_steps + [guard] }
  (first, second) = each(("stop", "barricade"), ("barricade", "stop"))
  (early, late) = each(("jumper", "guard"), ("guard", "jumper"))
  found = faults(job, answer("{early} pit {first} {second} {late}"))
  expect found.reversed.map(it => it.earlier) == [first, second]
  expect found.false_steps.map(it => it.id) == [early, late]
}

test "a step that's done without an earlier one gets that reason, and no more faults" {
  found = faults(three_step_job(), answer("pit"))
  expect found.skipped.map(it => "{it.later}: {it.reason}")
    == ["pit: Someone could walk in.", "pit: The car could come down."]
  expect found.count() == 2
}

test "a requirement whose later step is absent isn't broken" {
  expect faults(three_step_job(), answer("stop")) == Faults {
    missing_count: 2,
    missing_reasons: [],
    false_steps: [],
    reversed: [],
    reversed_across_gaps: [],
    skipped: [],
  }
}

// ## Any job and any answer, against a plain model

// Every chain of one or more requirements that starts at a step, as the steps that follow it.
fn chains_from(job: Procedure, id: Str) -> List<List<Text>> {
  job.requirements.filter(it => it.earlier == id).flat_map(it => {
    first: List<Text> = [it.later]
    [first] + chains_from(job, it.later).map(rest => first + rest)
  })
}

fn check_against_model(job: Procedure, given: [Text]) {
  var reversed = List<Text>(), pairs = List<(Text, Text)>(), skipped = List<Text>()
  var is_unsafe = false
  for at, later in given {
    for earlier in given[at + 1..] {
      chains = chains_from(job, earlier).filter(chain => chain.last() == later)
      if chains.any(chain => chain.size == 1) {
        reversed.push("{earlier} before {later}")
      } else if chains.any(chain => chain.count(id => given.has(id)) == 1) {
        pairs.push((earlier, later))
      }
    }

    needed = job.steps.filter(step => chains_from(job, step.id).any(chain => chain.last() == later))
    if needed.any(step => not given[..at].has(step.id)) { is_unsafe = true }
    absent = job.requirements.filter(it => it.later == later and not given.has(it.earlier))
    skipped.append(absent.map(it => "{later}: {it.reason}").sorted())
  }

  found = faults(job, given)
  expect found.reversed.map(it => Text(it.reason)) == reversed
  expect found.reversed_across_gaps == pairs
  expect found.skipped.map(it => "{it.later}: {it.reason}") == skipped
  expect is_unsafe == (found.reversed.size + found.skipped.size > 0)

  missing = job.steps.filter(step => not given.has(step.id))
  out_of_reach = job.requirements.filter(it => not given.has(it.earlier)).map(it => it.later)
  expect found.missing_reasons
    == missing
      .filter(step => not out_of_reach.has(step.id))
      .filter_map(step => step.reason)
      .sorted()

  wrong_count = missing.size + reversed.size + given.count(id => id == "jumper")
  expect found.count() == wrong_count + pairs.size and passes(job, given) == (wrong_count == 0)
}

test "every choice of a job's steps is explained as a plain model explains it" (
  drawn: DrawnJob,
  places: [u8; step_count + 1],
) {
  job = drawn.procedure()
  ids = job.all_steps().map(step => step.id)
  order = List.filled_by(ids.size, at => at).sorted_by(at => (places[at], -at))
  for chosen in 0..1 << ids.size {
    check_against_model(job, order.filter(at => (chosen >> at) & 1 == 1).map(at => ids[at]))
  }
}
