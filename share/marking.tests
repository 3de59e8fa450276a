import ./procedure { Step }

// The stop switch and the barricade can go in either order, and both come before the pit.
fn pit_job() -> Procedure {
  Procedure {
    steps: ["stop", "barricade", "pit"].map(id => Step { id, text: "{id}" }),
    false_steps: [FalseStep { id: "jumper", text: "Jumper the lock", reason: "The car can move." }],
    requirements: [
      Requirement { earlier: "stop", later: "pit", reason: "The car could come down." },
      Requirement { earlier: "barricade", later: "pit", reason: "Someone could walk in." },
    ],
  }
}

fn answer(words: Str) -> List<Text> { words.words().list().map(word => Text(word)) }

test "either safe order passes" {
  expect passes(pit_job(), answer(each("stop barricade pit", "barricade stop pit")))
}

test "a missing step, a false one or a broken ordering each fail an answer" {
  wrong = each("", "stop pit", "stop barricade pit jumper", "stop pit barricade")
  expect not passes(pit_job(), answer(wrong))
}

test "an answer is shown just the reasons that it broke" {
  found = faults(pit_job(), answer("stop jumper pit barricade"))
  expect found.reversed.map(it => it.reason) == ["Someone could walk in."]
  expect found.false_steps.map(it => it.reason) == ["The car can move."]
  expect found.missing_count == 0
}

test "faults are listed in the answer's order" {
  guard = FalseStep { id: "guard", text: "Post a guard", reason: "They can be called away." }
  job = Procedure { ..pit_job(), false_steps: pit_job().false_steps + [guard] }
  (first, second) = each(("stop", "barricade"), ("barricade", "stop"))
  (early, late) = each(("jumper", "guard"), ("guard", "jumper"))
  found = faults(job, answer("{early} pit {first} {second} {late}"))
  expect found.reversed.map(it => it.earlier) == [first, second]
  expect found.false_steps.map(it => it.id) == [early, late]
}

test "a step that's done without an earlier one gets that reason, and no more faults" {
  found = faults(pit_job(), answer("pit"))
  expect found.skipped.map(it => "{it.later}: {it.reason}")
    == ["pit: Someone could walk in.", "pit: The car could come down."]
  expect found.count() == 2
}

test "a requirement whose later step is absent isn't broken" {
  expect faults(pit_job(), answer("stop"))
    == Faults { missing_count: 2, false_steps: [], reversed: [], skipped: [] }
}
