import random
import ../share/removal

type StepNumber = Int where 0 <= it <= 5

fn with_steps(count: Int) -> Procedure {
  var draft = Procedure {}
  for number in 0..count {
    draft = add_step(draft, Step { id: "{number}", text: "Step {number}" })
  }

  draft
}

fn before(earlier: Int, later: Int) -> Requirement {
  Requirement { earlier: "{earlier}", later: "{later}", reason: "Because." }
}

fn order(draft: Procedure) -> Text { draft.steps.map(step => step.id).join(" ") }

test "a step moves up to meet a requirement, and brings along what comes before it" {
  draft = add_requirement(with_steps(5), before(2, 4))
  expect order(draft) == "0 1 2 3 4"
  expect order(add_requirement(draft, before(4, 1))) == "0 2 4 1 3"
}

test "a circle is refused, and the refusal names the steps in it" {
  draft = add_requirement(add_requirement(with_steps(4), before(0, 2)), before(2, 3))
  expect add_requirement(draft, before(3, 0)) fails e
    and e.message.ends_with("“Step 0” → “Step 2” → “Step 3”.")
}

// The model is a table of which steps have to come before which, directly or through others.
test "a requirement is refused only if it's a repeat or would close a circle" (
  pairs: List<(StepNumber, StepNumber)>,
) {
  var draft = with_steps(6), added = List<(Int, Int)>()
  var precedes = List.filled_by(6, a => List.filled_by(6, b => a == b))
  for (earlier, later) in pairs {
    if precedes[later][earlier] or added.has((earlier, later)) {
      expect add_requirement(draft, before(earlier, later)) fails _
      continue
    }

    draft = add_requirement(draft, before(earlier, later))
    expect draft.steps.sorted_by(step => step.id) == with_steps(6).steps
    added.push((earlier, later))
    for a in 0..6 {
      for b in 0..6 {
        if precedes[a][earlier] and precedes[later][b] { precedes[a][b] = true }
      }
    }
  }
}

test "a circle through all 60 steps is refused, and each link of it was accepted" {
  var draft = with_steps(60)
  for number in 0..59 { draft = add_requirement(draft, before(number + 1, number)) }
  numbers = List.filled_by(60, at => 59 - at)
  expect order(draft) == numbers.map(number => "{number}").join(" ")
  expect add_requirement(draft, before(0, 59)) fails e
    and e.message.ends_with(": {numbers.map(number => "“Step {number}”").join(" → ")}.")
  expect add_requirement(draft, before(59, 0)).steps == draft.steps
}

// Each job is filled to its limit, with requirements that a shuffled order of its steps meets.
test "the largest job takes any 300 requirements that make no circle" (seed: u32) {
  var rng = random.new(seed), hidden = List.filled_by(60, at => at), pairs = List<(Int, Int)>()
  rng.shuffle(edit hidden)
  for at, later in hidden {
    for earlier in hidden[..at] { pairs.push((earlier, later)) }
  }

  rng.shuffle(edit pairs)
  var draft = with_steps(60)
  for (earlier, later) in pairs[..300] { draft = add_requirement(draft, before(earlier, later)) }
  expect draft.steps.sorted_by(step => step.id) == with_steps(60).steps.sorted_by(step => step.id)
  expect add_requirement(draft, before(pairs[300].0, pairs[300].1)) fails e
    and e.message.contains("up to 300 requirements")
}

test "removing a step removes its requirements, and no others" {
  var draft = with_steps(3)
  for (a, b) in [(0, 1), (1, 2), (0, 2)] { draft = add_requirement(draft, before(a, b)) }
  expect removal.without(draft, "1").requirements == [before(0, 2)]
}

test "a false step can't be in a requirement" {
  draft = add_false_step(with_steps(1), FalseStep { id: "1", text: "Bad", reason: "Because." })
  expect add_requirement(draft, each(before(0, 1), before(1, 0))) fails _
}

test "no two steps read the same, though a step can be respelled" {
  draft = with_steps(2)
  expect add_step(draft, Step { id: "new", text: "STEP 1" }) fails _
  expect add_false_step(draft, FalseStep { id: "new", text: "Step 1", reason: "No." }) fails _
  expect reword_step(draft, Step { id: "0", text: "Step 1" }) fails _
  expect reword_step(draft, Step { id: "1", text: "STEP 1" }).steps[1].text == "STEP 1"
}

test "a saved step with nothing to read can be reworded or removed, and stops no other edit" {
  blank = "\u{200e}"
  saved = Procedure {
    steps: [Step { id: "0", text: "Stop" }, Step { id: "1", text: blank }],
    false_steps: [FalseStep { id: "2", text: blank, reason: "No." }],
  }

  (edited, texts) = each(
    (add_step(saved, Step { id: "3", text: "Sweep" }), "Stop _ Sweep _"),
    (add_requirement(saved, before(1, 0)), "_ Stop _"),
    (reword_step(saved, Step { id: "0", text: "Halt" }), "Halt _ _"),
    (reword_step(saved, Step { id: "1", text: "Sweep" }), "Stop Sweep _"),
    (reword_false_step(saved, FalseStep { id: "2", text: "Jump", reason: "No." }), "Stop _ Jump"),
    (removal.without(saved, "1"), "Stop _"),
    (removal.without(saved, "2"), "Stop _"),
  )
  expect edited.all_steps().map(step => step.text.replace(blank, "_")).join(" ") == texts
}

// The ways that keyboards, word processors and web pages write the same words.

table Gap  | chars: Str {
  plain    | " "
  doubled  | "  "
  tab      | "\t"
  newline  | "\n"
  no_break | "\u{a0}"
  narrow   | "\u{202f}"
  marked   | "\u{200b} \u{200e}"
}

table Word | plain: Str | typeset: Str {
  lock     | "lock"     | "LOCK"
  out      | "out"      | "out\u{200b}"
  joined   | "lockout"  | "lock\u{ad}out"
  hyphen   | "lock-out" | "lock\u{2011}out"
  owner    | "car's"    | "car’s"
  quoted   | `"off"`    | "“off”"
  accent   | "relé"     | "rele\u{301}"
  bare     | "rele"     | "Rele"
}

data Written { word: Word, is_typeset: Bool, gap: Gap }

fn text_of(parts: [Written]) -> Text {
  parts
    .map(it => "{if it.is_typeset { it.word.typeset } else { it.word.plain }}{it.gap.chars}")
    .join("")
}

test "every edit refuses a step exactly when another has the same words, however they're written" (
  written: [Written; 3],
  other_words: List<Word>,
) {
  words = written.map(it => it.word)
  new_words = each(words, other_words.first_items(3).list())
  if new_words.is_empty() { return }

  (there, new) = (text_of(written), new_words.map(word => word.plain).join(" "))
  var draft = add_false_step(with_steps(1), FalseStep { id: "1", text: "Bad", reason: "No." })
  draft = each(
    add_step(draft, Step { id: "there", text: there }),
    add_false_step(draft, FalseStep { id: "there", text: there, reason: "No." }),
  )
  is_refused = match each(0..4) {
    0 => add_step(draft, Step { id: "new", text: new }) fails _
    1 => add_false_step(draft, FalseStep { id: "new", text: new, reason: "No." }) fails _
    2 => reword_step(draft, Step { id: "0", text: new }) fails _
    else => reword_false_step(draft, FalseStep { id: "1", text: new, reason: "No." }) fails _
  }

  expect is_refused == (new_words == words)
}

test "a job has up to 60 steps" {
  expect add_step(with_steps(60), Step { id: "new", text: "One more" }) fails e
    and e.message.contains("up to 60 steps")
}
