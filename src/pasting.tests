test "a tab inside a step is kept" {
  expect steps_in("{each("", "1. ", "2)\t", "• ")}Set the gap\t2.5 mm") == ["Set the gap\t2.5 mm"]
}

test "other ways of numbering are kept as typed" {
  label = each("ii.", "1a.", "[1]", "#1", "1 –", "é)", "Step 1", "Step 4.1", "Step A:", "Task 1:")
  expect steps_in("{label} Stop\n{label} Enter") == ["{label} Stop", "{label} Enter"]
}

test "a line that has only a label or a bullet is kept" {
  line = each("1.", "(a)", "Step 7:", "4 -", "4.1", "•", "1. \u{200b}")
  expect steps_in("{line} \t\n{line}") == [line, line]
}

test "a label's number can be of any length" {
  expect steps_in("{each("9", "1.1").repeat(100)}. Stop") == ["Stop"]
}

test "a single step that has several lines loses only its first label" {
  expect one_step_in(" 1. Stop\n2. Enter\n") == "Stop\n2. Enter"
}

test "a single step drops the empty lines around it, and is only trimmed if that's all it has" {
  expect one_step_in("\u{200e}\n1. Stop\n\u{200e}") == "Stop"
  expect one_step_in(" \u{200e}\n") == "\u{200e}"
}

// ## Procedures that are built from their steps, so that the right answer is known

type LetterIndex = Int where 0 <= it < 26
type Label = number(u16) | dotted(u8, u8, u8?) | step(StepWord, u16) | letter(LetterIndex, Bool)

table StepWord | spelling: Str {
  title        | "Step"
  upper        | "STEP"
  lower        | "step"
}

table Space | chars: Str {
  plain     | " "
  several   | "   "
  tab       | "\t"
  no_break  | "\u{a0}"
}

table Style | before: Str | after: Str {
  brackets  | "("         | ")"
  period    | ""          | "."
  bracket   | ""          | ")"
  colon     | ""          | ":"
  tab       | ""          | "\t"
  dash      | ""          | " - "
}

// Most of these begin like a label or a bullet, which has to stay once another has gone.
table Wording | words: Str {
  plain       | "Open the disconnect"
  measurement | "2.5 mm is the most the gap may be"
  voltage     | "480 V must be off"
  lettered    | "a) Lock  and tag it."
  numbered    | "Step 2: Test\tfor voltage"
  bulleted    | "• Label the wires - all (3) of them"
  accented    | "Éteindre"
}

data LabeledLine { indent: Space?, label: Label, style: Style, gap: Space, wording: Wording }
data OutlineLine { section: u8, part: u8, subpart: u8?, wording: Wording }

fn dotted(section: u8, part: u8, subpart: u8?) -> Text {
  if subpart is some(last) { "{section}.{part}.{last}" } else { "{section}.{part}" }
}

fn LabeledLine.written(self) -> Text {
  label: Text = match @label {
    :number(number) => "{number}"
    :dotted(section, part, subpart) => dotted(section, part, subpart)
    :step(word, number) => "{word.spelling} {number}"
    :letter(index, is_upper) => "{Char(u8(index + if is_upper { 'A' } else { 'a' }))}"
  }

  "{@indent?.chars else ""}{@style.before}{label}{@style.after}{@gap.chars}{@wording.words}"
}

fn OutlineLine.written(self) -> Text { "{dotted(@section, @part, @subpart)} {@wording.words}" }

test "however its lines are labeled, a procedure gives just its steps" (lines: List<LabeledLine>) {
  pasted = lines.map(line => line.written()).join(each("\n", " \r\n\r\n"))
  expect steps_in(pasted) == lines.map(line => line.wording.words)
}

test "dotted numbers with only a space go when there are several lines and each has one" (
  first: OutlineLine,
  others: List<OutlineLine>,
) {
  expect steps_in("\n{first.written()}\n \n") == [first.written()]
  if others.is_empty() { return }

  lines = [first] + others
  pasted = lines.map(line => line.written()).join(each("\n", " \r\n\r\n"))
  expect steps_in(pasted) == lines.map(line => line.wording.words)

  kept = lines.map(line => line.written()).join("\n")
  odd_one =
    each("Test it", "5 Test it", "5. Test it", "5.1. Test it", "5.1\tTest it", "5.1 - Test it")
  expect steps_in("{pasted}\n{odd_one}")[..lines.size].join("\n") == kept
  expect steps_in("{odd_one}\n{pasted}")[1..].join("\n") == kept
}

table Invisible | char: Str {
  space         | "\u{200b}"
  joiner        | "\u{2060}"
  direction     | "\u{200e}"
  soft_hyphen   | "\u{ad}"
  byte_order    | "\u{feff}"
  isolate       | "\u{2066}"
  selector      | "\u{fe0f}"
  filler        | "\u{3164}"
  tag           | "\u{e0020}"
  control       | "\u{1f}"
  no_dots       | "\u{2800}"
  lost_picture  | "\u{fffc}"
}

// Puts the character before each of the line's own, up to the start of its words.
fn hide_in(line: Str, words: Str, hidden: Invisible) -> Text {
  label = line.strip_suffix(words) else panic("a line ends with its words")
  "{hidden.char}{label.chars.list().map(c => "{c}{hidden.char}").join("")}{words}"
}

test "a label goes, whatever can't be seen in it or around it" (
  labeled: LabeledLine,
  outlined: OutlineLine,
  hidden: Invisible,
) {
  (line, words) = each(
    (labeled.written(), labeled.wording.words),
    (outlined.written(), outlined.wording.words),
    ("• {labeled.wording.words}", labeled.wording.words),
  )
  with_hidden = hide_in(line, words, hidden)
  expect steps_in("{with_hidden}\n \u{200b}\n{with_hidden}") == [words, words]
}

test "what can't be seen doesn't make a label, and is kept in a step" (hidden: Invisible) {
  step = each("2.{hidden.char}5 mm at most", "Lock{hidden.char}out")
  expect steps_in("{step}\n1. {step}") == [step, step]
}

// ## Any paste, against one that looks the same

// These make labels, near misses, lines that have only a label, and blank lines.
table Opening | chars: Str {
  nothing     | ""
  outline     | "4.1 "
  sub_outline | " 4.2.1 "
  dashed      | "4.1 - "
  number      | "7. "
  step        | "Step 7 - "
  letter      | "(a) "
  tab         | "3\t"
  bullet      | "• "
  hyphen      | "- "
  bare        | "480 "
}

data PlainLine { opening: Opening, wording: Wording? }

fn plain_paste(lines: [PlainLine]) -> Text {
  lines.map(line => "{line.opening.chars}{line.wording?.words else ""}\n").join("")
}

test "what can't be seen makes no difference to a paste's steps, wherever it is" (
  lines: [PlainLine; 3],
  hidden: Invisible,
) {
  plain = each(plain_paste(lines), "{plain_paste(lines[..1])}4.8 Stop\n4.9 Enter")
  chars = plain.chars.list().map(c => "{c}")
  pastes = List.filled_by(
    chars.size + 1,
    at => "{chars[..at].join("")}{hidden.char}{chars[at..].join("")}",
  )
  for pasted in pastes + [chars.join(hidden.char)] {
    steps = steps_in(pasted).map(step => Text(step.replace(hidden.char, "").trim()))
    expect (pasted, steps) == (pasted, steps_in(plain).map(step => Text(step)))
  }
}

// This is every space that Unicode has, apart from the keyboard's.
const typeset_spaces = "\u{a0}\u{1680}\u{2000}\u{2001}\u{2002}\u{2003}\u{2004}\u{2005}\u{2006}\u{2007}\u{2008}\u{2009}\u{200a}\u{202f}\u{205f}\u{3000}"

test "a typeset space makes no difference to a paste's steps, and is kept inside one" (
  lines: [PlainLine; 3],
) {
  plain = each(plain_paste(lines), "{plain_paste(lines[..1])}4.8 Stop\n4.9 Enter")
  (parts, expected) = (plain.split(' ').list(), steps_in(plain))
  for c in typeset_spaces.chars {
    space = "{c}"
    expect steps_in(parts.join(space)).map(step => Text(step))
      == expected.map(step => step.replace(" ", space))

    for at in 1..parts.size {
      pasted = "{parts[..at].join(" ")}{space}{parts[at..].join(" ")}"
      steps = steps_in(pasted).map(step => step.replace(space, " "))
      expect (pasted, steps) == (pasted, expected.map(step => Text(step)))
    }
  }
}

// ## Every short line, against a model that's written from the rule's words

fn model_is_number(text: Str) -> Bool {
  text.split('.').list().all(part => not part.is_empty() and part.bytes.all(c => c.is_digit()))
}

fn model_is_label(text: Str) -> Bool {
  lower = text.lower_ascii()
  match lower.words().list() {
    [only] if only == lower => model_is_number(only) or (only.size == 1 and only[0] is 'a'..='z')
    ["step", number] => model_is_number(number) and lower == lower.trim()
    else => false
  }
}

fn model_is_dropped(start: Str, rest: Str) -> Bool {
  if model_is_label(start) { return rest.starts_with("\t") }
  if start.strip_suffix(" - ") is some(label) { return model_is_label(label) }
  is_punctuated = [("(", ")"), ("", "."), ("", ")"), ("", ":")].any(((before, after)) => {
    start.strip_prefix(before)?.strip_suffix(after) is some(label) and model_is_label(label)
  })

  (is_punctuated or start is "-" | "*" | "•") and rest[0] is ' ' | '\t'
}

// This tries every place to cut the line.
fn model_step(line: Str) -> Str {
  for at in 1..line.size {
    if line.is_boundary(at) and model_is_dropped(line[..at], line[at..]) {
      return line[at..].trim()
    }
  }

  line
}

test "a line loses its label or its bullet, and nothing else" {
  pieces = ["", "7", "4.1", "a", "Step", "Open", "(", ")", ".", ":", "-", "•", " ", " - ", "\t"]
  start = "{pieces[each(0..pieces.size)]}{pieces[each(0..pieces.size)]}"
  for third in pieces {
    for fourth in pieces {
      for ending in ["", "it", " it", ") it", ". it"] {
        line = "{start}{third}{fourth}{ending}"
        if not line.is_blank() {
          expect (line, steps_in(line)) == (line, [model_step(line.trim())])
        }
      }
    }
  }
}
