// Reads the steps out of a procedure that an instructor has typed or pasted.
import unicode
import ./appearance { after_visible, looks_blank, plain_line }

// Each line that has something to read is a step.
pub fn steps_in(pasted: Str) -> List<Str> {
  // No line is lost, and nothing is changed or lost but the start of one.
  spec typed = pasted.lines().map(line => unicode.trim(line)).filter(line => not looks_blank(line))
  claim result.size == typed.size
  claim every at, step in result { not looks_blank(step) and typed[at].ends_with(step) }

  lines = pasted.lines().map(line => unicode.trim(line)).filter(line => not looks_blank(line))

  // A dotted number with only a space after it may be a measurement, unless every line has one.
  is_outline = lines.size > 1
    and lines.all(line => after_outline_number(skip_space(plain_line(line))) is not none)
  lines.map(line => step_in(line, is_outline))
}

// Reads a text that's meant as a single step, such as a tempting one.
pub fn one_step_in(typed: Str) -> Str {
  match steps_in(typed) {
    [only] => only

    // There's nothing to read, which is for the caller to refuse.
    [] => unicode.trim(typed)

    // Several lines are kept together, and only the first loses its label.
    [_, _, ..] => step_in(unicode.trim(typed), is_outline: false)
  }
}

// Drops a line's label, which would give the order away, or else its bullet. Those are judged by
// what can be seen of the line.
fn step_in(line: Str, is_outline: Bool) -> Str {
  claim line.ends_with(result) and (looks_blank(line) or not looks_blank(result))

  plain = plain_line(line)
  start = skip_space(plain)
  rest = if is_outline {
    after_outline_number(start)
  } else {
    after_label(start) else after_bullet(start)
  }

  words = rest else return line
  step = after_visible(line, plain.char_count() - words.char_count())
  if looks_blank(step) { line } else { step }
}

// Each `after_` function gives the rest of a text, or none if the text doesn't begin that way.

fn after_bullet(line: Str) -> Str? {
  (marker, rest) = line.cut_in(ascii_set(" \t"))
  if marker is "-" | "*" | "•" { skip_space(try rest) } else { none }
}

// As in "(1) ", "a) ", "Step 7: ", "4 - ", or "3" and a tab.
fn after_label(line: Str) -> Str? {
  claim if result is some(step) { line.ends_with(step) }

  if line.strip_prefix("(") is some(inside) {
    return after_space(try after_number_or_letter(inside)?.strip_prefix(")"))
  }

  rest = try after_number_or_letter(line)
  if rest.get(0) is some('.' | ')' | ':') { return after_space(rest[1..]) }
  skip_space(try (rest.strip_prefix("\t") else rest.strip_prefix(" - ")))
}

// As in "4.1 ", with nothing to mark it as a label.
fn after_outline_number(line: Str) -> Str? {
  claim if result is some(step) { line.ends_with(step) }

  is_dotted = after_digits(line)?.get(0) == '.'
  if is_dotted and after_label(line) is none { after_space(try after_number(line)) } else { none }
}

fn after_number_or_letter(text: Str) -> Str? {
  if text.first_bytes(4).equals_no_case_ascii("step") {
    return after_number(try after_space(text[4..]))
  }

  if text.get(0) is some('a'..='z' | 'A'..='Z') { text[1..] } else { after_number(text) }
}

// As in "7" or "4.2.1".
fn after_number(text: Str) -> Str? {
  var rest = try after_digits(text)
  while rest.strip_prefix(".") is some(part) and after_digits(part) is some(next) {
    invariant text.ends_with(rest)

    rest = next
  }

  rest
}

fn after_digits(text: Str) -> Str? {
  rest = text.trim_start_chars(ascii_set("0123456789"))
  if rest.size < text.size { rest } else { none }
}

fn after_space(text: Str) -> Str? {
  rest = skip_space(text)
  if rest.size < text.size { rest } else { none }
}

fn skip_space(text: Str) -> Str { unicode.split_prefix_where(text, c => c.is_space()).1 }

expect steps_in(each(" 12. Lock out", "3)\tLock out", "• Lock out", "Lock out ")) == ["Lock out"]
expect steps_in("480 V must be off") == ["480 V must be off"]
