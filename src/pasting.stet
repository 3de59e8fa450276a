// Reads the steps out of a procedure that an instructor has typed or pasted.
import unicode

// Each line that isn't blank is a step.
pub fn steps_in(pasted: Str) -> List<Str> {
  // No line is lost, and nothing is changed or lost but the start of one.
  spec typed = pasted.lines().map(line => unicode.trim(line)).filter(line => not line.is_empty())
  claim result.size == typed.size
  claim every at, step in result { not step.is_empty() and typed[at].ends_with(step) }

  lines = pasted.lines().map(line => unicode.trim(line)).filter(line => not line.is_empty())
  lines.map(line => step_in(line))
}

// Drops a pasted line's number or bullet, which would give the order away.
fn step_in(line: Str) -> Str {
  claim line.ends_with(result) and (line.is_empty() or not result.is_empty())

  (marker, some(rest)) = line.cut_in(ascii_set(" \t")) else return line
  number = marker.strip_suffix(".") else marker.strip_suffix(")")
  is_marker = marker is "-" | "*" | "•" or number?.parse_digits(10) is not none
  step = skip_space(rest)
  if is_marker and not step.is_blank() { step } else { line }
}

// Like unicode.trim, this takes a byte order mark for white space.
fn skip_space(text: Str) -> Str {
  unicode.split_prefix_where(text, c => c.is_space() or c == '\u{feff}').1
}

expect steps_in(each(" 12. Lock out", "3)\tLock out", "• Lock out", "Lock out ")) == ["Lock out"]
expect steps_in("480 V must be off") == ["480 V must be off"]
