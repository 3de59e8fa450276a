// Reads the steps out of a procedure that an instructor has typed or pasted.
import unicode

// Each line that isn't blank is a step.
pub fn steps_in(pasted: Str) -> List<Text> {
  // No line is lost, and nothing is changed or lost but the start of one.
  spec typed = pasted.lines().map(line => unicode.trim(line)).filter(line => not line.is_empty())
  claim result.size == typed.size
  claim every at, step in result { not step.is_empty() and typed[at].ends_with(step) }

  pasted.lines().map(step_in).filter(text => not text.is_empty())
}

// Drops a pasted line's number or bullet, which would give the order away.
fn step_in(line: Str) -> Text {
  text = unicode.trim(line)
  (marker, some(rest)) = text.replace("\t", " ").cut(' ') else return text
  number = marker.strip_suffix(".") else marker.strip_suffix(")")
  is_marker = marker is "-" | "*" | "•" or number?.parse_digits(10) is not none
  if is_marker { unicode.trim(rest) } else { text }
}

expect step_in(each(" 12. Lock out", "3)\tLock out", "• Lock out", "Lock out ")) == "Lock out"
expect step_in("480 V must be off") == "480 V must be off"
