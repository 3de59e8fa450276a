// What a person sees of a text. A paste from a manual brings characters that can't be seen, or that
// only look like the keyboard's. Ask here, and not with `is_blank`, `==` or `contains`:
// - Is there anything to read? `looks_blank`
// - Do two texts say the same, or does one contain the other? Compare each one's `as_read`.
// - How does a line begin? Look at its `plain_line`, and cut the line itself with `after_visible`.
//
// `as_read` and `plain_line` are only for looking at. What's saved or shown stays as typed.
import unicode

// `Str.is_blank` misses most of what can't be seen.
pub fn looks_blank(text: Str) -> Bool {
  for c in text.chars {
    if not c.is_space() and not is_invisible(c) { return false }
  }

  true
}

// This ignores case, invisible characters, typeset quotes and hyphens, and how much white space is
// between words, since a page draws a run of it as one space. It's empty if the text looks blank.
pub fn as_read(text: Str) -> Text {
  var typed = ""
  for c in visible(text).chars { typed.push_char(as_on_keyboard(c)) }
  unicode.name_key(unicode.words(typed).join(" "))
}

// A line's visible characters, one for one, with the keyboard's space for each typeset one. White
// space at its end counts for nothing, even if something invisible comes after it.
pub fn plain_line(line: Str) -> Text {
  var plain = ""
  for c in unicode.split_suffix_where(visible(line), c => c.is_space()).0.chars {
    plain.push_char(if unicode.category(c) == :space_separator { ' ' } else { c })
  }

  plain
}

// The rest of a text, from the visible character that follows the first `count` of them.
pub fn after_visible(text: Str, count: Int) -> Str {
  claim text.ends_with(result)

  var left = count
  for (at, c) in unicode.char_indices(text) {
    if is_invisible(c) { continue }
    if left == 0 { return text[at..] }
    left -= 1
  }

  ""
}

fn visible(text: Str) -> Text {
  var seen = ""
  for c in text.chars {
    if not is_invisible(c) { seen.push_char(c) }
  }

  seen
}

// Unicode's own list leaves out control codes, the braille cell with no dots, and the marks that
// are left where an annotation or a picture was.
fn is_invisible(c: Char) -> Bool {
  match Int(c) {
    0..=0x1f | 0x7f..=0x9f => not c.is_space()
    0x2800 | 0xfff9..=0xfffc => true
    else => unicode.is_default_ignorable(c)
  }
}

fn as_on_keyboard(c: Char) -> Char {
  match c {
    '‘' | '’' => '\''
    '“' | '”' => '"'
    '\u{2010}' | '\u{2011}' => '-'
    else => c
  }
}
