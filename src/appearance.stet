// What a person sees of a text. A paste from a manual brings characters that can't be seen, or that
// only look like the keyboard's.
import unicode

// Unicode's own list leaves out control codes, the braille cell with no dots, and the marks that
// are left where an annotation or a picture was.
fn is_invisible(c: Char) -> Bool {
  match Int(c) {
    0..=0x1f | 0x7f..=0x9f => not c.is_space()
    0x2800 | 0xfff9..=0xfffc => true
    else => unicode.is_default_ignorable(c)
  }
}

// Whether a text has nothing to read. `Str.is_blank` misses most of what can't be seen.
pub fn looks_blank(text: Str) -> Bool {
  for c in text.chars {
    if not c.is_space() and not is_invisible(c) { return false }
  }

  true
}

pub fn visible(text: Str) -> Text {
  var seen = ""
  for c in text.chars {
    if not is_invisible(c) { seen.push_char(c) }
  }

  seen
}

// The rest of a text, from the visible character that follows the first `count` of them.
pub fn after_visible(text: Str, count: Int) -> Str {
  claim text.ends_with(result)

  var left = count
  for (at, c) in unicode.char_indices(text) {
    if is_invisible(c) { continue }
    if left == 0 { return text[at..] }
    left -= 1
  }

  ""
}

// Two texts that give the same answer read the same. A page draws a run of spaces as one.
pub fn as_read(text: Str) -> Text {
  var typed = ""
  for c in visible(text).chars { typed.push_char(as_on_keyboard(c)) }
  unicode.name_key(unicode.words(typed).join(" "))
}

fn as_on_keyboard(c: Char) -> Char {
  match c {
    '‘' | '’' => '\''
    '“' | '”' => '"'
    '\u{2010}' | '\u{2011}' => '-'
    else => c
  }
}
